// How names and traces are compared.
import unicode
import ../share/recipe { Trace }

// In lower case, with single spaces, and without the invisible characters that pasting can bring.
pub fn plain_spelling(typed: Str) -> Text {
  var visible = ""
  for character in typed.chars {
    if not unicode.is_default_ignorable(character) { visible.push_char(character) }
  }

  unicode.words(unicode.name_key(visible)).join(" ")
}

// The schedule counts and compares traces, so each is saved once, in one spelling. Any that can't
// be seen are left out.
pub fn plain_traces(traces: [Trace]) -> List<Trace> {
  claim result.size <= traces.size

  // No allergen is lost, since one that's listed is a Trace in its plain spelling.
  claim every trace in traces {
    if Trace.of(plain_spelling(trace)) is some(plain) { result.has(plain) }
  }

  var distinct = List<Trace>()
  for done, trace in traces {
    invariant distinct.size <= done
    invariant every earlier in traces[..done] {
      if Trace.of(plain_spelling(earlier)) is some(plain) { distinct.has(plain) }
    }

    spelling = plain_spelling(trace)
    if spelling.is_empty() { continue }
    plain = Trace.of(spelling) else trace
    if not distinct.has(plain) { distinct.push(plain) }
  }

  distinct.sorted()
}
