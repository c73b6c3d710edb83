// What a trace may be, and how it's spelled. An allergen is a trace too, and names are compared in
// the same spelling. A form shows the message that follows each `where`.
import calls
import unicode

// Something that a batch leaves in the machine, such as "mint".
pub type Trace = Text
  where was_once_accepted(it) or not is_invisible(it), "A trace can't be blank.",
    it.char_count() <= 24, "Keep each trace to 24 characters."

// This was all that early releases asked, so they could save a trace that can't be seen. Their data
// has to open, which leaves it to `traces_to_save` to refuse a new one like that.
fn was_once_accepted(text: Str) -> Bool { not text.is_blank() and text.char_count() <= 24 }

pub const max_traces = 12

pub type Traces = List<Trace> where it.size <= max_traces, "List up to 12 traces."

// The traces that a maker has typed, respelled. They're refused if any is blank, or then too long.
pub fn traces_to_save(typed: Traces) -> Traces {
  for trace in typed {
    if is_invisible(trace) { fail calls.invalid("A trace can't be blank.") }
    if Trace.of(respelled(trace)) is none {
      fail calls.invalid("“{trace}” can't be used as a trace.")
    }
  }

  respelled_traces(typed)
}

// Whether it has nothing but spaces, invisible marks, control characters and Braille's blank.
// That's more than `respelled` drops, since this only decides what to refuse.
fn is_invisible(text: Str) -> Bool {
  // The test below covers this too, but `stet accept` needs it to see that a rollback is safe.
  if text.is_blank() { return true }

  text.chars.all(c => {
    "{c}".is_blank()
      or unicode.is_default_ignorable(c)
      or c is '\u{0}'..='\u{1f}' | '\u{7f}'..='\u{9f}' | '\u{2800}'
  })
}

// In lower case, with single spaces, and without the marks that Unicode says to ignore, which
// pasting can bring. Dropping more would respell saved traces again, and could make two saved names
// into one.
pub fn respelled(text: Str) -> Text {
  var visible = ""
  for character in text.chars {
    if not unicode.is_default_ignorable(character) { visible.push_char(character) }
  }

  unicode.words(unicode.name_key(visible)).join(" ")
}

// The schedule counts and compares traces, so each is saved once, in one spelling.
pub fn respelled_traces(traces: [Trace]) -> List<Trace> {
  claim result.size <= traces.size
  claim every kept: Trace {
    result.has(kept) == any trace in traces { respelled_trace(trace) == kept }
  }

  // No allergen is lost, since one that's listed is a Trace that has been respelled.
  claim every trace in traces {
    if Trace.of(respelled(trace)) is some(wanted) { result.has(wanted) }
  }

  var distinct = List<Trace>()
  for done, trace in traces {
    invariant distinct.size <= done
    invariant every kept: Trace {
      distinct.has(kept) == any earlier in traces[..done] { respelled_trace(earlier) == kept }
    }

    if respelled_trace(trace) is some(kept) and not distinct.has(kept) { distinct.push(kept) }
  }

  distinct.sorted()
}

// This is none if nothing is left of it.
fn respelled_trace(trace: Trace) -> Trace? {
  spelling = respelled(trace)
  if spelling.is_empty() { return none }

  // Lower case can be too long, since İ becomes two characters. A typed trace is refused for that,
  // but a saved one stays as it is, as dropping it could lose a wash.
  Trace.of(spelling) else trace
}
