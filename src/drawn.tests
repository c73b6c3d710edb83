// Types for tests to draw flavors and spellings from.
import ../share/trace { Traces, max_traces }
import ./samples { lot }
import ./schedule { Lot }

// ## Flavors with a few traces

// Each bit stands for one trace. With so few, flavors often share them.
pub type TraceBits = Int where 0 <= it < 16

// There are more than one flavor may have, so that even two with twelve can differ. They're sorted,
// as a saved flavor's are.
const trace_names: List<Text> = [
  "coffee", "green", "mint", "nuts", "oats", "pink", "rum", "salt", "seeds", "tea", "violet",
  "wine", "yuzu", "zest",
]

expect trace_names.size == max_traces + 2

type WideBits = Int where 0 <= it < 1 << 14

pub fn lot_from_bits(id: Int, bits: WideBits, tubs: Size = 1) -> Lot {
  var traces = ""
  for bit, trace in trace_names {
    if (bits >> bit) & 1 == 1 { traces.add("{trace} ") }
  }

  lot("{id}", traces, tubs)
}

pub fn traces_from(bits: WideBits) -> Traces { lot_from_bits(0, bits).traces }

// ## With up to twelve traces

// Two flavors that are drawn freely from twelve traces seldom tie, or follow each other without a
// wash. So a flavor can also be like an earlier one, with a few traces added or taken out.
pub type DrawnFlavor =
  | free(WideBits)
  | first_traces(TraceCount)
  | like(earlier: u8, but_for: FewTraces)

type TraceCount = Int where 0 <= it <= max_traces
pub type FewTraces = List<TraceNumber> where it.size <= 3
type TraceNumber = Int where 0 <= it < 14

pub fn drawn_lots(flavors: [DrawnFlavor]) -> List<Lot> {
  var drawn = List<WideBits>()
  for flavor in flavors {
    var bits: Int = match flavor {
      :free(any_bits) => any_bits
      :first_traces(count) => (1 << count) - 1
      :like(earlier, but_for) => {
        var varied: Int = if drawn.is_empty() { 0xff } else { drawn[earlier % drawn.size] }
        for trace in but_for { varied ^= 1 << trace }
        varied
      }
    }

    while bits.count_ones() > max_traces { bits &= bits - 1 }  // This drops a trace.
    drawn.push(bits)
  }

  List.filled_by(drawn.size, i => lot_from_bits(i, drawn[i]))
}

pub fn drawn_allergens(listed: FewTraces) -> Traces {
  var bits = 0
  for trace in listed { bits |= 1 << trace }
  traces_from(bits)
}

// ## Spellings

table Space | text: Str {
  plain     | " "
  double    | "  "
  tab       | "\t"
  no_break  | "\u{a0}"
  wide      | "\u{3000}"
}

table Hidden     | text: Str {
  nothing        | ""
  soft_hyphen    | "\u{ad}"
  zero_width     | "\u{200b}"
  direction_mark | "\u{200e}"
  word_joiner    | "\u{2060}"
  byte_order     | "\u{feff}"
}

// One way of writing "café noir".
pub type Spelling { space: Space, hidden: [Hidden; 3], is_capital: Bool, has_loose_accent: Bool }

pub fn Spelling.text(self) -> Text {
  (initial, accented) =
    (if @is_capital { "C" } else { "c" }, if @has_loose_accent { "e\u{301}" } else { "é" })
  "{@hidden[0].text}{initial}a{@hidden[1].text}f{accented}{@space.text}noir{@hidden[2].text}"
}
