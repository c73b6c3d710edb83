// What a maker says about a flavor. A form shows the message that follows each `where`.
import unicode

pub type FlavorName = Text
  where not it.is_blank() and it.char_count() <= 40, "Enter a name of up to 40 characters."

pub type Description = Text where it.char_count() <= 140, "Keep the description to 140 characters."

// Something that a batch leaves in the machine, such as "mint". An early release could save a short
// one that's invisible, so that has to fit this type, and `flavors.tidy_traces` refuses it.
pub type Trace = Text
  where not it.is_blank() and (it.char_count() <= 24 or not is_invisible(it)),
    "A trace can't be blank.",
    it.char_count() <= 24, "Keep each trace to 24 characters."

// Whether it has nothing but spaces, invisible marks, control characters and Braille's blank.
pub fn is_invisible(text: Str) -> Bool {
  text.chars.all(c => {
    "{c}".is_blank()
      or unicode.is_default_ignorable(c)
      or c is '\u{0}'..='\u{1f}' | '\u{7f}'..='\u{9f}' | '\u{2800}'
  })
}

pub const max_traces = 12

pub type Traces = List<Trace> where it.size <= max_traces, "List up to 12 traces."

// This only tints a flavor's scoop on the screen. A color that stains the machine is a trace.
pub table Tint | color: Literal {
  cream        | "#f6e7c1"
  lemon        | "#f7e463"
  mango        | "#f9b24b"
  caramel      | "#d2924f"
  coffee       | "#a67b5b"
  chocolate    | "#6f4431"
  pink         | "#f7a8bb"
  cherry       | "#d6456b"
  violet       | "#a98ad6"
  mint         | "#9fe0c6"
  pistachio    | "#b5cc7a"
  charcoal     | "#77737a"
}

pub data Recipe {
  name: FlavorName,
  description: Description = "",
  tint: Tint = :cream,
  traces: Traces = [],
}
