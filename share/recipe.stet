// What a maker says about a flavor. A form shows the message that follows each `where`.
import ./trace { Traces }

pub type FlavorName = Text
  where not it.is_blank() and it.char_count() <= 40, "Enter a name of up to 40 characters."

pub type Description = Text where it.char_count() <= 140, "Keep the description to 140 characters."

// This only tints a flavor's scoop on the screen. A color that stains the machine is a trace.
pub table Tint | color: Literal {
  cream        | "#f6e7c1"
  lemon        | "#f7e463"
  mango        | "#f9b24b"
  caramel      | "#d2924f"
  coffee       | "#a67b5b"
  chocolate    | "#6f4431"
  pink         | "#f7a8bb"
  cherry       | "#d6456b"
  violet       | "#a98ad6"
  mint         | "#9fe0c6"
  pistachio    | "#b5cc7a"
  charcoal     | "#77737a"
}

pub data Recipe {
  name: FlavorName,
  description: Description = "",
  tint: Tint = :cream,
  traces: Traces = [],
}
