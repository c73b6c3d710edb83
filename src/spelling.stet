// How names and traces are compared.
import unicode

// In lower case, with single spaces, and without the invisible characters that pasting can bring.
pub fn plain_spelling(typed: Str) -> Text {
  var visible = ""
  for character in typed.chars {
    if not unicode.is_default_ignorable(character) { visible.push_char(character) }
  }

  unicode.words(unicode.name_key(visible)).join(" ")
}
