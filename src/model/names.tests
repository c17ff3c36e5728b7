// Generates names for bridges, and says which can be read.
import ./characters { is_invisible, is_space }

// Names that were drawn a character at a time would seldom have more than one of these.
table NamePart   | text: Str {
  letter         | "A"
  hebrew         | "ג"
  astral         | "🌉"
  space          | " "
  no_break_space | "\u{a0}"
  line_break     | "\r\n"
  zero_width     | "\u{200b}"
  right_to_left  | "\u{200f}"
  filler         | "\u{3164}"
  escape         | "\u{1b}"
  next_line      | "\u{85}"
  override       | "\u{202e}"
  isolate_end    | "\u{2069}"
}

pub type NameRecipe = List<NamePart> where it.size <= 4

pub fn name_from(recipe: NameRecipe) -> Text { recipe.map(part => part.text).join("") }

pub fn can_be_read(name: Str) -> Bool {
  var shows_something = false
  for c in name.chars {
    code = Int(c)
    is_control = code <= 0x1f or 0x7f <= code <= 0x9f
    if is_control and not "\t\n\r".contains("{c}") { return false }
    if 0x202a <= code <= 0x202e or 0x2066 <= code <= 0x2069 { return false }
    if not is_space(c) and not is_invisible(c) { shows_something = true }
  }

  shows_something
}
