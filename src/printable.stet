// Names as the preview and the terminal can show them. layout.json has them exactly as given.
import unicode

// One line of text. XML has no way to write most control characters.
pub fn for_picture(text: Str) -> Text {
  var shown = ""
  for char in text.lines().join(" ").chars {
    is_fine = not char.is_unsafe_to_print() or is_direction_mark(char)
    shown.push_char(if is_fine { char } else if char.is_space() { ' ' } else { '\u{fffd}' })
  }

  shown
}

// The same without direction marks, which could reorder the rest of the terminal's line.
pub fn for_terminal(text: Str) -> Text {
  unicode.split_where(for_picture(text), is_direction_mark).join("")
}

// Of the characters that are unsafe to print, only these are meant to be invisible.
fn is_direction_mark(char: Char) -> Bool {
  char.is_unsafe_to_print() and unicode.is_default_ignorable(char)
}
