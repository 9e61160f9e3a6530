// Comparing names by how they look, since that's all that a reader has to go by.
import unicode

// A browser shows a run of spaces as one, and some characters not at all.
pub fn as_shown(name: Str) -> Text {
  var visible = ""
  for character in name.chars {
    if not unicode.is_default_ignorable(character) { visible.push_char(character) }
  }

  unicode.words(unicode.nfc(visible)).join(" ")
}

// Two names count as the same if they look alike, whatever their capitals.
pub fn key(name: Str) -> Text { unicode.name_key(as_shown(name)) }

expect as_shown(" Snow \u{200b} plow\u{ad}s\u{a0}") == "Snow plows"
expect as_shown("Cafe\u{301}") == "Café" and key("Café") != key("Cafe")
