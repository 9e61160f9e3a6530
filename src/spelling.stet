// Judging names and reasons by how they look, since that's all that a reader has to go by.
import unicode

// A browser shows a run of spaces as one, a blank Braille cell as a space, and some characters not
// at all.
pub fn as_shown(name: Str) -> Text {
  var visible = ""
  for character in name.replace("\u{2800}", " ").chars {
    if not unicode.is_default_ignorable(character) { visible.push_char(character) }
  }

  unicode.words(unicode.nfc(visible)).join(" ")
}

// Two names count as the same if they look alike, whatever their capitals.
pub fn key(name: Str) -> Text { unicode.name_key(as_shown(name)) }

// It has a letter or a digit that shows, in any script.
pub fn is_legible(text: Str) -> Bool {
  for character in text.chars {
    if is_letter_or_digit(character) and not is_drawn_blank(character) { return true }
  }

  false
}

// Some scripts' digits, such as Ethiopic ones, aren't decimal.
fn is_letter_or_digit(character: Char) -> Bool {
  unicode.is_letter(character)
    or unicode.category(character) is :decimal_number | :letter_number | :other_number
}

// Unicode counts Hangul's fillers and the two blank hieroglyphs as letters.
fn is_drawn_blank(character: Char) -> Bool {
  unicode.is_default_ignorable(character) or character is '\u{13441}' | '\u{13442}'
}

expect as_shown(" Snow \u{200b} plow\u{ad}s\u{a0}") == "Snow plows"
expect as_shown("Cafe\u{301}") == "Café" and key("Café") != key("Cafe")
expect is_legible(each("a", "7", "除", "ж", "ש", "٣", "፩", "〇", "\u{200e}…é"))
expect not is_legible(each("", "?!", "🙂", "\u{301}", "\u{115f}\u{1160}", "\u{ffa0}", "\u{13441}"))
