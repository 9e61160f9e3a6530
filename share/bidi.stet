// Text that's drawn in another order than it was typed in.

// It has an embedding, an override or an isolate. Those can't be seen, and set the direction of
// what follows them.
pub fn has_controls(text: Str) -> Bool {
  for character in text.chars {
    if is_control(character) { return true }
  }

  false
}

fn is_control(character: Char) -> Bool {
  character is '\u{202a}'..='\u{202e}' | '\u{2066}'..='\u{2069}'
}

pub fn without_controls(text: Str) -> Text {
  var kept = ""
  for character in text.chars {
    if not is_control(character) { kept.push_char(character) }
  }

  kept
}

// What someone typed, as the page draws it: unable to turn around the words or figures beside it.
// Its own controls are left out, since one could end an isolate or a <bdi> early, and since a name
// should be drawn as it's compared.
pub fn isolated(typed: Str) -> Text {
  text = without_controls(typed)
  if not has_right_to_left(text) { return text }
  var shown = "\u{2068}"
  for character in text.chars {
    // The end of a paragraph ends an isolate too, so the next gets its own.
    if character is '\n' | '\r' | '\u{1c}'..='\u{1e}' | '\u{85}' | '\u{2029}' {
      shown.add("\u{2069}{character}\u{2068}")
    } else {
      shown.push_char(character)
    }
  }

  shown + "\u{2069}"
}

// These are the right-to-left mark, and the blocks that Unicode keeps for such scripts.
fn has_right_to_left(text: Str) -> Bool {
  for character in text.chars {
    if character is '\u{200f}' | '\u{590}'..='\u{8ff}' | '\u{fb1d}'..='\u{fdff}'
        | '\u{fe70}'..='\u{fefe}' | '\u{10800}'..='\u{10fff}' | '\u{1e800}'..='\u{1efff}' {
      return true
    }
  }

  false
}

test isolated {
  "Café 除雪"           => "Café 除雪"
  "\u{202e}laH\u{202c}" => "laH"
  "מלח"                 => "\u{2068}מלח\u{2069}"
  "ملح\u{2069}\u{202e}" => "\u{2068}ملح\u{2069}"
  "Grit\u{200f}"        => "\u{2068}Grit\u{200f}\u{2069}"
  "Grit\u{2029}מלח"     => "\u{2068}Grit\u{2069}\u{2029}\u{2068}מלח\u{2069}"
}
