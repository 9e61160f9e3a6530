// Text that's drawn in another order than it was typed in.

// It has an embedding, an override or an isolate. Those can't be seen, and set the direction of
// what follows them.
pub fn has_controls(text: Str) -> Bool {
  for character in text.chars {
    if is_control(character) { return true }
  }

  false
}

fn is_control(character: Char) -> Bool {
  character is '\u{202a}'..='\u{202e}' | '\u{2066}'..='\u{2069}'
}
