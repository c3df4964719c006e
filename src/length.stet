// Measures a post as a forum does.

// What a forum's limit counts. Tags and line breaks count like any other text.
pub type Unit =
  | characters   // Unicode code points, as in Rust's `chars().count()`.
  | utf16_units  // As in JavaScript, where most emoji count as two.
  | bytes        // Of UTF-8.

pub fn length_of(text: Str, unit: Unit) -> Size {
  match unit {
    :characters => text.bytes.count(starts_character)
    :utf16_units => text.bytes.count(starts_character) + text.bytes.count(starts_surrogate_pair)
    :bytes => text.size
  }
}

fn starts_character(byte: u8) -> Bool { byte & 0xc0 != 0x80 }

fn starts_surrogate_pair(byte: u8) -> Bool { byte >= 0xf0 }

expect Unit.all.map(unit => length_of("aé語🦊", unit)) == [4, 5, 10]

test "lengths agree with the standard library's" (text: Text) {
  expect length_of(text, :characters) == text.char_count()
  expect length_of(text, :utf16_units) == text.utf16_size()
}
