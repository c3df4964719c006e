// Measures a post as a forum does.

// What a forum's limit counts. Tags and line breaks count like any other text.
pub type Unit =
  | characters   // Unicode code points, as in Rust's `chars().count()`.
  | utf16_units  // As in JavaScript, where most emoji count as two.
  | bytes        // Of UTF-8.

// How long some UTF-8 is to a forum. A character's first byte stands for the whole of it.
pub spec fn counted(text: [u8], unit: Unit) -> Int { text.sum(byte => weight(byte, unit)) }

spec fn weight(byte: u8, unit: Unit) -> Int {
  if unit is :bytes { return 1 }
  if byte is 0x80..=0xbf { return 0 }
  if unit is :utf16_units and byte >= 0xf0 { 2 } else { 1 }
}

pub proof fn lengths_add(first: [u8], second: [u8], unit: Unit) {
  claim counted(first + second, unit) == counted(first, unit) + counted(second, unit)
}

pub proof fn counted_is_bounded(text: [u8], unit: Unit) {
  claim 0 <= counted(text, unit) <= 2 * text.size
}

pub fn length_of(text: Str, unit: Unit) -> Size {
  claim result == counted(text, unit)

  match unit {
    :characters => text.bytes.count(starts_character)
    :utf16_units => text.bytes.count(starts_character) + text.bytes.count(starts_surrogate_pair)
    :bytes => text.size
  }
}

fn starts_character(byte: u8) -> Bool { byte & 0xc0 != 0x80 }

fn starts_surrogate_pair(byte: u8) -> Bool { byte >= 0xf0 }

expect Unit.all.map(unit => length_of("aé語🦊", unit)) == [4, 5, 10]

test "lengths agree with the standard library's" (text: Text) {
  expect length_of(text, :characters) == text.char_count()
  expect length_of(text, :utf16_units) == text.utf16_size()
}
