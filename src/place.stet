// Positions in a text, as its author would find them.

// Both count from 1, and a column counts characters.
pub data Place { line: Int, column: Int }

pub Place is Shown {
  fn text(self) -> Text { "line {@line}, column {@column}" }
}

// It's this byte's line, and is as many characters into that line.
pub spec fn Place.is_of(self, text: [u8], offset: Int) -> Bool {
  opaque

  if not 0 <= offset <= text.size { return false }
  @line == text[..offset].count(byte => byte == '\n') + 1
    and @column == text[line_start(text, offset)..offset].char_count() + 1
}

pub spec fn line_start(text: [u8], offset: Int) -> Int {
  require 0 <= offset <= text.size
  decreases offset
  claim 0 <= result <= offset and (result == 0 or text[result - 1] == '\n')
  claim every at in result..offset { text[at] != '\n' }

  if offset == 0 or text[offset - 1] == '\n' { offset } else { line_start(text, offset - 1) }
}

pub fn place_of(text: Str, offset: Size) -> Place {
  require text.is_boundary(offset)
  claim result.is_of(text, offset)

  (_, last_line) = text[..offset].cut_last('\n')
  Place {
    line: text[..offset].count("\n") + 1,
    column: (last_line else text[..offset]).char_count() + 1,
  }
}

expect place_of("", 0) == Place { line: 1, column: 1 }
expect place_of("a\r\né[b]", 5) == Place { line: 2, column: 2 }
