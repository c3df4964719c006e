// Positions in a text, as its author would find them.

// Both count from 1, and a column counts characters.
pub data Place { line: Int, column: Int }

pub Place is Shown {
  fn text(self) -> Text { "line {@line}, column {@column}" }
}

pub fn place_of(text: Str, offset: Size) -> Place {
  require text.is_boundary(offset)

  (_, last_line) = text[..offset].cut_last('\n')
  Place {
    line: text[..offset].count("\n") + 1,
    column: (last_line else text[..offset]).char_count() + 1,
  }
}

expect place_of("", 0) == Place { line: 1, column: 1 }
expect place_of("a\r\né[b]", 5) == Place { line: 2, column: 2 }
