import ./dialect { TagRule }

fn unmark(chapter: Str) -> Story {
  rules = [TagRule { name: "split", kind: :break }, TagRule { name: "keep", kind: :keep }]
  Story(chapter, Dialect(rules))
}

test "a line of only marks and ASCII whitespace goes whole" {
  expect unmark("a\n \t[keep] [split]\r\nb\n[/keep] ").text() == "a\nb\n"
  expect unmark("[split]\n[split]\n\n \na").text() == "\n \na"
}

test "elsewhere only the mark goes" {
  expect unmark("a [split] b\n [split]c").text() == "a  b\n c"
  expect unmark("[split]\u{a0}\n[b][split][/b]\n").text() == "\u{a0}\n[b][/b]\n"
}

test "positions lead back to the chapter, and leave out the marks at their edges" {
  story = unmark("[keep]\né[split]b[/keep]c")
  expect story.typed_span(0, 2) == Span { start: 7, end: 9 }
  expect story.typed_span(2, 4) == Span { start: 16, end: 25 }
  expect story.place_of(2) == Place { line: 2, column: 9 }
  expect story.marks.map(mark => story.position_of(mark.start)) == [0, 2, 3]
}
