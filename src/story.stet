// Takes the marks out of a chapter, and remembers where the rest was typed.

import ./dialect { Dialect }
import ./markup { MarkupError, Span, Tag, find_marks }
import ./place { Place, place_of }

// A chapter as it would be if its marks had never been typed.
pub type Story {
  pub readonly chapter: Str,
  // These have their positions in the chapter.
  pub readonly marks: List<Tag>,
  // This is none if there are no marks, which saves copying the chapter.
  unmarked: Text?,
  omissions: List<Omission>,
}

// One byte that's left out, where it is in the chapter, and where it would be in the story.
data Omission { typed: Size, position: Size }

pub fn Story.new(chapter: Str, dialect: Dialect) -> Story fails MarkupError {
  from chapter

  marks: List<Tag> = if dialect.has_marks() { find_marks(chapter, dialect) } else { [] }
  if marks.is_empty() {
    return Story { chapter, marks, unmarked: none, omissions: [] }
  }

  var text = "", omissions = List<Omission>(), start = 0
  for at, is_omitted in bytes_to_omit(chapter, marks) {
    if not is_omitted { continue }
    if start < at { text.add(chapter[start..at]) }
    omissions.push(Omission { typed: at, position: text.size })
    start = at + 1
  }

  text.add(chapter[start..])
  Story { chapter, marks, unmarked: text, omissions }
}

pub fn Story.text(self) -> Str {
  if @unmarked is some(text) { text } else { @chapter }
}

// Says for each byte whether it's in a mark, or on a line of only marks and whitespace.
fn bytes_to_omit(chapter: [u8], marks: [Tag]) -> List<Bool> {
  var omitted = List.filled(chapter.size, false), start = 0
  for mark in marks { omitted[mark.start..mark.end()].fill(true) }

  while start < chapter.size {
    end = if chapter[start..].find('\n') is some(size) { start + size + 1 } else { chapter.size }
    if has_only_marks(chapter[start..end], omitted[start..end]) { omitted[start..end].fill(true) }
    start = end
  }

  omitted
}

fn has_only_marks(line: [u8], in_mark: [Bool]) -> Bool {
  for at, byte in line {
    if not in_mark[at] and not byte.is_space() { return false }
  }

  in_mark.has(true)
}

// Turns a position in the chapter into one in the story.
pub fn Story.position_of(self, typed: Size) -> Size {
  typed - @omissions.partition_point(omission => omission.typed < typed)
}

// Returns where one of the story's bytes is in the chapter.
fn Story.origin_of(self, position: Size) -> Size {
  position + @omissions.partition_point(omission => omission.position <= position)
}

// Returns the least of the chapter that has the story's bytes from `start` up to `end`.
pub fn Story.typed_span(self, start: Size, end: Size) -> Span {
  first = @origin_of(start)
  Span { start: first, end: if start == end { first } else { @origin_of(end - 1) + 1 } }
}

// Returns where the author will find one of the story's characters.
pub fn Story.place_of(self, position: Size) -> Place { place_of(@chapter, @origin_of(position)) }
