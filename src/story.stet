// Takes the marks out of a chapter, and remembers where the rest was typed.

part proofs/story

import ./dialect { Dialect, TagRule }
import ./markup { Span, Tag, find_marks }
import ./markup_error { MarkupError }
import ./place { Place, place_of }
import ./spec/forum_reading { is_valid }
import ./spec/mark_removal {
  can_unmark, is_in_mark, is_its_own_story, is_omitted, is_origin, is_typed_place, is_typed_span,
  positions_follow, story_before, story_of, story_position,
}
import ./spec/parsed_tags { are_all_marks, passages_open }

// A chapter as it would be if its marks had never been typed.
pub type Story {
  pub readonly chapter: Str,
  // These have their positions in the chapter.
  pub readonly marks: List<Tag>,
  // This is none if there are no marks, which saves copying the chapter.
  unmarked: Text?,
  omissions: List<Omission>,
  pub readonly rules: ProofOnly<List<TagRule>>,
}
  claim (if @unmarked is some(text) { text.bytes } else { @chapter.bytes })
    == story_of(@chapter, @rules)
  claim are_all_marks(@marks, @chapter, @rules, @chapter.size)
  claim passages_open(@marks, @marks.size) == 0
  claim are_all_omissions(@omissions, @chapter, @rules, @chapter.size)

// One byte that's left out, where it is in the chapter, and where it would be in the story.
data Omission { typed: Size, position: Size }

pub fn Story.new(chapter: Str, dialect: Dialect) -> Story fails MarkupError {
  from chapter
  claim terminates
  claim never panics
  claim if succeeds { result.chapter == chapter and result.rules == dialect.rules }
  claim if succeeds {
    result.marks.is_empty() or can_unmark(chapter, dialect.rules)
  }

  claim if fails error {
    not is_valid(chapter, dialect.rules) and error.is_true_of(chapter, dialect.rules)
  }

  rules = dialect.rules
  marks: List<Tag> = if dialect.has_marks { find_marks(chapter, dialect) } else { [] }
  if marks.is_empty() {
    proof is_its_own_story(chapter, rules, chapter.size)
    return Story { chapter, marks, unmarked: none, omissions: [], rules }
  }

  var text = "", omissions = List<Omission>(), start = 0
  for at, omits in bytes_to_omit(chapter, marks, rules) {
    invariant 0 <= start <= at and (start == 0 or is_omitted(chapter, rules, start - 1))
    invariant every earlier in start..at { not is_omitted(chapter, rules, earlier) }
    invariant text.bytes + chapter.bytes[start..at] == story_before(chapter, rules, at)
    invariant are_all_omissions(omissions, chapter, rules, at)

    if not omits { continue }
    proof omits_only_characters(chapter, rules, start)
    proof omits_only_characters(chapter, rules, at)
    if start < at { text.add(chapter[start..at]) }
    omissions.push(Omission { typed: at, position: text.size })
    start = at + 1
  }

  proof omits_only_characters(chapter, rules, start)
  text.add(chapter[start..])
  Story { chapter, marks, unmarked: text, omissions, rules }
}

pub fn Story.text(self) -> Str {
  if @unmarked is some(text) { text } else { @chapter }
}

// Says for each byte whether it's in a mark, or on a line of only marks and whitespace.
fn bytes_to_omit(chapter: [u8], marks: [Tag], rules: ProofOnly<List<TagRule>>) -> List<Bool> {
  proved require are_all_marks(marks, chapter, rules, chapter.size)
  claim result.size == chapter.size
  claim every at, omits in result { omits == is_omitted(chapter, rules, at) }

  var omitted = List.filled(chapter.size, false), start = 0
  for index, mark in marks {
    invariant every at, omits in omitted {
      omits == any done in marks[..index] { done.start <= at < done.start + done.source.size }
    }

    omitted[mark.start..mark.end()].fill(true)
  }

  while start < chapter.size {
    invariant start == 0 or start == chapter.size or chapter[start - 1] == '\n'
    invariant every at in 0..start { omitted[at] == is_omitted(chapter, rules, at) }
    invariant every at in start..chapter.size { omitted[at] == is_in_mark(chapter, rules, at) }

    end = if chapter[start..].find('\n') is some(size) { start + size + 1 } else { chapter.size }

    if has_only_marks(chapter[start..end], omitted[start..end]) { omitted[start..end].fill(true) }
    start = end
  }

  omitted
}

fn has_only_marks(line: [u8], in_mark: [Bool]) -> Bool {
  proved require line.size == in_mark.size
  claim result == (in_mark.has(true) and every at, byte in line { in_mark[at] or byte.is_space() })

  for at, byte in line {
    if not in_mark[at] and not byte.is_space() { return false }
  }

  in_mark.has(true)
}

// Turns a position in the chapter into one in the story.
pub fn Story.position_of(self, typed: Size) -> Size {
  proved require typed <= @chapter.size
  claim result == story_position(@chapter, @rules, typed) and result <= @text().size

  count = @omissions.partition_point(omission => omission.typed < typed)
  typed - count
}

// Returns where one of the story's bytes is in the chapter.
fn Story.origin_of(self, position: Size) -> Size {
  proved require position < @text().size
  claim is_origin(@chapter, @rules, result, position) and @chapter[result] == @text()[position]

  count = @omissions.partition_point(omission => omission.position <= position)
  proof finds_origin(self, position, count)
  position + count
}

// Returns the least of the chapter that has the story's bytes from `start` up to `end`.
pub fn Story.typed_span(self, start: Size, end: Size) -> Span {
  proved require start <= end <= @text().size and start < @text().size
  claim is_typed_span(@chapter, @rules, result.start, result.end)
  claim story_position(@chapter, @rules, result.start) == start
  claim story_position(@chapter, @rules, result.end) == end

  first = @origin_of(start)
  if start == end { return Span { start: first, end: first } }
  last = @origin_of(end - 1)

  Span { start: first, end: last + 1 }
}

// Returns where the author will find one of the story's characters.
pub fn Story.place_of(self, position: Size) -> Place {
  proved require position < @text().size and @text().is_boundary(position)
  claim is_typed_place(result, @chapter, @rules, position)

  place_of(@chapter, @origin_of(position))
}
