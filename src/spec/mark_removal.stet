// Defines what's left of a chapter without its marks, a byte at a time. It checks marks.stet and
// story.stet, and shares no code with them.

part proofs/mark_removal

import ../dialect { TagRule, has_no_marks }
import ../place { Place, line_start }
import ./forum_display { ShownByte, shown, shown_between }
import ./forum_reading {
  Reader, first_token, is_known, is_unbroken, is_valid, passes_tag, is_verbatim, passes_text,
  reader_at, starts_like_mark, token_at,
}
import ./tag_spelling {
  after_name, after_quoted, after_values, is_closing, name_in, starts_like_tag,
  tag_ignores_what_follows, tag_size,
}

// The chapter as it would be if its marks had never been typed.
pub spec fn story_of(chapter: [u8], rules: [TagRule]) -> [u8] {
  story_before(chapter, rules, chapter.size)
}

pub spec fn story_before(chapter: [u8], rules: [TagRule], until: Int) -> [u8] {
  require 0 <= until <= chapter.size
  decreases until
  claim result.size == story_position(chapter, rules, until)

  if until == 0 { return [] }
  earlier = story_before(chapter, rules, until - 1)
  if is_omitted(chapter, rules, until - 1) { earlier } else { earlier + [chapter[until - 1]] }
}

// How much of the story was typed before this position in the chapter.
pub spec fn story_position(chapter: [u8], rules: [TagRule], typed: Int) -> Int {
  decreases max(typed, 0)
  claim 0 <= result <= max(typed, 0)

  if typed <= 0 { return 0 }
  earlier = story_position(chapter, rules, typed - 1)
  if is_omitted(chapter, rules, typed - 1) { earlier } else { earlier + 1 }
}

// The chapter's byte at `typed` is the story's at `position`.
pub spec fn is_origin(chapter: [u8], rules: [TagRule], typed: Int, position: Int) -> Bool {
  0 <= typed < chapter.size
    and not is_omitted(chapter, rules, typed)
    and story_position(chapter, rules, typed) == position
}

// It's where the author typed the story's byte at `position`.
pub spec fn is_typed_place(place: Place, chapter: [u8], rules: [TagRule], position: Int) -> Bool {
  opaque

  any typed in 0..chapter.size {
    is_origin(chapter, rules, typed, position) and place.is_of(chapter, typed)
  }
}

// Neither the first nor the last of these bytes is left out.
pub spec fn is_typed_span(chapter: [u8], rules: [TagRule], start: Int, end: Int) -> Bool {
  0 <= start <= end <= chapter.size
    and not is_omitted(chapter, rules, start)
    and (start == end or not is_omitted(chapter, rules, end - 1))
}

// A byte is left out if it's in a mark, or on a line of only marks and whitespace.
pub spec fn is_omitted(chapter: [u8], rules: [TagRule], at: Int) -> Bool {
  opaque

  0 <= at < chapter.size
    and (is_in_mark(chapter, rules, at)
      or is_line_of_marks(chapter, rules, line_start(chapter, at), line_end(chapter, at)))
}

pub spec fn is_line_of_marks(chapter: [u8], rules: [TagRule], start: Int, end: Int) -> Bool {
  require 0 <= start and end <= chapter.size

  (any at in start..end { is_in_mark(chapter, rules, at) })
    and every at in start..end { is_in_mark(chapter, rules, at) or chapter[at].is_space() }
}

// A line includes its line feed.
pub spec fn line_end(text: [u8], at: Int) -> Int {
  require 0 <= at < text.size
  decreases text.size - at
  claim at < result <= text.size and (result == text.size or text[result - 1] == '\n')
  claim every other in at..result - 1 { text[other] != '\n' }

  if at + 1 == text.size or text[at] == '\n' { at + 1 } else { line_end(text, at + 1) }
}

pub spec fn is_in_mark(text: [u8], rules: [TagRule], at: Int) -> Bool {
  opaque

  any start in 0..=at {
    has_mark_at(text, rules, start) and at < mark_end(text, start)
  }
}

// What a forum would show of the chapter as it's typed, apart from its marks.
pub spec fn shown_around_marks(chapter: [u8], rules: [TagRule], until: Int) -> [ShownByte] {
  require 0 <= until <= chapter.size
  decreases until

  if until == 0 { return [] }
  earlier = shown_around_marks(chapter, rules, until - 1)
  if is_in_mark(chapter, rules, until - 1) { return earlier }
  earlier + shown_between(chapter, rules, until - 1, until)
}

pub spec fn has_mark_at(text: [u8], rules: [TagRule], at: Int) -> Bool {
  0 <= at < text.size and token_at(text, rules, at) is :mark
}

// A mark has no value, so it ends just after its name.
pub spec fn mark_end(text: [u8], start: Int) -> Int {
  require 0 <= start <= text.size

  start + after_name(text[start..]) + 1
}

pub spec fn spells_mark(text: [u8], rules: [TagRule], at: Int) -> Bool {
  0 <= at < text.size
    and starts_like_mark(text[at..], rules)
    and text.get(mark_end(text, at) - 1) == ']'
}

// The forum's tags are valid, and no mark has a value or is in the way of a tag.
pub spec fn can_unmark(text: [u8], rules: [TagRule]) -> Bool {
  reader_at(text, rules, text.size).open.is_empty()
    and every at in 0..text.size { is_sound_at(text, rules, at) }
}

pub spec fn is_sound_at(text: [u8], rules: [TagRule], at: Int) -> Bool {
  require 0 <= at < text.size

  match token_at(text, rules, at) {
    :broken => false
    :mark => spells_mark(text, rules, at)
    :text => text[at] != '['
      or is_verbatim(reader_at(text, rules, at).open, rules)
      or not would_be_tag(text, rules, at)
    else => true
  }
}

// A mark follows this `[`, which would start a known tag if none did.
pub spec fn would_be_tag(text: [u8], rules: [TagRule], at: Int) -> Bool {
  opaque

  require 0 <= at < text.size

  bracket = ['['] + unmarked_run(text, rules, at + 1)
  spells_mark(text, rules, run_end(text, at + 1))
    and starts_like_tag(bracket)
    and is_known(bracket, rules)
}

// The text without its marks, up to any other `[` or the line's end.
pub spec fn unmarked_run(text: [u8], rules: [TagRule], from: Int) -> [u8] {
  require 0 <= from <= text.size
  decreases text.size - from

  end = run_end(text, from)
  if not spells_mark(text, rules, end) { return text[from..end] }
  text[from..end] + unmarked_run(text, rules, mark_end(text, end))
}

pub spec fn run_end(text: [u8], from: Int) -> Int {
  require 0 <= from <= text.size
  decreases text.size - from
  claim from <= result <= text.size and text.get(result) is none | some('[' | '\n')
  claim every at in from..result { text[at] is not '[' | '\n' }

  if from == text.size or text[from] is '[' | '\n' { from } else { run_end(text, from + 1) }
}

// A mark opens and closes none of the forum's tags.
pub proof fn passes_mark(text: [u8], rules: [TagRule], start: Int) {
  require spells_mark(text, rules, start)

  spec before = reader_at(text, rules, start)
  spec end = mark_end(text, start)

  require before.next == start, not is_verbatim(before.open, rules)

  claim token_at(text, rules, start) is :mark
  claim every at in start + 1..end { text[at] is not '[' | '\n' }
  claim reader_at(text, rules, end) == Reader { next: end, open: before.open }

  passes_text(text, rules, start + 1, end)
}

pub spec fn is_unmarked(chapter: [u8], rules: [TagRule]) -> Bool {
  every at in 0..chapter.size { not has_mark_at(chapter, rules, at) }
}

pub proof fn only_declared_marks_count(chapter: [u8], rules: [TagRule]) {
  claim if has_no_marks(rules) { is_unmarked(chapter, rules) }
}

// So for a chapter with no marks, a claim about its story is about the chapter itself.
pub proof fn is_its_own_story(chapter: [u8], rules: [TagRule], until: Int) {
  require is_unmarked(chapter, rules), 0 <= until <= chapter.size
  decreases until
  claim story_before(chapter, rules, until) == chapter[..until]
  claim shown_around_marks(chapter, rules, until) == shown_between(chapter, rules, 0, until)

  if until == 0 { return }
  is_its_own_story(chapter, rules, until - 1)
}

// Taking out the marks leaves none, and leaves each visible byte inside just the tags that it had.
pub proof fn keeps_its_tags(chapter: [u8], rules: [TagRule]) {
  require can_unmark(chapter, rules)

  spec story = story_of(chapter, rules)
  claim is_valid(story, rules)
  claim shown(story, rules) == shown_around_marks(chapter, rules, chapter.size)

  reads_in_step(chapter, rules, chapter.size)
}
