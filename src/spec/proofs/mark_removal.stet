// Shows that a forum reads a story just as it would the chapter, apart from the marks.

part of mark_removal

// The story's position never goes back, and never gains on the chapter's.
pub proof fn positions_follow(chapter: [u8], rules: [TagRule], earlier: Int, later: Int) {
  require 0 <= earlier <= later <= chapter.size
  decreases later

  spec first = story_position(chapter, rules, earlier)
  claim first <= story_position(chapter, rules, later) <= first + later - earlier
  claim story_before(chapter, rules, earlier).is_prefix_of(story_before(chapter, rules, later))

  if earlier < later { positions_follow(chapter, rules, earlier, later - 1) }
}

// What's left of the chapter from this position on.
spec fn story_after(chapter: [u8], rules: [TagRule], from: Int) -> [u8] {
  require 0 <= from <= chapter.size
  decreases chapter.size - from

  if from == chapter.size { return [] }
  later = story_after(chapter, rules, from + 1)
  if is_omitted(chapter, rules, from) { later } else { [chapter[from]] + later }
}

proof fn story_adds_up(chapter: [u8], rules: [TagRule], at: Int) {
  require 0 <= at <= chapter.size
  decreases chapter.size - at
  claim story_of(chapter, rules)
    == story_before(chapter, rules, at) + story_after(chapter, rules, at)

  if at < chapter.size { story_adds_up(chapter, rules, at + 1) }
}

proof fn omits(chapter: [u8], rules: [TagRule], from: Int, to: Int) {
  require 0 <= from <= to <= chapter.size, every at in from..to { is_omitted(chapter, rules, at) }
  decreases to - from
  claim story_after(chapter, rules, from) == story_after(chapter, rules, to)

  if from < to { omits(chapter, rules, from + 1, to) }
}

// A `[` that isn't in a mark, with no line feed between it and `at`. That line isn't left out.
spec fn follows_bracket(chapter: [u8], rules: [TagRule], bracket: Int, at: Int) -> Bool {
  0 <= bracket < at <= chapter.size
    and chapter[bracket] == '['
    and not is_in_mark(chapter, rules, bracket)
    and every other in bracket..at { chapter[other] != '\n' }
}

// No mark starts before this position and ends after it.
spec fn is_between_marks(chapter: [u8], rules: [TagRule], position: Int) -> Bool {
  every start in 0..position {
    if has_mark_at(chapter, rules, start) { mark_end(chapter, start) <= position }
  }
}

proof fn keeps_run(chapter: [u8], rules: [TagRule], bracket: Int, from: Int, to: Int) {
  require follows_bracket(chapter, rules, bracket, from), is_between_marks(chapter, rules, from)
  require from <= to <= chapter.size, every at in from..to - 1 { chapter[at] != '\n' }
  require every at in from..to { not has_mark_at(chapter, rules, at) }
  claim every at in from..to { not is_omitted(chapter, rules, at) }
  claim story_after(chapter, rules, from) == chapter[from..to] + story_after(chapter, rules, to)
}

// The text starts with this run, and then a `[`, a line feed or its end.
spec fn starts_with_run(text: [u8], run: [u8]) -> Bool {
  run.is_prefix_of(text) and text.get(run.size) is none | some('[' | '\n')
}

// What follows a bracket in the story is what `unmarked_run` says, unless marks are text there.
proof fn finds_run(chapter: [u8], rules: [TagRule], bracket: Int, from: Int) {
  require follows_bracket(chapter, rules, bracket, from), is_between_marks(chapter, rules, from)
  require can_unmark(chapter, rules), reader_at(chapter, rules, from).next == from
  decreases chapter.size - from

  spec end = run_end(chapter, from)
  spec reads_marks = not is_verbatim(reader_at(chapter, rules, from).open, rules)
  spec run = if reads_marks { unmarked_run(chapter, rules, from) } else { chapter[from..end] }
  claim starts_with_run(story_after(chapter, rules, from), run)

  passes_text(chapter, rules, from, end)
  keeps_run(chapter, rules, bracket, from, end)
  if reads_marks and spells_mark(chapter, rules, end) {
    after = mark_end(chapter, end)
    passes_mark(chapter, rules, end)

    omits(chapter, rules, end, after)
    finds_run(chapter, rules, bracket, after)
  }
}

// Whether a bracket starts a tag, and which, is settled before another `[` or the line's end.
proof fn run_settles_tag(text: [u8], run: [u8]) {
  require starts_with_run(text, run), not run.is_empty()
  claim starts_like_tag(text) == starts_like_tag(run) and name_in(text) == name_in(run)
  claim is_closing(text) == is_closing(run)
  claim if is_closing(text) { tag_size(text) == tag_size(run) }
}

proof fn same_text_token(one: [u8], other: [u8], run: [u8], rules: [TagRule], open: [List<u8>]) {
  require starts_with_run(one, run), starts_with_run(other, run), not run.is_empty()
  require first_token(one, rules, open) is :text
  claim first_token(other, rules, open) is :text

  run_settles_tag(one, run)
}

proof fn text_stays_text(chapter: [u8], rules: [TagRule], at: Int) {
  require can_unmark(chapter, rules), 0 <= at < chapter.size, not is_omitted(chapter, rules, at)
  require token_at(chapter, rules, at) is :text

  spec open = reader_at(chapter, rules, at).open
  spec rest = story_after(chapter, rules, at)
  claim first_token(rest, rules, open) is :text

  if chapter[at] != '[' { return }
  end = run_end(chapter, at + 1)
  finds_run(chapter, rules, at, at + 1)
  if not is_verbatim(open, rules) and spells_mark(chapter, rules, end) {
    run = unmarked_run(chapter, rules, at + 1)
    run_settles_tag(rest, ['['] + run)
  } else {
    same_text_token(chapter[at..], rest, ['['] + chapter[at + 1..end], rules, open)
  }
}

proof fn tag_stays_tag(chapter: [u8], rules: [TagRule], at: Int, size: Int) {
  require 0 <= at < chapter.size, not is_in_mark(chapter, rules, at)
  require token_at(chapter, rules, at) == :opening(size)
    or token_at(chapter, rules, at) == :closing(size)

  spec open = reader_at(chapter, rules, at).open
  spec rest = story_after(chapter, rules, at)
  claim every other in at..at + size { not is_omitted(chapter, rules, other) }
  claim size <= rest.size and rest[..size] == chapter[at..at + size]
  claim first_token(rest, rules, open) == first_token(chapter[at..], rules, open)

  tag_is_on_one_line(chapter[at..], size)

  passes_tag(chapter, rules, at + 1, at + size)
  keeps_run(chapter, rules, at, at + 1, at + size)
  tag_ignores_what_follows(chapter[at..], rest, size)
}

proof fn tag_is_on_one_line(text: [u8], size: Int) {
  require tag_size(text) == size
  claim every at in 0..size { text[at] != '\n' }

  if text[after_name(text)] != ']' { values_are_on_one_line(text, after_name(text), size) }
}

proof fn values_are_on_one_line(text: [u8], from: Int, size: Int) {
  require from >= 0, after_values(text, from) == size
  decreases size - from
  claim every at in from..size { text[at] != '\n' }

  if text[from] == ']' { return }
  is_quoted = text[from] == '=' and text.get(from + 1) is some('"' | '\'')
  next = if is_quoted { after_quoted(text, from + 1) else never } else { from + 1 }
  values_are_on_one_line(text, next, size)
}

proof fn marks_hold_no_tags(chapter: [u8], rules: [TagRule], at: Int) {
  require can_unmark(chapter, rules), 0 <= at < chapter.size, chapter[at] == '['
  claim is_in_mark(chapter, rules, at) == has_mark_at(chapter, rules, at)
}

// A forum that has read this much of the chapter is in the same state as one that read the story.
spec fn is_in_step(chapter: [u8], rules: [TagRule], typed: Int) -> Bool {
  require 0 <= typed <= chapter.size

  story = story_of(chapter, rules)
  position = story_position(chapter, rules, typed)
  reader = reader_at(chapter, rules, typed)
  position <= story.size
    and reader_at(story, rules, position)
      == Reader { ..reader, next: reader.next - typed + position }
    and (every at in typed..reader.next { not is_omitted(chapter, rules, at) })
    and is_unbroken(story, rules, position)
    and shown_between(story, rules, 0, position) == shown_around_marks(chapter, rules, typed)
}

proof fn reads_in_step(chapter: [u8], rules: [TagRule], until: Int) {
  require can_unmark(chapter, rules), 0 <= until <= chapter.size
  decreases until
  claim is_in_step(chapter, rules, until)

  if until == 0 { return }
  at = until - 1
  reads_in_step(chapter, rules, at)
  if chapter[at] == '[' { marks_hold_no_tags(chapter, rules, at) }
  if not is_omitted(chapter, rules, at) { steps_along(chapter, rules, at) }
}

proof fn steps_along(chapter: [u8], rules: [TagRule], at: Int) {
  require can_unmark(chapter, rules), 0 <= at < chapter.size
  require is_in_step(chapter, rules, at), not is_omitted(chapter, rules, at)
  claim is_in_step(chapter, rules, at + 1)

  story = story_of(chapter, rules)
  position = story_position(chapter, rules, at)
  token = token_at(chapter, rules, at)
  story_adds_up(chapter, rules, at)
  prove story[position..] == story_after(chapter, rules, at)
  prove position < story.size and story[position] == chapter[at]
  prove not is_in_mark(chapter, rules, at)
  prove is_sound_at(chapter, rules, at)
  if chapter[at] == '[' { marks_hold_no_tags(chapter, rules, at) }
  if token is :opening(size) | :closing(size) {
    tag_stays_tag(chapter, rules, at, size)
    prove story[position..position + size] == chapter[at..at + size]
  } else if token is :text {
    text_stays_text(chapter, rules, at)
  }

  prove token_at(story, rules, position) == token
}
