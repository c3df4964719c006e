// Shows that a forum reads a passage the same way in a post as in its story.

part of forum_display

// An excerpt is valid by itself, and each of its bytes is inside just the tags that it was.
pub proof fn stands_alone(story: [u8], rules: [TagRule], start: Int, end: Int) {
  require is_valid(story, rules), 0 <= start <= end <= story.size
  require can_break_at(story, rules, start), can_break_at(story, rules, end)

  spec post = standalone(story, rules, start, end)
  claim is_valid(post, rules)
  claim shown(post, rules) == shown_between(story, rules, start, end)

  open = reader_at(story, rules, start).open
  left_open = reader_at(story, rules, end).open
  first = opening_all(open).size
  last = first + end - start
  opens_only_tags(story, rules, start)
  reads_openings(post, rules, open)
  reads_alike(story, start, post, first, end - start, end - start, rules)
  reads_closings(post, rules, last, left_open)
  shown_adds_up(post, rules, 0, first, last)
  shown_adds_up(post, rules, 0, last, post.size)
}

// No tag reaches from one valid line into the next.
pub proof fn lines_stand_alone(first: [u8], second: [u8], rules: [TagRule]) {
  require is_valid(first, rules), is_valid(second, rules)

  spec both = first + ['\n'] + second
  claim is_valid(both, rules)
  claim shown(both, rules) == shown(first, rules) + shown(second, rules)

  reads_alike(first, 0, both, 0, first.size, first.size, rules)
  reads_alike(second, 0, both, first.size + 1, second.size, second.size, rules)
  shown_adds_up(both, rules, 0, first.size + 1, both.size)
}

// Dropping whitespace from the edge of a post changes nothing else.
pub proof fn skips_whitespace(text: [u8], rules: [TagRule], start: Int, end: Int) {
  require 0 <= start <= end <= text.size, every at in start..end { text[at].is_space() }
  require can_break_at(text, rules, start) or can_break_at(text, rules, end)
  claim can_break_at(text, rules, start) and can_break_at(text, rules, end)
  claim reader_at(text, rules, start).open == reader_at(text, rules, end).open
  claim shown_between(text, rules, start, end).is_empty()
}

pub proof fn trims_alike(text: [u8], rules: [TagRule]) {
  require is_valid(text, rules)
  claim is_valid(text.trim(), rules) and shown(text.trim(), rules) == shown(text, rules)

  start = text.size - text.trim_start().size
  end = start + text.trim().size
  skips_whitespace(text, rules, 0, start)
  skips_whitespace(text, rules, end, text.size)
  stands_alone(text, rules, start, end)
  prove standalone(text, rules, start, end) == text.trim()
  shown_adds_up(text, rules, 0, start, end)
  shown_adds_up(text, rules, 0, end, text.size)
}

pub proof fn shown_adds_up(text: [u8], rules: [TagRule], start: Int, middle: Int, end: Int) {
  require 0 <= start <= middle <= end <= text.size
  decreases end
  claim shown_between(text, rules, start, end)
    == shown_between(text, rules, start, middle) + shown_between(text, rules, middle, end)

  if middle < end { shown_adds_up(text, rules, start, middle, end - 1) }
}

// The `size` bytes at `from` in `one` have been copied to `to` in `other`, inside the same tags.
spec fn is_copied(one: [u8], from: Int, other: [u8], to: Int, size: Int, rules: [TagRule]) -> Bool {
  0 <= from <= from + size <= one.size
    and 0 <= to <= to + size <= other.size
    and one[from..from + size] == other[to..to + size]
    and other.get(to + size) is none | some('[' | '\n')
    and reader_at(one, rules, from).next == from
    and reader_at(other, rules, to) == Reader { next: to, open: reader_at(one, rules, from).open }
}

proof fn reads_alike(
  one: [u8],
  from: Int,
  other: [u8],
  to: Int,
  size: Int,
  done: Int,
  rules: [TagRule],
) {
  require is_copied(one, from, other, to, size, rules), 0 <= done <= size
  require is_valid(one, rules), can_break_at(one, rules, from + size), is_unbroken(other, rules, to)
  decreases done

  spec original = reader_at(one, rules, from + done)
  claim reader_at(other, rules, to + done)
    == Reader { next: original.next - from + to, open: original.open }
  claim is_unbroken(other, rules, to + done)
  claim shown_between(other, rules, to, to + done) == shown_between(one, rules, from, from + done)

  if done == 0 { return }
  at = done - 1
  reads_alike(one, from, other, to, size, at, rules)
  reader = reader_at(one, rules, from + at)
  if reader.next == from + at {
    ends_by(one, rules, from + done, from + size)

    // The copy doesn't end in the `[/i` of a longer word, which would then read as a tag.
    prove not divides_name(one, rules, from + at, from + size)
    same_token(one[from + at..], other[to + at..], size - at, rules, reader.open)
  }
}

proof fn ends_by(text: [u8], rules: [TagRule], earlier: Int, later: Int) {
  require 0 <= earlier <= later <= text.size
  decreases later
  claim reader_at(text, rules, earlier).next <= reader_at(text, rules, later).next

  if earlier < later { ends_by(text, rules, earlier, later - 1) }
}

// What comes after a copy can't finish a tag that the copy only seems to start.
proof fn same_token(one: [u8], other: [u8], size: Int, rules: [TagRule], open: [List<u8>]) {
  require size > 0, start_alike(one, other, size), other.get(size) is none | some('[' | '\n')
  require match first_token(one, rules, open) {
    :opening(tag) | :closing(tag) => tag <= size
    :text => is_verbatim(open, rules) or not (one.starts_with("[/") and 2 < size < after_name(one))
    else => false
  }

  claim first_token(other, rules, open) == first_token(one, rules, open) by {
    unfold first_token(other, rules, open)
  }

  if first_token(one, rules, open) is :opening(tag) | :closing(tag) {
    tag_ignores_what_follows(one, other, tag)
  } else if starts_like_tag(other) {
    after = after_name(other)
    prove after <= size
    if is_closing(other) {
      if tag_size(other) is some(tag) { tag_ignores_what_follows(other, one, tag) }
    }
  }
}

// Each of these tags would open if it were typed after the ones before it.
spec fn can_reopen(open: [List<u8>], rules: [TagRule]) -> Bool {
  tag = open.last() else return true
  outer = open[..open.size - 1]
  tag_size(tag) == tag.size
    and not is_closing(tag)
    and is_known(tag, rules)
    and not starts_like_mark(tag, rules)
    and not is_verbatim(outer, rules)
    and can_reopen(outer, rules)
}

proof fn opens_only_tags(text: [u8], rules: [TagRule], position: Int) {
  require 0 <= position <= text.size
  decreases position
  claim can_reopen(reader_at(text, rules, position).open, rules)

  if position == 0 { return }
  at = position - 1
  opens_only_tags(text, rules, at)
  if token_at(text, rules, at) is :opening(size) {
    tag_ignores_what_follows(text[at..], text[at..at + size], size)
  }
}

proof fn reads_openings(text: [u8], rules: [TagRule], open: [List<u8>]) {
  spec end = opening_all(open).size

  require can_reopen(open, rules), end <= text.size, text[..end] == opening_all(open)
  decreases open.size

  claim reader_at(text, rules, end) == Reader { next: end, open }
  claim is_unbroken(text, rules, end) and shown_between(text, rules, 0, end).is_empty()

  tag = open.last() else return
  outer = open[..open.size - 1]
  start = end - tag.size
  reads_openings(text, rules, outer)
  tag_ignores_what_follows(tag, text[start..], tag.size)
  passes_tag(text, rules, start + 1, end)
  shows_nothing(text, rules, start, end)
  shown_adds_up(text, rules, 0, start, end)
}

proof fn reads_closings(text: [u8], rules: [TagRule], start: Int, open: [List<u8>]) {
  require can_reopen(open, rules), 0 <= start <= text.size, text[start..] == closing_all(open)
  require reader_at(text, rules, start) == Reader { next: start, open },
    is_unbroken(text, rules, start)
  decreases open.size
  claim is_valid(text, rules) and shown_between(text, rules, start, text.size).is_empty()

  tag = open.last() else return
  size = closing_of(tag).size
  end = start + size
  tag_ignores_what_follows(closing_of(tag), text[start..], size)
  passes_tag(text, rules, start + 1, end)
  reads_closings(text, rules, end, open[..open.size - 1])
  shows_nothing(text, rules, start, end)
  shown_adds_up(text, rules, start, end, text.size)
}

pub proof fn shows_nothing(text: [u8], rules: [TagRule], start: Int, end: Int) {
  require 0 <= start <= end <= text.size
  require every at in start..end {
    text[at].is_space() or token_at(text, rules, at) is not :text
  }

  decreases end
  claim shown_between(text, rules, start, end).is_empty()

  if start < end { shows_nothing(text, rules, start, end - 1) }
}
