// Defines what a forum shows of a text, and proves that a part of it shows the same by itself. It
// checks how nesting.stet and layout.stet close and reopen tags.

part proofs/forum_display

import unicode
import ../dialect { TagRule, declared_kind, meaning }
import ./forum_reading {
  Reader, can_break_at, divides_name, first_token, is_known, is_unbroken, is_valid, is_verbatim,
  passes_tag, reader_at, starts_like_mark, token_at,
}
import ./tag_spelling {
  after_name, is_closing, name_in, start_alike, starts_like_tag, tag_ignores_what_follows, tag_size,
}

// A visible byte, and the tags around it as they were typed, with the outermost first.
pub spec data ShownByte { byte: u8, inside: List<List<u8>> }

// All that a forum shows of a text, apart from whitespace.
pub spec fn shown(text: [u8], rules: [TagRule]) -> [ShownByte] {
  shown_between(text, rules, 0, text.size)
}

pub spec fn shown_between(text: [u8], rules: [TagRule], start: Int, end: Int) -> [ShownByte] {
  decreases max(end, 0)

  if not 0 <= start < end <= text.size { return [] }
  at = end - 1
  earlier = shown_between(text, rules, start, at)
  if token_at(text, rules, at) is not :text or text[at].is_space() { return earlier }
  earlier + [ShownByte { byte: text[at], inside: reader_at(text, rules, at).open }]
}

// Part of a story, after the tags that are open at its start, and before those to close at its
// end.
pub spec fn standalone(story: [u8], rules: [TagRule], start: Int, end: Int) -> [u8] {
  require 0 <= start <= end <= story.size

  opening_all(reader_at(story, rules, start).open)
    + story[start..end]
    + closing_all(reader_at(story, rules, end).open)
}

pub spec fn opening_all(open: [List<u8>]) -> [u8] {
  innermost = open.last() else return []
  opening_all(open[..open.size - 1]) + innermost
}

pub spec fn closing_all(open: [List<u8>]) -> [u8] {
  claim result.is_empty() or result[0] == '['

  innermost = open.last() else return []
  closing_of(innermost) + closing_all(open[..open.size - 1])
}

pub spec fn closing_of(tag: [u8]) -> [u8] { ['[', '/'] + name_in(tag) + [']'] }

// These definitions do hide things. Outside of code, nothing after a `[spoiler]` is shown in the
// open before a closing tag could have come, unless the caller has redefined it.
pub proof fn spoiler_hides(text: [u8], rules: [TagRule], start: Int, end: Int) {
  require 0 <= start < end <= text.size, text[start..].starts_with("[spoiler]")
  require declared_kind(rules, "spoiler") is none

  spec before = reader_at(text, rules, start)

  require before.next == start, not is_verbatim(before.open, rules)
  require every at in start..end { not text[at..].starts_with("[/") }
  decreases end

  claim reader_at(text, rules, end).open.has("[spoiler]")
  claim every seen in shown_between(text, rules, start, end) { seen.inside.has("[spoiler]") }

  if end > start + 1 {
    spoiler_hides(text, rules, start, end - 1)
  } else {
    prove after_name(text[start..]) == 8 and name_in(text[start..]) == "spoiler"
    prove unicode.folded("spoiler") == "spoiler"
    prove meaning(rules, "spoiler") is some(:span)
    prove token_at(text, rules, start) == :opening(9)
    prove text[start..start + 9] == "[spoiler]"
  }
}
