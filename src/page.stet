// Defines what a forum shows of a text, and proves that a part of it shows the same by itself.

part proofs/page

import ./dialect { TagRule }
import ./reader {
  Reader, can_break_at, closes, divides_name, first_token, is_known, is_unbroken, is_valid,
  is_verbatim, passes_tag, passes_text, reader_at, token_at, can_break_at_end,
}
import ./spelling {
  after_name, after_spaces, after_word, has_attribute, is_closing, is_valid_name, name_in,
  start_alike, starts_like_tag, tag_ignores_what_follows, tag_size,
}

// A visible byte, and the tags around it as they were typed, with the outermost first.
pub spec data Mark { byte: u8, inside: List<List<u8>> }

// All that a forum shows of a text, apart from whitespace.
pub spec fn shown(text: [u8], rules: [TagRule]) -> [Mark] {
  shown_between(text, rules, 0, text.size)
}

pub spec fn shown_between(text: [u8], rules: [TagRule], start: Int, end: Int) -> [Mark] {
  decreases max(end, 0)

  if not 0 <= start < end <= text.size { return [] }
  at = end - 1
  earlier = shown_between(text, rules, start, at)
  if token_at(text, rules, at) is not :text or text[at].is_space() { return earlier }
  earlier + [Mark { byte: text[at], inside: reader_at(text, rules, at).open }]
}

// Part of a chapter, after the tags that are open at its start, and before those to close at its
// end.
pub spec fn standalone(chapter: [u8], rules: [TagRule], start: Int, end: Int) -> [u8] {
  require 0 <= start <= end <= chapter.size

  opening_all(reader_at(chapter, rules, start).open)
    + chapter[start..end]
    + closing_all(reader_at(chapter, rules, end).open)
}

pub spec fn opening_all(open: [List<u8>]) -> [u8] {
  innermost = open.last() else return []
  opening_all(open[..open.size - 1]) + innermost
}

pub spec fn closing_all(open: [List<u8>]) -> [u8] {
  claim result.is_empty() or result[0] == '['

  innermost = open.last() else return []
  closing_of(innermost) + closing_all(open[..open.size - 1])
}

pub spec fn closing_of(tag: [u8]) -> [u8] { ['[', '/'] + name_in(tag) + [']'] }
