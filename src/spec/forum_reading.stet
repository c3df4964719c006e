// Defines how a forum reads markup, a byte at a time. It checks the parser in markup.stet, and
// shares no code with it.

import unicode
import ../dialect { TagKind, TagRule, meaning }
import ./tag_spelling { after_name, is_bare, is_closing, name_in, starts_like_tag, tag_size }

pub spec data Reader {
  // Where it looks next, which is ahead of its position while it's inside a tag.
  next: Int,
  // The tags that it has opened and not closed, with the outermost first.
  open: List<List<u8>>,
}

// What a forum makes of the next byte. It should never be sent the start of an author's `mark`.
pub spec type Token = text | opening(size: Int) | closing(size: Int) | broken | mark | rest_of_tag

// The state of a forum that has read a text up to this position.
pub spec fn reader_at(text: [u8], rules: [TagRule], position: Int) -> Reader {
  require 0 <= position <= text.size
  decreases position
  claim position <= result.next <= text.size
  claim result.next == position or text[result.next - 1] == ']'

  if position == 0 { return Reader { next: 0, open: [] } }
  at = position - 1
  reader = reader_at(text, rules, at)
  if reader.next > at { return reader }
  match first_token(text[at..], rules, reader.open) {
    :opening(size) => Reader { next: at + size, open: reader.open + [text[at..at + size]] }
    :closing(size) => Reader { next: at + size, open: reader.open[..reader.open.size - 1] }
    else => Reader { next: position, open: reader.open }
  }
}

pub spec fn token_at(text: [u8], rules: [TagRule], at: Int) -> Token {
  require 0 <= at <= text.size

  reader = reader_at(text, rules, at)
  if reader.next > at { :rest_of_tag } else { first_token(text[at..], rules, reader.open) }
}

pub spec fn first_token(rest: [u8], rules: [TagRule], open: [List<u8>]) -> Token {
  opaque

  claim result is not :rest_of_tag
  claim if result is not :text { starts_like_tag(rest) }
  claim (result is :mark) == (starts_like_mark(rest, rules) and not is_verbatim(open, rules))
  claim if result is :opening(size) { tag_size(rest) == size }
  claim if result is :closing(size) {
    tag_size(rest) == size and is_closing(rest) and open.size > 0
  }

  closes_innermost = open.last() is some(innermost) and closes(rest, innermost)
  if is_verbatim(open, rules) and not closes_innermost { return :text }
  if not starts_like_tag(rest) or not is_known(rest, rules) { return :text }
  if starts_like_mark(rest, rules) and not is_verbatim(open, rules) { return :mark }

  size = tag_size(rest) else return :broken
  if not is_closing(rest) {
    :opening(size)
  } else if closes_innermost {
    :closing(size)
  } else {
    :broken
  }
}

pub spec fn is_known(tag: [u8], rules: [TagRule]) -> Bool {
  meaning(rules, name_in(tag)) is some(kind) and kind is not :plain_text
}

pub spec fn starts_like_mark(text: [u8], rules: [TagRule]) -> Bool {
  starts_like_tag(text) and meaning(rules, name_in(text)) is some(:break | :keep)
}

pub spec fn asks_for_break(text: [u8], rules: [TagRule], at: Int) -> Bool {
  require 0 <= at <= text.size

  token_at(text, rules, at) is :mark and meaning(rules, name_in(text[at..])) is some(:break)
}

pub spec fn closes(rest: [u8], opening: [u8]) -> Bool {
  claim if result { rest.starts_with("[/") }

  is_closing(rest)
    and tag_size(rest) is not none
    and unicode.folded(name_in(rest)) == unicode.folded(name_in(opening))
}

// A link with no value holds its address.
pub spec fn kind_of(tag: [u8], rules: [TagRule]) -> TagKind? {
  key = unicode.folded(name_in(tag))
  if is_bare(tag) and (key == "url" or key == "email") { return :embed }
  meaning(rules, name_in(tag))
}

// Inside code or an address, the only tag is the one that closes it.
pub spec fn is_verbatim(open: [List<u8>], rules: [TagRule]) -> Bool {
  open.last() is some(innermost) and kind_of(innermost, rules) is some(:literal | :embed)
}

// Every tag is spelled properly, and closed in the right order, and none is a mark.
pub spec fn is_valid(text: [u8], rules: [TagRule]) -> Bool {
  opaque
  is_unbroken(text, rules, text.size) and reader_at(text, rules, text.size).open.is_empty()
}

pub spec fn is_unbroken(text: [u8], rules: [TagRule], until: Int) -> Bool {
  require 0 <= until <= text.size

  every at in 0..until { token_at(text, rules, at) is not :broken | :mark }
}

// A post can end here without dividing a tag or an address, or making a tag of part of a word.
pub spec fn can_break_at(text: [u8], rules: [TagRule], position: Int) -> Bool {
  opaque

  0 <= position <= text.size
    and reader_at(text, rules, position).next == position
    and not is_in_address(text, rules, position)
    and every bracket in 0..position { not divides_name(text, rules, bracket, position) }
}

pub spec fn is_in_address(text: [u8], rules: [TagRule], position: Int) -> Bool {
  require 0 <= position <= text.size

  reader_at(text, rules, position).open.last() is some(tag) and kind_of(tag, rules) is some(:embed)
}

// Outside of code, `[/irony` is text, but the `[/i` that it starts with is a broken tag.
pub spec fn divides_name(text: [u8], rules: [TagRule], bracket: Int, position: Int) -> Bool {
  require 0 <= bracket <= text.size

  token_at(text, rules, bracket) is :text
    and not is_verbatim(reader_at(text, rules, bracket).open, rules)
    and text[bracket..].starts_with("[/")
    and bracket + 2 < position < bracket + after_name(text[bracket..])
}

// Nothing changes while a forum passes over text.
pub proof fn passes_text(text: [u8], rules: [TagRule], from: Int, to: Int) {
  require 0 <= from <= to <= text.size, reader_at(text, rules, from).next == from

  spec open = reader_at(text, rules, from).open

  require every at in from..to { first_token(text[at..], rules, open) is :text }
  decreases to

  claim every at in from..=to { reader_at(text, rules, at) == Reader { next: at, open } }
  claim every at in from..to { token_at(text, rules, at) is :text }

  if from < to { passes_text(text, rules, from, to - 1) }
}

// Nothing changes between a tag's first byte and its end.
pub proof fn passes_tag(text: [u8], rules: [TagRule], from: Int, to: Int) {
  require 0 <= from <= to <= text.size, reader_at(text, rules, from).next >= to
  decreases to
  claim every at in from..=to { reader_at(text, rules, at) == reader_at(text, rules, from) }
  claim every at in from..to { token_at(text, rules, at) is :rest_of_tag }

  if from < to { passes_tag(text, rules, from, to - 1) }
}

pub proof fn can_break_at_ends(text: [u8], rules: [TagRule]) {
  require is_valid(text, rules)
  claim can_break_at(text, rules, 0) and can_break_at(text, rules, text.size)
}
