// Shows that the parser keeps in step with the forum that spec/forum_reading.stet defines.

part of markup

// The parser has read up to `at`, and is in the same state as a forum that has.
spec fn Parser.is_at(self, rules: [TagRule], at: Int) -> Bool {
  0 <= at <= @text.size
    and reader_at(@text, rules, at) == Reader { next: at, open: sources(@open) }
    and are_all_tags(@tags, @text, rules, at)
    and is_in_order(@tags, at)
    and (every tag in @tags {
      @text.is_boundary(tag.start)
        and @text.is_boundary(tag.start + tag.source.size)
        and is_described(tag, rules)
    })
    and keeps_names_whole(@unbreakable, @text, rules, at)
    and @settled(at) <= at
    and keeps_addresses_whole(@unbreakable, @text, rules, @settled(at))
    and every depth, tag in @open {
      tag.is_opening
        and is_read_from(tag, @text, rules)
        and is_described(tag, rules)
        and (depth == @open.size - 1 or tag.kind is not :literal | :embed)
    }
}

// An address only becomes unbreakable when its closing tag is read.
spec fn Parser.settled(self, at: Int) -> Int {
  if @open.last() is some(tag) and tag.kind is :embed { tag.start } else { at }
}

// Inside code or an address, the parser goes straight to the closing tag.
spec fn Parser.is_past_verbatim(self, rules: [TagRule], at: Int) -> Bool {
  0 <= at <= @text.size
    and if is_verbatim(sources(@open), rules) and at < @text.size {
      closes(@text.bytes[at..], @open[@open.size - 1].source)
    } else {
      true
    }
}

proof fn skips_text(parser: Parser, rules: [TagRule], from: Int, to: Int) {
  require parser.is_at(rules, from), from <= to <= parser.text.size
  require every at in from..to {
    first_token(parser.text.bytes[at..], rules, sources(parser.open)) is :text
  }

  require is_verbatim(sources(parser.open), rules) or every at in from..to {
    if parser.text.bytes[at..].starts_with("[/") {
      every position in at + 3..at + after_name(parser.text.bytes[at..]) {
        not is_outside(parser.unbreakable, position)
      }
    }
  }

  claim parser.is_at(rules, to)
  claim every at in from..to { token_at(parser.text, rules, at) is :text }
  claim every at in from..to {
    reader_at(parser.text, rules, at).open == sources(parser.open)
  }
}

// These bytes are in a tag, or in code or an address, so none can start a tag or a mark.
spec fn are_passed_over(text: [u8], rules: [TagRule], from: Int, to: Int) -> Bool {
  0 <= from and to <= text.size and every at in from..to {
    token_at(text, rules, at) is :rest_of_tag
      or (token_at(text, rules, at) is :text
        and is_verbatim(reader_at(text, rules, at).open, rules))
  }
}

proof fn skips_mark(parser: Parser, rules: [TagRule], start: Int) {
  require parser.is_at(rules, start), parser.is_past_verbatim(rules, start)
  require spells_mark(parser.text, rules, start)

  spec end = mark_end(parser.text, start)
  claim parser.is_at(rules, end) and parser.is_past_verbatim(rules, end)
  claim token_at(parser.text, rules, start) is :mark
  claim every at in start + 1..end {
    token_at(parser.text, rules, at) is :text and parser.text[at] != '['
  }

  skips_text(parser, rules, start + 1, end)
}

proof fn takes_tag(before: Parser, after: Parser, rules: [TagRule], tag: Tag) {
  require before.is_at(rules, tag.start), is_read_from(tag, before.text, rules)
  require after.text == before.text, after.tags == before.tags + [tag], is_described(tag, rules)
  require if tag.is_opening {
    after.open == before.open + [tag] and not is_verbatim(sources(before.open), rules)
  } else {
    after.open == before.open[..before.open.size - 1]
  }

  require after.unbreakable
    == before.unbreakable
      + if before.open.last() is some(innermost) and innermost.kind is :embed {
        [Span { start: innermost.start, end: tag.end() }]
      } else {
        []
      }

  claim after.is_at(rules, tag.start + tag.source.size)
  claim are_passed_over(after.text, rules, tag.start + 1, tag.start + tag.source.size)

  end = tag.start + tag.source.size
  prove reader_at(after.text, rules, tag.start + 1)
    == Reader { next: end, open: sources(after.open) }
  passes_tag(after.text, rules, tag.start + 1, end)
  no_more_tags(after.tags, after.text, rules, tag.start + 1, end)

  prove keeps_names_whole(after.unbreakable, after.text, rules, end)
  prove keeps_addresses_whole(after.unbreakable, after.text, rules, after.settled(end))
}

proof fn keeps_more_whole(before: Parser, after: Parser, rules: [TagRule], at: Int) {
  require before.is_at(rules, at)
  require after.text == before.text, after.tags == before.tags, after.open == before.open
  require every span in before.unbreakable { after.unbreakable.has(span) }
  claim after.is_at(rules, at)

  prove every position in 0..=after.text.size {
    if is_outside(after.unbreakable, position) { is_outside(before.unbreakable, position) }
  }
}

proof fn no_more_tags(tags: [Tag], text: [u8], rules: [TagRule], from: Int, to: Int) {
  require 0 <= from <= to <= text.size, are_all_tags(tags, text, rules, from)
  require every at in from..to { token_at(text, rules, at) is :text | :rest_of_tag }
  decreases to
  claim are_all_tags(tags, text, rules, to)

  if from < to { no_more_tags(tags, text, rules, from, to - 1) }
}

pub proof fn lists_every_tag(tags: [Tag], text: [u8], rules: [TagRule], until: Int) {
  require 0 <= until <= text.size, are_all_tags(tags, text, rules, until)
  decreases until
  claim every tag in tags { is_read_from(tag, text, rules) }
  claim every at in 0..until {
    if token_at(text, rules, at) is :opening(_) | :closing(_) {
      any tag in tags { tag.start == at }
    }
  }

  if until == 0 { return }
  is_tag = token_at(text, rules, until - 1) is :opening(_) | :closing(_)
  lists_every_tag(if is_tag { tags[..tags.size - 1] } else { tags }, text, rules, until - 1)
}

// The parser's two lists are all that's needed to tell where a post can end.
pub proof fn can_break_between(markup: Markup, position: Int) {
  require 0 <= position <= markup.text.size
  require is_between(markup.tags, position), is_outside(markup.unbreakable, position)
  claim can_break_at(markup.text, markup.rules, position)

  is_in_a_listed_tag(markup.tags, markup.text, markup.rules, markup.text.size, position)
}

proof fn is_in_a_listed_tag(tags: [Tag], text: [u8], rules: [TagRule], until: Int, position: Int) {
  require 0 <= position <= until <= text.size, are_all_tags(tags, text, rules, until)
  decreases until

  spec next = reader_at(text, rules, position).next
  claim next == position
    or any tag in tags { tag.start < position and tag.start + tag.source.size == next }

  if until == 0 { return }
  is_tag = token_at(text, rules, until - 1) is :opening(_) | :closing(_)
  earlier = if is_tag { tags[..tags.size - 1] } else { tags }
  is_in_a_listed_tag(earlier, text, rules, until - 1, min(position, until - 1))
}

// This bracket starts a known tag that's unfinished, or the next one on its line spells a mark.
spec fn may_hold_mark(text: [u8], rules: [TagRule], start: Int) -> Bool {
  require 0 <= start < text.size

  if starts_like_tag(text[start..]) and is_known(text[start..], rules) {
    tag_spelling.tag_size(text[start..]) is none
  } else {
    spells_mark(text, rules, run_end(text, start + 1))
  }
}

proof fn is_invalid_from(parser: Parser, rules: [TagRule], start: Int) {
  spec text = parser.text.bytes

  require parser.is_at(rules, start), parser.is_past_verbatim(rules, start)
  require start < text.size, may_hold_mark(text, rules, start)

  claim not is_valid(text, rules)

  // An unfinished tag is invalid itself. Otherwise a forum reads on to the mark.
  if not (starts_like_tag(text[start..]) and is_known(text[start..], rules)) {
    passes_text(text, rules, start, run_end(text, start + 1))
  }
}
