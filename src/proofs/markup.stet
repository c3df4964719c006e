// Shows that the parser keeps in step with the forum that reader.stet defines.

part of markup

// The parser has read up to `at`, and is in the same state as a forum that has.
spec fn Parser.is_at(self, rules: [TagRule], at: Int) -> Bool {
  0 <= at <= @text.size
    and reader_at(@text, rules, at) == Reader { next: at, open: sources(@open) }
    and is_unbroken(@text, rules, at)
    and are_all_tags(@tags, @text, rules, at)
    and is_in_order(@tags, at)
    and every depth, tag in @open {
      tag.is_described(rules) and (depth == @open.size - 1 or tag.kind is not :literal | :embed)
    }
}

// Inside code or an address, the parser goes straight to the closing tag.
spec fn Parser.is_past_verbatim(self, rules: [TagRule], at: Int) -> Bool {
  0 <= at <= @text.size
    and if is_verbatim(sources(@open), rules) and at < @text.size {
      closes(@text.bytes[at..], @open[@open.size - 1].source)
    } else {
      true
    }
}

spec fn Tag.is_described(self, rules: [TagRule]) -> Bool {
  @name == name_in(@source) and is_known(@source, rules) and kind_of(@source, rules) == @kind
}

proof fn skips_text(parser: Parser, rules: [TagRule], from: Int, to: Int) {
  require parser.is_at(rules, from), from <= to <= parser.text.size
  require every at in from..to {
    first_token(parser.text.bytes[at..], rules, sources(parser.open)) is :text
  }

  claim parser.is_at(rules, to)

  passes_text(parser.text, rules, from, to)
  no_more_tags(parser.tags, parser.text, rules, from, to)
}

proof fn takes_tag(before: Parser, after: Parser, rules: [TagRule], tag: Tag) {
  require before.is_at(rules, tag.start), tag.is_read_from(before.text, rules)
  require after.text == before.text, after.tags == before.tags + [tag]
  require if tag.is_opening {
    after.open == before.open + [tag]
      and tag.is_described(rules)
      and not is_verbatim(sources(before.open), rules)
  } else {
    after.open == before.open[..before.open.size - 1]
  }

  claim after.is_at(rules, tag.start + tag.source.size)

  end = tag.start + tag.source.size
  prove reader_at(after.text, rules, tag.start + 1)
    == Reader { next: end, open: sources(after.open) }
  passes_tag(after.text, rules, tag.start + 1, end)
  prove are_all_tags(after.tags, after.text, rules, tag.start + 1)
  no_more_tags(after.tags, after.text, rules, tag.start + 1, end)
}

proof fn no_more_tags(tags: [Tag], text: [u8], rules: [TagRule], from: Int, to: Int) {
  require 0 <= from <= to <= text.size, are_all_tags(tags, text, rules, from)
  require every at in from..to { token_at(text, rules, at) is :text | :rest_of_tag }
  decreases to
  claim are_all_tags(tags, text, rules, to)

  if from < to { no_more_tags(tags, text, rules, from, to - 1) }
}
