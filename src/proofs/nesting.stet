// Shows that the stack of tags is the one that a forum has at the same position.

part of nesting

pub proof fn nests_as_read(markup: Markup, position: Int) {
  require 0 <= position <= markup.text.size

  spec open = open_at(markup.tags, position)
  spec read = reader_at(markup.text, markup.rules, position).open
  claim reopening(open) == opening_all(read) and closing(open) == closing_all(read)

  lists_earlier_tags(markup.tags, markup.text, markup.rules, markup.text.size, position)
  earlier = markup.tags[..count_before(markup.tags, position)]
  leaves_open_as_read(earlier, markup.text, markup.rules, position)
  spells_as_read(open)
}

proof fn lists_earlier_tags(tags: [Tag], text: [u8], rules: [TagRule], until: Int, position: Int) {
  require 0 <= position <= until <= text.size, are_all_tags(tags, text, rules, until)
  decreases until
  claim every tag in tags { tag.start < until }
  claim are_all_tags(tags[..count_before(tags, position)], text, rules, position)

  if until == 0 { return }
  is_tag = token_at(text, rules, until - 1) is :opening(_) | :closing(_)
  earlier = if is_tag { tags[..tags.size - 1] } else { tags }
  lists_earlier_tags(earlier, text, rules, until - 1, min(position, until - 1))
}

proof fn leaves_open_as_read(tags: [Tag], text: [u8], rules: [TagRule], until: Int) {
  require 0 <= until <= text.size, are_all_tags(tags, text, rules, until)
  decreases until
  claim sources(left_open(tags)) == reader_at(text, rules, until).open
  claim every tag in left_open(tags) { tag.name == name_in(tag.source) }

  if until == 0 { return }
  is_tag = token_at(text, rules, until - 1) is :opening(_) | :closing(_)
  leaves_open_as_read(if is_tag { tags[..tags.size - 1] } else { tags }, text, rules, until - 1)
}

proof fn spells_as_read(open: [Tag]) {
  require every tag in open { tag.name == name_in(tag.source) }
  decreases open.size
  claim reopening(open) == opening_all(sources(open))
    and closing(open) == closing_all(sources(open))

  if open.is_empty() { return }
  spells_as_read(open[..open.size - 1])
}

pub proof fn parsed_tags_nest(tags: [Tag], text: [u8], rules: [TagRule], until: Int) {
  require 0 <= until <= text.size <= Size.max_items(), are_all_tags(tags, text, rules, until)
  decreases until
  claim are_nested(tags)
  claim closing(left_open(tags)).size <= 2 * reader_at(text, rules, until).next

  if until == 0 { return }
  is_tag = token_at(text, rules, until - 1) is :opening(_) | :closing(_)
  earlier = if is_tag { tags[..tags.size - 1] } else { tags }
  parsed_tags_nest(earlier, text, rules, until - 1)
  leaves_open_as_read(earlier, text, rules, until - 1)
}
