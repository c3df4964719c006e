// Defines what the lists of tags, marks and unbreakable spans have to hold. It checks markup.stet
// and marks.stet against the forum of forum_reading.stet.

import ../dialect { TagRule, meaning }
import ../markup { Span, Tag }
import ./forum_reading { divides_name, is_in_address, is_known, kind_of, token_at }
import ./mark_removal { has_mark_at, mark_end, spells_mark }
import ./tag_spelling { is_closing, name_in }

pub spec fn is_outside(spans: [Span], position: Int) -> Bool {
  every span in spans { position <= span.start or position >= span.end }
}

pub spec fn keeps_names_whole(spans: [Span], text: [u8], rules: [TagRule], until: Int) -> Bool {
  require 0 <= until <= text.size

  every bracket in 0..until {
    every position in 0..=text.size {
      if divides_name(text, rules, bracket, position) { not is_outside(spans, position) }
    }
  }
}

pub spec fn keeps_addresses_whole(spans: [Span], text: [u8], rules: [TagRule], until: Int) -> Bool {
  require 0 <= until <= text.size

  every position in 0..=until {
    if is_in_address(text, rules, position) { not is_outside(spans, position) }
  }
}

// These are just the tags that a forum meets before it gets to `until`.
pub spec fn are_all_tags(tags: [Tag], text: [u8], rules: [TagRule], until: Int) -> Bool {
  require 0 <= until <= text.size
  decreases until

  if until == 0 { return tags.is_empty() }
  at = until - 1
  if token_at(text, rules, at) is not :opening(_) | :closing(_) {
    return are_all_tags(tags, text, rules, at)
  }

  last = tags.last() else return false
  last.start == at
    and is_read_from(last, text, rules)
    and are_all_tags(tags[..tags.size - 1], text, rules, at)
}

pub spec fn is_read_from(tag: Tag, text: [u8], rules: [TagRule]) -> Bool {
  end = tag.start + tag.source.size
  end <= text.size
    and tag.source == text[tag.start..end]
    and tag.name == name_in(tag.source)
    and match token_at(text, rules, tag.start) {
      :opening(size) => tag.is_opening and size == tag.source.size
      :closing(size) => not tag.is_opening and size == tag.source.size
      else => false
    }
}

pub spec fn is_described(tag: Tag, rules: [TagRule]) -> Bool {
  tag.name == name_in(tag.source)
    and is_known(tag.source, rules)
    and kind_of(tag.source, rules) == tag.kind
}

pub spec fn is_in_order(tags: [Tag], until: Int) -> Bool {
  every index, tag in tags {
    tag.start + tag.source.size <= until
      and every earlier in 0..index { tags[earlier].start + tags[earlier].source.size <= tag.start }
  }
}

pub spec fn is_between(tags: [Tag], position: Int) -> Bool {
  every tag in tags {
    position <= tag.start or position >= tag.start + tag.source.size
  }
}

pub spec fn sources(tags: [Tag]) -> [List<u8>] { tags.map(tag => tag.source.bytes) }

// These are just the marks that start before `until`, in order.
pub spec fn are_all_marks(marks: [Tag], text: [u8], rules: [TagRule], until: Int) -> Bool {
  is_in_order(marks, until)
    and (every mark in marks {
      has_mark_at(text, rules, mark.start) and is_mark_in(mark, text, rules)
    })
    and every at in 0..until {
      if has_mark_at(text, rules, at) {
        any mark in marks { mark.start == at }
      }
    }
}

pub spec fn is_mark_in(mark: Tag, text: [u8], rules: [TagRule]) -> Bool {
  spells_mark(text, rules, mark.start)
    and mark.start + mark.source.size == mark_end(text, mark.start)
    and mark.name == name_in(text[mark.start..])
    and meaning(rules, mark.name) == mark.kind
    and mark.is_opening != is_closing(text[mark.start..])
}

// How many kept passages are open after the first `count` marks.
pub spec fn passages_open(marks: [Tag], count: Int) -> Int {
  require 0 <= count <= marks.size

  marks[..count].sum(mark => passages_opened(mark))
}

pub spec fn passages_opened(mark: Tag) -> Int {
  if mark.kind is not :keep { 0 } else if mark.is_opening { 1 } else { -1 }
}
