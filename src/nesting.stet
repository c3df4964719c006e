// Tracks which tags are open, while moving forward through a chapter.

import ./length { Unit, length_of }
import ./markup { Tag }

pub type Nesting {
  pub readonly tags: [Tag],
  pub readonly unit: Unit,
  // How many of the tags are behind this position.
  passed: Size = 0,
  // The outermost comes first.
  pub readonly open: List<Tag> = [],
  // The length of `closing_tags()`, which is needed at every possible break.
  pub readonly closing_length: Int = 0,
}

pub fn Nesting.new(tags: [Tag], unit: Unit) -> Nesting { Nesting { tags, unit } }

pub fn Nesting.advance_to(edit self, position: Size) {
  while @tags.get(@passed) is some(tag) and tag.start < position {
    if tag.is_opening {
      @open.push(tag)
      @closing_length += length_of(closing_tag(tag), @unit)
    } else {
      closed = @open.pop() else panic("the parser refuses a closing tag that closes nothing")
      @closing_length -= length_of(closing_tag(closed), @unit)
    }

    @passed += 1
  }
}

// Each tag is reopened just as it was typed, so it keeps its title, author or address.
pub fn Nesting.opening_tags(self) -> Text {
  var text = ""
  for tag in @open { text.add(tag.source) }
  text
}

pub fn Nesting.closing_tags(self) -> Text {
  var text = ""
  for tag in reverse @open { text.add(closing_tag(tag)) }
  text
}

fn closing_tag(opening: Tag) -> Text { "[/{opening.name}]" }
