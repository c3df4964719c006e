// Tracks which tags are open, while moving forward through a story.

part proofs/nesting

import ./dialect { TagRule }
import ./length { Unit, counted, counted_is_bounded, length_of, lengths_add }
import ./markup { Markup, Tag }
import ./spec/forum_display { closing_all, opening_all }
import ./spec/forum_reading { reader_at, token_at }
import ./spec/parsed_tags { are_all_tags, sources }
import ./spec/tag_spelling { name_in }

// The tags that are open at a position in the story, with the outermost first.
pub spec fn open_at(tags: [Tag], position: Int) -> [Tag] {
  left_open(tags[..count_before(tags, position)])
}

spec fn count_before(tags: [Tag], position: Int) -> Int {
  tags.find_where(tag => tag.start >= position) else tags.size
}

spec fn left_open(tags: [Tag]) -> [Tag] {
  last = tags.last() else return []
  open = left_open(tags[..tags.size - 1])
  if last.is_opening { open + [last] } else { open[..max(open.size - 1, 0)] }
}

pub spec fn reopening(open: [Tag]) -> [u8] { open.flat_map(tag => tag.source.bytes) }

pub spec fn closing(open: [Tag]) -> [u8] {
  innermost = open.last() else return []
  "[/{innermost.name}]".bytes + closing(open[..open.size - 1])
}

// Every closing tag closes something, and what's open can be measured without overflow.
pub spec fn are_nested(tags: [Tag]) -> Bool {
  every index, tag in tags {
    (tag.is_opening or not left_open(tags[..index]).is_empty())
      and closing(left_open(tags[..index + 1])).size <= 2 * Size.max_items()
  }
}

pub type Nesting {
  pub readonly tags: [Tag],
  pub readonly unit: Unit,
  pub readonly position: Size = 0,
  // How many of the tags are before the position.
  passed: Size = 0,
  // The outermost comes first.
  pub readonly open: List<Tag> = [],
  // The length of `closing_tags()`, which is needed at every possible break.
  pub readonly closing_length: Int = 0,
}
  claim are_nested(@tags)
  claim 0 <= @closing_length <= 4 * Size.max_items()
  claim @passed == count_before(@tags, @position)
  claim @open == open_at(@tags, @position)
  claim @closing_length == counted(closing(@open), @unit)

pub fn Nesting.new(tags: [Tag], unit: Unit) -> Nesting {
  proved require are_nested(tags)

  Nesting { tags, unit }
}

pub fn Nesting.advance_to(edit self, position: Size) {
  require position >= @position
  claim never panics
  claim @position == position and @tags == old @tags and @unit == old @unit

  @position = position
  while @tags.get(@passed) is some(tag) and tag.start < position {
    invariant @passed <= @tags.size

    // The stack lags behind the position until the loop has passed every tag before it.
    invariant @open == left_open(@tags[..@passed])
    invariant @closing_length == counted(closing(@open), @unit)
    invariant 0 <= @closing_length <= 4 * Size.max_items()

    proof counted_is_bounded(closing(left_open(@tags[..@passed + 1])), @unit)
    if tag.is_opening {
      @open.push(tag)
      @closing_length += length_of(closing_tag(tag), @unit)
    } else {
      closed = @open.pop() else panic("the parser refuses a closing tag that closes nothing")
      proof lengths_add("[/{closed.name}]".bytes, closing(@open), @unit)
      @closing_length -= length_of(closing_tag(closed), @unit)
    }

    prove @open == left_open(@tags[..@passed + 1])
      and @closing_length == counted(closing(@open), @unit)
    @passed += 1
  }
}

// Each tag is reopened just as it was typed, so it keeps its title, author or address.
pub fn Nesting.opening_tags(self) -> Text {
  claim result == reopening(@open)

  var text = ""
  for tag in @open { text.add(tag.source) }
  text
}

pub fn Nesting.closing_tags(self) -> Text {
  claim result == closing(@open)

  var text = ""
  for depth, tag in reverse @open {
    invariant text.bytes + closing(@open[..depth]) == closing(@open)

    text.add(closing_tag(tag))
  }

  text
}

fn closing_tag(opening: Tag) -> Text { "[/{opening.name}]" }

// How many more of these tags open than close.
spec fn balance(tags: [Tag]) -> Int {
  tags.sum(tag => if tag.is_opening { 1 } else { -1 })
}

// A spoiler is never forgotten. Whatever opens and closes inside it, it stays open until a closing
// tag comes that nothing inside it accounts for.
pub proof fn stays_open(earlier: [Tag], spoiler: Tag, inside: [Tag]) {
  require spoiler.is_opening
  require every count in 0..=inside.size { balance(inside[..count]) >= 0 }

  spec open = left_open(earlier + [spoiler] + inside)
  spec depth = left_open(earlier).size

  claim open.size == depth + 1 + balance(inside) and open[depth] == spoiler

  if not inside.is_empty() { stays_open(earlier, spoiler, inside[..inside.size - 1]) }
}
