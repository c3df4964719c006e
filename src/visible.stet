// Takes the tags out of a story, and remembers where each byte of the rest came from.

import unicode
import ./dialect { Dialect, TagKind }
import ./markup { Markup, Tag }
import ./separators { Separator, is_hr, read_separator }

// A story as a reader sees it. It has one run before each tag, and one after the last.
pub data Visible { text: Text, origins: List<Origin>, runs: List<Run> }

// The text between two tags. It's at `start` in the story, and `visible_start` without the tags.
pub data Run { text: Str, start: Size, visible_start: Size, depth: Int }

// What a byte of the visible text comes from, which can't be told once the tags are gone.
pub type Origin = prose | code | hr_opening | hr_closing | bullet

// Some of the visible text, and the origin of each of its bytes.
pub type Seen { pub readonly text: Str, origins: [Origin] } where origins.size == text.size

// A declared `[hr]` has no text, so each of its tags is seen as Unicode's stand-in for an object.
const drawn_line = "\u{fffc}"

// A block's tags are seen as paragraph breaks.
pub fn strip_tags(markup: Markup) -> Visible {
  claim result.runs.size == markup.tags.size + 1 and result.origins.size == result.text.size
  claim every index, run in result.runs {
    run.comes_before_tag(markup, index) and run.is_in(result.text)
  }

  claim every index in 1..result.runs.size {
    result.runs[index - 1].visible_end() <= result.runs[index].visible_start
  }

  var text = "", runs = List<Run>(), origins = List<Origin>(), start = 0, depth = 0
  var opened_by: TagKind? = none
  for index, tag in markup.tags {
    invariant runs.size == index and start == after_tags(markup.tags, index)
    invariant every done, run in runs { run.comes_before_tag(markup, done) and run.is_in(text) }

    between = markup.text[start..tag.start]
    runs.push(Run { text: between, start, visible_start: text.size, depth })
    text.add(between)
    add_origins(edit origins, between, opened_by, markup.dialect)
    if is_hr(tag) {
      text.add(drawn_line)
      origins.grow_to(text.size, origin_of(:hr, tag.is_opening))
    } else if tag.kind is :block {
      text.add("\n\n")
      origins.grow_to(text.size, :prose)
    }

    start = tag.end()
    opened_by = if tag.is_opening { tag.kind } else { none }
    depth += if tag.is_opening { 1 } else { -1 }
  }

  rest = markup.text[start..]
  runs.push(Run { text: rest, start, visible_start: text.size, depth })
  text.add(rest)
  add_origins(edit origins, rest, none, markup.dialect)
  Visible { text, origins, runs }
}

// Adds the origins of some text that has no known tags. `opened_by` is the kind of the tag that
// opens just before it, if any. That's enough, since code and addresses have no tags inside them.
fn add_origins(edit origins: List<Origin>, text: Str, opened_by: TagKind?, dialect: Dialect) {
  claim origins.size == old origins.size + text.size

  start = origins.size
  origins.grow_by(text.size, if opened_by is some(:literal) { :code } else { :prose })
  if opened_by is some(:literal | :embed) { return }

  for at, byte in text.bytes {
    if byte == '[' and read_separator(text[at..], dialect) is some(tag) {
      origins[start + at..start + at + tag.size].fill(origin_of(tag.separator, tag.is_opening))
    }
  }
}

table origin_of(separator: Separator, is_opening: Bool) -> Origin {
  :hr     | true  => :hr_opening
  :hr     | false => :hr_closing
  :bullet | true  => :bullet
  :bullet | false => :prose
}

// Says for each byte whether it starts what a reader sees as one character.
pub fn character_starts(text: Str) -> List<Bool> {
  claim result.size == text.size
  claim every at, is_start in result {
    if is_start { text.is_boundary(at) }
  }

  var starts = List.filled(text.size, false), at = 0
  for character in unicode.graphemes(text) {
    invariant starts.size == text.size and text.is_boundary(at) and text.bytes[at..] == _rest.rest

    starts[at] = true
    at += character.size
  }

  starts
}

pub fn Visible.seen(self) -> Seen {
  proved require @origins.size == @text.size

  Seen { text: @text, origins: @origins }
}

pub inline fn Seen.before(self, at: Size) -> Seen {
  Seen { text: @text[..at], origins: @origins[..at] }
}

pub inline fn Seen.after(self, at: Size) -> Seen {
  Seen { text: @text[at..], origins: @origins[at..] }
}

pub fn Seen.starts_with_hr(self) -> Bool { @origins.first() is some(:hr_opening) }

pub fn Seen.ends_with_hr(self) -> Bool { @origins.last() is some(:hr_opening | :hr_closing) }

pub fn Seen.starts_with_bullet(self) -> Bool { @origins.first() is some(:bullet) }

pub fn Seen.ends_with_bullet(self) -> Bool { @origins.last() is some(:bullet) }

pub fn Seen.first_line(self) -> Seen {
  line = @text.cut('\n').0
  Seen { text: line, origins: @origins.first_items(line.size) }
}

pub fn Seen.last_line(self) -> Seen {
  line = @text.cut_last('\n').1 else @text
  Seen { text: line, origins: @origins.last_items(line.size) }
}

pub fn Seen.shows_code(self) -> Bool {
  for at, origin in @origins {
    if origin is :code and @text.bytes.decode_char(at) is some((c, _)) and not is_unseen(c) {
      return true
    }
  }

  false
}

// Besides spaces, there are characters such as the one that turns `❄` into an emoji.
pub fn is_unseen(c: Char) -> Bool { c.is_space() or unicode.is_default_ignorable(c) }

pub spec fn Run.end(self) -> Int { @start + @text.size }

pub spec fn Run.comes_before_tag(self, markup: Markup, index: Int) -> Bool {
  @start == after_tags(markup.tags, index)
    and @end() <= markup.text.size
    and @text == markup.text.bytes[@start..@end()]
    and @end() == (if markup.tags.get(index) is some(tag) { tag.start } else { markup.text.size })
}

pub spec fn Run.visible_end(self) -> Int { @visible_start + @text.size }

pub spec fn Run.is_in(self, visible: Str) -> Bool {
  @visible_end() <= visible.size
    and @text == visible.bytes[@visible_start..@visible_end()]
    and visible.is_boundary(@visible_start)
    and visible.is_boundary(@visible_end())
}

spec fn after_tags(tags: [Tag], count: Int) -> Int {
  if tags.get(count - 1) is some(tag) { tag.start + tag.source.size } else { 0 }
}
