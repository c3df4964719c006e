// Chooses where each post ends, and cuts the chapter there.

import ./breaks { Break, are_breaks_of, blank_lines_size }
import ./length { Unit, counted, length_of }
import ./markup { Markup }
import ./nesting { Nesting, closing, nests_as_read, open_at, reopening }
import ./page { Mark, shown, shown_adds_up, shown_between, skips_whitespace, standalone }
import ./reader { can_break_at, can_break_at_ends }
import ./prose { Boundary }

// The chapter's bytes from `start` up to `end`. `text` has them with their tags reopened and
// closed.
pub data Excerpt { start: Size, end: Size, ends_at: Boundary, text: Text }

// Even the shortest excerpt from `start` has this length, which is too much.
pub data NoRoom { start: Size, length: Int }

pub spec fn without_whitespace(text: [u8]) -> [u8] { text.filter(byte => not byte.is_space()) }

pub spec fn Excerpt.is_cut_from(self, markup: Markup) -> Bool {
  @start <= @end <= markup.text.size
    and can_break_at(markup.text, markup.rules, @start)
    and can_break_at(markup.text, markup.rules, @end)
    and @text == standalone(markup.text, markup.rules, @start, @end)
}

pub spec fn shown_in(markup: Markup, excerpts: [Excerpt]) -> [Mark] {
  excerpts.flat_map(excerpt => shown_between(markup.text, markup.rules, excerpt.start, excerpt.end))
}

pub spec fn joined(chapter: [u8], excerpts: [Excerpt]) -> [u8] {
  excerpts.flat_map(excerpt => between(chapter, excerpt.start, excerpt.end))
}

pub spec fn between(chapter: [u8], start: Int, end: Int) -> [u8] {
  if 0 <= start <= end <= chapter.size { chapter[start..end] } else { [] }
}

// Divides the chapter into excerpts whose lengths are at most `room`.
pub fn divide(markup: Markup, breaks: [Break], room: Int, unit: Unit) -> List<Excerpt>
    fails NoRoom {
  proved require are_breaks_of(breaks, markup)
  claim if succeeds {
    every excerpt in result {
      excerpt.is_cut_from(markup) and counted(excerpt.text, unit) <= room
    }
  }

  claim if succeeds {
    without_whitespace(joined(markup.text, result)) == without_whitespace(markup.text)
      and shown_in(markup, result) == shown(markup.text, markup.rules)
  }

  chapter = markup.text
  var excerpts = List<Excerpt>(), nesting = Nesting(markup.tags, unit)
  var start = first_start(chapter), next_break = 0

  proof can_break_at_ends(chapter, markup.rules)
  proof skips_whitespace(chapter, markup.rules, 0, start)
  while start < chapter.size {
    invariant start <= chapter.size and can_break_at(chapter, markup.rules, start)
    invariant shown_in(markup, excerpts) == shown_between(chapter, markup.rules, 0, start)
    invariant nesting.tags == markup.tags and nesting.unit == unit
    invariant every excerpt in excerpts {
      excerpt.is_cut_from(markup) and counted(excerpt.text, unit) <= room
    }

    invariant without_whitespace(joined(chapter, excerpts))
      == without_whitespace(chapter.bytes[..start])

    nesting.advance_to(start)
    next_break += choose_break(chapter, nesting, breaks[next_break..], room)
    chosen = breaks[next_break]
    excerpt = cut(markup, edit nesting, chosen)

    // All that's behind the break is the earlier text, this excerpt and the whitespace after it.
    prove chapter.bytes[..chosen.at]
      == chapter.bytes[..start]
        + chapter.bytes[start..excerpt.end]
        + chapter.bytes[excerpt.end..chosen.at]

    proof skips_whitespace(chapter, markup.rules, excerpt.end, chosen.at)
    proof shown_adds_up(chapter, markup.rules, 0, start, excerpt.end)
    proof shown_adds_up(chapter, markup.rules, 0, excerpt.end, chosen.at)
    excerpts.push(excerpt)
    start = chosen.at
    next_break += 1
  }

  excerpts
}

// Skips any blank lines at the top of the chapter.
fn first_start(chapter: Str) -> Size {
  blank_size = chapter.size - chapter.trim_start().size
  if blank_size == chapter.size { return chapter.size }
  blank_lines_size(chapter[..blank_size]) else 0
}

// The length of the excerpt that would end at this break.
spec fn length_until(chapter: [u8], at_start: Nesting, chosen: Break) -> Int {
  start = at_start.position
  story = between(chapter, start, chosen.at).trim_end()
  open_at_end = open_at(at_start.tags, start + story.size)
  counted(reopening(at_start.open) + story + closing(open_at_end), at_start.unit)
}

spec fn is_in_reach(
  chapter: [u8],
  at_start: Nesting,
  breaks: [Break],
  index: Int,
  room: Int,
) -> Bool {
  every earlier, other in breaks {
    earlier > index or length_until(chapter, at_start, other) <= room
  }
}

// A sentence's end may stand in for a better break that uses under a third of the room.
spec fn is_as_good(chosen: Break, other: Break, other_length: Int, room: Int) -> Bool {
  Int(chosen.boundary) >= Int(other.boundary)
    or (3 * other_length < room and Int(chosen.boundary) >= Int(Boundary.sentence))
}

// Returns the index of the best break that fits, or the latest of those if several are as good.
fn choose_break(chapter: Str, at_start: Nesting, breaks: [Break], room: Int) -> Size {
  claim if succeeds and not breaks.is_empty() {
    result < breaks.size and length_until(chapter, at_start, breaks[result]) <= room
  }

  // It only gives up if the very first break doesn't fit.
  claim fails == (not breaks.is_empty() and length_until(chapter, at_start, breaks[0]) > room)

  // It never passes over a better break that's within reach.
  claim if succeeds {
    every index, other in breaks {
      if is_in_reach(chapter, at_start, breaks, index, room) {
        is_as_good(breaks[result], other, length_until(chapter, at_start, other), room)
      }
    }
  }

  start = at_start.position
  var nesting = copy at_start
  var unclosed_length: Int = length_of(nesting.opening_tags(), nesting.unit), measured_to = start
  var best = 0, best_merit = 0

  for index, candidate in breaks {
    invariant index == 0 or start <= measured_to <= chapter.size
    invariant index > 0 or (measured_to == start and best_merit == 0)
    invariant nesting.tags == at_start.tags and nesting.unit == at_start.unit
    invariant unclosed_length
      == counted(reopening(at_start.open) + between(chapter, start, measured_to), nesting.unit)
    invariant index == 0 or (best < index and length_until(chapter, at_start, breaks[best]) <= room)
    invariant index == 0 or best_merit <= Int(breaks[best].boundary)
    invariant every other in breaks[..index] {
      best_merit >= Int(other.boundary)
        or (3 * length_until(chapter, at_start, other) < room
          and best_merit >= Int(Boundary.sentence))
    }

    end = trimmed_end(chapter, start, candidate)
    unclosed_length += length_of(chapter[measured_to..end], nesting.unit)
    measured_to = end
    nesting.advance_to(end)
    length = unclosed_length + nesting.closing_length
    prove length == length_until(chapter, at_start, candidate)

    // No later break can fit either, since it needs the same closing tags or contains them.
    if length > room {
      if index == 0 { fail NoRoom { start, length } }
      return best
    }

    merit = merit_of(candidate.boundary, length, room)
    if merit >= best_merit { (best, best_merit) = (index, merit) }
  }

  best
}

// Until a third of the room is used, nothing counts for more than a sentence's end. Otherwise a
// chapter's title could get a post to itself.
fn merit_of(boundary: Boundary, length: Int, room: Int) -> Int {
  if length >= room.ceil_div(3) {
    Int(boundary)
  } else {
    min(Int(boundary), Int(Boundary.sentence))
  }
}

fn cut(markup: Markup, edit nesting: Nesting, chosen: Break) -> Excerpt {
  spec chapter = markup.text
  proved require nesting.tags == markup.tags
  claim result.start == old nesting.position
    and result.start <= result.end <= chosen.at <= chapter.size
  claim result.text == standalone(chapter, markup.rules, result.start, result.end)
  claim counted(result.text, nesting.unit) == length_until(chapter, old nesting, chosen)
  claim every at in result.end..chosen.at { chapter.bytes[at].is_space() }
  claim without_whitespace(chapter.bytes[result.end..chosen.at]).is_empty()
  claim nesting.tags == old nesting.tags and nesting.unit == old nesting.unit

  start = nesting.position
  end = trimmed_end(markup.text, start, chosen)
  proof nests_as_read(markup, start)
  proof nests_as_read(markup, end)
  var text = nesting.opening_tags()
  text.add(markup.text[start..end])
  nesting.advance_to(end)
  text.add(nesting.closing_tags())
  Excerpt { start, end, ends_at: chosen.boundary, text }
}

// The whitespace before a break isn't in either post.
fn trimmed_end(chapter: Str, start: Size, chosen: Break) -> Size {
  start + chapter[start..chosen.at].trim_end().size
}
