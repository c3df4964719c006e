// Chooses where each post ends, and cuts the story there. The story is the chapter without its
// marks, and every position here is in that.

part proofs/layout

import ./breaks { Break, are_breaks_of, blank_lines_size, margin_of }
import ./length { Unit, counted, length_of }
import ./markup { Markup }
import ./nesting { Nesting, closing, nests_as_read, open_at, parsed_tags_nest, reopening }
import ./prose { Boundary }
import ./spec/best_break { Part, Task }
import ./spec/forum_display {
  ShownByte, shown, shown_adds_up, shown_between, skips_whitespace, standalone,
}
import ./spec/forum_reading { can_break_at, can_break_at_ends }

// The story's bytes from `start` up to `end`. `text` has them with their tags reopened and
// closed.
pub data Excerpt { start: Size, end: Size, ends_at: Boundary, text: Text }

// Even the excerpt from `start` to the nearest break, at `end`, has this length, which is too much.
pub data NoRoom { start: Size, end: Size, length: Int }

// It can be turned into a place and a post's length without a panic.
pub spec fn NoRoom.is_sound_in(self, story: Str) -> Bool {
  story.is_boundary(@start) and @length <= 16 * Size.max_items()
}

pub spec fn without_whitespace(text: [u8]) -> [u8] { text.filter(byte => not byte.is_space()) }

pub spec fn Excerpt.is_cut_from(self, markup: Markup) -> Bool {
  @start <= @end <= markup.text.size
    and @start < markup.text.size
    and can_break_at(markup.text, markup.rules, @start)
    and can_break_at(markup.text, markup.rules, @end)
    and @text == standalone(markup.text, markup.rules, @start, @end)
}

// It's of the break's kind, and only whitespace comes between them.
pub spec fn Excerpt.ends_before(self, found: Break, story: [u8]) -> Bool {
  opaque

  @ends_at == found.boundary
    and @end <= found.at <= story.size
    and every at in @end..found.at { story[at].is_space() }
}

pub spec fn shown_in(markup: Markup, excerpts: [Excerpt]) -> [ShownByte] {
  excerpts.flat_map(excerpt => shown_between(markup.text, markup.rules, excerpt.start, excerpt.end))
}

pub spec fn parts_in(excerpts: [Excerpt]) -> [Part] {
  excerpts.map(excerpt => Part { start: excerpt.start, end: excerpt.end, ends_at: excerpt.ends_at })
}

pub spec fn joined(story: [u8], excerpts: [Excerpt]) -> [u8] {
  excerpts.flat_map(excerpt => between(story, excerpt.start, excerpt.end))
}

pub spec fn between(story: [u8], start: Int, end: Int) -> [u8] {
  if 0 <= start <= end <= story.size { story[start..end] } else { [] }
}

// Divides the story into excerpts whose lengths are at most `room`.
pub fn divide(markup: Markup, breaks: [Break], room: Int, unit: Unit) -> List<Excerpt>
    fails NoRoom {
  spec task = task_of(markup, breaks, unit, room)
  spec is_whole = counted(markup.text, unit) <= room
    and every found in breaks { found.boundary is not :author }
  proved require are_breaks_of(breaks, markup)
  claim never panics
  claim if succeeds {
    task.is_followed(parts_in(result), markup.text.size) and result.size <= breaks.size
  }

  claim if succeeds {
    every excerpt in result {
      excerpt.is_cut_from(markup) and counted(excerpt.text, unit) <= room
    }
  }

  claim if succeeds {
    without_whitespace(joined(markup.text, result)) == without_whitespace(markup.text)
      and shown_in(markup, result) == shown(markup.text, markup.rules)
  }

  claim if fails error {
    task.is_stuck(error.start, error.end, error.length) and error.is_sound_in(markup.text)
  }

  claim if succeeds {
    every found in breaks {
      if found.boundary is :author {
        any excerpt in result { excerpt.ends_before(found, markup.text) }
      }
    }
  }

  claim if succeeds {
    every excerpt in result {
      any found in breaks { excerpt.ends_before(found, markup.text) }
    }
  }

  claim if is_whole { succeeds and result.size <= 1 }

  story = markup.text
  proof parsed_tags_nest(markup.tags, story, markup.rules, story.size)
  var excerpts = List<Excerpt>(), nesting = Nesting(markup.tags, unit)
  var start = first_start(story), next_break = 0

  proof can_break_at_ends(story, markup.rules)
  proof skips_whitespace(story, markup.rules, 0, start)
  proof whole_is_no_longer(markup, task, start)
  while start < story.size {
    invariant story.is_boundary(start) and can_break_at(story, markup.rules, start)
    invariant shown_in(markup, excerpts) == shown_between(story, markup.rules, 0, start)
    invariant task.is_followed(parts_in(excerpts), start)
      and excerpts.size <= next_break <= breaks.size
    invariant start == story.size
      or (is_nearest(breaks, next_break, start) and task.could_start_at(start))
    invariant every found in breaks {
      if found.boundary is :author and found.at <= start {
        any excerpt in excerpts { excerpt.ends_before(found, story) }
      }
    }

    invariant every excerpt in excerpts {
      any found in breaks { excerpt.ends_before(found, story) }
    }

    invariant if is_whole {
      if start == story.size {
        excerpts.size <= 1
      } else {
        excerpts.is_empty() and task.fits(start, story.size)
      }
    }

    invariant nesting.tags == markup.tags and nesting.unit == unit and nesting.position <= start
    invariant every excerpt in excerpts {
      excerpt.is_cut_from(markup) and counted(excerpt.text, unit) <= room
    }

    invariant without_whitespace(joined(story, excerpts))
      == without_whitespace(story.bytes[..start])

    nesting.advance_to(start)
    next_break = choose_break(markup, nesting, breaks, next_break, room)
    chosen = breaks[next_break]
    excerpt = cut(markup, edit nesting, chosen)

    // All that's behind the break is the earlier text, this excerpt and the whitespace after it.
    prove story.bytes[..chosen.at]
      == story.bytes[..start]
        + story.bytes[start..excerpt.end]
        + story.bytes[excerpt.end..chosen.at]

    proof skips_whitespace(story, markup.rules, excerpt.end, chosen.at)
    proof shown_adds_up(story, markup.rules, 0, start, excerpt.end)
    proof shown_adds_up(story, markup.rules, 0, excerpt.end, chosen.at)
    prove excerpt.end == task.end_before(start, chosen.at)
    prove task.is_followed(parts_in(excerpts + [excerpt]), chosen.at)
    prove excerpt.ends_before(chosen, story)
    prove every found in breaks {
      if found.boundary is :author and start < found.at <= chosen.at { found == chosen }
    }

    excerpts.push(excerpt)
    start = chosen.at
    next_break += 1
  }

  excerpts
}

// Skips any blank lines at the top of the story.
fn first_start(story: Str) -> Size {
  blank_size = story.size - story.trim_start().size
  if blank_size == story.size { return story.size }
  blank_lines_size(story[..blank_size]) else 0
}

pub spec fn task_of(markup: Markup, breaks: [Break], unit: Unit, room: Int) -> Task {
  Task { story: markup.text.bytes, rules: markup.rules, breaks, unit, room }
}

// Returns the index of the best break that fits, or the latest of those if several are as good.
// `first` is the index of the nearest break.
fn choose_break(markup: Markup, at_start: Nesting, breaks: [Break], first: Size, room: Int) -> Size
    fails NoRoom {
  spec task = task_of(markup, breaks, at_start.unit, room)
  proved require are_breaks_of(breaks, markup) and at_start.tags == markup.tags
  proved require markup.text.is_boundary(at_start.position)
  proved require is_nearest(breaks, first, at_start.position)
    and task.could_start_at(at_start.position)
  claim if succeeds {
    first <= result < breaks.size and task.is_best(at_start.position, breaks[result])
  }

  claim if fails error {
    error.start == at_start.position
      and error.is_sound_in(markup.text)
      and task.is_stuck(error.start, error.end, error.length)
  }

  start = at_start.position
  var nesting = copy at_start
  var unclosed_length: Int = length_of(nesting.opening_tags(), nesting.unit), measured_to = start
  var best: Size? = none, best_merit = 0, nearest_length = 0

  for index in first..breaks.size {
    invariant measured_to
      == if index == first { start } else { task.end_before(start, breaks[index - 1].at) }
    invariant nesting.tags == at_start.tags and nesting.unit == at_start.unit
    invariant unclosed_length == unclosed(markup, task.unit, start, measured_to)
    invariant unclosed_length <= 2 * (Size.max_items() + measured_to)
    invariant nearest_length <= 16 * Size.max_items()
    invariant index == first or nearest_length == task.length(start, breaks[first].at)
    invariant is_best_before(task, start, index, best, best_merit)
    invariant every passed in first..index { breaks[passed].boundary is not :author }

    candidate = breaks[index]
    end = trimmed_end(markup.text, start, candidate)
    prove end == task.end_before(start, candidate.at)
    proof unclosed_adds_up(markup, task.unit, start, measured_to, end)
    unclosed_length += length_of(markup.text[measured_to..end], nesting.unit)
    measured_to = end
    nesting.advance_to(end)
    length = unclosed_length + nesting.closing_length
    prove length == task.length(start, candidate.at) by {
      measures(markup, task, start, candidate.at)
    }

    if index == first { nearest_length = length }

    // The author's closing tags may be shorter than ours, so only this rules out the later breaks.
    if unclosed_length > room {
      prove every later in index..breaks.size { not task.fits(start, breaks[later].at) } by {
        only_grows(markup, task, start, candidate.at, breaks[later].at)
      }

      prove is_best_before(task, start, breaks.size, best, best_merit)
      break
    }

    prove task.fits(start, candidate.at) == (length <= room)
    merit = merit_of(candidate.boundary, length, room)
    if length <= room and merit >= best_merit { (best, best_merit) = (index, merit) }
    if candidate.boundary is :author {
      prove every later in index + 1..breaks.size { not task.fits(start, breaks[later].at) }
      prove is_best_before(task, start, breaks.size, best, best_merit)
      break
    }
  }

  best else fail NoRoom { start, end: breaks[first].at, length: nearest_length }
}

// Until a third of the room is used, nothing counts for more than a sentence's end. Otherwise a
// story's title could get a post to itself.
fn merit_of(boundary: Boundary, length: Int, room: Int) -> Int {
  if boundary is :chapter | :author or length >= room.ceil_div(3) {
    Int(boundary)
  } else {
    min(Int(boundary), Int(Boundary.sentence))
  }
}

fn cut(markup: Markup, edit nesting: Nesting, chosen: Break) -> Excerpt {
  spec story = markup.text
  proved require nesting.tags == markup.tags and nesting.position <= chosen.at
  proved require story.is_boundary(nesting.position) and story.is_boundary(chosen.at)
  claim result.start == old nesting.position
    and result.start <= result.end <= chosen.at <= story.size
  claim result.text == standalone(story, markup.rules, result.start, result.end)
  claim result.end == result.start + story.bytes[result.start..chosen.at].trim_end().size
  claim result.ends_at == chosen.boundary and nesting.position == result.end
  claim every at in result.end..chosen.at { story.bytes[at].is_space() }
  claim without_whitespace(story.bytes[result.end..chosen.at]).is_empty()
  claim nesting.tags == old nesting.tags and nesting.unit == old nesting.unit

  start = nesting.position
  end = trimmed_end(markup.text, start, chosen)
  proof nests_as_read(markup, start)
  proof nests_as_read(markup, end)
  var text = nesting.opening_tags()
  text.add(markup.text[start..end])
  nesting.advance_to(end)
  text.add(nesting.closing_tags())
  Excerpt { start, end, ends_at: chosen.boundary, text }
}

// The whitespace before a break isn't in either post.
fn trimmed_end(story: Str, start: Size, chosen: Break) -> Size {
  proved require start <= chosen.at and story.is_boundary(start) and story.is_boundary(chosen.at)
  claim start <= result <= chosen.at <= story.size and story.is_boundary(result)
  claim result == start or not story.bytes[result - 1].is_space()
  claim every dropped in result..chosen.at { story.bytes[dropped].is_space() }

  start + story[start..chosen.at].trim_end().size
}
