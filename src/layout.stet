// Chooses where each post ends, and cuts the chapter there.

import ./breaks { Break, blank_lines_size }
import ./length { Unit, length_of }
import ./markup { Markup }
import ./nesting { Nesting }
import ./prose { Boundary }

// The chapter's bytes from `start` up to `end`. `text` has them with their tags reopened and
// closed.
pub data Excerpt { start: Size, end: Size, ends_at: Boundary, text: Text }

// Even the shortest excerpt from `start` has this length, which is too much.
pub data NoRoom { start: Size, length: Int }

// Divides the chapter into excerpts whose lengths are at most `room`.
pub fn divide(markup: Markup, breaks: [Break], room: Int, unit: Unit) -> List<Excerpt>
    fails NoRoom {
  chapter = markup.text
  var excerpts = List<Excerpt>(), nesting = Nesting(markup.tags, unit)
  var start = first_start(chapter), next_break = 0

  while start < chapter.size {
    nesting.advance_to(start)
    next_break += choose_break(chapter, nesting, start, breaks[next_break..], room)
    chosen = breaks[next_break]
    excerpts.push(cut(chapter, edit nesting, start, chosen))
    start = chosen.at
    next_break += 1
  }

  excerpts
}

// Skips any blank lines at the top of the chapter.
fn first_start(chapter: Str) -> Size {
  blank_size = chapter.size - chapter.trim_start().size
  if blank_size == chapter.size { return chapter.size }
  blank_lines_size(chapter[..blank_size]) else 0
}

// Returns the index of the best break that fits, or the latest of those if several are as good.
fn choose_break(chapter: Str, at_start: Nesting, start: Size, breaks: [Break], room: Int) -> Size {
  var nesting = copy at_start
  var unclosed_length: Int = length_of(nesting.opening_tags(), nesting.unit), measured_to = start
  var best = 0, best_merit = 0

  for index, candidate in breaks {
    end = trimmed_end(chapter, start, candidate)
    unclosed_length += length_of(chapter[measured_to..end], nesting.unit)
    measured_to = end
    nesting.advance_to(end)
    length = unclosed_length + nesting.closing_length

    // No later break can fit either, since it needs the same closing tags or contains them.
    if length > room {
      if index == 0 { fail NoRoom { start, length } }
      return best
    }

    merit = merit_of(candidate.boundary, length, room)
    if merit >= best_merit { (best, best_merit) = (index, merit) }
  }

  best
}

// Until a third of the room is used, nothing counts for more than a sentence's end. Otherwise a
// chapter's title could get a post to itself.
fn merit_of(boundary: Boundary, length: Int, room: Int) -> Int {
  if length >= room.ceil_div(3) {
    Int(boundary)
  } else {
    min(Int(boundary), Int(Boundary.sentence))
  }
}

fn cut(chapter: Str, edit nesting: Nesting, start: Size, chosen: Break) -> Excerpt {
  end = trimmed_end(chapter, start, chosen)
  var text = nesting.opening_tags()
  text.add(chapter[start..end])
  nesting.advance_to(end)
  text.add(nesting.closing_tags())
  Excerpt { start, end, ends_at: chosen.boundary, text }
}

// The whitespace before a break isn't in either post.
fn trimmed_end(chapter: Str, start: Size, chosen: Break) -> Size {
  start + chapter[start..chosen.at].trim_end().size
}
