// Changes a story's breaks as its author's marks ask.

import ./breaks { Break, find_breaks, outside_of }
import ./markup { Markup, Span, Tag }
import ./place { Place, place_of }
import ./prose { is_blank }
import ./story { Story }

pub data Plan {
  breaks: List<Break>,
  // The kept passages that have visible text, and aren't inside another.
  passages: List<Passage>,
}

// `opening` is where its mark is in the chapter. `visible` is in the story, and has the starts of
// all its visible characters.
pub data Passage { opening: Size, visible: Span }

// The mark at this place asks for a break where none may fall.
pub data NoBreak { place: Place }

// `markup` is that of the story's text.
pub fn plan_breaks(story: Story, markup: Markup) -> Plan fails NoBreak {
  found = find_breaks(markup)
  if story.marks.is_empty() { return Plan { breaks: found, passages: [] } }

  gaps = gaps_around_marks(story, visible_starts(markup))
  passages = kept_passages(story.marks, gaps)
  var breaks = outside_of(found, passages.map(passage => passage.visible))

  for index, mark in story.marks {
    gap = gaps[index]
    if mark.kind is not :break or gap.start == 0 or gap.end == story.text().size { continue }
    edit nearest = breaks[breaks.partition_point(earlier => earlier.at < gap.start)]
    if nearest.at > gap.end { fail NoBreak { place: place_of(story.chapter, mark.start) } }
    nearest.boundary = :author
  }

  Plan { breaks, passages }
}

// Of the kept passages from `start` up to `end`, returns the place of the first one's opening mark.
pub fn Plan.first_kept(self, story: Story, start: Size, end: Size) -> Place? {
  first = try @passages.first_where(passage => start <= passage.visible.start < end)
  place_of(story.chapter, first.opening)
}

// Says for each byte whether it starts a character that's neither blank nor in a tag.
fn visible_starts(markup: Markup) -> List<Bool> {
  var starts = List.filled_by(markup.text.size, at => {
    markup.text.bytes.decode_char(at) is some((c, _)) and not is_blank(c)
  })

  for tag in markup.tags { starts[tag.start..tag.end()].fill(false) }
  starts
}

// For each mark, returns as much of the story around it as has no visible character's start.
fn gaps_around_marks(story: Story, is_visible: [Bool]) -> List<Span> {
  var gaps = List<Span>()
  for mark in story.marks {
    at = story.position_of(mark.start)

    // Searching a gap again for each of its marks would take quadratic time.
    gaps.push(
      if gaps.last() is some(last) and at <= last.end { last } else { gap_at(is_visible, at) }
    )
  }

  gaps
}

fn gap_at(is_visible: [Bool], at: Size) -> Span {
  Span {
    start: if is_visible[..at].find_last_where(starts => starts) is some(last) {
      last + 1
    } else {
      0
    },
    end: if is_visible[at..].find(true) is some(distance) {
      at + distance
    } else {
      is_visible.size
    },
  }
}

fn kept_passages(marks: [Tag], gaps: [Span]) -> List<Passage> {
  var passages = List<Passage>(), depth = 0, outermost = 0
  for index, mark in marks {
    if mark.kind is not :keep { continue }
    if depth == 0 { outermost = index }
    depth += if mark.is_opening { 1 } else { -1 }

    visible = Span { start: gaps[outermost].end, end: gaps[index].start }
    if depth == 0 and visible.start < visible.end {
      passages.push(Passage { opening: marks[outermost].start, visible })
    }
  }

  passages
}
