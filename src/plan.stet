// Changes a story's breaks as its author's marks ask.

part proofs/plan

import ./breaks { Break, are_breaks_of, find_breaks, outside_of }
import ./markup { Markup, Span, Tag }
import ./place { Place, place_of }
import ./prose { is_blank }
import ./separators { is_hr }
import ./spec/mark_requests {
  are_as_asked, are_together, has_visible, is_first_impossible, is_kept, is_passage, is_visible,
  is_wanted, opens_passage, position_of, wants_break,
}
import ./spec/parsed_tags { is_outside, passages_open }
import ./story { Story }

pub data Plan {
  breaks: List<Break>,
  // The kept passages that have visible text, and aren't inside another.
  passages: List<Passage>,
}

// `opening` is where its mark is in the chapter. `visible` is in the story, and has the starts of
// all its visible characters.
pub data Passage { opening: Size, visible: Span }

pub spec fn Passage.is_marked_in(self, story: Story, markup: Markup) -> Bool {
  opens_passage(story, markup, @opening, @visible.start)
}

// Each break that's wanted before `until` in the chapter is there, and is the author's.
pub spec fn are_granted(breaks: [Break], story: Story, markup: Markup, until: Int) -> Bool {
  every typed in 0..until { is_granted(breaks, story, markup, typed) }
}

pub spec fn is_granted(breaks: [Break], story: Story, markup: Markup, typed: Int) -> Bool {
  not wants_break(story, markup, typed) or any planned in breaks {
    planned.boundary is :author and are_together(markup, position_of(story, typed), planned.at)
  }
}

// The mark at this place asks for a break where none may fall.
pub data NoBreak { place: Place }

pub fn plan_breaks(story: Story, markup: Markup) -> Plan fails NoBreak {
  proved require markup.text == story.text()
  claim terminates
  claim never panics
  claim if succeeds { are_breaks_of(result.breaks, markup) }
  claim if succeeds {
    every passage in result.passages { passage.is_marked_in(story, markup) }
  }

  claim if succeeds {
    are_granted(result.breaks, story, markup, story.chapter.size)
  }

  claim if succeeds {
    every planned in result.breaks {
      not is_kept(story, markup, planned.at)
        and (planned.boundary is not :author or is_wanted(story, markup, planned.at))
    }
  }

  claim if succeeds and find_breaks(markup) returns found {
    are_as_asked(result.breaks, story, markup, found)
  }

  claim if fails error {
    any typed in 0..story.chapter.size {
      error.place.is_of(story.chapter, typed) and wants_break(story, markup, typed)
    }
  }

  claim if fails error and find_breaks(markup) returns found {
    is_first_impossible(error.place, story, markup, found)
  }

  found = find_breaks(markup)
  if story.marks.is_empty() { return Plan { breaks: found, passages: [] } }

  gaps = gaps_around_marks(story, markup)
  passages = kept_passages(story.marks, gaps)
  spans = passages.map(passage => passage.visible)
  prove every ordinary in found {
    is_outside(spans, ordinary.at) != is_kept(story, markup, ordinary.at)
  } by {
    spans_what_is_kept(story, markup, gaps, passages, ordinary.at)
  }

  var breaks = outside_of(found, spans)
  prove every allowed in breaks {
    found.has(allowed) and not is_kept(story, markup, allowed.at)
  }

  prove every ordinary in found { is_kept(story, markup, ordinary.at) or breaks.has(ordinary) }
  mark_breaks(edit breaks, story, markup, gaps)
  Plan { breaks, passages }
}

// Makes the break in each marked gap the author's.
fn mark_breaks(edit breaks: List<Break>, story: Story, markup: Markup, gaps: [Span]) fails NoBreak {
  proved require are_breaks_of(breaks, markup) and are_gaps(gaps, story, markup, story.marks.size)
  claim are_breaks_of(breaks, markup) and are_relabeled(breaks, old breaks, story, markup)
  claim if succeeds { are_granted(breaks, story, markup, story.chapter.size) }
  claim if fails error {
    any typed in 0..story.chapter.size {
      error.place.is_of(story.chapter, typed)
        and wants_break(story, markup, typed)
        and (every earlier in 0..typed {
          not wants_break(story, markup, earlier) or any allowed in old breaks {
            are_together(markup, position_of(story, earlier), allowed.at)
          }
        })
        and every allowed in old breaks {
          not are_together(markup, position_of(story, typed), allowed.at)
        }
    }
  }

  for index, mark in story.marks {
    invariant are_breaks_of(breaks, markup) and are_relabeled(breaks, old breaks, story, markup)
    invariant every done in story.marks[..index] { is_granted(breaks, story, markup, done.start) }

    gap = gaps[index]
    proof gap_decides(markup, gap, position_of(story, mark.start), 0)
    if mark.kind is not :break or gap.start == 0 or gap.end == markup.text.size { continue }

    nearest = breaks.partition_point(earlier => earlier.at < gap.start)
    prove wants_break(story, markup, mark.start)
    prove every other in breaks {
      are_together(markup, position_of(story, mark.start), other.at)
        == (gap.start <= other.at <= gap.end)
    }

    if breaks[nearest].at > gap.end { fail NoBreak { place: place_of(story.chapter, mark.start) } }
    breaks[nearest].boundary = :author
  }
}

// Of the kept passages from `start` up to `end`, returns the place of the first one's opening mark.
pub fn Plan.first_kept(self, story: Story, start: Size, end: Size) -> Place? {
  proved require every passage in @passages { story.chapter.is_boundary(passage.opening) }
  claim @is_first_kept(result, story.chapter, start, end)

  first = try @passages.first_where(passage => start <= passage.visible.start < end)
  place_of(story.chapter, first.opening)
}

// It's only none if no passage's visible text starts in the piece.
pub spec fn Plan.is_first_kept(self, kept: Place?, chapter: [u8], start: Int, end: Int) -> Bool {
  place = kept else return every other in @passages { not start <= other.visible.start < end }
  any index, first in @passages {
    place.is_of(chapter, first.opening)
      and start <= first.visible.start < end
      and every other in @passages[..index] { not start <= other.visible.start < end }
  }
}

// Says for each byte whether it starts a character that's neither blank nor in a tag. The opening
// tag of an `[hr]` counts as text, since a reader sees its line.
fn visible_starts(markup: Markup) -> List<Bool> {
  claim result.size == markup.text.size
  claim every at, starts in result { starts == is_visible(markup, at) }

  var starts = List.filled_by(markup.text.size, at => {
    markup.text.bytes.decode_char(at) is some((c, _)) and not is_blank(c)
  })

  for tag in markup.tags {
    if not (tag.is_opening and is_hr(tag)) { starts[tag.start..tag.end()].fill(false) }
  }

  starts
}

// For each mark, returns as much of the story around it as has no visible character's start.
fn gaps_around_marks(story: Story, markup: Markup) -> List<Span> {
  proved require markup.text == story.text()
  claim are_gaps(result, story, markup, story.marks.size)

  starts = visible_starts(markup)
  var gaps = List<Span>()
  for mark in story.marks {
    at = story.position_of(mark.start)

    // Searching a gap again for each of its marks would take quadratic time.
    gaps.push(
      if gaps.last() is some(last) and last.start <= at <= last.end {
        last
      } else {
        gap_at(starts, at)
      }
    )
  }

  gaps
}

fn gap_at(starts: [Bool], at: Size) -> Span {
  before = starts[..at].find_last_where(is_start => is_start)
  after = starts[at..].find(true)
  Span {
    start: if before is some(last) { last + 1 } else { 0 },
    end: if after is some(distance) { at + distance } else { starts.size },
  }
}

fn kept_passages(marks: [Tag], gaps: [Span]) -> List<Passage> {
  proved require gaps.size == marks.size and end_in_order(gaps)
  claim every index in 1..result.size {
    result[index - 1].visible.start <= result[index].visible.start
  }

  claim are_all_passages(result, marks, gaps, marks.size)

  var passages = List<Passage>(), depth = 0, outermost = 0
  for index, mark in marks {
    invariant depth == passages_open(marks, index) and -index <= depth <= index
    invariant 0 <= outermost <= index and passages_open(marks, outermost) == 0
    invariant depth == 0
      or every count in outermost + 1..=index { passages_open(marks, count) != 0 }
    invariant are_all_passages(passages, marks, gaps, index)
    invariant if passages.last() is some(last) {
      outermost < gaps.size and last.visible.start <= gaps[outermost].end
    }

    if mark.kind is not :keep { continue }
    if depth == 0 { outermost = index }
    depth += if mark.is_opening { 1 } else { -1 }

    visible = Span { start: gaps[outermost].end, end: gaps[index].start }
    if depth == 0 and visible.start < visible.end {
      passages.push(Passage { opening: marks[outermost].start, visible })
    }
  }

  passages
}
