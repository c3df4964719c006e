// Shows that the gaps around the marks are all that's needed to tell what they ask.

part of plan

// Nothing visible starts in the gap, which reaches as far from `position` as that allows.
spec fn is_gap(markup: Markup, gap: Span, position: Int) -> Bool {
  gap.start <= position <= gap.end <= markup.text.size
    and (every at in gap.start..gap.end { not is_visible(markup, at) })
    and (gap.start == 0 or is_visible(markup, gap.start - 1))
    and (gap.end == markup.text.size or is_visible(markup, gap.end))
}

spec fn are_gaps(gaps: [Span], story: Story, markup: Markup, count: Int) -> Bool {
  gaps.size == count and count <= story.marks.size and every index, gap in gaps {
    is_gap(markup, gap, position_of(story, story.marks[index].start))
  }
}

proof fn gap_decides(markup: Markup, gap: Span, position: Int, other: Int) {
  require is_gap(markup, gap, position), 0 <= other <= markup.text.size
  claim has_visible(markup, other, position) == (other < gap.start)
  claim has_visible(markup, position, other) == (other > gap.end)
}

// Only the breaks that the author wants have changed, and only in their kind.
spec fn are_relabeled(after: [Break], before: [Break], story: Story, markup: Markup) -> Bool {
  after.size == before.size and every index, planned in after {
    planned.at == before[index].at
      and (planned == before[index]
        or (planned.boundary is :author and is_wanted(story, markup, planned.at)))
  }
}

spec fn passage_of(marks: [Tag], gaps: [Span], first: Int, last: Int) -> Passage {
  require 0 <= first <= last < marks.size and gaps.size == marks.size

  Passage {
    opening: marks[first].start,
    visible: Span { start: gaps[first].end, end: gaps[last].start },
  }
}

spec fn Passage.is_among(self, marks: [Tag], gaps: [Span]) -> Bool {
  require gaps.size == marks.size

  @visible.start < @visible.end and any first in 0..marks.size {
    any last in 0..marks.size {
      is_passage(marks, first, last) and self == passage_of(marks, gaps, first, last)
    }
  }
}

// These are just the passages that have visible text, and close among the first `count` marks.
spec fn are_all_passages(passages: [Passage], marks: [Tag], gaps: [Span], count: Int) -> Bool {
  require gaps.size == marks.size

  (every passage in passages { passage.is_among(marks, gaps) }) and every last in 0..count {
    every first in 0..last {
      if is_passage(marks, first, last) and gaps[first].end < gaps[last].start {
        passages.has(passage_of(marks, gaps, first, last))
      }
    }
  }
}

proof fn spans_what_is_kept(
  story: Story,
  markup: Markup,
  gaps: [Span],
  passages: [Passage],
  at: Int,
) {
  require are_gaps(gaps, story, markup, story.marks.size), 0 <= at <= markup.text.size
  require are_all_passages(passages, story.marks, gaps, gaps.size)
  claim is_kept(story, markup, at)
    == any passage in passages { passage.visible.start < at < passage.visible.end }

  prove every index, mark in story.marks {
    has_visible(markup, at, position_of(story, mark.start)) == (at < gaps[index].start)
      and has_visible(markup, position_of(story, mark.start), at) == (at > gaps[index].end)
  }
}

spec fn end_in_order(gaps: [Span]) -> Bool {
  every index, later in gaps {
    every earlier in 0..index { gaps[earlier].end <= later.end }
  }
}
