// Lists every point where a story could be divided.
//
// Between two visible characters there's a gap, of any whitespace and tags. A gap has at most one
// break, so every post has something to show, and no break is ever inside a tag. A declared
// `[hr]` is something to show, so it has a gap on each side.

part proofs/breaks

import ./markup { Markup, Span, can_break_between, lists_every_tag }
import ./prose { Boundary, boundary_between }
import ./separators { is_hr }
import ./spec/forum_reading { can_break_at }
import ./spec/parsed_tags { is_between, is_outside }
import ./visible { Run, Seen, character_starts, strip_tags }

// `at` is the byte where the next post would start.
pub data Break { at: Size, boundary: Boundary }

// The whitespace and tags that have been passed since something was last shown.
data Gap {
  visible_start: Size,
  // These two are about its earlier runs, and not the one that's being read.
  best_cut: Cut? = none,
  has_line_break: Bool = false,
}

// One way to divide a gap, at some whitespace that has `depth` tags around it.
data Cut { at: Size, depth: Int, whitespace_size: Size }

pub spec fn are_in_order(breaks: [Break]) -> Bool {
  every index, later in breaks {
    every earlier in 0..index { breaks[earlier].at < later.at }
  }
}

// The breaks are in order and safe, and the last one is the story's end.
pub spec fn are_breaks_of(breaks: [Break], markup: Markup) -> Bool {
  are_in_order(breaks)
    and breaks.last() == Break { at: markup.text.size, boundary: :chapter }
    and every found in breaks {
      can_break_at(markup.text, markup.rules, found.at)
        and markup.text.is_boundary(found.at)
        and (found.boundary is :chapter) == (found.at == markup.text.size)
        and (found.boundary is :chapter or found.at > margin_of(markup.text))
    }
}

// How much whitespace a text starts with.
pub spec fn margin_of(text: [u8]) -> Int { text.size - text.trim_start().size }

pub fn find_breaks(markup: Markup) -> List<Break> {
  claim never panics
  claim are_breaks_of(result, markup)
  claim every found in result { found.boundary is not :author }

  var breaks = outside_of(breaks_in_gaps(markup), markup.unbreakable)
  prove every found in breaks { can_break_at(markup.text, markup.rules, found.at) } by {
    can_break_between(markup, found.at)
  }

  breaks.push(Break { at: markup.text.size, boundary: :chapter })
  breaks
}

// Returns how much of some whitespace to skip at the top of a post, which keeps its indentation.
pub fn blank_lines_size(whitespace: Str) -> Size? { (try whitespace.bytes.find_last('\n')) + 1 }

spec fn Break.is_in_gap_of(self, markup: Markup) -> Bool {
  margin_of(markup.text) < @at < markup.text.size
    and is_between(markup.tags, @at)
    and markup.text.is_boundary(@at)
    and @boundary is not :chapter | :author
}

fn breaks_in_gaps(markup: Markup) -> List<Break> {
  claim are_in_order(result)
  claim every found in result { found.is_in_gap_of(markup) }

  visible = strip_tags(markup)
  runs = visible.runs
  seen = visible.seen()
  starts = character_starts(visible.text)
  var breaks = List<Break>()
  var gap: Gap? = none  // There's none at the start of the story, or of an `[hr]`.

  prove every tag in markup.tags { margin_of(markup.text) < tag.start + tag.source.size } by {
    lists_every_tag(markup.tags, markup.text, markup.rules, markup.text.size)
  }

  for index, run in runs {
    invariant are_before(breaks, gap, markup, runs.get(index)?.start else markup.text.size)
    invariant if runs.get(index) is some(next) { starts_by(gap, visible.text, next.visible_start) }

    prove every position in run.start..=run.end() { is_between(markup.tags, position) }
    var gap_start = 0, at = 0
    while at < run.text.size {
      invariant 0 <= gap_start <= at <= run.text.size
      invariant are_before(breaks, gap, markup, run.start + gap_start)
      invariant starts_by(gap, visible.text, run.visible_start + at)

      // A tag may come in the middle of a character, and then this run has only a piece of it.
      here = run.visible_start + at
      later = starts[here + 1..run.visible_start + run.text.size]
      piece = run.text[at..at + 1 + (later.find(true) else later.size)]
      if not piece.is_blank() {
        proof is_past_margin(markup.text, run.start + at, piece)
        if gap is some(passed) and starts[passed.visible_start..here + 1].has(true) {
          breaks.push(passed.end_at(run, gap_start, at, seen))
        }

        gap = Gap { visible_start: here + piece.size }
        gap_start = at + piece.size
      }

      at += piece.size
    }

    // No break comes just inside either tag of an `[hr]`, since both posts would draw its line.
    if markup.tags.get(index) is some(tag) and is_hr(tag) {
      if tag.is_opening and gap is some(passed) {
        breaks.push(passed.end_at(run, gap_start, at, seen))
      }

      gap = if tag.is_opening { none } else { Gap { visible_start: runs[index + 1].visible_start } }
    } else if gap is some(passed) {
      gap = passed.past(run, gap_start)
    }
  }

  breaks
}

// Returns the gap's break, if its last whitespace is the run's from `start` up to `end`.
inline fn Gap.end_at(self, run: Run, start: Size, end: Size, seen: Seen) -> Break {
  proved require is_range_in(run, start, end)

  Break {
    at: @cut(run, start, end).at,
    boundary: boundary_between(seen, @visible_start, run.visible_start + end),
  }
}

// Returns the gap once it has taken in the rest of a run, which is blank from `start` on.
fn Gap.past(self, run: Run, start: Size) -> Gap {
  proved require is_range_in(run, start, run.text.size)

  Gap {
    ..self,
    best_cut: @cut(run, start, run.text.size),
    has_line_break: @has_line_break or run.text[start..].has('\n'),
  }
}

// Returns the best cut so far. Whitespace after a line break is kept, as indentation.
inline fn Gap.cut(self, run: Run, start: Size, end: Size) -> Cut {
  proved require is_range_in(run, start, end)
  claim @best_cut == result
    or (run.start + start <= result.at <= run.start + end
      and run.text.is_boundary(result.at - run.start))

  whitespace = run.text[start..end]
  skipped = blank_lines_size(whitespace) else if @has_line_break { 0 } else { whitespace.size }
  better_cut(@best_cut, Cut {
    at: run.start + start + skipped,
    depth: run.depth,
    whitespace_size: whitespace.size,
  })
}

// Cutting where the fewest tags are open never leaves an empty spoiler or quote at a post's edge.
fn better_cut(earlier: Cut?, later: Cut) -> Cut {
  best = earlier else return later
  if (later.depth, -later.whitespace_size) < (best.depth, -best.whitespace_size) {
    later
  } else {
    best
  }
}

// Drops the breaks that are inside a span. Both lists are sorted.
pub fn outside_of(breaks: [Break], spans: [Span]) -> List<Break> {
  proved require are_in_order(breaks)
  proved require every index in 1..spans.size { spans[index - 1].start <= spans[index].start }
  claim result == breaks.filter(candidate => is_outside(spans, candidate.at))
  claim are_in_order(result)

  var kept = List<Break>(), next_span = 0, covered_until = 0
  for candidate in breaks {
    while spans.get(next_span) is some(span) and span.start < candidate.at {
      invariant every span in spans[..next_span] {
        span.end <= covered_until and span.start < candidate.at
      }

      invariant covered_until == 0 or any span in spans[..next_span] { span.end == covered_until }

      covered_until = max(covered_until, span.end)
      next_span += 1
    }

    if candidate.at >= covered_until { kept.push(candidate) }
  }

  kept
}
