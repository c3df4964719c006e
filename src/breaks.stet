// Lists every point where a chapter could be divided.
//
// Between two visible characters there's a gap, of any whitespace and tags. A gap has at most one
// break, so every post has something to show, and no break is ever inside a tag.

import unicode
import ./markup { Markup, Span }
import ./prose { Boundary, boundary_between }

// `at` is the byte where the next post would start.
pub data Break { at: Size, boundary: Boundary }

// The text between two tags. It's at `start` in the chapter, and `visible_start` without the tags.
data Run { text: Str, start: Size, visible_start: Size, depth: Int }

// One way to divide a gap, at some whitespace that has `depth` tags around it.
data Cut { at: Size, depth: Int, whitespace_size: Size }

// The breaks are in order, and the last one is the chapter's end.
pub fn find_breaks(markup: Markup) -> List<Break> {
  var breaks = outside_of(breaks_in_gaps(markup), markup.unbreakable)
  breaks.push(Break { at: markup.text.size, boundary: :chapter })
  breaks
}

// Returns how much of some whitespace to skip at the top of a post, which keeps its indentation.
pub fn blank_lines_size(whitespace: Str) -> Size? { (try whitespace.bytes.find_last('\n')) + 1 }

fn breaks_in_gaps(markup: Markup) -> List<Break> {
  (visible, runs) = strip_tags(markup)
  var breaks = List<Break>()
  var visible_gap_start: Size? = none  // This is none until the first visible character.
  var best_cut: Cut? = none

  for run in runs {
    var gap_start = 0, at = 0
    for character in unicode.graphemes(run.text) {
      if not character.is_blank() {
        here = run.visible_start + at
        if visible_gap_start is some(start) {
          breaks.push(Break {
            at: better_cut(best_cut, run.cut(gap_start, at)).at,
            boundary: boundary_between(visible[..start], visible[start..here], visible[here..]),
          })
        }

        best_cut = none
        gap_start = at + character.size
        visible_gap_start = here + character.size
      }

      at += character.size
    }

    best_cut = better_cut(best_cut, run.cut(gap_start, at))
  }

  breaks
}

// Returns the text as a reader sees it, where a block's tags are paragraph breaks.
fn strip_tags(markup: Markup) -> (Text, List<Run>) {
  var visible = "", runs = List<Run>(), start = 0, depth = 0
  for tag in markup.tags {
    text = markup.text[start..tag.start]
    runs.push(Run { text, start, visible_start: visible.size, depth })
    visible.add(text)
    if tag.kind is :block { visible.add("\n\n") }
    start = tag.end()
    depth += if tag.is_opening { 1 } else { -1 }
  }

  runs.push(Run { text: markup.text[start..], start, visible_start: visible.size, depth })
  visible.add(markup.text[start..])
  (visible, runs)
}

fn Run.cut(self, gap_start: Size, gap_end: Size) -> Cut {
  whitespace = @text[gap_start..gap_end]
  skipped = blank_lines_size(whitespace) else whitespace.size
  Cut { at: @start + gap_start + skipped, depth: @depth, whitespace_size: whitespace.size }
}

// Cutting where the fewest tags are open never leaves an empty spoiler or quote at a post's edge.
fn better_cut(earlier: Cut?, later: Cut) -> Cut {
  best = earlier else return later
  if (later.depth, -later.whitespace_size) < (best.depth, -best.whitespace_size) {
    later
  } else {
    best
  }
}

// Drops the breaks that are inside a span. Both lists are sorted.
fn outside_of(breaks: [Break], spans: [Span]) -> List<Break> {
  var kept = List<Break>(), next_span = 0, covered_until = 0
  for candidate in breaks {
    while spans.get(next_span) is some(span) and span.start < candidate.at {
      covered_until = max(covered_until, span.end)
      next_span += 1
    }

    if candidate.at >= covered_until { kept.push(candidate) }
  }

  kept
}
