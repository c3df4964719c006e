// Lists every point where a story could be divided.
//
// Between two visible characters there's a gap, of any whitespace and tags. A gap has at most one
// break, so every post has something to show, and no break is ever inside a tag. A declared
// `[hr]` is something to show, so it has a gap on each side.

part proofs/breaks

import unicode
import ./dialect { TagKind }
import ./markup { Markup, Span, Tag, can_break_between, is_between, is_outside, lists_every_tag }
import ./prose { Boundary, Origin, Seen, add_origins, boundary_between }
import ./separators { is_hr }
import ./spec/forum_reading { can_break_at }

// `at` is the byte where the next post would start.
pub data Break { at: Size, boundary: Boundary }

// The text between two tags. It's at `start` in the story, and `visible_start` without the tags.
data Run { text: Str, start: Size, visible_start: Size, depth: Int }

// One way to divide a gap, at some whitespace that has `depth` tags around it.
data Cut { at: Size, depth: Int, whitespace_size: Size }

pub spec fn are_in_order(breaks: [Break]) -> Bool {
  every index, later in breaks {
    every earlier in 0..index { breaks[earlier].at < later.at }
  }
}

// The breaks are in order and safe, and the last one is the story's end.
pub spec fn are_breaks_of(breaks: [Break], markup: Markup) -> Bool {
  are_in_order(breaks)
    and breaks.last() == Break { at: markup.text.size, boundary: :chapter }
    and every found in breaks {
      can_break_at(markup.text, markup.rules, found.at)
        and markup.text.is_boundary(found.at)
        and (found.boundary is :chapter) == (found.at == markup.text.size)
        and (found.boundary is :chapter or found.at > margin_of(markup.text))
    }
}

// How much whitespace a text starts with.
pub spec fn margin_of(text: [u8]) -> Int { text.size - text.trim_start().size }

pub fn find_breaks(markup: Markup) -> List<Break> {
  claim never panics
  claim are_breaks_of(result, markup)
  claim every found in result { found.boundary is not :author }

  var breaks = outside_of(breaks_in_gaps(markup), markup.unbreakable)
  prove every found in breaks { can_break_at(markup.text, markup.rules, found.at) } by {
    can_break_between(markup, found.at)
  }

  breaks.push(Break { at: markup.text.size, boundary: :chapter })
  breaks
}

// Returns how much of some whitespace to skip at the top of a post, which keeps its indentation.
pub fn blank_lines_size(whitespace: Str) -> Size? { (try whitespace.bytes.find_last('\n')) + 1 }

spec fn Break.is_in_gap_of(self, markup: Markup) -> Bool {
  margin_of(markup.text) < @at < markup.text.size
    and is_between(markup.tags, @at)
    and markup.text.is_boundary(@at)
    and @boundary is not :chapter | :author
}

fn breaks_in_gaps(markup: Markup) -> List<Break> {
  claim are_in_order(result)
  claim every found in result { found.is_in_gap_of(markup) }

  (visible, runs, origins) = strip_tags(markup)
  seen = Seen { text: visible, origins }
  starts = character_starts(visible)
  var breaks = List<Break>()
  var visible_gap_start: Size? = none  // This is none at the start of the story or of an `[hr]`.
  var best_cut: Cut? = none
  var is_indentation = false  // Whether the gap had a line break in an earlier run.

  prove every tag in markup.tags { margin_of(markup.text) < tag.start + tag.source.size } by {
    lists_every_tag(markup.tags, markup.text, markup.rules, markup.text.size)
  }

  for index, run in runs {
    invariant are_before(breaks, best_cut, markup, runs.get(index)?.start else markup.text.size)
    invariant if visible_gap_start is some(start) and runs.get(index) is some(next) {
      margin_of(markup.text) < earliest(best_cut, next.start)
        and start <= next.visible_start
        and visible.is_boundary(start)
    }

    prove every position in run.start..=run.end() { is_between(markup.tags, position) }
    var gap_start = 0, at = 0
    while at < run.text.size {
      invariant 0 <= gap_start <= at <= run.text.size
      invariant are_before(breaks, best_cut, markup, run.start + gap_start)
      invariant if visible_gap_start is some(start) {
        start <= run.visible_start + at and visible.is_boundary(start)
      }

      invariant if visible_gap_start is not none {
        margin_of(markup.text) < earliest(best_cut, run.start + gap_start)
      }

      // A tag may come in the middle of a character, and then this run has only a piece of it.
      here = run.visible_start + at
      later = starts[here + 1..run.visible_start + run.text.size]
      piece = run.text[at..at + 1 + (later.find(true) else later.size)]
      if not piece.is_blank() {
        proof is_past_margin(markup.text, run.start + at, piece)
        if visible_gap_start is some(start) and starts[start..here + 1].has(true) {
          breaks.push(Break {
            at: better_cut(best_cut, run.cut(gap_start, at, is_indentation)).at,
            boundary: boundary_between(seen, start, here),
          })
        }

        best_cut = none
        is_indentation = false
        gap_start = at + piece.size
        visible_gap_start = here + piece.size
      }

      at += piece.size
    }

    last_cut = better_cut(best_cut, run.cut(gap_start, at, is_indentation))
    if markup.tags.get(index) is some(tag) and is_hr(tag) {
      if tag.is_opening and visible_gap_start is some(start) {
        boundary = boundary_between(seen, start, run.visible_start + run.text.size)
        breaks.push(Break { at: last_cut.at, boundary })
      }

      // No break comes just inside either tag, since that would draw the line in both posts.
      best_cut = none
      is_indentation = false
      visible_gap_start = if tag.is_opening { none } else { runs[index + 1].visible_start }
    } else {
      best_cut = last_cut
      if run.text[gap_start..].has('\n') { is_indentation = true }
    }
  }

  breaks
}

// Says for each byte whether it starts what a reader sees as one character.
fn character_starts(text: Str) -> List<Bool> {
  claim result.size == text.size
  claim every at, is_start in result {
    if is_start { text.is_boundary(at) }
  }

  var starts = List.filled(text.size, false), at = 0
  for character in unicode.graphemes(text) {
    invariant starts.size == text.size and text.is_boundary(at) and text.bytes[at..] == _rest.rest

    starts[at] = true
    at += character.size
  }

  starts
}

// Returns the text as a reader sees it, its runs, and the origin of each of its bytes. A block's
// tags are paragraph breaks there, and a declared `[hr]` is spelled as an undeclared one is.
fn strip_tags(markup: Markup) -> (Text, List<Run>, List<Origin>) {
  claim result.1.size == markup.tags.size + 1 and result.2.size == result.0.size
  claim every index, run in result.1 { run.comes_before_tag(markup, index) and run.is_in(result.0) }
  claim every index in 1..result.1.size {
    result.1[index - 1].visible_end() <= result.1[index].visible_start
  }

  var visible = "", runs = List<Run>(), origins = List<Origin>(), start = 0, depth = 0
  var opened_by: TagKind? = none
  for index, tag in markup.tags {
    invariant runs.size == index and start == after_tags(markup.tags, index)
    invariant every done, run in runs { run.comes_before_tag(markup, done) and run.is_in(visible) }

    text = markup.text[start..tag.start]
    runs.push(Run { text, start, visible_start: visible.size, depth })
    visible.add(text)
    add_origins(edit origins, text, opened_by, markup.dialect)
    if is_hr(tag) {
      visible.add(if tag.is_opening { "[hr]" } else { "[/hr]" })
      origins.grow_to(visible.size, :separator)
    } else if tag.kind is :block {
      visible.add("\n\n")
      origins.grow_to(visible.size, :prose)
    }

    start = tag.end()
    opened_by = if tag.is_opening { tag.kind } else { none }
    depth += if tag.is_opening { 1 } else { -1 }
  }

  runs.push(Run { text: markup.text[start..], start, visible_start: visible.size, depth })
  visible.add(markup.text[start..])
  add_origins(edit origins, markup.text[start..], none, markup.dialect)
  (visible, runs, origins)
}

spec fn Run.comes_before_tag(self, markup: Markup, index: Int) -> Bool {
  @start == after_tags(markup.tags, index)
    and @end() <= markup.text.size
    and @text == markup.text.bytes[@start..@end()]
    and @end() == (if markup.tags.get(index) is some(tag) { tag.start } else { markup.text.size })
}

spec fn Run.visible_end(self) -> Int { @visible_start + @text.size }

spec fn Run.is_in(self, visible: Str) -> Bool {
  @visible_end() <= visible.size
    and @text == visible.bytes[@visible_start..@visible_end()]
    and visible.is_boundary(@visible_start)
    and visible.is_boundary(@visible_end())
}

spec fn after_tags(tags: [Tag], count: Int) -> Int {
  if tags.get(count - 1) is some(tag) { tag.start + tag.source.size } else { 0 }
}

fn Run.cut(self, gap_start: Size, gap_end: Size, is_indentation: Bool) -> Cut {
  proved require gap_start <= gap_end
    and @text.is_boundary(gap_start)
    and @text.is_boundary(gap_end)
  proved require @end() <= Size.max_items()
  claim @start + gap_start <= result.at <= @start + gap_end
    and @text.is_boundary(result.at - @start)

  whitespace = @text[gap_start..gap_end]
  skipped = blank_lines_size(whitespace) else if is_indentation { 0 } else { whitespace.size }
  Cut { at: @start + gap_start + skipped, depth: @depth, whitespace_size: whitespace.size }
}

// Cutting where the fewest tags are open never leaves an empty spoiler or quote at a post's edge.
fn better_cut(earlier: Cut?, later: Cut) -> Cut {
  best = earlier else return later
  if (later.depth, -later.whitespace_size) < (best.depth, -best.whitespace_size) {
    later
  } else {
    best
  }
}

// Drops the breaks that are inside a span. Both lists are sorted.
pub fn outside_of(breaks: [Break], spans: [Span]) -> List<Break> {
  proved require are_in_order(breaks)
  proved require every index in 1..spans.size { spans[index - 1].start <= spans[index].start }
  claim result == breaks.filter(candidate => is_outside(spans, candidate.at))
  claim are_in_order(result)

  var kept = List<Break>(), next_span = 0, covered_until = 0
  for candidate in breaks {
    while spans.get(next_span) is some(span) and span.start < candidate.at {
      invariant every span in spans[..next_span] {
        span.end <= covered_until and span.start < candidate.at
      }

      invariant covered_until == 0 or any span in spans[..next_span] { span.end == covered_until }

      covered_until = max(covered_until, span.end)
      next_span += 1
    }

    if candidate.at >= covered_until { kept.push(candidate) }
  }

  kept
}
