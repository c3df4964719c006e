// Divides a story so that each part fits under its heading, or else says why it can't.

part proofs/fitting

import ../postsplit { Options, Problem }
import ./breaks { Break, find_breaks, spreads_out }
import ./headings { longest_heading }
import ./layout { Excerpt, joined, parts_in, shown_in, without_whitespace }
import ./length { counted }
import ./markup { Markup }
import ./pairs { first_pair }
import ./plan { are_granted, plan_breaks }
import ./spec/forum_display { shown }
import ./spec/heading_text { heading_length, longest_of }
import ./spec/mark_requests {
  are_together, follow_marks, ignores_whitespace, is_first_impossible, is_kept, is_wanted,
}
import ./spec/posts { has_room, is_stuck_at, is_true_of, is_well_divided, task_for }
import ./story { Story }

// The headings' lengths depend on the number of posts, and that depends on the room that they
// leave. So this starts by assuming one post, and tries again whenever the numbers need more
// digits.
pub fn excerpts_under_headings(story: Story, markup: Markup, options: Options) -> List<Excerpt>
    fails Problem {
  spec chapter = story.chapter
  proved require markup.rules == options.tags and story.rules == options.tags
  proved require markup.text == story.text()
  claim if succeeds and plan_breaks(story, markup) returns plan {
    is_well_divided(markup.text, options, plan.breaks, parts_in(result))
      and result.size <= plan.breaks.size
  }

  claim if succeeds { result.size <= markup.text.size + 1 }
  claim if succeeds { follow_marks(parts_in(result), story, markup) }
  claim if fails problem { is_true_of(problem, chapter, options) }
  claim if fails :impossible_break(place) and find_breaks(markup) returns found {
    is_first_impossible(place, story, markup, found)
  }

  claim if fails problem and plan_breaks(story, markup) returns plan {
    not has_room(markup.text, options, plan.breaks)
      and if problem is :no_room(place, length, pair, kept) {
        is_stuck_at(chapter, options, plan, markup.pairings, place, length, pair, kept)
      } else {
        true
      }
  }

  claim if story.marks.is_empty()
      and heading_length(options, 1, 1) + max(counted(markup.text, options.unit), 1)
        <= options.limit {
    succeeds and result.size <= 1
  }

  claim if succeeds {
    every index, excerpt in result {
      excerpt.is_cut_from(markup)
        and heading_length(options, index + 1, result.size) + counted(excerpt.text, options.unit)
          <= options.limit
    }
  }

  claim if succeeds {
    without_whitespace(joined(markup.text, result)) == without_whitespace(markup.text)
      and shown_in(markup, result) == shown(markup.text, markup.rules)
  }

  plan = plan_breaks(story, markup) catch error { fail :impossible_break(error.place) }
  prove if plan_breaks(story, markup) returns same { same == plan }
  breaks = plan.breaks
  prove if story.marks.is_empty() {
    every found in breaks { found.boundary is not :author }
  }

  var reserved = longest_heading(options, 1)
  spec var planned = 1
  proof spreads_out(breaks, breaks.size - 1)
  loop {
    invariant 1 <= planned <= breaks.size and reserved == longest_of(options, planned, planned)
    invariant planned == 1
      or not story.marks.is_empty()
      or heading_length(options, 1, 1) + counted(markup.text, options.unit) > options.limit

    prove if has_room(markup.text, options, breaks) {
      task_for(markup.text, options, breaks, planned).has_room()
    }

    if reserved >= options.limit { fail :heading_too_long(reserved) }
    excerpts = layout.divide(markup, breaks, options.limit - reserved, options.unit) catch error {
      pair = first_pair(story, markup.pairings, error.start, error.end)
      kept = plan.first_kept(story, error.start, error.end)
      prove not task_for(markup.text, options, breaks, planned).has_room()
      fail :no_room(story.place_of(error.start), reserved + error.length, pair, kept)
    }

    prove task_for(markup.text, options, breaks, planned)
      .is_followed(parts_in(excerpts), markup.text.size)
    needed = longest_heading(options, excerpts.size)
    proof ends_as_marked(story, markup, breaks, excerpts)
    if needed <= reserved { return excerpts }
    reserved = needed
    spec planned = excerpts.size
  }
}
