// Defines what's promised of each post and each refusal. It checks postsplit.stet and fitting.stet.

import ../../postsplit { Options, Post, Problem }
import ../breaks { Break }
import ../dialect { TagRule }
import ../layout { between, without_whitespace }
import ../pairs { Pairing, UnknownPair, is_first_pair }
import ../place { Place }
import ../plan { Plan }
import ./best_break { Part, Task }
import ./forum_display { ShownByte, shown, shown_between, standalone }
import ./forum_reading { asks_for_break, can_break_at, is_valid }
import ./heading_text { has_valid_labels, heading_of, label_of, longest_of }
import ./mark_removal { is_typed_place, is_typed_span, story_of, story_position }
import ./tag_spelling { is_valid_name }
import ./title_words { are_shown_openly, is_title }

// What the post has of the story, which is the chapter without its marks.
pub spec fn part_of(post: Post, chapter: [u8], rules: [TagRule]) -> Part {
  Part {
    start: story_position(chapter, rules, post.start),
    end: story_position(chapter, rules, post.end),
    ends_at: post.ends_at,
  }
}

pub spec fn shows_its_part(post: Post, chapter: [u8], options: Options, total: Int) -> Bool {
  rules = options.tags
  part = part_of(post, chapter, rules)
  is_valid(post.text, rules)
    and shown(post.text, rules)
      == shown(options.note, rules)
        + shown(label_of(options, post.number, total), rules)
        + shown_between(story_of(chapter, rules), rules, part.start, part.end)
}

pub spec fn is_cut_from(post: Post, chapter: [u8], options: Options, total: Int) -> Bool {
  rules = options.tags
  story = story_of(chapter, rules)
  part = part_of(post, chapter, rules)
  is_typed_span(chapter, rules, post.start, post.end)
    and part.start <= part.end <= story.size
    and can_break_at(story, rules, part.start)
    and can_break_at(story, rules, part.end)
    and post.text
      == heading_of(options, post.number, total) + standalone(story, rules, part.start, part.end)
}

pub spec fn has_its_title(post: Post, chapter: [u8], rules: [TagRule]) -> Bool {
  story = story_of(chapter, rules)
  part = part_of(post, chapter, rules)
  part.start <= part.end <= story.size
    and is_title(post.title, standalone(story, rules, part.start, part.end), rules)
}

pub spec fn has_an_open_title(post: Post, chapter: [u8], rules: [TagRule]) -> Bool {
  part = part_of(post, chapter, rules)
  seen = shown_between(story_of(chapter, rules), rules, part.start, part.end)
  are_shown_openly(without_whitespace(post.title), seen, rules)
}

pub spec fn story_shown(story: [u8], rules: [TagRule], parts: [Part]) -> [ShownByte] {
  parts.flat_map(part => shown_between(story, rules, part.start, part.end))
}

pub spec fn parts_of(posts: [Post], chapter: [u8], rules: [TagRule]) -> [Part] {
  posts.map(post => part_of(post, chapter, rules))
}

// The room is what's left by the longest heading of as many posts as were planned.
pub spec fn task_for(story: [u8], options: Options, breaks: [Break], planned: Int) -> Task {
  room = options.limit - longest_of(options, planned, planned)
  Task { story, rules: options.tags, breaks, unit: options.unit, room }
}

pub spec fn is_well_divided(story: [u8], options: Options, breaks: [Break], parts: [Part]) -> Bool {
  any planned in 1..=breaks.size {
    task_for(story, options, breaks, planned).is_followed(parts, story.size)
  }
}

pub spec fn is_well_formed(story: [u8], options: Options) -> Bool {
  (every rule in options.tags { is_valid_name(rule.name) })
    and options.label.contains(`{part}`)
    and is_valid(options.note, options.tags)
    and is_valid(story, options.tags)
}

// There can't be more posts than there are breaks.
pub spec fn has_room(story: [u8], options: Options, breaks: [Break]) -> Bool {
  every total in 1..=breaks.size {
    has_valid_labels(options, total) and task_for(story, options, breaks, total).has_room()
  }
}

pub spec fn is_stuck_at(
  chapter: [u8],
  options: Options,
  plan: Plan,
  pairings: [Pairing],
  place: Place,
  length: Int,
  pair: UnknownPair?,
  kept: Place?,
) -> Bool {
  story = story_of(chapter, options.tags)
  any planned in 1..=plan.breaks.size {
    any start in 0..story.size {
      is_typed_place(place, chapter, options.tags, start) and any end in 0..=story.size {
        is_first_pair(pair, chapter, options.tags, pairings, start, end)
          and plan.is_first_kept(kept, chapter, start, end)
          and task_for(story, options, plan.breaks, planned)
            .is_stuck(start, end, length - longest_of(options, planned, planned))
      }
    }
  }
}

pub spec fn is_true_of(problem: Problem, chapter: [u8], options: Options) -> Bool {
  rules = options.tags
  match problem {
    :broken_chapter(error) => not is_valid(chapter, rules) and error.is_true_of(chapter, rules)
    :broken_note(error) =>
      not is_valid(options.note, rules) and error.is_true_of(options.note, rules)
    :broken_label(_) => any total in 1..=chapter.size + 1 { not has_valid_labels(options, total) }
    :label_without_part => not options.label.contains(`{part}`)
    :invalid_tag_name(name) => not is_valid_name(name) and rules.any(rule => rule.name == name)
    :heading_too_long(length) => length >= options.limit
      and any total in 1..=chapter.size + 1 { length == longest_of(options, total, total) }
    :no_room(_, length, _, _) => length > options.limit
    :impossible_break(place) => any at in 0..chapter.size {
      place.is_of(chapter, at) and asks_for_break(chapter, rules, at)
    }
  }
}

pub spec fn story_in(story: [u8], parts: [Part]) -> [u8] {
  parts.flat_map(part => between(story, part.start, part.end))
}
