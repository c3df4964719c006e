// Defines what the author's marks ask. It checks plan.stet, and shares no code with it.

import unicode
import ../breaks { Break }
import ../markup { Markup, Tag }
import ../place { Place }
import ../story { Story }
import ./best_break { Part }
import ./forum_reading { asks_for_break }
import ./mark_removal { story_position }
import ./parsed_tags { passages_open }

// A character starts here that's neither blank nor in a tag, other than one that opens an `[hr]`.
pub spec fn is_visible(markup: Markup, at: Int) -> Bool {
  opaque

  0 <= at < markup.text.size
    and markup.text.bytes.decode_char(at) is some((c, _))
    and not is_blank_char(Int(c))
    and every tag in markup.tags {
      (tag.is_opening and draws_a_line(tag)) or not tag.start <= at < tag.start + tag.source.size
    }
}

pub spec fn draws_a_line(tag: Tag) -> Bool {
  opaque

  unicode.folded(tag.name) == "hr" and tag.kind is :block | :span | :embed
}

pub spec fn has_visible(markup: Markup, start: Int, end: Int) -> Bool {
  any at in start..end { is_visible(markup, at) }
}

// Nothing visible comes between two positions in the story.
pub spec fn are_together(markup: Markup, one: Int, other: Int) -> Bool {
  not has_visible(markup, one, other) and not has_visible(markup, other, one)
}

pub spec fn position_of(story: Story, typed: Int) -> Int {
  story_position(story.chapter, story.rules, typed)
}

// A break is marked at this byte of the chapter, with visible text before it and after it.
pub spec fn wants_break(story: Story, markup: Markup, typed: Int) -> Bool {
  0 <= typed < story.chapter.size
    and asks_for_break(story.chapter, story.rules, typed)
    and has_visible(markup, 0, position_of(story, typed))
    and has_visible(markup, position_of(story, typed), markup.text.size)
}

// The author wants a break at this position in the story.
pub spec fn is_wanted(story: Story, markup: Markup, at: Int) -> Bool {
  opaque

  any typed in 0..story.chapter.size {
    wants_break(story, markup, typed) and are_together(markup, position_of(story, typed), at)
  }
}

// The marks at these indexes open and close a kept passage that isn't inside another.
pub spec fn is_passage(marks: [Tag], first: Int, last: Int) -> Bool {
  0 <= first < last < marks.size
    and passages_open(marks, first) == 0
    and passages_open(marks, last + 1) == 0
    and every count in first + 1..=last { passages_open(marks, count) != 0 }
}

// A kept passage has visible text on both sides of this position in the story.
pub spec fn is_kept(story: Story, markup: Markup, at: Int) -> Bool {
  opaque

  any first, opening in story.marks {
    any last, closing in story.marks {
      is_passage(story.marks, first, last)
        and has_visible(markup, position_of(story, opening.start), at)
        and has_visible(markup, at, position_of(story, closing.start))
    }
  }
}

// A part ends at the author's break just where one is wanted, and none ends in a kept passage.
pub spec fn follow_marks(parts: [Part], story: Story, markup: Markup) -> Bool {
  opaque

  (every part in parts {
    not is_kept(story, markup, part.end)
      and (part.ends_at is not :author or is_wanted(story, markup, part.end))
  })
    and every typed in 0..story.chapter.size {
      not wants_break(story, markup, typed) or any part in parts {
        part.ends_at is :author and are_together(markup, position_of(story, typed), part.end)
      }
    }
}

// The mark at `typed` opens a kept passage, whose first visible character is at `at` in the story.
pub spec fn opens_passage(story: Story, markup: Markup, typed: Int, at: Int) -> Bool {
  is_visible(markup, at)
    and not has_visible(markup, position_of(story, typed), at)
    and any first, opening in story.marks {
      opening.start == typed and any last, closing in story.marks {
        is_passage(story.marks, first, last)
          and position_of(story, typed) <= at < position_of(story, closing.start)
      }
    }
}

// These are the breaks that were found outside kept passages. Each is the author's if it's wanted,
// and is otherwise of the kind that it was.
pub spec fn are_as_asked(breaks: [Break], story: Story, markup: Markup, found: [Break]) -> Bool {
  (every ordinary in found {
    is_kept(story, markup, ordinary.at) or any planned in breaks { planned.at == ordinary.at }
  })
    and every planned in breaks {
      not is_kept(story, markup, planned.at) and any ordinary in found {
        ordinary.at == planned.at
          and if planned.boundary is :author {
            is_wanted(story, markup, planned.at)
          } else {
            planned == ordinary
          }
      }
    }
}

// A break was found beside the mark at `typed`, and no passage is kept across it.
pub spec fn is_possible(story: Story, markup: Markup, found: [Break], typed: Int) -> Bool {
  any ordinary in found {
    are_together(markup, position_of(story, typed), ordinary.at)
      and not is_kept(story, markup, ordinary.at)
  }
}

pub spec fn is_first_impossible(
  place: Place,
  story: Story,
  markup: Markup,
  found: [Break],
) -> Bool {
  any typed in 0..story.chapter.size {
    place.is_of(story.chapter, typed)
      and wants_break(story, markup, typed)
      and not is_possible(story, markup, found, typed)
      and every earlier in 0..typed {
        if wants_break(story, markup, earlier) { is_possible(story, markup, found, earlier) }
      }
  }
}

// So it makes no difference that a post's end leaves out the whitespace before its break.
pub proof fn ignores_whitespace(story: Story, markup: Markup, end: Int, at: Int) {
  require 0 <= end <= at <= markup.text.size,
    every dropped in end..at { markup.text[dropped].is_space() }
  claim every other in 0..=story.chapter.size {
    are_together(markup, other, end) == are_together(markup, other, at)
  }

  claim is_kept(story, markup, end) == is_kept(story, markup, at)
  claim is_wanted(story, markup, end) == is_wanted(story, markup, at)
}
