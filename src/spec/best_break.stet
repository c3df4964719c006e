// Defines where a post should end. It checks layout.stet, and shares no code with it.

import ../breaks { Break, margin_of }
import ../dialect { TagRule }
import ../length { Unit, counted }
import ../prose { Boundary }
import ./forum_display { standalone }

// A story, the places where it could be divided, and the room that a post has for it.
pub spec data Task {
  story: List<u8>,
  rules: List<TagRule>,
  breaks: List<Break>,
  unit: Unit,
  room: Int,
}

// The whitespace before a break isn't in either post.
pub spec fn Task.end_before(self, start: Int, at: Int) -> Int {
  require 0 <= start <= at <= @story.size
  decreases at
  claim start <= result <= at and (result == start or not @story[result - 1].is_space())
  claim every dropped in result..at { @story[dropped].is_space() }

  if at > start and @story[at - 1].is_space() { @end_before(start, at - 1) } else { at }
}

// The length of the story from `start` to a break, with its tags reopened and closed.
pub spec fn Task.length(self, start: Int, at: Int) -> Int {
  opaque

  if not 0 <= start <= at <= @story.size { return 0 }
  counted(standalone(@story, @rules, start, @end_before(start, at)), @unit)
}

// A post has to have room for its story, and can't go past a break that the author marked.
pub spec fn Task.fits(self, start: Int, at: Int) -> Bool {
  0 <= start < at <= @story.size
    and @length(start, at) <= @room
    and every found in @breaks { not (found.boundary is :author and start < found.at < at) }
}

// Of all the breaks that fit, this is the latest of the best kind.
pub spec fn Task.is_best(self, start: Int, chosen: Break) -> Bool {
  @breaks.has(chosen) and @fits(start, chosen.at) and every other in @breaks {
    if @fits(start, other.at) {
      (@worth(start, other), other.at) <= (@worth(start, chosen), chosen.at)
    }
  }
}

// What a post has of the story.
pub spec data Part { start: Int, end: Int, ends_at: Boundary }

// Each part ends at its best break, which is where the next one starts, or else is `until`.
pub spec fn Task.is_followed(self, parts: [Part], until: Int) -> Bool {
  every index, part in parts {
    next = if parts.get(index + 1) is some(following) { following.start } else { until }
    any found in @breaks {
      found.at == next
        and found.boundary == part.ends_at
        and @is_best(part.start, found)
        and part.end == @end_before(part.start, next)
    }
  }
}

// A break that uses under a third of the room counts for no more than a sentence's end.
pub spec fn Task.worth(self, start: Int, found: Break) -> Int {
  is_early = 3 * @length(start, found.at) < @room
  rank(
    if is_early and found.boundary is :line | :paragraph | :scene {
      :sentence
    } else {
      found.boundary
    }
  )
}

// This repeats the order of Boundary on purpose, so that it can't be changed unnoticed.
pub spec fn rank(boundary: Boundary) -> Int {
  match boundary {
    :author => 8
    :chapter => 7
    :scene => 6
    :paragraph => 5
    :line => 4
    :sentence => 3
    :clause => 2
    :word => 1
    :character => 0
  }
}

// A post starts at the top of the story, or at a break.
pub spec fn Task.could_start_at(self, start: Int) -> Bool {
  0 <= start < @story.size
    and (start <= margin_of(@story) or any found in @breaks { found.at == start })
}

// Wherever a post starts, there's a break that fits.
pub spec fn Task.has_room(self) -> Bool {
  @room > 0 and every start in 0..@story.size {
    if @could_start_at(start) {
      any found in @breaks { @fits(start, found.at) }
    }
  }
}

// No post that starts here fits, and the one up to the nearest break, at `end`, has this length.
pub spec fn Task.is_stuck(self, start: Int, end: Int, length: Int) -> Bool {
  @could_start_at(start)
    and (every found in @breaks { not @fits(start, found.at) })
    and @breaks.first_where(found => found.at > start) is some(nearest)
    and end == nearest.at
    and length == @length(start, end)
    and length > @room
}

// A reader is never cut off in the middle of a sentence if the end of one would have fit.
pub proof fn finishes_the_sentence(task: Task, start: Int, chosen: Break, other: Break) {
  require task.is_best(start, chosen), task.breaks.has(other), task.fits(start, other.at)
  require other.boundary is not :character | :word | :clause
  claim chosen.boundary is not :character | :word | :clause
}
