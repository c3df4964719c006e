// Tells an author which pair of unknown tags holds a piece of the chapter together.

import unicode
import ./dialect { TagRule }
import ./place { Place }
import ./spec/mark_removal { is_typed_place, story_of }
import ./spec/tag_spelling { is_closing, name_in }
import ./story { Story }
import ./syntax

// Where an unknown tag starts in the parsed text, and where a bracket that could close it starts.
pub data Pairing { opening: Size, closing: Size }

// A pair of tags that nobody declared, and so is kept in one post.
pub data UnknownPair {
  // This is as it's typed in the opening bracket.
  name: Text,
  // Where its last closing bracket starts.
  closes_at: Place,
}

// Of the pairs that open from `start` up to `end`, returns the first.
pub fn first_pair(story: Story, pairings: [Pairing], start: Size, end: Size) -> UnknownPair? {
  proved require every pairing in pairings { pairing.is_in(story.text()) }
  claim is_first_pair(result, story.chapter, story.rules, pairings, start, end)

  inside = pairings.filter(pairing => start <= pairing.opening < end)
  first = try inside.min_by(pairing => (pairing.opening, -pairing.closing))
  UnknownPair {
    name: syntax.read_name(story.text()[first.opening..]),
    closes_at: story.place_of(first.closing),
  }
}

// The text has a `[name` and a `[/name` there, in any case.
pub spec fn Pairing.is_in(self, text: [u8]) -> Bool {
  @closing < text.size
    and text[@closing..].starts_with("[/")
    and opens_at(text, @opening, unicode.folded(name_in(text[@closing..])))
}

pub spec fn opens_at(text: [u8], at: Int, key: [u8]) -> Bool {
  text.get(at) == '[' and not is_closing(text[at..]) and unicode.folded(name_in(text[at..])) == key
}

// No pair in the piece opens earlier, and no later bracket could close it. It's only none if no
// pair opens in the piece.
pub spec fn is_first_pair(
  given: UnknownPair?,
  chapter: [u8],
  rules: [TagRule],
  pairings: [Pairing],
  start: Int,
  end: Int,
) -> Bool {
  text = story_of(chapter, rules)
  pair = given else return every other in pairings { not start <= other.opening < end }
  any first in pairings {
    first.is_in(text)
      and start <= first.opening < end
      and pair.name == name_in(text[first.opening..])
      and is_typed_place(pair.closes_at, chapter, rules, first.closing)
      and every other in pairings {
        not start <= other.opening < first.opening
          and (other.opening != first.opening or other.closing <= first.closing)
      }
  }
}
