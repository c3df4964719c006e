// Finds the pairs of unknown tags, and tells an author which one holds a piece together.
//
// `[blur]…[/blur]` may be this forum's spoiler, which a break would expose, or it may be visible
// text, which reopening would repeat. Keeping it in one post is right either way.

import unicode
import ./dialect { TagRule, name_key }
import ./markup { Span }
import ./place { Place }
import ./separators { is_separator }
import ./spec/mark_removal { is_typed_place, story_of }
import ./spec/tag_spelling { is_closing, name_in }
import ./story { Story }
import ./syntax { Bracket }

// Where an unknown tag starts in the parsed text, and where a bracket that could close it starts.
pub data Pairing { opening: Size, closing: Size }

// A pair of tags that nobody declared, and so is kept in one post.
pub data UnknownPair {
  // This is as it's typed in the opening bracket.
  name: Text,
  // Where its last closing bracket starts.
  closes_at: Place,
}

// The parser shows this each bracket whose name it doesn't know, in order.
pub type PairFinder {
  pub readonly text: Str,
  pub readonly pairings: List<Pairing> = [],
  // For each unknown name, where it has appeared without being closed.
  unclosed: Map<Text, List<Size>> = Map(),
  // How far the quoted values of unknown tags may reach.
  values_read_to: Size = 0,
}
  claim every pairing in @pairings { pairing.is_in(@text) }
  claim every key, starts in @unclosed {
    every start in starts { opens_at(@text, start, key) }
  }

pub fn PairFinder.new(text: Str) -> PairFinder { PairFinder { text } }

// Reads the unknown bracket at `start`, and returns anything that it keeps in one post.
pub fn PairFinder.read(edit self, start: Size) -> Span? {
  proved require @text.is_boundary(start) and @text[start..].starts_with("[")
  claim @text == old @text

  bracket = @read_bracket(start)
  edit starts = @unclosed.get_or_insert(name_key(bracket.name), [])

  // Any of them could be the one that this closes, so the earliest is the safe choice. But that
  // would join all of a list's items if only the last was closed.
  opening = if is_separator(bracket.name) { starts.last() } else { starts.first() }
  if syntax.loose_closing_size(@text[start..]) is some(size) and opening is some(first) {
    @pairings.push(Pairing { opening: first, closing: start })

    // If a forum might take this for text, a later tag could still close the pair.
    if bracket.shape is :tag(_, _) and start >= @values_read_to { _ = starts.pop() }
    return Span { start: first, end: start + size }
  }

  if not @text[start..].starts_with("[/") { starts.push(start) }

  // This may be a tag by itself, like `[hr]`. But in a script without spaces, a whole bracketed
  // sentence looks like a name.
  :tag(_, size) = bracket.shape else return none
  if bracket.name.bytes.is_ascii() { Span { start, end: start + size } } else { none }
}

// The parser goes on from inside an unknown tag, whose quoted values may hold many more. Reading
// each of those to its end would take quadratic time, so they're only read up to the next `[`.
fn PairFinder.read_bracket(edit self, start: Size) -> Bracket {
  proved require @text.is_boundary(start) and @text[start..].starts_with("[")
  claim identical(self, PairFinder { ..old self, values_read_to: @values_read_to })
  claim result.name == name_in(@text.bytes[start..])
  claim if result.shape is :tag(_, size) { start + size <= @text.size }

  rest = @text[start..]
  until_next = rest[..1 + rest.bytes[1..].find_or_end('[')]
  may_go_further = not rest.starts_with("[/") and (until_next.has('"') or until_next.has('\''))
  if start < @values_read_to or not may_go_further { return syntax.read_bracket(until_next) }

  bracket = syntax.read_bracket(rest)
  @values_read_to = start + match bracket.shape {
    :prose => 0
    :tag(_, size) => size
    :unfinished => rest.bytes.find_or_end('\n')
  }

  bracket
}

// Of the pairs that open from `start` up to `end`, returns the first.
pub fn first_pair(story: Story, pairings: [Pairing], start: Size, end: Size) -> UnknownPair? {
  proved require every pairing in pairings { pairing.is_in(story.text()) }
  claim is_first_pair(result, story.chapter, story.rules, pairings, start, end)

  inside = pairings.filter(pairing => start <= pairing.opening < end)
  first = try inside.min_by(pairing => (pairing.opening, -pairing.closing))
  UnknownPair {
    name: syntax.read_name(story.text()[first.opening..]),
    closes_at: story.place_of(first.closing),
  }
}

// The text has a `[name` and a `[/name` there, in any case.
pub spec fn Pairing.is_in(self, text: [u8]) -> Bool {
  @closing < text.size
    and text[@closing..].starts_with("[/")
    and opens_at(text, @opening, unicode.folded(name_in(text[@closing..])))
}

pub spec fn opens_at(text: [u8], at: Int, key: [u8]) -> Bool {
  text.get(at) == '[' and not is_closing(text[at..]) and unicode.folded(name_in(text[at..])) == key
}

// No pair in the piece opens earlier, and no later bracket could close it. It's only none if no
// pair opens in the piece.
pub spec fn is_first_pair(
  given: UnknownPair?,
  chapter: [u8],
  rules: [TagRule],
  pairings: [Pairing],
  start: Int,
  end: Int,
) -> Bool {
  text = story_of(chapter, rules)
  pair = given else return every other in pairings { not start <= other.opening < end }
  any first in pairings {
    first.is_in(text)
      and start <= first.opening < end
      and pair.name == name_in(text[first.opening..])
      and is_typed_place(pair.closes_at, chapter, rules, first.closing)
      and every other in pairings {
        not start <= other.opening < first.opening
          and (other.opening != first.opening or other.closing <= first.closing)
      }
  }
}
