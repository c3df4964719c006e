// Splits generated chapters of stray brackets and quotes, which come close to spelling tags.

import ../postsplit { Options }
import ../src/dialect { Dialect }
import ../src/markup { parse }
import ./forum { split_raising_limit }
import ./helpers { without_heading }

const fragments: List<Text> = [
  "[",
  "]",
  "[/",
  "=",
  "\"",
  "'",
  " ",
  "\n",
  "i",
  "x",
  "code",
  "[i]",
  "[i=",
  "[x=",
  "[i=\"]",
  "[/i]",
  "[/ix",
  "[code]",
  "[/code]",
  "[url]",
  "[/url]",
  "[x]",
  "[/x]",
  "\u{301}",
  "\u{a0}",
]

// Returns each byte of a text that isn't whitespace or a tag, with the tags around it.
fn reparsed(text: Str) -> List<(u8, Text)> {
  var open = List<Text>(), output = List<(u8, Text)>(), start = 0
  for tag in parse(text, Dialect([])).tags {
    output.append(visible_bytes(text[start..tag.start], open.join("")))
    if tag.is_opening { open.push(tag.source) } else { _ = open.pop() }
    start = tag.end()
  }

  output + visible_bytes(text[start..], "")
}

fn visible_bytes(text: Str, around: Str) -> List<(u8, Text)> {
  text.bytes.filter(byte => not byte.is_space()).map(byte => (byte, copy around))
}

// The test parses its draft again for each pick, so a long list is slow.
type Picks = List<u8> where it.size <= 100

// Each fragment is kept if some ending makes the chapter valid, so that no run is wasted.
pub fn chapter_of_fragments(picks: [u8]) -> Text {
  var draft = "[spoiler]", chapter = ""
  for pick in picks {
    longer = draft + fragments[Int(pick) % fragments.size]
    for ending in ["", "[/i]", "][/i]", "[/code]", "[/url]"] {
      candidate = "{longer}{ending}[/spoiler]"
      _ = parse(candidate, Dialect([])) catch _ { continue }
      (draft, chapter) = (longer, candidate)
    }
  }

  chapter
}

test "a break never makes a tag out of stray brackets, or unmakes one" (picks: Picks, limit: u8) {
  chapter = chapter_of_fragments(picks)
  var options = Options { limit: limit % 64 }
  posts = split_raising_limit(chapter, edit options)
  story = posts.flat_map(post => reparsed(without_heading(post)))
  expect story == reparsed(chapter)
}
