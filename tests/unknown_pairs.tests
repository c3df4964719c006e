// Splits chapters that have pairs of tags which the library hasn't been told of.

import ../postsplit { Options, split }
import ../src/dialect { TagRule }
import ../src/pairs { UnknownPair }
import ../src/place { Place }
import ./forum { split_raising_limit }
import ./helpers { place_after, refusal, texts }

test "a forum's own spoiler is kept whole until it's declared" {
  chapter = "[blur]He lied. She knew.[/blur]"
  expect split(chapter, Options { limit: 35 }) fails :no_room(
    Place { line: 1, column: 1 },
    41,
    some(UnknownPair { name: "blur", closes_at: Place { line: 1, column: 25 } }),
    none,
  )
  expect texts(chapter, Options { limit: 35, tags: [TagRule { name: "blur", kind: :span }] })
    == ["Part 1/2\n\n[blur]He lied.[/blur]", "Part 2/2\n\n[blur]She knew.[/blur]"]
}

test "an unknown pair stays in one post, even if it's unclear what closes it" {
  chapter = each(
    "[blur]He lied. She knew.[/blur ]",
    "[blur=End]He lied. She knew.[/blur=End]",
    `[blur="[/blur]"]He lied. She knew.[/blur]`,
    "[*]He lied. [*]She knew.[/*] He left.[/*]",
  )
  options = Options { limit: chapter.size + 2, label: `{part}` }
  expect split(chapter, options) fails :no_room(Place { line: 1, column: 1 }, _, some(_), none)
}

test "a refusal names the unknown pair, and says where it ends" {
  chat = "[User joined]\n\nAnn waved at us.\n\nBob waved back.\n\nThanks to [user=1]Ann[/user]."
  expect refusal(chat, Options { limit: 60 })
    == "what's at line 1, column 1 can't be divided, and needs a post of 88; "
      + "it holds the undeclared tag [User], which closes at line 7, column 22"
  expect refusal("Hi.\n[i][blur]One.[/blur ] Two. [blur]Three.[/blur][/i]", Options { limit: 45 })
    == "what's at line 2, column 1 can't be divided, and needs a post of 60; "
      + "it holds the undeclared tag [blur], which closes at line 2, column 40"
}

test "a refusal doesn't name a pair that's no part of the piece" {
  chapter = "[img]https://example.org/a-long-name.png[/img] [blur]Hi.[/blur]"
  expect refusal(chapter, Options { limit: 45 })
    == "what's at line 1, column 1 can't be divided, and needs a post of 56"
}

// Some forum might take any of these for a spoiler.
table Pair     | opening: Str           | closing: Str {
  plain        | "[blur]"               | "[/blur]"
  titled       | "[BLUR The end]"       | "[/blur]"
  quoting      | `[blur="[/blur]"]`     | "[/blur]"
  spaced       | "[blur]"               | "[/blur ]"
  echoed       | "[blur=The end]"       | "[/blur=The end]"
  numbered     | "[blur:1a]"            | "[/blur:1a]"
  other_script | `[тайна="a [/тайна]"]` | "[/ТАЙНА]"
  item         | "[*]"                  | "[/*]"
}

// None of these ends a pair.
table Filler | words: Str {
  sentence   | "It rained. "
  paragraph  | "\n\n"
  aside      | "[blur of motion] "
  unfinished | "[x=1 "
  half_typed | "[/blur is [i]it[/i] "
  quoted     | `[x="[/blur]"]`
  code       | "[code][/blur][/*][/code]"
}

type Step = write(Filler) | open(Pair) | close

test "no post starts inside an unknown pair" (steps: List<Step>, limit: u8) {
  var chapter = "", open = List<(Pair, Size)>(), pairs = List<(Size, Size)>()
  for step in steps + List.filled(steps.size, Step.close) {
    match step {
      :write(filler) => chapter.add(filler.words)
      :open(pair) => {
        open.push((pair, chapter.size))
        chapter.add(pair.opening)
      }
      :close => if open.pop() is some((pair, start)) {
        chapter.add(pair.closing)
        pairs.push((start, chapter.size))
      }
    }
  }

  var options = Options { limit }
  for post in split_raising_limit(chapter, edit options) {
    expect not pairs.any(((start, end)) => start < post.start < end)
  }
}

// Each is as much as can't be divided. `tag` is its first pair, which last closes at the `¦`.
// A `#` stands for the piece's index, since a mistyped pair would hold later ones of its name.
table Piece    | pattern: Str                                | tag: Str? {
  image        | "[img]a long name.png[/img]"                | none
  in_address   | "[img][blur]a[/blur][/img]"                 | none
  lone_tag     | "[lone=a long value]"                       | none
  lone_closing | "[/sarcasm]"                                | none
  short        | "[x]¦[/x]"                                  | "x"
  plain        | "[blur]Hi.¦[/blur]"                         | "blur"
  other_case   | "[BLUR The end]é\r\n🦊 ¦[/blur]"            | "BLUR"
  other_script | "[Тайна]a¦[/ТАЙНА]"                         | "Тайна"
  in_italics   | "[i][blur]a¦[/blur][/i]"                    | "blur"
  nested       | "[x]a [blur]b[/blur]\n\nc¦[/x]"             | "x"
  nested_alike | "[Blur]a [blur]b[/blur] c¦[/blur]"          | "Blur"
  crossed      | "[x]a [blur]b¦[/x] and on, and on[/blur]"   | "x"
  mistyped     | "[n#]a[/n# ] b [n#]c¦[/n#]"                 | "n#"
  items        | "[*]a [*]b[/*] c¦[/*]"                      | "*"
  chained      | "[x]a [blur]b¦[/x] [x]c[/blur] d[/x]"       | "x"
  in_value     | `[lone="[blur]"] and so on, and on¦[/blur]` | "blur"
}

fn Piece.typed(self, index: Int) -> Text { @pattern.replace("¦", "").replace("#", "{index}") }

table Gap   | typed: Str {
  unspaced  | ""
  space     | " "
  paragraph | "\n\n"
}

// With no more pieces than this, every label is as long as the first.
type Pieces = List<(Piece, Gap)> where it.size <= 9

test "a refusal names the first pair in its piece, and no other" (pieces: Pieces) {
  var chapter = ""
  for index, (piece, gap) in pieces { chapter.add(piece.typed(index) + gap.typed) }

  // Each refusal is followed by the limit that it asks for.
  var before = "", limit = 11
  for index, (piece, gap) in pieces {
    needed = "Part 1/9\n\n{piece.typed(index)}".char_count()
    if needed > limit {
      var expected =
        "what's at {place_after(before)} can't be divided, and needs a post of {needed}"
      if piece.tag?.replace("#", "{index}") is some(tag) {
        closing = place_after(before + piece.pattern.cut_text("¦").0)
        expected.add("; it holds the undeclared tag [{tag}], which closes at {closing}")
      }

      expect refusal(chapter, Options { limit }) == expected
      limit = needed
    }

    before.add(piece.typed(index) + gap.typed)
  }

  expect refusal(chapter, Options { limit }) is none
}
