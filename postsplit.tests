import ./src/markup_error { MarkupError }
import ./tests/helpers { refusal, texts }

expect texts("Hello.\n", Options { limit: 16 }) == ["Part 1/1\n\nHello."]
expect texts(" \n", Options { limit: 16 }) == []

test "each post has the note, its number and the spoiler" {
  chapter = "[spoiler=End]The key turned. [i]Nobody was home.[/i][/spoiler]"
  expect texts(chapter, Options { limit: 75, note: "[b]CW:[/b] grief\n" }) == [
    "[b]CW:[/b] grief\nPart 1/2\n\n[spoiler=End]The key turned.[/spoiler]",
    "[b]CW:[/b] grief\nPart 2/2\n\n[spoiler=End][i]Nobody was home.[/i][/spoiler]",
  ]
}

test "a post says which bytes it has, and how it ends" {
  expect split("Été. Hiver.", Options { limit: 9, label: `{part}` }) == [
    Post { number: 1, text: "1\n\nÉté.", start: 0, end: 6, ends_at: :sentence, title: "Été." },
    Post { number: 2, text: "2\n\nHiver.", start: 7, end: 13, ends_at: :chapter, title: "Hiver." },
  ]
}

test "the limit is in the forum's unit" {
  counts = Unit.all.map(unit => split("🦊🦊🦊🦊", Options { limit: 7, unit, label: `{part}` }).size)
  expect counts == [1, 2, 4]
}

test "posts make room when their numbers gain a digit" {
  options = Options { limit: 15 }
  expect texts("a".repeat(45), options).last() == "Part 9/9\n\naaaaa"
  expect texts("a".repeat(48), options).last() == "Part 16/16\n\naaa"
  expect texts("a".repeat(298), options).last() == "Part 298/298\n\na"
  expect split("a".repeat(1_000), options) fails :heading_too_long(16)
}

test "a refusal says what to mend" {
  options = Options { limit: 30 }
  expect refusal("[i]a", options) == "in the chapter, line 1, column 1: [i] is never closed"
  expect refusal("a[/code]", Options { ..options, note: "[code]" })
    == "in the note, line 1, column 1: [code] is never closed"
  expect refusal("a", Options { ..options, label: `[b]{part}` })
    == "in the label, line 1, column 1: [b] is never closed"
  expect refusal("a", Options { ..options, label: "Part" }) == `the label has no {part}`
  expect refusal("a", Options { ..options, tags: [TagRule { name: "a b", kind: :span }] })
    == `"a b" isn't a tag's name`
  expect refusal("a", Options { limit: 10 })
    == "the note and the label are 10 long, and fill the post"
  expect refusal("Map:\n[img]the-long-road.png[/img]", options)
    == "what's at line 2, column 1 can't be divided, and needs a post of 38"
}

test "a tag that would swallow text if it were reopened is refused" {
  chapter = "[spoiler='Tis]Snow fell.\nIt was [the twins'] sled.[/spoiler]"
  expect split(chapter, Options { limit: 60 }) fails :broken_chapter(MarkupError {
    flaw: :unfinished,
    ..,
  })
}

test "a label's markup is checked with each number in it" {
  options = Options { limit: 13, label: `[h{part}]`, tags: [TagRule { name: "h2", kind: :block }] }
  expect texts("One.", options) == ["[h1]\n\nOne."]
  expect refusal("One. Two.", options) == "in the label, line 1, column 1: [h2] is never closed"
}

test "a break doesn't make a broken closing tag out of a longer word" {
  options = Options {
    limit: 27,
    label: `{part}`,
    tags: [TagRule { name: "sub", kind: :plain_text }],
  }

  word = each("[/ix", "[/sub", "[/i雨")
  expect texts("[spoiler]ab{word}[/spoiler]", options)
    == ["1\n\n[spoiler]ab[/spoiler]", "2\n\n[spoiler]{word}[/spoiler]"]
}

test "a link that has attributes or an empty value keeps its address whole" {
  opening = each(`[url unfurl="true"]`, "[url=]", `[url=""]`, "[url='']")
  link = "{opening}a.org/chapter-8[/url]"
  options = Options { limit: link.size + 3, label: `{part}` }
  expect texts("See:{link}", options) == ["1\n\nSee:", "2\n\n{link}"]
  expect split(link, Options { ..options, limit: link.size + 2 }) fails :no_room(_, _, none, none)
}
