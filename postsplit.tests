import ./tests/helpers { parts, refusal }

fn texts(chapter: Str, options: Options) -> List<Text> {
  split(chapter, options).map(post => post.text)
}

expect texts("Hello.\n", Options { limit: 16 }) == ["Part 1/1\n\nHello."]
expect texts(" \n", Options { limit: 16 }) == []

test "each post has the note, its number and the spoiler" {
  chapter = "[spoiler=End]The key turned. [i]Nobody was home.[/i][/spoiler]"
  expect texts(chapter, Options { limit: 75, note: "[b]CW:[/b] grief\n" }) == [
    "[b]CW:[/b] grief\nPart 1/2\n\n[spoiler=End]The key turned.[/spoiler]",
    "[b]CW:[/b] grief\nPart 2/2\n\n[spoiler=End][i]Nobody was home.[/i][/spoiler]",
  ]
}

test "a post says which bytes it has, and how it ends" {
  expect split("Été. Hiver.", Options { limit: 9, label: `{part}` }) == [
    Post { number: 1, text: "1\n\nÉté.", start: 0, end: 6, ends_at: :sentence, title: "Été." },
    Post { number: 2, text: "2\n\nHiver.", start: 7, end: 13, ends_at: :chapter, title: "Hiver." },
  ]
}

test "the limit is in the forum's unit" {
  counts = Unit.all.map(unit => split("🦊🦊🦊🦊", Options { limit: 7, unit, label: `{part}` }).size)
  expect counts == [1, 2, 4]
}

test "posts make room when their numbers gain a digit" {
  options = Options { limit: 15 }
  expect texts("a".repeat(45), options).last() == "Part 9/9\n\naaaaa"
  expect texts("a".repeat(48), options).last() == "Part 16/16\n\naaa"
  expect texts("a".repeat(298), options).last() == "Part 298/298\n\na"
  expect split("a".repeat(1_000), options) fails :heading_too_long(16)
}

test "a forum's own spoiler is kept whole until it's declared" {
  chapter = "[blur]He lied. She knew.[/blur]"
  expect split(chapter, Options { limit: 35 }) fails :no_room(
    Place { line: 1, column: 1 },
    41,
    some(UnknownPair { name: "blur", closes_at: Place { line: 1, column: 25 } }),
    none,
  )
  expect texts(chapter, Options { limit: 35, tags: [TagRule { name: "blur", kind: :span }] })
    == ["Part 1/2\n\n[blur]He lied.[/blur]", "Part 2/2\n\n[blur]She knew.[/blur]"]
}

test "a refusal says what to mend" {
  options = Options { limit: 30 }
  expect refusal("[i]a", options) == "in the chapter, line 1, column 1: [i] is never closed"
  expect refusal("a[/code]", Options { ..options, note: "[code]" })
    == "in the note, line 1, column 1: [code] is never closed"
  expect refusal("a", Options { ..options, label: `[b]{part}` })
    == "in the label, line 1, column 1: [b] is never closed"
  expect refusal("a", Options { ..options, label: "Part" }) == `the label has no {part}`
  expect refusal("a", Options { ..options, tags: [TagRule { name: "a b", kind: :span }] })
    == `"a b" isn't a tag's name`
  expect refusal("a", Options { limit: 10 })
    == "the note and the label are 10 long, and fill the post"
  expect refusal("Map:\n[img]the-long-road.png[/img]", options)
    == "what's at line 2, column 1 can't be divided, and needs a post of 38"
}

test "a tag that would swallow text if it were reopened is refused" {
  chapter = "[spoiler='Tis]Snow fell.\nIt was [the twins'] sled.[/spoiler]"
  expect split(chapter, Options { limit: 60 }) fails :broken_chapter(MarkupError {
    flaw: :unfinished,
    ..,
  })
}

test "a label's markup is checked with each number in it" {
  options = Options { limit: 13, label: `[h{part}]`, tags: [TagRule { name: "h2", kind: :block }] }
  expect texts("One.", options) == ["[h1]\n\nOne."]
  expect refusal("One. Two.", options) == "in the label, line 1, column 1: [h2] is never closed"
}

test "a break doesn't make a broken closing tag out of a longer word" {
  options = Options {
    limit: 27,
    label: `{part}`,
    tags: [TagRule { name: "sub", kind: :plain_text }],
  }

  word = each("[/ix", "[/sub", "[/i雨")
  expect texts("[spoiler]ab{word}[/spoiler]", options)
    == ["1\n\n[spoiler]ab[/spoiler]", "2\n\n[spoiler]{word}[/spoiler]"]
}

test "a link that has attributes or an empty value keeps its address whole" {
  opening = each(`[url unfurl="true"]`, "[url=]", `[url=""]`, "[url='']")
  link = "{opening}a.org/chapter-8[/url]"
  options = Options { limit: link.size + 3, label: `{part}` }
  expect texts("See:{link}", options) == ["1\n\nSee:", "2\n\n{link}"]
  expect split(link, Options { ..options, limit: link.size + 2 }) fails :no_room(_, _, none, none)
}

test "an unknown pair stays in one post, even if it's unclear what closes it" {
  chapter = each(
    "[blur]He lied. She knew.[/blur ]",
    "[blur=End]He lied. She knew.[/blur=End]",
    `[blur="[/blur]"]He lied. She knew.[/blur]`,
    "[*]He lied. [*]She knew.[/*] He left.[/*]",
  )
  options = Options { limit: chapter.size + 2, label: `{part}` }
  expect split(chapter, options) fails :no_room(Place { line: 1, column: 1 }, _, some(_), none)
}

test "a French quotation keeps its closing mark" {
  expect parts("Il dit : « Oui. » Elle partit sans un mot de plus.", 45)
    == [("Il dit : « Oui. »", :sentence), ("Elle partit sans un mot de plus.", :chapter)]
  expect parts("« Tu viens ? », demanda-t-il sans la regarder.", 42)
    == [("« Tu viens ? »,", :clause), ("demanda-t-il sans la regarder.", :chapter)]
}

test "a French quotation keeps its opening mark" {
  expect parts("Elle lut le mot « demain » sur le mur.", 32)
    == [("Elle lut le mot", :word), ("« demain » sur le mur.", :chapter)]
}

test "a German quotation ends its sentence" {
  speech = each("„Geh jetzt.“", "»Geh jetzt.«")
  expect parts("{speech} Sie blieb an der Tür stehen.", 40)
    == [(copy speech, :sentence), ("Sie blieb an der Tür stehen.", :chapter)]
}

test "opening marks still open" {
  expect parts("Sie blieb stehen. »Geh jetzt nach Hause.«", 40)
    == [("Sie blieb stehen.", :sentence), ("»Geh jetzt nach Hause.«", :chapter)]
  expect parts("他走了。“你好吗我的朋友”", 20)
    == [("他走了。", :sentence), ("“你好吗我的朋友”", :chapter)]
}

test "a refusal names the unknown pair, and says where it ends" {
  chat = "[User joined]\n\nAnn waved at us.\n\nBob waved back.\n\nThanks to [user=1]Ann[/user]."
  expect refusal(chat, Options { limit: 60 })
    == "what's at line 1, column 1 can't be divided, and needs a post of 88; "
      + "it holds the undeclared tag [User], which closes at line 7, column 22"
  expect refusal("Hi.\n[i][blur]One.[/blur ] Two. [blur]Three.[/blur][/i]", Options { limit: 45 })
    == "what's at line 2, column 1 can't be divided, and needs a post of 60; "
      + "it holds the undeclared tag [blur], which closes at line 2, column 40"
}

test "a refusal doesn't name a pair that's no part of the piece" {
  chapter = "[img]https://example.org/a-long-name.png[/img] [blur]Hi.[/blur]"
  expect refusal(chapter, Options { limit: 45 })
    == "what's at line 1, column 1 can't be divided, and needs a post of 56"
}
