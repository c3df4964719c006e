// Examples of the author's marks, which end a post or keep a passage in one.

import ../postsplit { Options, split }
import ./forum { own_marks }
import ./helpers { parts, refusal }

const usual = Options { limit: 1_000, tags: own_marks }

test "a mark in the note or the label is refused" {
  expect refusal("Hi.", Options { ..usual, note: "CW: [split]grief" })
    == "in the note, line 1, column 5: [split] is a mark, which only a chapter can have"
  expect refusal("Hi.", Options { ..usual, label: `{part} [Keep]of us[/keep]` })
    == "in the label, line 1, column 3: [Keep] is a mark, which only a chapter can have"
}

test "the note can show a mark as code" {
  posts = split("Hi.", Options { ..usual, note: "[code][split][/code]" })
  expect posts.map(post => post.text) == ["[code][split][/code]\nPart 1/1\n\nHi."]
}

const song = "She sang to us.\n\n[keep]\nRoses are red.\n\nThe sea is gray.\n[/keep]\n\nWe left."

test "marks take no room" {
  expect parts(song, 69, own_marks)
    == [("She sang to us.\n\nRoses are red.\n\nThe sea is gray.\n\nWe left.", :chapter)]
}

test "a mark in code is posted as it's typed" {
  expect parts("Type [code][split][/code] here.", 1_000, own_marks)
    == [("Type [code][split][/code] here.", :chapter)]
}

test "a mark that would close a spoiler early is refused" {
  expect refusal("[spoiler]A[/spoi[keep]ler] B[/keep][/spoiler]", usual)
    == "in the chapter, line 1, column 17: taking out this keep mark would make or change a tag"
}

test "a post's start and end are those of the bytes that it sends" {
  expect split("[keep]\nOne.[/keep]\n", usual).map(post => (post.start, post.end)) == [(7, 11)]
}

test "a line of marks may end in CR LF" {
  chapter = "Été.\r\n[split]\r\nHiver."
  expect parts(chapter, 100, own_marks) == [("Été.", :author), ("Hiver.", :chapter)]
  expect split(chapter, Options { ..usual, limit: 100 }).map(post => (post.start, post.end))
    == [(0, 6), (17, 23)]
}

test "a mistyped mark is posted as it's typed" {
  expect parts("One.[split ]Two.", 100, own_marks) == [("One.[split ]Two.", :chapter)]
}

test "an unknown pair is found without the marks, and placed with them" {
  expect refusal("[split]\n[split][bl[keep][/keep]ur]He lied.[/blur]", Options {
    ..usual,
    limit: 20,
  })
    == "what's at line 2, column 8 can't be divided, and needs a post of 31; "
      + "it holds the undeclared tag [blur], which closes at line 2, column 35"
}

test "a kept passage stays in one post" {
  expect parts(song, 42, own_marks) == [
    ("She sang to us.", :paragraph),
    ("Roses are red.\n\nThe sea is gray.", :paragraph),
    ("We left.", :chapter),
  ]
}

test "a kept passage nests inside a spoiler or another" {
  expect parts(
    "[spoiler]A. [keep]B! [keep]C![/keep] D![/keep][keep]E![/keep][/spoiler]",
    37,
    own_marks,
  )
    == [
      ("[spoiler]A.[/spoiler]", :word),
      ("[spoiler]B! C! D![/spoiler]", :character),
      ("[spoiler]E![/spoiler]", :chapter),
    ]
}

test "the whitespace and tags at a kept passage's edges aren't kept" {
  expect parts("One.[keep] [b]Two.[/b]\n\n[/keep]Six.", 21, own_marks)
    == [("One.", :sentence), ("[b]Two.[/b]", :paragraph), ("Six.", :chapter)]
}

test "a kept passage that can't fit is refused with its place" {
  expect refusal(song, Options { ..usual, limit: 41 })
    == "what's at line 4, column 1 can't be divided, and needs a post of 42; "
      + "it holds the passage kept at line 3, column 1"
}

test "a refusal names both its unknown pair and its first kept passage" {
  chapter = "[keep]A[/keep] [blur][keep] [/keep][keep][keep]B[/keep][/keep] [keep]C[/keep][/blur]"
  expect refusal(chapter, Options { ..usual, limit: 20 })
    == "what's at line 1, column 16 can't be divided, and needs a post of 27; "
      + "it holds the undeclared tag [blur], which closes at line 1, column 78; "
      + "it holds the passage kept at line 1, column 36"
}

test "a refusal doesn't name a passage that's beside its piece" {
  expect refusal("[keep]A [/keep][img]map.png[/img][keep] B[/keep]", Options { ..usual, limit: 20 })
    == "what's at line 1, column 16 can't be divided, and needs a post of 28"
}

test "a marked break ends a post, even if the rest would fit" {
  chapter = "The door opened.\n\n[split]\n\nNobody was there."
  expect parts(chapter, 1_000, own_marks)
    == [("The door opened.", :author), ("Nobody was there.", :chapter)]
  expect split(chapter, usual).map(post => (post.start, post.end)) == [(0, 16), (27, 44)]
  expect split(chapter, Options { limit: 1_000 }).map(post => post.text)
    == ["Part 1/1\n\n{chapter}"]
}

test "tags are closed and reopened at a marked break" {
  expect parts("[spoiler=End]It was [i]you[SPLIT] all along.[/i][/spoiler]", 1_000, own_marks) == [
    ("[spoiler=End]It was [i]you[/i][/spoiler]", :author),
    ("[spoiler=End][i]all along.[/i][/spoiler]", :chapter),
  ]
}

test "marked breaks only count between visible text" {
  expect parts("[split]One. [b][split][split]Two.[/b][split]", 1_000, own_marks)
    == [("One.", :author), ("[b]Two.[/b]", :chapter)]
  expect parts("\u{3000}[b][split]One.[split][/b]\u{a0}", 1_000, own_marks)
    == [("\u{3000}[b]One.[/b]\u{a0}", :chapter)]
  expect parts("[split]\n[keep][/keep]", 1_000, own_marks) == []
}

test "what's before a marked break is only divided if it doesn't fit" {
  chapter = "It rained.\n\n***\n\nDawn came[split] late."
  expect parts(chapter, 36, own_marks)
    == [("It rained.\n\n***\n\nDawn came", :author), ("late.", :chapter)]
  expect parts(chapter, 35, own_marks)
    == [("It rained.\n\n***", :scene), ("Dawn came", :author), ("late.", :chapter)]
}

test "a marked break outranks what keeps words and French quotes together" {
  expect parts("« [split]Ou[split]i »", 1_000, own_marks)
    == [("«", :author), ("Ou", :author), ("i »", :chapter)]
}

test "a marked break may be at a kept passage's edge" {
  expect parts("One.[keep][split] Two. [split][/keep]Six.", 1_000, own_marks)
    == [("One.", :author), ("Two.", :author), ("Six.", :chapter)]
}

test "a marked break inside what can't be divided is refused, whatever the limit" {
  chapter = each(
    "[keep]One. [split]Two.[/keep]",
    "[blur]One. [split]Two.[/blur]",
    "[blur]One. [split]Two.[split][/blur]",
    "In the cafe[split]\u{301}",
    "[split]Hi 👩[split]\u{200d}🚀",
    "A[split] [h[split]r]",
  )
  expect refusal(chapter, Options { ..usual, limit: each(0, 11, 1_000) })
    == "the break at line 1, column 12 is inside something that can't be divided"
}
