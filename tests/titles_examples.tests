// Examples of the title that each post gets from its first words.

import ../postsplit { Options, split }
import ../src/dialect { TagKind, TagRule }
import ../src/length { Unit }
import ./forum { own_marks, own_tags }

const usual = Options { limit: 1_000 }

fn titles(chapter: Str, options: Options = usual) -> List<Text> {
  split(chapter, options).map(post => post.title)
}

fn declaring(name: Str, kind: TagKind) -> Options {
  Options { ..usual, tags: [TagRule { name, kind }] }
}

test "a title is made from the story, without the note, the label or the marks" {
  options = Options { ..usual, note: "CW: grief", tags: own_marks }
  expect titles("The door opened.\n\n[split]\n\nNobody\n  was there.", options)
    == ["The door opened.", "Nobody was there."]
  expect titles("It un[keep]folded[/keep].", options) == ["It unfolded."]
}

test "a title has as many whole words as fit" {
  expect titles("[center][b]Chapter Nine[/b][/center]The rain had [i]not[/i] stopped since I left.")
    == ["Chapter Nine The rain had not stopped"]

  word = "🦊".repeat(38)
  expect titles("{word} a") == ["{word} a"]
  expect titles("{word} a[b][/b]\n\nb") == ["{word} a"]
  expect titles("{word} a[b]b[/b] c") == [word]
}

test "a title is measured in code points, whatever the limit's unit" {
  options = Options { ..usual, unit: each(Unit.all) }
  expect titles("Zoë walked down to the café by the docks at dawn.", options)
    == ["Zoë walked down to the café by the docks"]
}

test "a title has only its own post's words" {
  expect titles("[quote=Ann][i]One two three. Four five six.[/i][/quote]", Options { limit: 50 })
    == ["One two three.", "Four five six."]
}

test "an embed is a space, other tags are left out, and the story's brackets stay" {
  chapter = "See[img]https://a.org/map.png[/img][url=https://a.org]the map[/url], "
    + "un[b]fold[/b]ed [sic]."
  expect titles(chapter) == ["See the map, unfolded [sic]."]
  expect titles("a[url]b.org[/url]c[video]d[/video]e", Options { ..usual, tags: own_tags })
    == ["a c e"]
}

test "a block's edge, an [hr] and a list's item are spaces" {
  expect titles("[list][*]Eggs[*]Milk[/list]Tea[hr]Type [code][b][/code] here.")
    == ["Eggs Milk Tea Type [b] here."]
  expect titles("[*]Eggs[/*]Milk[HR]Tea[/Hr]Jam[/*]") == ["Eggs Milk Tea Jam"]
  expect titles("[*]Eggs[/*][*]Milk[/*]", declaring("*", each(:span, :block))) == ["Eggs Milk"]
}

test "an [hr] that's only text stays" {
  expect titles("a[hr]b[hr=2]c") == ["a b[hr=2]c"]
  expect titles("a[hr]b", declaring("hr", :plain_text)) == ["a[hr]b"]
  expect titles("[code]One [*]. Two [hr] [b].[/code]", Options { limit: 36 })
    == ["One [*].", "Two [hr] [b]."]
}

test "only ASCII whitespace separates words" {
  expect titles(" a\t\r\n\u{c}b\u{a0}c\u{3000}d\u{b}e ") == ["a b\u{a0}c\u{3000}d\u{b}e"]
}

test "a title is empty if there are no words, or the first is too long" {
  expect titles("[img]https://a.org/map.png[/img]") == [""]
  expect titles("a".repeat(41) + " b") == [""]
}

test "a title stops at a spoiler" {
  name = each("spoiler", "SPOILERS", "ispoiler", "hide")
  expect titles("She did [{name}=End][i]not[/i][/{name}] live.") == ["She did"]
  expect titles("She was un[{name}]harmed[/{name}].") == ["She was"]
  expect titles("She [{name}]lied.[/{name}]", declaring(name, each(:block, :literal))) == ["She"]
}

test "a spoiler stays out of the title of every post that it reaches" {
  chapter = "Hi. [spoiler]He lied. She knew. They left.[/spoiler] Then it rained."
  expect titles(chapter, Options { limit: 42 }) == ["Hi.", "", "", "Then it rained."]
}

test "a title stops at a tag that may be the forum's own spoiler" {
  chapter = "It was [blur]Ann[/blur] again."
  expect titles(chapter) == ["It was"]
  expect titles(chapter, declaring("blur", each(:span, :block))) == ["It was"]
  expect titles("It was [Blur=x]Ann [x]or[/x] Bob[/blur ] again.") == ["It was"]
  expect titles("[*]Eggs[/*] [blur]Milk[/blur]") == ["Eggs"]
}

test "a title goes on through what hides no words" {
  expect titles("See [spoiler] [img]a.png[/img][/spoiler] this.") == ["See this."]
  expect titles("Type [code][hide]a[/hide][/code].") == ["Type [hide]a[/hide]."]
  expect titles("It [hide]is[/hide].", declaring("hide", :plain_text)) == ["It [hide]is[/hide]."]
  expect titles("It [blur]is.") == ["It [blur]is."]
  expect titles("It [raw]is[/raw].", declaring("raw", :literal)) == ["It is."]
  expect titles("It[b]is[/b]so.", declaring("b", :block)) == ["It is so."]
}

test "a title stops at transparent text" {
  opening = each(
    "[color=transparent]",
    `[COLOR="Transparent"]`,
    "[color='TRANSPARENT']",
    `[color= " transparent " ]`,
    "[color=transparent title=End]",
  )
  expect titles("The killer is {opening}Ann[/color].") == ["The killer is"]
  expect titles("It was {opening}[color=red][/color][color=red]Ann[/color][/color].") == ["It was"]
}

test "transparent text stays out of the title of every post that it reaches" {
  chapter = "Look. [color=transparent]Ann did it. She hid the knife.[/color]"
  expect split(chapter, Options { limit: 60 }).map(post => (post.text, post.title)) == [
    ("Part 1/2\n\nLook. [color=transparent]Ann did it.[/color]", "Look."),
    ("Part 2/2\n\n[color=transparent]She hid the knife.[/color]", ""),
  ]
}

test "a title goes on through what isn't transparent" {
  value = each("=white", "", "=transparently", "=red title=transparent", " title=transparent")
  expect titles("The killer is [color{value}]Ann[/color].") == ["The killer is Ann."]
  expect titles("It was [highlight=transparent]Ann[/highlight].") == ["It was Ann."]
  expect titles("It [color=red]was[color=transparent] [/color]Ann[/color].") == ["It was Ann."]
  expect titles("[code][color=transparent]A[/color][/code]") == ["[color=transparent]A[/color]"]
}
