import ./breaks { find_breaks }
import ./dialect { Dialect }
import ./markup { parse }

fn divided(story: Str, room: Int) -> Text {
  markup = parse(story, Dialect([]))
  divide(markup, find_breaks(markup), room, :characters).map(excerpt => excerpt.text).join("¦")
}

expect divided(" \n\n ", 5) == ""
expect divided("\n\n  One.\n\n***\n\nTwo.\n", 17) == "  One.\n\n***\n\nTwo."

test "a scene change beats a later paragraph" {
  expect divided("It rained.\n\n***\n\nDawn came.\n\nThey left at once.", 35)
    == "It rained.\n\n***¦Dawn came.\n\nThey left at once."
}

test "a divider that doesn't fit starts the next post" {
  expect divided("It rained all day.\n\n* * *\n\nDawn came.", 20)
    == "It rained all day.¦* * *\n\nDawn came."
}

test "a paragraph beats a later sentence" {
  expect divided("It rained.\n\nDawn came. They left.", 25) == "It rained.¦Dawn came. They left."
}

test "a sentence beats a later word, however early it is" {
  expect divided("No. They left before dawn.", 22) == "No.¦They left before dawn."
}

test "a long sentence is divided at a clause, then a word, then a character" {
  expect divided("at dawn, they all left", 18) == "at dawn,¦they all left"
  expect divided("they left before dawn", 18) == "they left before¦dawn"
  expect divided("Noooooooo", 4) == "Nooo¦oooo¦o"
}

test "a scene change is only favored once a third of the room is used" {
  story = "Title\n\n***\n\nIt rained.\n\nDawn came."
  expect divided(story, 30) == "Title\n\n***¦It rained.\n\nDawn came."
  expect divided(story, 31) == "Title\n\n***\n\nIt rained.¦Dawn came."
}

test "tags are closed and reopened, and count toward the length" {
  story = "[spoiler=End]One. [i]Two. Six.[/i] Ten.[/spoiler]"
  expect divided(story, 39)
    == "[spoiler=End]One. [i]Two.[/i][/spoiler]¦[spoiler=End][i]Six.[/i] Ten.[/spoiler]"
  expect divided(story, 38).starts_with("[spoiler=End]One.[/spoiler]¦")
}

test "code is reopened, but the tags that it shows aren't" {
  expect divided("[code][b]a\n  b[/b][/code]", 20) == "[code][b]a[/code]¦[code]  b[/b][/code]"
}

test "what can't be divided and doesn't fit is refused" {
  expect divided("See [b][img]map.png[/img][/b]", 24) fails NoRoom { start: 4, end: 29, length: 25 }
  expect divided("See [b][img]map.png[/img][/b]", 25) == "See¦[b][img]map.png[/img][/b]"
}

// `ſ` is a form of `s` that takes two bytes, so the author's closing tags are shorter than ours.
test "a later break may fit where an earlier one doesn't" {
  markup = parse("[ſ][ſ]ab[/s][/s]", Dialect([]))
  expect divide(markup, find_breaks(markup), 18, :bytes).map(excerpt => excerpt.end) == [18]
}
