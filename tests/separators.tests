// Examples of what `[hr]` and `[*]` do, for each way that they can be declared.

import ../postsplit { Options, split }
import ../src/dialect { TagKind, TagRule }
import ./forum { own_marks }
import ./helpers { parts, refusal }

fn hr_as(kind: TagKind) -> List<TagRule> { [TagRule { name: "hr", kind }] }

test "an [hr] that's declared as code is no scene change" {
  chapter = "She came home late.\n\nIt was dark. [hr]Day[/hr] Nobody was there."
  expect parts(chapter, 60, hr_as(:literal)) == [
    ("She came home late.", :paragraph),
    ("It was dark. [hr]Day[/hr] Nobody was there.", :chapter),
  ]
  expect parts(chapter, 60, hr_as(:span)) == [
    ("She came home late.\n\nIt was dark. [hr]Day[/hr]", :scene),
    ("Nobody was there.", :chapter),
  ]
}

test "an undeclared [hr] with a value is no scene change" {
  expect parts("She came home. It was late [hr=2] and dark outside.", 45) == [
    ("She came home.", :sentence),
    ("It was late [hr=2] and dark", :word),
    ("outside.", :chapter),
  ]
  expect parts("She came home. It was late [hr] and dark outside.", 45)
    == [("She came home. It was late [hr]", :scene), ("and dark outside.", :chapter)]
}

test "a marked break can't part a declared [hr] from its text" {
  options = Options { limit: 100, tags: own_marks + hr_as(:block) }
  expect refusal("One.[hr][split]Two.[/hr]", options)
    == "the break at line 1, column 9 is inside something that can't be divided"
}

fn titles_with_hr_as(kind: TagKind) -> List<Text> {
  split("One.[hr]Two.[/hr]Six.", Options { limit: 100, tags: hr_as(kind) }).map(post => post.title)
}

test "a declared [hr] parts a title's words, even as code" {
  expect titles_with_hr_as(each(:block, :literal)) == ["One. Two. Six."]
  expect titles_with_hr_as(:embed) == ["One. Six."]
}

test "an item ends a line, or a paragraph if it's declared as a block" {
  chapter = "[list][*]Eggs and ham[/*][*]Milk and tea[/*][/list]"
  first = "[list][*]Eggs and ham[/*][/list]"
  second = "[list][*]Milk and tea[/*][/list]"
  expect parts(chapter, 55) == [(first, :line), (second, :chapter)]
  expect parts(chapter, 55, [TagRule { name: "*", kind: :block }])
    == [(first, :paragraph), (second, :chapter)]
}
