// Examples of the author's marks, which end a post or keep a passage in one.

import ../postsplit { Options, split }
import ../src/dialect { TagRule }

const marks: List<TagRule> = [
  TagRule { name: "split", kind: :break },
  TagRule { name: "keep", kind: :keep },
]

const usual = Options { limit: 1_000, tags: marks }

fn refusal(chapter: Str, options: Options = usual) -> Text {
  _ = split(chapter, options) catch problem { return "{problem}" }
  "not refused"
}

test "a mark in the note or the label is refused" {
  expect refusal("Hi.", Options { ..usual, note: "CW: [split]grief" })
    == "in the note, line 1, column 5: [split] is a mark, which only a chapter can have"
  expect refusal("Hi.", Options { ..usual, label: `{part} [Keep]of us[/keep]` })
    == "in the label, line 1, column 3: [Keep] is a mark, which only a chapter can have"
}

test "the note can show a mark as code" {
  posts = split("Hi.", Options { ..usual, note: "[code][split][/code]" })
  expect posts.map(post => post.text) == ["[code][split][/code]\nPart 1/1\n\nHi."]
}
