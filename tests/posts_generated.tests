// Splits generated chapters, and looks at each post as a forum would show it.

import ../postsplit { Options, split }
import ../src/length { Unit }
import ./forum { Sight, Step, chapter_of, forum_length, own_tags, shown, split_raising_limit }

table Note  | typed: Str                             | posted: Str {
  absent    | ""                                     | ""
  blank     | " \n"                                  | ""
  spoiler   | "CW: [spoiler]mort é[/spoiler]"        | "CW: [spoiler]mort é[/spoiler]\n"
  two_lines | "\n[secret]🦊[/secret]\n\nBe kind. \n" | "[secret]🦊[/secret]\n\nBe kind.\n"
  code      | `[raw][spoiler]{part}[/raw]`           | `[raw][spoiler]{part}[/raw]` + "\n"
}

table Label | typed: Str {
  usual     | `Part {part}/{total}`
  bare      | `{part}`
  reversed  | `[i]全{total}話の{part}[/i]`
  linked    | `[url=a.org]{part} 🦊 {part}[/url]`
}

table posted_label(label: Label, part: Int, total: Int) -> Text {
  :usual    | _ | _ => "Part {part}/{total}"
  :bare     | _ | _ => "{part}"
  :reversed | _ | _ => "[i]全{total}話の{part}[/i]"
  :linked   | _ | _ => "[url=a.org]{part} 🦊 {part}[/url]"
}

test "posts fit, stand alone, and show the story once with all of its spoilers" (
  steps: List<Step>,
  limit: u8,
  unit: Unit,
  note: Note,
  label: Label,
) {
  chapter = chapter_of(steps)
  var options = Options { limit, unit, note: note.typed, label: label.typed, tags: own_tags }
  posts = split_raising_limit(chapter, edit options)

  var story = List<Sight>()
  for index, post in posts {
    expect forum_length(post.text, unit) <= options.limit
    heading = "{note.posted}{posted_label(label, index + 1, posts.size)}\n\n"
    expect post.text.starts_with(heading)

    // The heading has no effect on how the story is shown.
    body = shown(post.text[heading.size..])
    expect shown(post.text) == shown(heading) + body

    // No post is blank. The library hasn't been told of [blur], so it may be all that one shows.
    expect posts.size == 1 or not body.is_empty() or post.text.contains("[blur]")
    story.append(body)
  }

  expect story == shown(chapter)
}

test "a chapter that fits is one post" (steps: List<Step>) {
  chapter = "A{chapter_of(steps)}Z"
  limit = "Part 1/1\n\n".size + chapter.char_count()
  posts = split(chapter, Options { limit, tags: own_tags })
  expect posts.map(post => post.text) == ["Part 1/1\n\n{chapter}"]
}
