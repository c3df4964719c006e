// Splits generated chapters, and looks at each post as a forum would show it.

import ../postsplit { Options, Post, Problem, split }
import ../src/dialect { Dialect, TagRule }
import ../src/length { Unit }
import ../src/markup { MarkupError, parse }
import ../src/place { place_of }
import ./forum {
  Sight, Step, chapter_of, forum_length, own_marks, own_tags, shown, split_raising_limit,
}
import ./helpers { problem_with, without_heading }

table Note  | typed: Str                             | posted: Str {
  absent    | ""                                     | ""
  blank     | " \n"                                  | ""
  spoiler   | "CW: [spoiler]mort é[/spoiler]"        | "CW: [spoiler]mort é[/spoiler]\n"
  two_lines | "\n[secret]🦊[/secret]\n\nBe kind. \n" | "[secret]🦊[/secret]\n\nBe kind.\n"
  code      | `[raw][spoiler]{part}[/raw]`           | `[raw][spoiler]{part}[/raw]` + "\n"
}

table Label | typed: Str {
  usual     | `Part {part}/{total}`
  bare      | `{part}`
  reversed  | `[i]全{total}話の{part}[/i]`
  linked    | `[url=a.org]{part} 🦊 {part}[/url]`
}

table posted_label(label: Label, part: Int, total: Int) -> Text {
  :usual    | _ | _ => "Part {part}/{total}"
  :bare     | _ | _ => "{part}"
  :reversed | _ | _ => "[i]全{total}話の{part}[/i]"
  :linked   | _ | _ => "[url=a.org]{part} 🦊 {part}[/url]"
}

test "posts fit, stand alone, and show the story once with all of its spoilers" (
  steps: List<Step>,
  limit: u8,
  unit: Unit,
  note: Note,
  label: Label,
) {
  chapter = chapter_of(steps)
  var options = Options { limit, unit, note: note.typed, label: label.typed, tags: own_tags }
  posts = split_raising_limit(chapter, edit options)

  var story = List<Sight>()
  for index, post in posts {
    expect forum_length(post.text, unit) <= options.limit
    heading = "{note.posted}{posted_label(label, index + 1, posts.size)}\n\n"
    expect post.text.starts_with(heading)

    // The heading has no effect on how the story is shown.
    body = shown(post.text[heading.size..])
    expect shown(post.text) == shown(heading) + body

    // No post is blank. The library hasn't been told of [blur], so it may be all that one shows.
    expect posts.size == 1 or not body.is_empty() or post.text.contains("[blur]")
    story.append(body)
  }

  expect story == shown(chapter)
}

test "a chapter that fits is one post" (steps: List<Step>) {
  chapter = "A{chapter_of(steps)}Z"
  limit = "Part 1/1\n\n".size + chapter.char_count()
  posts = split(chapter, Options { limit, tags: own_tags })
  expect posts.map(post => post.text) == ["Part 1/1\n\n{chapter}"]
}

// The model forum shows where each [hr] and [secret] is, so here those are declared as the marks.
test "a post ends at each marked break, and no mark is posted" (steps: List<Step>, limit: u8) {
  mark = each(TagRule { name: "hr", kind: :break }, TagRule { name: "secret", kind: :keep })
  chapter = chapter_of(steps)
  var story = List<Sight>(), marked_ends = List<Int>()
  for sight in shown(chapter) {
    if mark.kind is :keep {
      story.push(Sight { ..sight, styles: sight.styles.filter(style => style is not :own_spoiler) })
    } else if sight.source == "[hr]" {
      marked_ends.push_unique(story.size)
    } else {
      story.push(sight)
    }
  }

  var options = Options { limit, tags: own_tags + [TagRule { name: "blur", kind: :span }, mark] }
  var posted = List<Sight>(), ends = List<Int>()
  for post in split_raising_limit(chapter, edit options) {
    expect post.text.char_count() <= options.limit
    posted.append(shown(without_heading(post)))
    if post.ends_at is :author { ends.push(posted.size) }
  }

  expect posted == story
  expect ends == marked_ends.filter(end => 0 < end < story.size)
}

const fragments: List<Text> = [
  "[",
  "]",
  "[/",
  "=",
  "\"",
  "'",
  " ",
  "\n",
  "i",
  "x",
  "code",
  "[i]",
  "[i=",
  "[x=",
  "[i=\"]",
  "[/i]",
  "[/ix",
  "[code]",
  "[/code]",
  "[url]",
  "[/url]",
  "[x]",
  "[/x]",
  "\u{301}",
  "\u{a0}",
]

// Returns each byte of a text that isn't whitespace or a tag, with the tags around it.
fn reparsed(text: Str) -> List<(u8, Text)> {
  var open = List<Text>(), output = List<(u8, Text)>(), start = 0
  for tag in parse(text, Dialect([])).tags {
    output.append(visible_bytes(text[start..tag.start], open.join("")))
    if tag.is_opening { open.push(tag.source) } else { _ = open.pop() }
    start = tag.end()
  }

  output + visible_bytes(text[start..], "")
}

fn visible_bytes(text: Str, around: Str) -> List<(u8, Text)> {
  text.bytes.filter(byte => not byte.is_space()).map(byte => (byte, copy around))
}

// The test parses its draft again for each pick, so a long list is slow.
type Picks = List<u8> where it.size <= 100

// Each fragment is kept if some ending makes the chapter valid, so that no run is wasted.
fn chapter_of_fragments(picks: Picks) -> Text {
  var draft = "[spoiler]", chapter = ""
  for pick in picks {
    longer = draft + fragments[Int(pick) % fragments.size]
    for ending in ["", "[/i]", "][/i]", "[/code]", "[/url]"] {
      candidate = "{longer}{ending}[/spoiler]"
      _ = parse(candidate, Dialect([])) catch _ { continue }
      (draft, chapter) = (longer, candidate)
    }
  }

  chapter
}

test "a break never makes a tag out of stray brackets, or unmakes one" (picks: Picks, limit: u8) {
  chapter = chapter_of_fragments(picks)
  var options = Options { limit: limit % 64 }
  posts = split_raising_limit(chapter, edit options)
  story = posts.flat_map(post => reparsed(without_heading(post)))
  expect story == reparsed(chapter)
}

// This test splits its chapter once for each byte.
type FewPicks = List<u8> where it.size <= 30

test "marks that ask nothing change nothing, unless they're in a tag" (picks: FewPicks, limit: u8) {
  chapter = chapter_of_fragments(picks)
  tags = parse(chapter, Dialect([])).tags
  var options = Options { limit: limit % 64 }
  expected = split_raising_limit(chapter, edit options)
  options.tags = own_marks
  marks = "[keep][/keep]"

  for at in 1..chapter.size {
    if not chapter.is_boundary(at) { continue }
    marked = "{chapter[..at]}{marks}{chapter[at..]}"
    tag = tags.last_where(earlier => earlier.start < at) else panic("a spoiler comes first")
    is_in_tag = at < tag.end()

    // Marks may be text in quotes, and are text until the closing tag of code is complete.
    may_be_quoted = is_in_tag and chapter[tag.start..at].bytes.any(byte => byte is '"' | '\'')
    is_verbatim = tags.last_where(earlier => earlier.end() <= at) is some(last)
      and last.is_opening
      and last.kind is :literal | :embed
    takes_its_line = marked.lines().any(line => line.trim() == marks)
    if may_be_quoted or is_verbatim or takes_its_line { continue }

    // The `[/i` of `[/ix` is a broken tag until its mark is taken out.
    if is_in_tag or ["[/i", "[/code"].any(part => chapter[..at].ends_with(part)) {
      error = MarkupError { flaw: :mark_in_tag, tag: "keep", place: place_of(chapter, at) }
      expect problem_with(marked, options) == Problem.broken_chapter(error)
    } else {
      expect split(marked, options) == expected.map(post => Post {
        ..post,
        start: post.start + if at <= post.start { marks.size } else { 0 },
        end: post.end + if at < post.end { marks.size } else { 0 },
      })
    }
  }
}
