// Splits generated chapters, and looks at each post as a forum would show it.

import ../postsplit { Options, Post, split }
import ../src/dialect { Dialect }
import ../src/length { Unit }
import ../src/markup { parse }

table Style       | opening: Str          | closing: Str {
  spoiler         | "[spoiler]"           | "[/spoiler]"
  titled_spoiler  | `[SPOILER="Act [2]"]` | "[/SPOILER]"
  unknown_spoiler | "[blur]"              | "[/blur]"
  italic          | "[i]"                 | "[/i]"
  quote           | "[quote=Zoë]"         | "[/quote]"
  link            | "[url=a.org]"         | "[/url]"
}

table Phrase | words: Str {
  word       | "rain"
  sentence   | "It was late, and cold. "
  speech     | "“Go!” "
  unspaced   | "雨が降る。"
  emoji      | "🦊e\u{301}"
  bracketed  | "[I know] [sic]"
  space      | " "
  line       | "\r\n"
  paragraph  | "\n\n  "
  scene      | "\n* * *\n"
}

type Step = write(Phrase) | open(Style) | close

fn chapter_of(steps: [Step]) -> Text {
  var text = "", styles = List<Style>()
  for step in steps {
    match step {
      :write(phrase) => text.add(phrase.words)
      :open(style) => {
        text.add(style.opening)
        styles.push(style)
      }
      :close => if styles.pop() is some(style) { text.add(style.closing) }
    }
  }

  for style in reverse styles { text.add(style.closing) }
  text
}

// A model forum, which shares nothing with the library. It returns each visible character with the
// styles around it, and panics if the text doesn't stand alone.
fn shown(text: Str) -> List<(Char, List<Style>)> {
  var rest = text, styles = List<Style>(), characters = List<(Char, List<Style>)>()
  while not rest.is_empty() {
    if Style.all.first_where(style => rest.starts_with(style.opening)) is some(opened) {
      styles.push(opened)
      rest = rest[opened.opening.size..]
    } else if Style.all.first_where(style => rest.starts_with(style.closing)) is some(closed) {
      if styles.pop() != closed { panic("a tag closes out of order") }
      rest = rest[closed.closing.size..]
    } else if rest.next_char() is some(c) and not c.is_space() {
      characters.push((c, styles))
    }
  }

  if not styles.is_empty() { panic("a tag is left open") }
  characters
}

table forum_length(text: Str, unit: Unit) -> Int {
  _ | :characters  => text.char_count()
  _ | :utf16_units => text.utf16_size()
  _ | :bytes       => text.size
}

// Raises the limit to what each refusal asks for, so that every chapter is split, often with no
// room to spare.
fn split_raising_limit(chapter: Str, edit options: Options) -> List<Post> {
  loop {
    return split(chapter, options) catch problem {
      needed = match problem {
        :no_room(_, length) => length
        :heading_too_long(length) => length + 1
        else => panic("a valid chapter was refused")
      }

      if needed <= options.limit { panic("a refusal asked for no more than it had") }
      options.limit = needed
      continue
    }
  }
}

test "posts fit, stand alone, and show the story once with all of its spoilers" (
  steps: List<Step>,
  limit: u8,
  unit: Unit,
) {
  chapter = chapter_of(steps)
  var options = Options { limit, unit, note: "CW: [spoiler]mort é[/spoiler]" }
  posts = split_raising_limit(chapter, edit options)

  var story = List<(Char, List<Style>)>()
  for index, post in posts {
    expect forum_length(post.text, unit) <= options.limit
    heading = "{options.note}\nPart {index + 1}/{posts.size}\n\n"
    expect post.text.starts_with(heading)

    // No post is blank. The library hasn't been told of [blur], so it may be all that one shows.
    body = shown(post.text[heading.size..])
    expect posts.size == 1 or not body.is_empty() or post.text.contains("[blur]")
    story.append(body)
  }

  expect story == shown(chapter)
}

test "a chapter that fits is one post" (steps: List<Step>) {
  chapter = "A{chapter_of(steps)}Z"
  limit = "Part 1/1\n\n".size + chapter.char_count()
  expect split(chapter, Options { limit }).map(post => post.text) == ["Part 1/1\n\n{chapter}"]
}

const fragments: List<Text> = [
  "[",
  "]",
  "[/",
  "=",
  "\"",
  "'",
  " ",
  "\n",
  "i",
  "x",
  "code",
  "[i]",
  "[i=",
  "[x=",
  "[i=\"]",
  "[/i]",
  "[code]",
  "[/code]",
  "[url]",
  "[/url]",
  "[x]",
  "[/x]",
  "\u{301}",
  "\u{a0}",
]

// Returns each byte of a text that isn't whitespace or a tag, with the tags around it.
fn reparsed(text: Str) -> List<(u8, Text)> {
  var open = List<Text>(), output = List<(u8, Text)>(), start = 0
  for tag in parse(text, Dialect([])).tags {
    output.append(visible_bytes(text[start..tag.start], open.join("")))
    if tag.is_opening { open.push(tag.source) } else { _ = open.pop() }
    start = tag.end()
  }

  output + visible_bytes(text[start..], "")
}

fn visible_bytes(text: Str, around: Str) -> List<(u8, Text)> {
  text.bytes.filter(byte => not byte.is_space()).map(byte => (byte, copy around))
}

// The test parses its draft again for each pick, so a long list is slow.
type Picks = List<u8> where it.size <= 100

test "a break never makes a tag out of stray brackets, or unmakes one" (picks: Picks, limit: u8) {
  // Each fragment is kept if some ending makes the chapter valid, so that no run is wasted.
  var draft = "[spoiler]", chapter = ""
  for pick in picks {
    longer = draft + fragments[Int(pick) % fragments.size]
    for ending in ["", "[/i]", "][/i]", "[/code]", "[/url]"] {
      candidate = "{longer}{ending}[/spoiler]"
      _ = parse(candidate, Dialect([])) catch _ { continue }
      (draft, chapter) = (longer, candidate)
    }
  }

  var options = Options { limit: limit % 64 }
  posts = split_raising_limit(chapter, edit options)
  story = posts.flat_map(post => reparsed(post.text.cut('\n').1 else panic("there's no label")))
  expect story == reparsed(chapter)
}
