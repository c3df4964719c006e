// A model forum, which shares nothing with the library, and chapters to post on it.

import ../postsplit { Options, Post, split }
import ../src/dialect { TagRule }
import ../src/length { Unit }

// The library has to be told of these. It's never told of [blur].
pub const own_tags: List<TagRule> = [
  TagRule { name: "Secret", kind: :span },
  TagRule { name: "врезка", kind: :block },
  TagRule { name: "raw", kind: :literal },
  TagRule { name: "video", kind: :embed },
  TagRule { name: "s", kind: :plain_text },
]

pub const own_marks: List<TagRule> = [
  TagRule { name: "split", kind: :break },
  TagRule { name: "keep", kind: :keep },
]

pub table Style   | opening: Str            | closing: Str | shows_tags: Bool {
  spoiler         | "[spoiler]"             | "[/spoiler]" | false
  titled_spoiler  | `[SPOILER="Act [2]"]`   | "[/SPOILER]" | false
  unknown_spoiler | "[blur]"                | "[/blur]"    | false
  own_spoiler     | "[secret]"              | "[/secret]"  | false
  transparent     | "[color=transparent]"   | "[/color]"   | false
  quoted_clear    | `[COLOR="Transparent"]` | "[/COLOR]"   | false
  white           | "[color=white]"         | "[/color]"   | false
  italic          | "[i]"                   | "[/i]"       | false
  quote           | "[quote=Zoë]"           | "[/quote]"   | false
  link            | "[url=a.org]"           | "[/url]"     | false
  list            | "[list]"                | "[/list]"    | false
  own_block       | "[врезка]"              | "[/врезка]"  | false
  code            | "[code=rust]"           | "[/code]"    | true
  noparse         | "[noparse]"             | "[/noparse]" | true
  own_literal     | "[raw]"                 | "[/raw]"     | true
}

// The forum shows one of these as a single thing, and only if all of it is there.
pub table Widget | source: Str {
  image          | "[img]a b. C[i].png[/img]"
  bare_link      | "[url]a.org/?q[b]=1[/url]"
  unfurled       | `[url unfurl="true"]a.org/b, c[/url]`
  email          | "[email='']a@b.org[/email]"
  video          | "[video=640]x1, y2[/video]"
  bullet         | "[*]"
  hr             | "[hr]"
}

table Phrase | words: Str {
  word       | "rain"
  sentence   | "It was late, and cold. "
  speech     | "“Go!” "
  unspaced   | "雨が降る。"
  emoji      | "🦊e\u{301}"
  bracketed  | "[I know] [sic]"
  not_a_tag  | "[s]"
  space      | " "
  line       | "\r\n"
  paragraph  | "\n\n  "
  scene      | "\n* * *\n"
}

pub type Step = write(Phrase) | embed(Widget) | open(Style) | close | show_closing_tag(Style)

pub fn chapter_of(steps: [Step]) -> Text {
  var text = "", styles = List<Style>()
  for step in steps {
    match step {
      :write(phrase) => text.add(phrase.words)
      :embed(widget) => text.add(widget.source)
      :open(style) => {
        text.add(style.opening)
        if not shows_tags(styles) { styles.push(style) }
      }
      :close => if styles.pop() is some(style) { text.add(style.closing) }
      :show_closing_tag(style) => if shows_tags(styles) and styles.last() != style {
        text.add(style.closing)
      }
    }
  }

  for style in reverse styles { text.add(style.closing) }
  text
}

fn shows_tags(styles: [Style]) -> Bool { styles.last()?.shows_tags else false }

// A character or a widget that a reader sees, and the styles around it.
pub data Sight { source: Text, styles: List<Style> }

// Returns what the forum shows of a text, and panics if the text doesn't stand alone.
pub fn shown(text: Str) -> List<Sight> {
  var rest = text, styles = List<Style>(), sights = List<Sight>()
  while not rest.is_empty() {
    reads_tags = not shows_tags(styles)
    if styles.last() is some(innermost) and rest.starts_with(innermost.closing) {
      _ = styles.pop()
      rest = rest[innermost.closing.size..]
    } else if reads_tags and Style.all.any(style => rest.starts_with(style.closing)) {
      panic("a tag closes out of order")
    } else if reads_tags
        and Style.all.first_where(s => rest.starts_with(s.opening)) is some(style) {
      styles.push(style)
      rest = rest[style.opening.size..]
    } else if reads_tags
        and Widget.all.first_where(w => rest.starts_with(w.source)) is some(widget) {
      sights.push(Sight { source: widget.source, styles })
      rest = rest[widget.source.size..]
    } else if rest.next_char() is some(c) and not c.is_space() {
      sights.push(Sight { source: "{c}", styles })
    }
  }

  if not styles.is_empty() { panic("a tag is left open") }
  sights
}

pub table forum_length(text: Str, unit: Unit) -> Int {
  _ | :characters  => text.char_count()
  _ | :utf16_units => text.utf16_size()
  _ | :bytes       => text.size
}

// Raises the limit to what each refusal asks for, so that every chapter is split, often with no
// room to spare.
pub fn split_raising_limit(chapter: Str, edit options: Options) -> List<Post> {
  loop {
    return split(chapter, options) catch problem {
      needed = match problem {
        :no_room(_, length, _, _) => length
        :heading_too_long(length) => length + 1
        else => panic("a valid chapter was refused")
      }

      if needed <= options.limit { panic("a refusal asked for no more than it had") }
      options.limit = needed
      continue
    }
  }
}
