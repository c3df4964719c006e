// Finds the tags in a text, and checks that they nest.

import ./dialect { Dialect, TagKind, is_link, name_key, needs_no_closing }
import ./place { Place, place_of }
import ./syntax { Bracket }

// The bytes from `start` up to `end`.
pub data Span { start: Size, end: Size }

// An opening or a closing tag. `source` is all of it, as the author typed it.
pub data Tag { start: Size, source: Str, name: Str, kind: TagKind, is_opening: Bool }

pub fn Tag.end(self) -> Size { @start + @source.size }

pub type Markup {
  pub readonly text: Str,
  pub readonly tags: List<Tag>,
  // What has to stay in one post. These are sorted by their starts, and may overlap.
  pub readonly unbreakable: List<Span>,
}

// What's wrong with a tag.
pub type Flaw =
  | unfinished  // Its `]` is missing or out of place, or its value has a stray quote or `[`.
  | never_closed
  | never_opened
  | crosses(Text)  // It closes while this other tag, which was opened inside it, is still open.

// A mistake in the markup, with the name of the tag and where that is.
pub data MarkupError { flaw: Flaw, tag: Text, place: Place }

pub MarkupError is Shown {
  fn text(self) -> Text {
    match @flaw {
      :unfinished =>
        "{@place}: this {@tag} tag doesn't end properly, so check its brackets and quotes"
      :never_closed => "{@place}: [{@tag}] is never closed"
      :never_opened => "{@place}: [/{@tag}] has nothing to close"
      :crosses(inner) => "{@place}: [/{inner}] has to come before [/{@tag}]"
    }
  }
}

// Broken markup is refused, since forums repair it in different ways, and a wrong guess about
// where a spoiler ends would give it away.
pub fn parse(text: Str, dialect: Dialect) -> Markup fails MarkupError {
  claim if succeeds { result.text == text }

  var parser = Parser { text }, at = 0
  while text.bytes[at..].find('[') is some(distance) { at = parser.read(at + distance, dialect) }

  if parser.open.last() is some(tag) { fail error_at(text, tag.start, tag.name, :never_closed) }
  Markup { text, tags: parser.tags, unbreakable: parser.unbreakable.sorted_by(span => span.start) }
}

type Parser {
  text: Str,
  tags: List<Tag> = [],
  unbreakable: List<Span> = [],
  open: List<Tag> = [],
  // For each unknown name, where it has appeared without being closed.
  unknown_starts: Map<Text, List<Size>> = Map(),
}

// Reads the bracket at `start`, and returns where to look for the next one.
fn Parser.read(edit self, start: Size, dialect: Dialect) -> Size {
  bracket = syntax.read_bracket(@text[start..])
  name = bracket.name
  kind = dialect.kind_of(name) else {
    @keep_unknown_whole(start, bracket)
    :plain_text
  }

  if kind is :plain_text {
    // A post that ended in the `[/i` of `[/irony` would have a broken closing tag.
    if @text[start..].starts_with("[/") and name.size > 1 {
      @unbreakable.push(Span { start, end: start + 2 + name.size })
    }

    return start + 1
  }

  match bracket.shape {
    :prose => start + 1
    :unfinished => fail error_at(@text, start, name, :unfinished)
    :tag(form, size) => {
      tag = Tag {
        start,
        source: @text[start..start + size],
        name,
        kind: if form is :bare and is_link(name) { :embed } else { kind },
        is_opening: form is not :closing,
      }

      if tag.is_opening { @open_tag(tag) } else { @close_tag(tag) }
    }
  }
}

fn Parser.open_tag(edit self, tag: Tag) -> Size {
  from tag

  @tags.push(tag)
  @open.push(tag)
  if tag.kind is :literal | :embed { raw_contents_end(@text, tag) } else { tag.end() }
}

fn Parser.close_tag(edit self, tag: Tag) -> Size {
  from tag

  depth = @open.find_last_where(opening => name_key(opening.name) == name_key(tag.name))
    else fail error_at(@text, tag.start, tag.name, :never_opened)
  innermost = @open.remove(@open.size - 1)
  if depth != @open.size {
    fail error_at(@text, tag.start, tag.name, :crosses(innermost.name))
  }

  if innermost.kind is :embed {
    @unbreakable.push(Span { start: innermost.start, end: tag.end() })
  }

  @tags.push(tag)
  tag.end()
}

// `[blur]…[/blur]` may be this forum's spoiler, which a break would expose, or it may be visible
// text, which reopening would repeat. Keeping it in one post is right either way.
fn Parser.keep_unknown_whole(edit self, start: Size, bracket: Bracket) {
  edit starts = @unknown_starts.get_or_insert(name_key(bracket.name), [])

  // Any of them could be the one that this closes, so the earliest is the safe choice.
  if bracket.shape is :tag(:closing, size) and starts.first() is some(earliest) {
    @unbreakable.push(Span { start: earliest, end: start + size })
    _ = starts.pop()
    return
  }

  if needs_no_closing(bracket.name) { starts.clear() }
  if not @text[start..].starts_with("[/") { starts.push(start) }

  // This may be a tag by itself, like `[hr]`. But in a script without spaces, a whole bracketed
  // sentence looks like a name.
  if bracket.shape is :tag(_, size) and bracket.name.bytes.is_ascii() {
    @unbreakable.push(Span { start, end: start + size })
  }
}

// Returns where the tag's first closing tag starts, or the text's size if it has none.
fn raw_contents_end(text: Str, opening: Tag) -> Size {
  var at = opening.end()
  while text.bytes[at..].find_bytes("[/") is some(distance) {
    bracket = syntax.read_bracket(text[at + distance..])
    if bracket.shape is :tag(_, _) and name_key(bracket.name) == name_key(opening.name) {
      return at + distance
    }

    at += distance + 1
  }

  text.size
}

fn error_at(text: Str, offset: Size, name: Str, take flaw: Flaw) -> MarkupError {
  MarkupError { flaw, tag: name, place: place_of(text, offset) }
}
