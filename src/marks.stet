// Finds the author's marks in a chapter, and checks that they can be taken out.

part of markup

// A kept passage that hasn't been closed yet, and how many of the forum's tags are around it.
data OpenPassage { opening: Tag, depth: Size }

// This checks the other tags too, so that each mistake's place is in the chapter as it was typed.
pub fn find_marks(chapter: Str, dialect: Dialect) -> List<Tag> fails MarkupError {
  from chapter

  var parser = Parser { text: chapter }, at = 0
  var marks = List<Tag>(), passages = List<OpenPassage>()
  while chapter.bytes[at..].find('[') is some(distance) {
    start = at + distance
    if mark_at(chapter, start, dialect) is some(mark) {
      nest(edit passages, chapter, mark, parser.open)
      marks.push(mark)
      at = mark.end()
      continue
    }

    if mark_in_tag(chapter, start, dialect) is some(mark) {
      fail error_at(chapter, mark.start, mark.name, :mark_in_tag)
    }

    at = parser.read(start, dialect)
    if passages.last() is some(OpenPassage { opening, depth }) and parser.open.size < depth {
      outer = syntax.read_name(chapter[start..])
      fail error_at(chapter, opening.start, opening.name, :crossed_by(outer))
    }
  }

  if (passages.last()?.opening else parser.open.last()) is some(tag) {
    fail error_at(chapter, tag.start, tag.name, :never_closed)
  }

  marks
}

// Opens or closes a kept passage, if the mark does. `open` has the forum's tags around it.
fn nest(edit passages: List<OpenPassage>, chapter: Str, mark: Tag, open: [Tag]) {
  from mark

  if mark.is_opening {
    if mark.kind is :keep {
      passages.push(OpenPassage { opening: mark, depth: open.size })
    }

    return
  }

  index = passages.find_last_where(passage => name_key(passage.opening.name) == name_key(mark.name))
    else fail error_at(chapter, mark.start, mark.name, :never_opened)
  if (passages.get(index + 1)?.opening else open.get(passages[index].depth)) is some(inner) {
    fail error_at(chapter, mark.start, mark.name, :crosses(inner.name))
  }

  passages.truncate(index)
}

// Reads a `[name]` or a `[/name]` whose name is a mark's. The parser refuses any other spelling.
fn mark_at(text: Str, start: Size, dialect: Dialect) -> Tag? {
  from text

  if text.get(start) != '[' { return none }
  name = syntax.read_name(text[start..])
  kind = try dialect.kind_of(name)
  is_opening = text.get(start + 1) != '/'
  last = start + name.size + if is_opening { 1 } else { 2 }
  if not kind.is_mark() or name.is_empty() or text.get(last) != ']' { return none }
  Tag { start, source: text[start..last + 1], name, kind, is_opening }
}

// Returns a mark that keeps the bracket at `start` from being read as it would be without marks.
fn mark_in_tag(text: Str, start: Size, dialect: Dialect) -> Tag? {
  if starts_known_tag(text[start..], dialect) {
    if syntax.read_bracket(text[start..]).shape is not :unfinished { return none }
    return mark_in_unfinished_tag(text, start, dialect)
  }

  mark = try mark_at(text, next_bracket_on_line(text, start + 1), dialect)
  if starts_known_tag(unmarked_bracket(text, start, dialect), dialect) { mark } else { none }
}

// If marks are all that's wrong with a tag, as in `[/b[keep]]`, returns the first of them.
fn mark_in_unfinished_tag(text: Str, start: Size, dialect: Dialect) -> Tag? {
  var line = unmarked_bracket(text, start, dialect), first: Tag? = none
  for at in start + 1..start + text.bytes[start..].find_or_end('\n') {
    if mark_at(text, at, dialect) is some(mark) {
      if first is none { first = mark }
    } else if text[at] == '[' {
      line.add(unmarked_bracket(text, at, dialect))
    }
  }

  is_broken = starts_known_tag(line, dialect) and syntax.read_bracket(line).shape is :unfinished
  if is_broken { none } else { first }
}

fn starts_known_tag(text: Str, dialect: Dialect) -> Bool {
  dialect.kind_of(syntax.read_name(text)) is some(kind)
    and kind is not :plain_text
    and syntax.read_bracket(text).shape is not :prose
}

// Returns the `[` at `start` and what follows, without marks, up to another `[` or the line's end.
fn unmarked_bracket(text: Str, start: Size, dialect: Dialect) -> Text {
  var bracket = "[", at = start + 1
  loop {
    end = next_bracket_on_line(text, at)
    bracket.add(text[at..end])
    mark = mark_at(text, end, dialect) else return bracket
    at = mark.end()
  }
}

// Returns the line's end if it has no more.
fn next_bracket_on_line(text: [u8], from: Size) -> Size {
  from + (text[from..].find_where(byte => byte is '[' | '\n') else (text.size - from))
}
