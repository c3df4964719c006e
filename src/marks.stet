// Finds the author's marks in a chapter, and checks that they can be taken out.

part of markup

// A kept passage that hasn't been closed yet, and how many of the forum's tags are around it.
data OpenPassage { opening: Tag, depth: Size }

// This checks the other tags too, so that each mistake's place is in the chapter as it was typed.
pub fn find_marks(chapter: Str, dialect: Dialect) -> List<Tag> fails MarkupError {
  from chapter
  spec rules = dialect.rules
  claim terminates
  claim never panics
  claim if succeeds {
    can_unmark(chapter, rules) and are_all_marks(result, chapter, rules, chapter.size)
  }

  claim if succeeds { passages_open(result, result.size) == 0 }
  claim if fails error {
    not is_valid(chapter, rules) and error.is_true_of(chapter, rules)
  }

  var parser = Parser(chapter), at = 0
  var marks = List<Tag>(), passages = List<OpenPassage>()
  while chapter.bytes[at..].find('[') is some(distance) {
    invariant parser.text == chapter
      and parser.is_at(rules, at)
      and parser.is_past_verbatim(rules, at)
    invariant every earlier in 0..at { is_sound_at(chapter, rules, earlier) }
    invariant are_all_marks(marks, chapter, rules, at)
    invariant passages.size == passages_open(marks, marks.size)
    invariant every passage in passages {
      passage.opening.kind is :keep
        and is_mark_in(passage.opening, chapter, rules)
        and has_mark_at(chapter, rules, passage.opening.start)
    }

    decreases chapter.size - at

    start = at + distance
    prove chapter[start] == '[' and chapter.is_boundary(start)
    proof skips_text(parser, rules, at, start)
    if mark_at(chapter, start, dialect) is some(mark) {
      proof skips_mark(parser, rules, start)
      nest(edit passages, chapter, mark, parser.open)
      prove passages.size == passages_open(marks + [mark], marks.size + 1)
      marks.push(mark)
      at = mark.end()
      continue
    }

    if mark_in_tag(chapter, start, dialect) is some(mark) {
      proof is_invalid_from(parser, rules, start)
      fail error_at(chapter, mark.start, mark.name, :mark_in_tag)
    }

    at = parser.read(start, dialect)
    if passages.last() is some(OpenPassage { opening, depth }) and parser.open.size < depth {
      outer = syntax.read_name(chapter[start..])
      fail error_at(chapter, opening.start, opening.name, :crossed_by(outer))
    }
  }

  proof skips_text(parser, rules, at, chapter.size)
  var innermost = parser.open.last()
  if passages.last() is some(last) and last.depth >= parser.open.size { innermost = last.opening }
  if innermost is some(tag) { fail error_at(chapter, tag.start, tag.name, :never_closed) }

  marks
}

// Opens or closes a kept passage, if the mark does. `open` has the forum's tags around it.
fn nest(edit passages: List<OpenPassage>, chapter: Str, mark: Tag, open: [Tag]) {
  from mark
  proved require chapter.is_boundary(mark.start)
  proved require every passage in passages {
    if unicode.folded(passage.opening.name) == unicode.folded(mark.name) { mark.kind is :keep }
  }

  claim if succeeds { passages.size == old passages.size + passages_opened(mark) }

  if mark.is_opening {
    if mark.kind is :keep {
      passages.push(OpenPassage { opening: mark, depth: open.size })
    }

    return
  }

  index = passages.find_last_where(passage => is_same_name(passage.opening.name, mark.name))
    else fail error_at(chapter, mark.start, mark.name, :never_opened)
  if (passages.get(index + 1)?.opening else open.get(passages[index].depth)) is some(inner) {
    fail error_at(chapter, mark.start, mark.name, :crosses(inner.name))
  }

  passages.truncate(index)
}

// Reads a `[name]` or a `[/name]` whose name is a mark's. The parser refuses any other spelling.
fn mark_at(text: Str, start: Size, dialect: Dialect) -> Tag? {
  from text
  claim (result is not none) == spells_mark(text, dialect.rules, start)
  claim if result is some(mark) {
    mark.start == start and is_mark_in(mark, text, dialect.rules)
  }

  if text.get(start) != '[' { return none }
  name = syntax.read_name(text[start..])
  kind = try dialect.kind_of(name)
  is_opening = text.get(start + 1) != '/'
  last = start + syntax.name_start(text[start..]) + name.size
  if not kind.is_mark() or name.is_empty() or text.get(last) != ']' { return none }
  Tag { start, source: text[start..last + 1], name, kind, is_opening }
}

// Returns a mark that keeps the bracket at `start` from being read as it would be without marks.
fn mark_in_tag(text: Str, start: Size, dialect: Dialect) -> Tag? {
  spec rules = dialect.rules
  proved require text.get(start) == '['
  claim if result is some(mark) {
    is_mark_in(mark, text, rules) and may_hold_mark(text, rules, start)
  }

  claim if result is none and would_be_tag(text, rules, start) {
    starts_like_tag(text.bytes[start..]) and is_known(text.bytes[start..], rules)
  }

  if starts_known_tag(text[start..], dialect) {
    if syntax.read_bracket(text[start..]).shape is not :unfinished { return none }
    return mark_in_unfinished_tag(text, start, dialect)
  }

  mark = try mark_at(text, next_bracket_on_line(text, start + 1), dialect)
  if starts_known_tag(unmarked_bracket(text, start, dialect), dialect) { mark } else { none }
}

// If marks are all that's wrong with a tag, as in `[/b[keep]]`, returns the first of them.
fn mark_in_unfinished_tag(text: Str, start: Size, dialect: Dialect) -> Tag? {
  proved require text.get(start) == '['
  claim if result is some(mark) { is_mark_in(mark, text, dialect.rules) }

  var line = unmarked_bracket(text, start, dialect), first: Tag? = none
  for at in start + 1..start + text.bytes[start..].find_or_end('\n') {
    if mark_at(text, at, dialect) is some(mark) {
      if first is none { first = mark }
    } else if text[at] == '[' {
      line.add(unmarked_bracket(text, at, dialect))
    }
  }

  is_broken = starts_known_tag(line, dialect) and syntax.read_bracket(line).shape is :unfinished
  if is_broken { none } else { first }
}

fn starts_known_tag(text: Str, dialect: Dialect) -> Bool {
  proved require text.starts_with("[")
  claim result == (starts_like_tag(text) and is_known(text, dialect.rules))

  dialect.kind_of(syntax.read_name(text)) is some(kind)
    and kind is not :plain_text
    and syntax.read_bracket(text).shape is not :prose
}

// Returns the `[` at `start` and what follows, without marks, up to another `[` or the line's end.
fn unmarked_bracket(text: Str, start: Size, dialect: Dialect) -> Text {
  proved require text.get(start) == '['
  claim result == ['['] + unmarked_run(text, dialect.rules, start + 1)

  var bracket = "[", at = start + 1
  loop {
    invariant bracket.bytes + unmarked_run(text, dialect.rules, at)
      == ['['] + unmarked_run(text, dialect.rules, start + 1)
    decreases text.size - at

    end = next_bracket_on_line(text, at)
    bracket.add(text[at..end])
    mark = mark_at(text, end, dialect) else return bracket
    at = mark.end()
  }
}

// Returns the line's end if it has no more.
fn next_bracket_on_line(text: [u8], from: Size) -> Size {
  proved require from <= text.size
  claim result == run_end(text, from)

  from + (text[from..].find_where(byte => byte is '[' | '\n') else (text.size - from))
}
