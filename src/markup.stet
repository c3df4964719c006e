// Finds the tags in a text, and checks that they nest.

part marks, proofs/markup

import unicode
import ./dialect { Dialect, TagKind, TagRule, is_link, is_same_name, name_key }
import ./markup_error { MarkupError, error_at }
import ./pairs { Pairing, opens_at }
import ./separators { is_separator }
import ./spec/forum_reading {
  Reader, can_break_at, closes, first_token, is_known, is_unbroken, is_valid, is_verbatim,
  passes_tag, passes_text, reader_at, token_at,
}
import ./spec/mark_removal {
  can_unmark, has_mark_at, is_sound_at, mark_end, run_end, spells_mark, unmarked_run, would_be_tag,
}
import ./spec/parsed_tags {
  are_all_marks, are_all_tags, is_between, is_described, is_in_order, is_mark_in, is_outside,
  is_read_from, keeps_addresses_whole, keeps_names_whole, passages_open, passages_opened, sources,
}
import ./spec/tag_spelling { after_name, name_in, starts_like_tag, tag_ignores_what_follows }
import ./syntax { Bracket }

// The bytes from `start` up to `end`.
pub data Span { start: Size, end: Size }

// An opening or a closing tag. `source` is all of it, as the author typed it.
pub data Tag { start: Size, source: Str, name: Str, kind: TagKind, is_opening: Bool }

pub fn Tag.end(self) -> Size { @start + @source.size }

pub type Markup {
  pub readonly text: Str,
  pub readonly tags: List<Tag>,
  // What has to stay in one post. These are sorted by their starts, and may overlap.
  pub readonly unbreakable: List<Span>,
  // An unknown tag is here once for each bracket that could close it.
  pub readonly pairings: List<Pairing>,
  pub readonly dialect: read Dialect,
  pub readonly rules: ProofOnly<List<TagRule>>,
}
  claim is_valid(@text, @rules)
  // No spoiler is missed, and nothing else is taken for a tag.
  claim are_all_tags(@tags, @text, @rules, @text.size)
  claim is_in_order(@tags, @text.size)
  claim every tag in @tags { is_described(tag, @rules) }
  claim every tag in @tags {
    @text.is_boundary(tag.start) and @text.is_boundary(tag.start + tag.source.size)
  }
  claim every index in 1..@unbreakable.size {
    @unbreakable[index - 1].start <= @unbreakable[index].start
  }
  claim keeps_names_whole(@unbreakable, @text, @rules, @text.size)
  claim keeps_addresses_whole(@unbreakable, @text, @rules, @text.size)
  claim every pairing in @pairings { pairing.is_in(@text) }

// Broken markup is refused, since forums repair it in different ways, and a wrong guess about
// where a spoiler ends would give it away. A mark is refused too, since this text is posted.
pub fn parse(text: Str, dialect: Dialect) -> Markup fails MarkupError {
  claim never panics
  claim succeeds == is_valid(text, dialect.rules)
  claim if succeeds { result.text == text and result.rules == dialect.rules }
  claim if fails error { error.is_true_of(text, dialect.rules) }

  var parser = Parser { text }, at = 0
  while text.bytes[at..].find('[') is some(distance) {
    invariant parser.is_at(dialect.rules, at) and parser.is_past_verbatim(dialect.rules, at)
    invariant is_unbroken(text, dialect.rules, at)

    proof skips_text(parser, dialect.rules, at, at + distance)
    at = parser.read(at + distance, dialect)
  }

  proof skips_text(parser, dialect.rules, at, text.size)
  if parser.open.last() is some(tag) {
    proof tag_ignores_what_follows(text.bytes[tag.start..], tag.source, tag.source.size)
    fail error_at(text, tag.start, tag.name, :never_closed)
  }

  spec unsorted = parser
  parser.unbreakable.sort_by(span => span.start)
  proof keeps_more_whole(unsorted, parser, dialect.rules, text.size)
  Markup {
    text,
    tags: parser.tags,
    unbreakable: parser.unbreakable,
    pairings: parser.pairings,
    dialect,
    rules: dialect.rules,
  }
}

type Parser {
  text: Str,
  tags: List<Tag> = [],
  unbreakable: List<Span> = [],
  pairings: List<Pairing> = [],
  open: List<Tag> = [],
  // For each unknown name, where it has appeared without being closed.
  unknown_starts: Map<Text, List<Size>> = Map(),
  // How far the quoted values of unknown tags may reach.
  values_read_to: Size = 0,
}
  claim every pairing in @pairings { pairing.is_in(@text) }
  claim every key, starts in @unknown_starts {
    every start in starts { opens_at(@text, start, key) }
  }

// Reads the bracket at `start`, and returns where to look for the next one.
fn Parser.read(edit self, start: Size, dialect: Dialect) -> Size {
  proved require @is_at(dialect.rules, start) and @is_past_verbatim(dialect.rules, start)
  proved require @text.get(start) == '['
  claim never panics
  claim @text == old @text
  claim if fails error {
    error.flaw is not :never_closed | :mark_in_tag and error.points_to(@text, dialect.rules, start)
  }

  claim if succeeds {
    result > start and @is_at(dialect.rules, result) and @is_past_verbatim(dialect.rules, result)
  }

  claim if succeeds {
    token_at(@text, dialect.rules, start) is not :broken | :mark
      and are_passed_over(@text, dialect.rules, start + 1, result)
  }

  name = syntax.read_name(@text[start..])
  kind = dialect.kind_of(name) else {
    bracket = @read_unknown(start)
    @keep_unknown_whole(start, bracket)
    :plain_text
  }

  if kind is :plain_text {
    prove not is_verbatim(sources(@open), dialect.rules)

    // A post that ended in the `[/i` of `[/irony` would have a broken closing tag.
    if @text[start..].starts_with("[/") and name.size > 1 {
      @unbreakable.push(Span { start, end: start + 2 + name.size })
    }

    proof keeps_more_whole(old self, self, dialect.rules, start)
    proof skips_text(self, dialect.rules, start, start + 1)
    return start + 1
  }

  match syntax.read_bracket(@text[start..]).shape {
    :prose => {
      proof skips_text(self, dialect.rules, start, start + 1)
      start + 1
    }
    :unfinished => fail error_at(@text, start, name, :unfinished)
    :tag(form, size) if kind.is_mark() => {
      has_value = form is not :closing and size > name.size + 2
      fail error_at(@text, start, name, if has_value { :mark_with_value } else { :misplaced_mark })
    }
    :tag(form, size) => {
      tag = Tag {
        start,
        source: @text[start..start + size],
        name,
        kind: if form is :bare and is_link(name) { :embed } else { kind },
        is_opening: form is not :closing,
      }

      proof tag_ignores_what_follows(@text.bytes[start..], tag.source, size)
      if tag.is_opening { @open_tag(tag, dialect.rules) } else { @close_tag(tag, dialect.rules) }
    }
  }
}

fn Parser.open_tag(edit self, tag: Tag, rules: ProofOnly<List<TagRule>>) -> Size {
  from tag
  proved require @is_at(rules, tag.start) and not is_verbatim(sources(@open), rules)
  proved require tag.is_opening and is_read_from(tag, @text, rules) and is_described(tag, rules)
  claim @text == old @text
  claim result > tag.start and @is_at(rules, result) and @is_past_verbatim(rules, result)
  claim are_passed_over(@text, rules, tag.start + 1, result)

  @tags.push(tag)
  @open.push(tag)
  proof takes_tag(old self, self, rules, tag)
  if tag.kind is not :literal | :embed { return tag.end() }

  end = raw_contents_end(@text, tag)
  proof skips_text(self, rules, tag.start + tag.source.size, end)
  end
}

fn Parser.close_tag(edit self, tag: Tag, rules: ProofOnly<List<TagRule>>) -> Size {
  from tag
  spec is_expected =
    (old @open).last() is some(last) and unicode.folded(last.name) == unicode.folded(tag.name)
  proved require @is_at(rules, tag.start) and not tag.is_opening and @text.is_boundary(tag.start)
  proved require if is_expected { is_read_from(tag, @text, rules) and is_described(tag, rules) }
  claim @text == old @text
  claim succeeds == is_expected
  claim if fails error {
    error.flaw is not :never_closed | :mark_in_tag
      and error.tag == tag.name
      and error.place.is_of(@text, tag.start)
  }

  claim if succeeds {
    result > tag.start and @is_at(rules, result) and @is_past_verbatim(rules, result)
  }

  claim if succeeds { are_passed_over(@text, rules, tag.start + 1, result) }

  depth = @open.find_last_where(opening => is_same_name(opening.name, tag.name))
    else fail error_at(@text, tag.start, tag.name, :never_opened)
  innermost = @open.remove(@open.size - 1)
  if depth != @open.size {
    fail error_at(@text, tag.start, tag.name, :crosses(innermost.name))
  }

  if innermost.kind is :embed {
    @unbreakable.push(Span { start: innermost.start, end: tag.end() })
  }

  @tags.push(tag)
  proof takes_tag(old self, self, rules, tag)
  tag.end()
}

// The parser goes on from inside an unknown tag, whose quoted values may hold many more. Reading
// each of those to its end would take quadratic time, so they're only read up to the next `[`.
fn Parser.read_unknown(edit self, start: Size) -> Bracket {
  proved require @text.is_boundary(start) and @text[start..].starts_with("[")
  claim identical(self, Parser { ..old self, values_read_to: @values_read_to })
  claim result.name == name_in(@text.bytes[start..])
  claim if result.shape is :tag(_, size) { start + size <= @text.size }

  rest = @text[start..]
  until_next = rest[..1 + rest.bytes[1..].find_or_end('[')]
  may_go_further = not rest.starts_with("[/") and (until_next.has('"') or until_next.has('\''))
  if start < @values_read_to or not may_go_further { return syntax.read_bracket(until_next) }

  bracket = syntax.read_bracket(rest)
  @values_read_to = start + match bracket.shape {
    :prose => 0
    :tag(_, size) => size
    :unfinished => rest.bytes.find_or_end('\n')
  }

  bracket
}

// `[blur]…[/blur]` may be this forum's spoiler, which a break would expose, or it may be visible
// text, which reopening would repeat. Keeping it in one post is right either way.
fn Parser.keep_unknown_whole(edit self, start: Size, bracket: Bracket) {
  proved require @text.is_boundary(start) and @text[start..].starts_with("[")
  proved require bracket.name == name_in(@text.bytes[start..])
  proved require if bracket.shape is :tag(_, size) { start + size <= @text.size }
  claim @text == old @text and @tags == old @tags and @open == old @open
  claim every span in old @unbreakable { @unbreakable.has(span) }

  edit starts = @unknown_starts.get_or_insert(name_key(bracket.name), [])

  // Any of them could be the one that this closes, so the earliest is the safe choice. But that
  // would join all of a list's items if only the last was closed.
  opening = if is_separator(bracket.name) { starts.last() } else { starts.first() }
  if syntax.loose_closing_size(@text[start..]) is some(size) and opening is some(first) {
    @unbreakable.push(Span { start: first, end: start + size })
    @pairings.push(Pairing { opening: first, closing: start })

    // If a forum might take this for text, a later tag could still close the pair.
    if bracket.shape is :tag(_, _) and start >= @values_read_to { _ = starts.pop() }
    return
  }

  if not @text[start..].starts_with("[/") { starts.push(start) }

  // This may be a tag by itself, like `[hr]`. But in a script without spaces, a whole bracketed
  // sentence looks like a name.
  if bracket.shape is :tag(_, size) and bracket.name.bytes.is_ascii() {
    @unbreakable.push(Span { start, end: start + size })
  }
}

// Returns where the tag's first closing tag starts, or the text's size if it has none.
fn raw_contents_end(text: Str, opening: Tag) -> Size {
  spec first = opening.start + opening.source.size
  proved require opening.name == name_in(opening.source) and first <= text.size
  claim first <= result <= text.size
  claim every earlier in first..result { not closes(text.bytes[earlier..], opening.source) }
  claim result == text.size or closes(text.bytes[result..], opening.source)

  var at = opening.end()
  while text.bytes[at..].find_bytes("[/") is some(distance) {
    invariant first <= at <= text.size
    invariant every earlier in first..at { not closes(text.bytes[earlier..], opening.source) }

    prove every earlier in at..at + distance {
      not closes(text.bytes[earlier..], opening.source)
    } by {
      prove not appears_at(text.bytes[at..], "[/", earlier - at)
    }

    bracket = syntax.read_bracket(text[at + distance..])
    if bracket.shape is :tag(_, _) and is_same_name(bracket.name, opening.name) {
      return at + distance
    }

    at += distance + 1
  }

  prove every earlier in at..text.size { not closes(text.bytes[earlier..], opening.source) } by {
    prove not appears_at(text.bytes[at..], "[/", earlier - at)
  }

  text.size
}
