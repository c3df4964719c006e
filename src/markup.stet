// Finds the tags in a text, and checks that they nest.

part marks, proofs/markup

import unicode
import ./dialect { Dialect, TagKind, TagRule, is_link, is_same_name }
import ./markup_error { MarkupError, error_at }
import ./pairs { PairFinder, Pairing }
import ./spec/forum_reading {
  Reader, can_break_at, closes, first_token, is_known, is_unbroken, is_valid, is_verbatim,
  passes_tag, passes_text, reader_at, token_at,
}
import ./spec/mark_removal {
  can_unmark, has_mark_at, is_sound_at, mark_end, run_end, spells_mark, unmarked_run, would_be_tag,
}
import ./spec/parsed_tags {
  are_all_marks, are_all_tags, is_between, is_described, is_in_order, is_mark_in, is_outside,
  is_read_from, keeps_addresses_whole, keeps_names_whole, passages_open, passages_opened, sources,
}
import ./spec/tag_spelling { after_name, name_in, starts_like_tag, tag_ignores_what_follows }
import ./syntax

// The bytes from `start` up to `end`.
pub data Span { start: Size, end: Size }

// An opening or a closing tag. `source` is all of it, as the author typed it.
pub data Tag { start: Size, source: Str, name: Str, kind: TagKind, is_opening: Bool }

pub fn Tag.end(self) -> Size { @start + @source.size }

pub type Markup {
  pub readonly text: Str,
  pub readonly tags: List<Tag>,
  // What has to stay in one post. These are sorted by their starts, and may overlap.
  pub readonly unbreakable: List<Span>,
  // An unknown tag is here once for each bracket that could close it.
  pub readonly pairings: List<Pairing>,
  pub readonly dialect: read Dialect,
  pub readonly rules: ProofOnly<List<TagRule>>,
}
  claim is_valid(@text, @rules)
  // No spoiler is missed, and nothing else is taken for a tag.
  claim are_all_tags(@tags, @text, @rules, @text.size)
  claim is_in_order(@tags, @text.size)
  claim every tag in @tags { is_described(tag, @rules) }
  claim every tag in @tags {
    @text.is_boundary(tag.start) and @text.is_boundary(tag.start + tag.source.size)
  }
  claim every index in 1..@unbreakable.size {
    @unbreakable[index - 1].start <= @unbreakable[index].start
  }
  claim keeps_names_whole(@unbreakable, @text, @rules, @text.size)
  claim keeps_addresses_whole(@unbreakable, @text, @rules, @text.size)
  claim every pairing in @pairings { pairing.is_in(@text) }

// Broken markup is refused, since forums repair it in different ways, and a wrong guess about
// where a spoiler ends would give it away. A mark is refused too, since this text is posted.
pub fn parse(text: Str, dialect: Dialect) -> Markup fails MarkupError {
  claim never panics
  claim succeeds == is_valid(text, dialect.rules)
  claim if succeeds { result.text == text and result.rules == dialect.rules }
  claim if fails error { error.is_true_of(text, dialect.rules) }

  var parser = Parser(text), at = 0
  while text.bytes[at..].find('[') is some(distance) {
    invariant parser.is_at(dialect.rules, at) and parser.is_past_verbatim(dialect.rules, at)
    invariant is_unbroken(text, dialect.rules, at)

    proof skips_text(parser, dialect.rules, at, at + distance)
    at = parser.read(at + distance, dialect)
  }

  proof skips_text(parser, dialect.rules, at, text.size)
  if parser.open.last() is some(tag) {
    proof tag_ignores_what_follows(text.bytes[tag.start..], tag.source, tag.source.size)
    fail error_at(text, tag.start, tag.name, :never_closed)
  }

  spec unsorted = parser
  parser.unbreakable.sort_by(span => span.start)
  proof keeps_more_whole(unsorted, parser, dialect.rules, text.size)
  Markup {
    text,
    tags: parser.tags,
    unbreakable: parser.unbreakable,
    pairings: parser.unknown.pairings,
    dialect,
    rules: dialect.rules,
  }
}

type Parser {
  text: Str,
  tags: List<Tag> = [],
  unbreakable: List<Span> = [],
  open: List<Tag> = [],
  unknown: PairFinder,
}
  claim @unknown.text == @text

fn Parser.new(text: Str) -> Parser { Parser { text, unknown: PairFinder(text) } }

// Reads the bracket at `start`, and returns where to look for the next one.
fn Parser.read(edit self, start: Size, dialect: Dialect) -> Size {
  proved require @is_at(dialect.rules, start) and @is_past_verbatim(dialect.rules, start)
  proved require @text.get(start) == '['
  claim never panics
  claim @text == old @text
  claim if fails error {
    error.flaw is not :never_closed | :mark_in_tag and error.points_to(@text, dialect.rules, start)
  }

  claim if succeeds {
    result > start and @is_at(dialect.rules, result) and @is_past_verbatim(dialect.rules, result)
  }

  claim if succeeds {
    token_at(@text, dialect.rules, start) is not :broken | :mark
      and are_passed_over(@text, dialect.rules, start + 1, result)
  }

  name = syntax.read_name(@text[start..])
  kind = dialect.kind_of(name) else {
    if @unknown.read(start) is some(span) { @unbreakable.push(span) }

    // It may be story text, as `[sic]` is, which closing and reopening it would repeat.
    :plain_text
  }

  if kind is :plain_text {
    prove not is_verbatim(sources(@open), dialect.rules)

    // A post that ended in the `[/i` of `[/irony` would have a broken closing tag.
    if @text[start..].starts_with("[/") and name.size > 1 {
      @unbreakable.push(Span { start, end: start + 2 + name.size })
    }

    proof keeps_more_whole(old self, self, dialect.rules, start)
    proof skips_text(self, dialect.rules, start, start + 1)
    return start + 1
  }

  match syntax.read_bracket(@text[start..]).shape {
    :prose => {
      proof skips_text(self, dialect.rules, start, start + 1)
      start + 1
    }
    :unfinished => fail error_at(@text, start, name, :unfinished)
    :tag(form, size) if kind.is_mark() => {
      has_value = form is not :closing and size > name.size + 2
      fail error_at(@text, start, name, if has_value { :mark_with_value } else { :misplaced_mark })
    }
    :tag(form, size) => {
      tag = Tag {
        start,
        source: @text[start..start + size],
        name,
        kind: if form is :bare and is_link(name) { :embed } else { kind },
        is_opening: form is not :closing,
      }

      proof tag_ignores_what_follows(@text.bytes[start..], tag.source, size)
      if tag.is_opening { @open_tag(tag, dialect.rules) } else { @close_tag(tag, dialect.rules) }
    }
  }
}

fn Parser.open_tag(edit self, tag: Tag, rules: ProofOnly<List<TagRule>>) -> Size {
  from tag
  proved require @is_at(rules, tag.start) and not is_verbatim(sources(@open), rules)
  proved require tag.is_opening and is_read_from(tag, @text, rules) and is_described(tag, rules)
  claim @text == old @text
  claim result > tag.start and @is_at(rules, result) and @is_past_verbatim(rules, result)
  claim are_passed_over(@text, rules, tag.start + 1, result)

  @tags.push(tag)
  @open.push(tag)
  proof takes_tag(old self, self, rules, tag)
  if tag.kind is not :literal | :embed { return tag.end() }

  end = raw_contents_end(@text, tag)
  proof skips_text(self, rules, tag.start + tag.source.size, end)
  end
}

fn Parser.close_tag(edit self, tag: Tag, rules: ProofOnly<List<TagRule>>) -> Size {
  from tag
  spec is_expected =
    (old @open).last() is some(last) and unicode.folded(last.name) == unicode.folded(tag.name)
  proved require @is_at(rules, tag.start) and not tag.is_opening and @text.is_boundary(tag.start)
  proved require if is_expected { is_read_from(tag, @text, rules) and is_described(tag, rules) }
  claim @text == old @text
  claim succeeds == is_expected
  claim if fails error {
    error.flaw is not :never_closed | :mark_in_tag
      and error.tag == tag.name
      and error.place.is_of(@text, tag.start)
  }

  claim if succeeds {
    result > tag.start and @is_at(rules, result) and @is_past_verbatim(rules, result)
  }

  claim if succeeds { are_passed_over(@text, rules, tag.start + 1, result) }

  depth = @open.find_last_where(opening => is_same_name(opening.name, tag.name))
    else fail error_at(@text, tag.start, tag.name, :never_opened)
  innermost = @open.remove(@open.size - 1)
  if depth != @open.size {
    fail error_at(@text, tag.start, tag.name, :crosses(innermost.name))
  }

  if innermost.kind is :embed {
    @unbreakable.push(Span { start: innermost.start, end: tag.end() })
  }

  @tags.push(tag)
  proof takes_tag(old self, self, rules, tag)
  tag.end()
}

// Returns where the tag's first closing tag starts, or the text's size if it has none.
fn raw_contents_end(text: Str, opening: Tag) -> Size {
  spec first = opening.start + opening.source.size
  proved require opening.name == name_in(opening.source) and first <= text.size
  claim first <= result <= text.size
  claim every earlier in first..result { not closes(text.bytes[earlier..], opening.source) }
  claim result == text.size or closes(text.bytes[result..], opening.source)

  var at = opening.end()
  while text.bytes[at..].find_bytes("[/") is some(distance) {
    invariant every earlier in first..at { not closes(text.bytes[earlier..], opening.source) }

    prove every earlier in at..at + distance {
      not closes(text.bytes[earlier..], opening.source)
    } by {
      prove not appears_at(text.bytes[at..], "[/", earlier - at)
    }

    bracket = syntax.read_bracket(text[at + distance..])
    if bracket.shape is :tag(_, _) and is_same_name(bracket.name, opening.name) {
      return at + distance
    }

    at += distance + 1
  }

  prove every earlier in at..text.size { not closes(text.bytes[earlier..], opening.source) } by {
    prove not appears_at(text.bytes[at..], "[/", earlier - at)
  }

  text.size
}
