// How one bracketed tag is spelled, whatever its name means.

import ./spec/tag_spelling

const name_punctuation = ascii_set("_-*")
const value_padding = ascii_set(" \t\"'")

// These are `[b]` or `[quote name=…]`, `[url=…]`, and `[/b]`. An empty value counts as none.
pub type Form = bare | with_value | closing

pub type Shape =
  | tag(form: Form, size: Size)
  | unfinished  // It starts as only a tag would, like `[url=` or `[/b`, and doesn't end as one.
  | prose       // Anything else, such as `[I can hear you]`.

pub data Bracket { name: Str, shape: Shape }

// Reads whatever the `[` at the start of the text begins.
pub fn read_bracket(text: Str) -> Bracket {
  require text.starts_with("[")
  claim result.name == tag_spelling.name_in(text)
  claim match result.shape {
    :tag(form, size) => tag_spelling.tag_size(text) == size
      and (form is :closing) == tag_spelling.is_closing(text)
      and (form is :bare) == tag_spelling.is_bare(text)
    :unfinished => tag_spelling.starts_like_tag(text) and tag_spelling.tag_size(text) is none
    :prose => not tag_spelling.starts_like_tag(text)
  }

  is_closing = text.starts_with("[/")
  name = read_name(text)
  after = name_start(text) + name.size
  if name.is_empty() { return Bracket { name, shape: :prose } }

  if text.get(after) == ']' {
    form: Form = if is_closing { :closing } else { :bare }
    return Bracket { name, shape: :tag(form, after + 1) }
  }

  if is_closing { return Bracket { name, shape: :unfinished } }

  has_values = text.get(after) == '=' or starts_attribute(text, after)
  if not has_values { return Bracket { name, shape: :prose } }

  size = values_end(text, after) else return Bracket { name, shape: :unfinished }
  form: Form = if starts_value(text, after) { :with_value } else { :bare }
  Bracket { name, shape: :tag(form, size) }
}

// Reads just the name, which unlike a tag's values never goes past another `[`.
pub fn read_name(text: Str) -> Str {
  require text.starts_with("[")
  claim result == tag_spelling.name_in(text)

  start = name_start(text)
  text[start..name_end(text, start)]
}

// Steps past the `[` or `[/` that the text starts with.
pub fn name_start(text: Str) -> Size {
  if text.starts_with("[/") { 2 } else { 1 }
}

// Reads the first word of a tag's own value, such as the `red` of `[color="red"]`.
pub fn read_value_word(tag: Str) -> Str {
  require tag.starts_with("[")
  claim result == tag_spelling.value_word_in(tag)

  after = name_end(tag, name_start(tag))
  value = tag[after..].strip_prefix("=") else return ""
  start = value.bytes.skip(0, value_padding)
  value[start..name_end(value, start)]
}

// Returns the size of anything that a forum might take for a closing tag, such as `[/b ]` or
// `[/b=1]`, if the text starts with one.
pub fn loose_closing_size(text: Str) -> Size? {
  if not text.starts_with("[/") or read_name(text).is_empty() { return none }
  last = 1 + (try text.bytes[1..].find_where(byte => byte is '[' | ']' | '\n'))
  if text[last] == ']' { last + 1 } else { none }
}

pub fn is_name(text: Str) -> Bool {
  claim result == tag_spelling.is_valid_name(text)

  not text.is_empty() and name_end(text, 0) == text.size
}

// A forum's own tags may be named in any script.
fn is_name_byte(byte: u8) -> Bool {
  byte.is_letter() or byte.is_digit() or name_punctuation.has(byte) or byte >= 0x80
}

fn name_end(text: [u8], from: Size) -> Size {
  claim result == tag_spelling.after_word(text, from)

  var at = from
  while at < text.size and is_name_byte(text[at]) { at += 1 }
  at
}

fn starts_value(text: [u8], at: Size) -> Bool {
  text[at..] is ['=', ..] and text[at + 1..] is not [']', ..] | ['"', '"', ..] | ['\'', '\'', ..]
}

// An attribute begins with a space, a name and `=`.
fn starts_attribute(text: [u8], at: Size) -> Bool {
  claim result == tag_spelling.has_attribute(text, at)

  if text.get(at) != ' ' { return false }
  key_start = text.skip(at, " ")
  key_end = name_end(text, key_start)
  key_end > key_start and text.get(key_end) == '='
}

// Returns the position after the tag's `]`. Forums disagree about where a tag ends if it has a
// line break or an unquoted `[`, so such a tag has no end here.
fn values_end(text: [u8], from: Size) -> Size? {
  claim result == tag_spelling.after_values(text, from)

  var at = from
  while at < text.size {
    invariant tag_spelling.after_values(text, at) == tag_spelling.after_values(text, from)

    match text[at] {
      ']' => return at + 1
      '[' | '\n' | '\r' => return none
      '=' if text.get(at + 1) is some('"' | '\'') => at = try quoted_end(text, at + 1)
      else => at += 1
    }
  }

  none
}

// Returns the position after the quote that closes the one at `from`. A stray quote can't be
// ignored, since it could find a partner in the story when its tag is reopened in a later post.
fn quoted_end(text: [u8], from: Size) -> Size? {
  require from < text.size
  claim result == tag_spelling.after_quoted(text, from)

  quote = text[from]
  last = from + 1 + (try text[from + 1..].find_where(byte => byte == quote or byte is '\n' | '\r'))
  if text[last] != quote { return none }

  // Quotes only protect a bracket if they surround the whole value.
  has_bracket = text[from..last].any(byte => byte is '[' | ']')
  ends_value = text.get(last + 1) == ']' or starts_attribute(text, last + 1)
  if has_bracket and not ends_value { none } else { last + 1 }
}
