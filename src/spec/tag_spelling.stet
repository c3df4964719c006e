// Defines how a tag is spelled. It checks syntax.stet, and shares no code with it. Each `text`
// starts at a `[`, and may go on past the tag.

// Returns the size of the tag that the text starts with, if it starts with one.
pub spec fn tag_size(text: [u8]) -> Int? {
  claim if result is some(size) {
    after_name(text) < size <= text.size and text[size - 1] == ']'
  }

  if not starts_like_tag(text) { return none }
  if text.get(after_name(text)) == ']' { return after_name(text) + 1 }
  if is_closing(text) { none } else { after_values(text, after_name(text)) }
}

// Only a tag would start like `[/b`, `[b]`, `[url=` or `[quote name=`.
pub spec fn starts_like_tag(text: [u8]) -> Bool {
  after = after_name(text)
  text.get(0) == '['
    and after > name_start(text)
    and (is_closing(text) or text.get(after) is some(']' | '=') or has_attribute(text, after))
}

pub spec fn is_closing(text: [u8]) -> Bool { text.get(1) == '/' }

// An opening tag like `[url]`, `[url=""]` or `[url unfurl="true"]` has no value of its own.
pub spec fn is_bare(text: [u8]) -> Bool {
  after = after_name(text)
  first = text.get(after + 1)
  is_empty = first == ']' or (first is some('"' | '\'') and text.get(after + 2) == first)
  not is_closing(text) and (text.get(after) != '=' or is_empty)
}

pub spec fn name_in(text: [u8]) -> [u8] {
  if text.is_empty() { [] } else { text[name_start(text)..after_name(text)] }
}

// The first word of a tag's own value, past any spaces and quotes. It's empty if there's none.
pub spec fn value_word_in(text: [u8]) -> [u8] {
  if text.get(after_name(text)) != '=' { return [] }
  value = text[after_name(text) + 1..]
  start = value.find_where(byte => byte is not ' ' | '\t' | '"' | '\'') else value.size
  value[start..after_word(value, start)]
}

pub spec fn name_start(text: [u8]) -> Int {
  if is_closing(text) { 2 } else { 1 }
}

pub spec fn after_name(text: [u8]) -> Int { after_word(text, name_start(text)) }

pub spec fn is_valid_name(name: [u8]) -> Bool {
  name.size > 0 and every byte in name { is_in_names(byte) }
}

pub spec fn is_in_names(byte: u8) -> Bool {
  byte is 'a'..='z' | 'A'..='Z' | '0'..='9' | '_' | '-' | '*' | 0x80..=0xff
}

pub spec fn after_word(text: [u8], from: Int) -> Int {
  require from >= 0
  decreases text.size - from
  claim from <= result <= max(from, text.size)
  claim every at in from..result { is_in_names(text[at]) }
  claim result >= text.size or not is_in_names(text[result])

  if from < text.size and is_in_names(text[from]) { after_word(text, from + 1) } else { from }
}

// An attribute is one or more spaces, a name and `=`.
pub spec fn has_attribute(text: [u8], at: Int) -> Bool {
  if text.get(at) != ' ' { return false }
  key = after_spaces(text, at)
  after_word(text, key) > key and text.get(after_word(text, key)) == '='
}

pub spec fn after_spaces(text: [u8], from: Int) -> Int {
  require from >= 0
  decreases text.size - from
  claim from <= result <= max(from, text.size)
  claim every at in from..result { text[at] == ' ' }
  claim text.get(result) != ' '

  if text.get(from) == ' ' { after_spaces(text, from + 1) } else { from }
}

// Values run to the first `]` that isn't in quotes, and have no line break or unquoted `[`.
pub spec fn after_values(text: [u8], at: Int) -> Int? {
  require at >= 0
  decreases text.size - at
  claim if result is some(end) { at < end <= text.size and text[end - 1] == ']' }

  if at >= text.size or text[at] is '[' | '\n' | '\r' { return none }
  if text[at] == ']' { return at + 1 }
  is_quoted = text[at] == '=' and text.get(at + 1) is some('"' | '\'')
  after_values(text, if is_quoted { try after_quoted(text, at + 1) } else { at + 1 })
}

// Quotes close on their line, and may only hold a bracket if they surround the whole value.
pub spec fn after_quoted(text: [u8], from: Int) -> Int? {
  require 0 <= from < text.size
  claim if result is some(end) { from < end <= text.size }

  last = next_quote(text, from + 1, text[from])
  if text.get(last) != text[from] { return none }
  is_plain = every at in from..last { text[at] != '[' and text[at] != ']' }
  if is_plain or text.get(last + 1) == ']' or has_attribute(text, last + 1) {
    last + 1
  } else {
    none
  }
}

// Returns where the quote comes next, or else where the line ends.
pub spec fn next_quote(text: [u8], from: Int, quote: u8) -> Int {
  require 0 <= from <= text.size
  decreases text.size - from
  claim from <= result <= text.size
  claim every at in from..result { text[at] != quote and text[at] is not '\n' | '\r' }
  claim result == text.size or text[result] == quote or text[result] is '\n' | '\r'

  is_found = from == text.size or text[from] == quote or text[from] is '\n' | '\r'
  if is_found { from } else { next_quote(text, from + 1, quote) }
}

// Whether two texts have the same first `size` bytes.
pub spec fn start_alike(one: [u8], other: [u8], size: Int) -> Bool {
  size <= one.size and size <= other.size and every at in 0..size { one[at] == other[at] }
}

// A tag reads the same whatever follows it, so it can be reopened in front of any text.
pub proof fn tag_ignores_what_follows(one: [u8], other: [u8], size: Int) {
  require tag_size(one) == size, start_alike(one, other, size)
  claim tag_size(other) == size and starts_like_tag(other)
  claim name_in(other) == name_in(one)
  claim is_closing(other) == is_closing(one) and is_bare(other) == is_bare(one)

  after = after_name(one)
  prove after_name(other) == after
  if one[after] != ']' { values_ignore_what_follows(one, other, after, size) }
}

proof fn values_ignore_what_follows(one: [u8], other: [u8], at: Int, size: Int) {
  require at >= 0, after_values(one, at) == size, start_alike(one, other, size)
  decreases size - at
  claim after_values(other, at) == size

  if one[at] == ']' { return }
  if one[at] == '=' and one.get(at + 1) is some('"' | '\'') {
    end = after_quoted(one, at + 1) else never
    values_ignore_what_follows(one, other, end, size)
  } else {
    values_ignore_what_follows(one, other, at + 1, size)
  }
}
