// Which names are tags on a forum, and what each does to the text inside it.

import unicode
import ./separators { is_separator }
import ./spec/tag_spelling { is_valid_name }
import ./spec/title_words { may_hide }
import ./syntax

// How a tag treats its contents.
pub type TagKind =
  | span        // It styles or hides a run of text, as `[i]` and `[spoiler]` do.
  | block       // It also sets that text apart as a paragraph, as `[quote]` does.
  | literal     // Tags inside it are shown as they're typed, as in `[code]`.
  | embed       // It holds an address, as `[img]` does, so it's never divided.
  | plain_text  // It isn't a tag on this forum.
  | break       // It's the author's mark for a post's end, and has no closing tag.
  | keep        // It's the author's mark for a passage that stays in one post.

// A mark is for this library, so it's never posted.
pub fn TagKind.is_mark(self) -> Bool { self is :break | :keep }

// A tag to add to the standard ones, or to override one of them. The name has no brackets.
pub data TagRule { name: Text, kind: TagKind }

pub type InvalidTagName { pub name: Text }

pub type Dialect {
  overrides: Map<Text, TagKind>,
  pub readonly has_marks: Bool,
  pub readonly rules: ProofOnly<List<TagRule>>,
}
  claim every key: Text { @overrides.get(key) == declared_kind(@rules, key) }
  claim @has_marks != has_no_marks(@rules)

// What a name means, for claims: what the caller's last rule for it says, or else README.md.
pub spec fn meaning(rules: [TagRule], name: [u8]) -> TagKind? {
  opaque
  declared_kind(rules, unicode.folded(name)) else documented_kind(unicode.folded(name))
}

pub spec fn declared_kind(rules: [TagRule], key: [u8]) -> TagKind? {
  claim result is none or any rule in rules { rule.kind == result }

  last = rules.last() else return none
  if unicode.folded(last.name) == key { return last.kind }
  declared_kind(rules[..rules.size - 1], key)
}

// The caller has declared it as a `Span` or a `Block`, and it isn't a standard tag.
pub spec fn is_own_style(rules: [TagRule], name: [u8]) -> Bool {
  key = unicode.folded(name)
  documented_kind(key) is none and declared_kind(rules, key) is some(:span | :block)
}

pub spec fn has_no_marks(rules: [TagRule]) -> Bool {
  every rule in rules { rule.kind is not :break | :keep }
}

// This repeats `standard_kind` on purpose, so that a name can't be dropped from that unnoticed.
spec fn documented_kind(key: [u8]) -> TagKind? {
  match key {
    "spoiler" | "spoilers" | "ispoiler" | "hide" | "b" | "i" | "u" | "s" | "strike" => :span
    "sub" | "sup" | "color" | "size" | "font" | "highlight" | "url" | "email" => :span
    "quote" | "list" | "table" | "heading" | "indent" => :block
    "center" | "left" | "right" | "justify" | "align" => :block
    "code" | "icode" | "noparse" | "plain" => :literal
    "img" => :embed
    else => none
  }
}

table standard_kind(name: Str) -> TagKind? {
  "spoiler" or "spoilers" or "ispoiler" or "hide" => :span
  "b" or "i" or "u" or "s" or "strike" or "sub" or "sup" => :span
  "color" or "size" or "font" or "highlight" or "url" or "email" => :span
  "quote" or "list" or "table" or "heading" or "indent" => :block
  "center" or "left" or "right" or "justify" or "align" => :block
  "code" or "icode" or "noparse" or "plain" => :literal
  "img"                                     => :embed
  else                                      => none
}

// If two rules have the same name, the later one wins.
pub fn Dialect.new(rules: [TagRule]) -> Dialect {
  claim fails == rules.any(rule => not is_valid_name(rule.name))
  claim if fails error {
    not is_valid_name(error.name) and rules.any(rule => rule.name == error.name)
  }

  claim if succeeds { result.rules == rules }

  var overrides = Map<Text, TagKind>()
  for rule in rules {
    if not syntax.is_name(rule.name) { fail InvalidTagName { name: rule.name } }
    overrides[name_key(rule.name)] = rule.kind
  }

  has_marks = rules.any(rule => rule.kind.is_mark())
  Dialect { overrides, has_marks, rules: proof_only(rules) }
}

// Returns none if nobody has said whether the name is a tag.
pub fn Dialect.kind_of(self, name: Str) -> TagKind? {
  claim result == meaning(@rules, name)

  key = name_key(name)
  if @overrides.get(key) is some(kind) { return kind }
  standard_kind(key)
}

// A forum's own spoiler is declared just as its own styles are, so any of those may be one.
pub fn Dialect.may_hide(self, opening_tag: Str) -> Bool {
  require opening_tag.starts_with("[")
  claim result == may_hide(opening_tag, @rules)

  name = syntax.read_name(opening_tag)
  key = name_key(name)
  if key is "spoiler" | "spoilers" | "ispoiler" | "hide" { return true }
  if key == "color" {
    return unicode.fold_simple(syntax.read_value_word(opening_tag)) == "transparent"
  }

  standard_kind(key) is none
    and @overrides.get(key) is some(:span | :block)
    and not is_separator(name)
}

// A link that has no value, as in `[url]https://…[/url]`, holds its address.
pub fn is_link(name: Str) -> Bool { name_key(name) is "url" | "email" }

// Two names are the same tag if they have the same key.
pub fn name_key(name: Str) -> Text { unicode.fold_simple(name) }

// This saves making the keys.
pub fn is_same_name(one: Str, other: Str) -> Bool { unicode.equals_no_case(one, other) }
