// Recognizes `[hr]` and `[*]`. Some forums close these and others don't, so they aren't standard
// tags. But they separate text whether or not the caller declares them.

import ./dialect { Dialect, is_same_name, meaning }
import ./markup { Tag }
import ./spec/mark_requests { draws_a_line }
import ./spec/tag_spelling { after_name, name_in }
import ./spec/title_words { is_hr_or_bullet }
import ./syntax

pub type Separator =
  | hr      // `[hr]` draws a line across the page.
  | bullet  // `[*]` starts a list's item.

// An `[hr]`, `[*]`, `[/hr]` or `[/*]` that the parser leaves in the text, since it isn't declared.
pub data UndeclaredSeparator { separator: Separator, is_opening: Bool, size: Size }

fn separator_named(name: Str) -> Separator? {
  if is_same_name(name, "hr") { :hr } else if is_same_name(name, "*") { :bullet } else { none }
}

pub fn is_separator(name: Str) -> Bool {
  claim result == is_hr_or_bullet(name)

  separator_named(name) is not none
}

// A declared `hr` draws its line, unless it's declared as code.
pub fn is_hr(tag: Tag) -> Bool {
  claim result == draws_a_line(tag)

  tag.kind is :block | :span | :embed and separator_named(tag.name) is some(:hr)
}

// Reads the undeclared separator that the text starts with, if any.
pub fn read_separator(text: Str, dialect: Dialect) -> UndeclaredSeparator? {
  claim (result is not none)
    == (text.starts_with("[")
      and text.get(after_name(text)) == ']'
      and is_hr_or_bullet(name_in(text))
      and meaning(dialect.rules, name_in(text)) is none)
  claim if result is some(undeclared) { undeclared.size == after_name(text) + 1 }

  if not text.starts_with("[") { return none }
  name = syntax.read_name(text)
  last = syntax.name_start(text) + name.size
  if text.get(last) != ']' { return none }

  separator = try separator_named(name)
  if dialect.kind_of(name) is not none { return none }
  UndeclaredSeparator { separator, is_opening: not text.starts_with("[/"), size: last + 1 }
}
