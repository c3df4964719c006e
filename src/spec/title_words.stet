// Defines a post's title, a byte at a time. It checks title.stet, and shares no code with it.

import unicode
import ../dialect { TagRule, is_own_style, meaning }
import ../layout { without_whitespace }
import ../length { counted }
import ../pairs { Pairing }
import ./forum_display { ShownByte, shown, shown_between }
import ./forum_reading { is_in_address, is_verbatim, kind_of, reader_at, token_at }
import ./tag_spelling { after_name, name_in, value_word_in }

// What one of a post's bytes is in plain text. A `letter` is any part of a word.
pub spec type Role = nothing | space | letter

pub spec fn role_at(text: [u8], rules: [TagRule], at: Int) -> Role {
  require 0 <= at < text.size

  match token_at(text, rules, at) {
    :opening(size) | :closing(size) => if parts_words(text[at..at + size], rules) {
      :space
    } else {
      :nothing
    }
    :text => {
      is_in_separator = any start in 0..=at { at < separator_end(text, rules, start) }
      is_space = text[at].is_space() or is_in_address(text, rules, at) or is_in_separator
      if is_space { :space } else { :letter }
    }
    else => :nothing
  }
}

pub spec fn parts_words(tag: [u8], rules: [TagRule]) -> Bool {
  kind_of(tag, rules) is some(:block | :embed) or is_hr_or_bullet(name_in(tag))
}

pub spec fn is_hr_or_bullet(name: [u8]) -> Bool { unicode.folded(name) is "hr" | "*" }

// Where the undeclared `[hr]`, `[*]`, `[/hr]` or `[/*]` that starts here ends, or else `start`.
pub spec fn separator_end(text: [u8], rules: [TagRule], start: Int) -> Int {
  require 0 <= start <= text.size

  rest = text[start..]
  is_separator = rest.starts_with("[")
    and rest.get(after_name(rest)) == ']'
    and is_hr_or_bullet(name_in(rest))
    and meaning(rules, name_in(rest)) is none
    and token_at(text, rules, start) is :text
    and not is_verbatim(reader_at(text, rules, start).open, rules)
  if is_separator { start + after_name(rest) + 1 } else { start }
}

// The words in a post's first `until` bytes, with one space after each that has ended.
pub spec fn words_before(text: [u8], rules: [TagRule], until: Int) -> [u8] {
  require 0 <= until <= text.size
  decreases until

  if until == 0 { return [] }
  earlier = words_before(text, rules, until - 1)
  match role_at(text, rules, until - 1) {
    :nothing => earlier
    :space => ended(earlier)
    :letter => earlier + [text[until - 1]]
  }
}

pub spec fn ended(words: [u8]) -> [u8] {
  if words.is_empty() or words.last() == ' ' { words } else { words + [' '] }
}

// It opens a spoiler, transparent text, or a style that may be the forum's own spoiler.
pub spec fn may_hide(tag: [u8], rules: [TagRule]) -> Bool {
  name = name_in(tag)
  unicode.folded(name) is "spoiler" | "spoilers" | "ispoiler" | "hide"
    or (unicode.folded(name) == "color" and unicode.folded(value_word_in(tag)) == "transparent")
    or (is_own_style(rules, name) and not is_hr_or_bullet(name))
}

pub spec fn any_may_hide(open: [List<u8>], rules: [TagRule]) -> Bool {
  open.any(tag => may_hide(tag, rules))
}

// `pair` is where the post's first unknown pair opens.
pub spec fn is_hidden_letter(text: [u8], rules: [TagRule], pair: Int, at: Int) -> Bool {
  require 0 <= at < text.size

  role_at(text, rules, at) is :letter
    and (at >= pair or any_may_hide(reader_at(text, rules, at).open, rules))
}

// The title is the whole words before `stop`, and nothing is hidden before that. It's the post's
// end, or a hidden letter, or the start of a character that would make more than 40.
pub spec fn is_title_up_to(
  title: [u8],
  text: [u8],
  rules: [TagRule],
  pair: Int,
  stop: Int,
) -> Bool {
  require 0 <= stop <= text.size

  words = words_before(text, rules, stop)
  whole = if stop == text.size { ended(words) } else { words }
  title == whole[..whole.find_last(' ') else 0]
    and (every at in 0..stop { not is_hidden_letter(text, rules, pair, at) })
    and (stop == text.size
      or is_hidden_letter(text, rules, pair, stop)
      or (role_at(text, rules, stop) is :letter
        and counted([text[stop]], :characters) == 1
        and counted(words, :characters) >= 40))
}

pub spec fn is_title_for(title: [u8], text: [u8], rules: [TagRule], pair: Int) -> Bool {
  any stop in 0..=text.size { is_title_up_to(title, text, rules, pair, stop) }
}

// A title may only be cut short for a pair at a `[name` that the post has a `[/name` for.
pub spec fn is_title(title: [u8], text: [u8], rules: [TagRule]) -> Bool {
  any pair in 0..=text.size {
    is_title_for(title, text, rules, pair)
      and (pair == text.size or any found: Pairing { found.opening == pair and found.is_in(text) })
  }
}

// These bytes are among those shown, in the same order, and none of them may be hidden.
pub spec fn are_shown_openly(bytes: [u8], shown: [ShownByte], rules: [TagRule]) -> Bool {
  decreases shown.size

  if bytes.is_empty() { return true }
  last = shown.last() else return false
  earlier = shown[..shown.size - 1]
  are_shown_openly(bytes, earlier, rules)
    or (bytes.last() == last.byte
      and not any_may_hide(last.inside, rules)
      and are_shown_openly(bytes[..bytes.size - 1], earlier, rules))
}

pub proof fn gives_nothing_away(title: [u8], text: [u8], rules: [TagRule]) {
  require is_title(title, text, rules)
  claim are_shown_openly(without_whitespace(title), shown(text, rules), rules)

  prove every pair in 0..=text.size {
    every stop in 0..=text.size {
      if is_title_up_to(title, text, rules, pair, stop) {
        are_shown_openly(without_whitespace(title), shown(text, rules), rules)
      }
    }
  } by {
    if is_title_up_to(title, text, rules, pair, stop) {
      starts_openly(text, rules, pair, stop, title.size, text.size)
    }
  }
}

// Any start of the words before `stop` is shown in the open by `until`.
proof fn starts_openly(text: [u8], rules: [TagRule], pair: Int, stop: Int, size: Int, until: Int) {
  require 0 <= stop <= until <= text.size, 0 <= size <= words_before(text, rules, stop).size
  require every at in 0..stop { not is_hidden_letter(text, rules, pair, at) }
  decreases until

  spec start = words_before(text, rules, stop)[..size]
  claim are_shown_openly(without_whitespace(start), shown_between(text, rules, 0, until), rules)

  if until == 0 { return }
  earlier = words_before(text, rules, min(stop, until - 1))
  starts_openly(text, rules, pair, min(stop, until - 1), min(size, earlier.size), until - 1)
}
