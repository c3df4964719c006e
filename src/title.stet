// Makes a post's title from its first words.

import ./dialect { Dialect, needs_no_closing }
import ./length { length_of }
import ./markup { Markup, Tag }
import ./syntax

// This is in code points, whatever the unit of a post's limit.
const longest_title = 40

// `post` has no heading, and has the tags that were reopened at its start. A title is shown in the
// open, so it ends before any word that may be hidden.
pub fn title_of(post: Markup, dialect: Dialect) -> Text {
  text = post.text
  first_pair = first_unknown_pair(post) else text.size
  var words = "", open = List<Tag>(), spoilers = 0, next_tag = 0, at = 0
  while at < text.size {
    inside = open.last()?.kind
    if post.tags.get(next_tag) is some(tag) and tag.start == at {
      if tag.is_opening { open.push(tag) } else { _ = open.pop() }
      if dialect.may_hide(tag.name) {
        spoilers += if tag.is_opening { 1 } else { -1 }
      }

      if tag.kind is :block | :embed or needs_no_closing(tag.name) { end_word(edit words) }
      next_tag += 1
      at = tag.end()
    } else if inside is not some(:literal | :embed)
        and separator_size(text[at..], dialect) is some(size) {
      end_word(edit words)
      at += size
    } else {
      character = text[at..].first_chars(1)
      if inside is some(:embed) or text[at].is_space() {
        end_word(edit words)
      } else if spoilers > 0 or at >= first_pair or length_of(words, :characters) >= longest_title {
        return whole_words(words)
      } else {
        words.add(character)
      }

      at += character.size
    }
  }

  end_word(edit words)
  whole_words(words)
}

// A word is whole once it has a space after it.
fn end_word(edit words: Text) {
  if not words.is_empty() and not words.ends_with(" ") { words.push(' ') }
}

fn whole_words(words: Str) -> Text { words[..words.bytes.find_last(' ') else 0] }

// Returns where the first pair that could be this forum's spoiler opens.
fn first_unknown_pair(post: Markup) -> Size? {
  post.pairings
    .map(pairing => pairing.opening)
    .filter(opening => not needs_no_closing(syntax.read_name(post.text[opening..])))
    .min()
}

// Returns the size of the undeclared `[hr]`, `[*]`, `[/hr]` or `[/*]` that starts the text, if any.
fn separator_size(text: Str, dialect: Dialect) -> Size? {
  if not text.starts_with("[") { return none }
  name = syntax.read_name(text)
  last = name.size + if text.starts_with("[/") { 2 } else { 1 }
  is_separator = text.get(last) == ']' and needs_no_closing(name) and dialect.kind_of(name) is none
  if is_separator { last + 1 } else { none }
}
