// Makes a post's title from its first words.

part proofs/title

import unicode
import ./dialect { Dialect, TagRule }
import ./length { counted, length_of }
import ./markup { Markup, Tag, lists_every_tag }
import ./separators { is_separator, read_separator }
import ./spec/forum_reading {
  Reader, is_in_address, is_unbroken, passes_tag, passes_text, reader_at, token_at,
}
import ./spec/parsed_tags { is_described, is_read_from, sources }
import ./spec/tag_spelling { name_in }
import ./spec/title_words {
  ended, any_may_hide, is_hidden_letter, may_hide, is_title, is_title_for, is_title_up_to,
  parts_words, role_at, separator_end, words_before,
}
import ./syntax

// This is in code points, whatever the unit of a post's limit.
const longest_title = 40

// `post` has no heading, and has the tags that were reopened at its start. A title is shown in the
// open, so it ends before any word that may be hidden.
pub fn title_of(post: Markup, dialect: Dialect) -> Text {
  proved require post.rules == dialect.rules
  claim terminates
  claim never panics
  claim counted(result, :characters) <= 40
  claim is_title_for(result, post.text, post.rules, first_unknown_pair(post) else post.text.size)
  claim is_title(result, post.text, post.rules)

  text = post.text
  proof lists_every_tag(post.tags, text, post.rules, text.size)
  prove is_unbroken(text, post.rules, text.size)
  first_pair = first_unknown_pair(post) else text.size
  var words = "", open = List<Tag>(), hiding_tags = 0, next_tag = 0, at = 0
  while at < text.size {
    decreases text.size - at
    invariant is_at(post, open, words, first_pair, at) and text.is_boundary(at) and fits(words)
    invariant every tag in open {
      is_described(tag, post.rules) and tag.source.starts_with("[")
    }

    invariant hiding_tags == open.count(tag => may_hide(tag.source, post.rules))
    invariant next_tag <= post.tags.size
    invariant every index, tag in post.tags { (index < next_tag) == (tag.start < at) }

    inside = open.last()?.kind
    if post.tags.get(next_tag) is some(tag) and tag.start == at {
      proof reads_tag(post, open, words, first_pair, tag)
      if tag.is_opening {
        open.push(tag)
        if dialect.may_hide(tag.source) { hiding_tags += 1 }
      } else if open.pop() is some(closed) and dialect.may_hide(closed.source) {
        hiding_tags -= 1
      }

      if tag.kind is :block | :embed or is_separator(tag.name) { end_word(edit words) }
      next_tag += 1
      at = tag.end()
    } else if inside is not some(:literal | :embed)
        and read_separator(text[at..], dialect) is some(separator) {
      prove token_at(text, post.rules, at) is :text
      prove separator_end(text, post.rules, at) == at + separator.size
      proof reads_separator(post, open, words, first_pair, at)
      end_word(edit words)
      at += separator.size
    } else {
      character = text[at..].first_chars(1)
      proof is_one_character(text[at..], character)
      prove token_at(text, post.rules, at) is :text
      prove separator_end(text, post.rules, at) == at
      prove (hiding_tags > 0) == any_may_hide(sources(open), post.rules)
      proof reads_character(post, open, words, first_pair, at, at + character.size)
      if inside is some(:embed) or text[at].is_space() {
        end_word(edit words)
      } else if hiding_tags > 0
          or at >= first_pair
          or length_of(words, :characters) >= longest_title {
        prove is_title_up_to(whole_words(words), text, post.rules, first_pair, at)
        return whole_words(words)
      } else {
        words.add(character)
      }

      at += character.size
    }
  }

  end_word(edit words)
  prove is_title_up_to(whole_words(words), text, post.rules, first_pair, at)
  whole_words(words)
}

// A word is whole once it has a space after it.
fn end_word(edit words: Text) {
  claim words == ended(old words)
  claim if fits(old words) { fits(words) }

  if not words.is_empty() and not words.ends_with(" ") { words.push(' ') }
}

fn whole_words(words: Str) -> Text {
  claim result == words.bytes[..words.bytes.find_last(' ') else 0]
  claim if fits(words) { counted(result, :characters) <= 40 }

  words[..words.bytes.find_last(' ') else 0]
}

// Returns where the first pair that could be this forum's spoiler opens.
fn first_unknown_pair(post: Markup) -> Size? {
  claim if result is some(at) {
    any pairing in post.pairings { pairing.opening == at }
  }

  post.pairings
    .map(pairing => pairing.opening)
    .filter(opening => not is_separator(syntax.read_name(post.text[opening..])))
    .min()
}
