// Shows that a title keeps in step with the words that spec/title_words.stet defines.

part of title

// A forum that has read up to `at` has these tags open, and has shown these words and hidden none.
spec fn is_at(post: Markup, open: [Tag], words: [u8], pair: Int, at: Int) -> Bool {
  0 <= at <= post.text.size
    and reader_at(post.text, post.rules, at) == Reader { next: at, open: sources(open) }
    and words == words_before(post.text, post.rules, at)
    and (every start in 0..at { separator_end(post.text, post.rules, start) <= at })
    and every earlier in 0..at { not is_hidden_letter(post.text, post.rules, pair, earlier) }
}

spec fn fits(words: [u8]) -> Bool {
  counted(words, :characters) <= if words.last() == ' ' { 41 } else { 40 }
}

proof fn passes_no_letters(text: [u8], rules: [TagRule], from: Int, to: Int) {
  require 0 <= from < to <= text.size, role_at(text, rules, from) is not :letter
  require every at in from..to {
    role_at(text, rules, at) is :nothing or role_at(text, rules, at) == role_at(text, rules, from)
  }

  decreases to

  spec earlier = words_before(text, rules, from)
  claim words_before(text, rules, to)
    == if role_at(text, rules, from) is :space { ended(earlier) } else { earlier }

  if from + 1 < to { passes_no_letters(text, rules, from, to - 1) }
}

proof fn reads_tag(post: Markup, open: [Tag], words: [u8], pair: Int, tag: Tag) {
  require is_at(post, open, words, pair, tag.start), is_read_from(tag, post.text, post.rules)

  spec end = tag.start + tag.source.size
  claim tag.is_opening or not open.is_empty()
  claim tag.is_opening
    or unicode.folded(tag.name) == unicode.folded(name_in(open[open.size - 1].source))
  claim is_at(
    post,
    if tag.is_opening { open + [tag] } else { open[..open.size - 1] },
    if parts_words(tag.source, post.rules) { ended(words) } else { words },
    pair,
    end,
  )

  passes_tag(post.text, post.rules, tag.start + 1, end)
  passes_no_letters(post.text, post.rules, tag.start, end)
}

proof fn reads_separator(post: Markup, open: [Tag], words: [u8], pair: Int, start: Int) {
  require is_at(post, open, words, pair, start)

  spec end = separator_end(post.text, post.rules, start)

  require start < end

  claim is_at(post, open, ended(words), pair, end)
  claim every at in start..end { token_at(post.text, post.rules, at) is :text }
  claim post.text[end - 1] == ']'

  passes_text(post.text, post.rules, start, end)
  passes_no_letters(post.text, post.rules, start, end)
}

proof fn reads_character(post: Markup, open: [Tag], words: [u8], pair: Int, start: Int, end: Int) {
  spec text = post.text.bytes
  spec rules = post.rules

  require is_at(post, open, words, pair, start), start < end <= text.size
  require token_at(text, rules, start) is :text, separator_end(text, rules, start) == start
  require every at in start + 1..end { text[at] >= 0x80 and text[start] >= 0x80 }

  spec is_space = text[start].is_space() or is_in_address(text, rules, start)
  claim role_at(text, rules, start) == if is_space { :space } else { :letter }
  claim every at in start..end { token_at(text, rules, at) is :text }
  claim if is_space { is_at(post, open, ended(words), pair, end) }
  claim if not is_space and end <= pair and not any_may_hide(sources(open), rules) {
    is_at(post, open, words + text[start..end], pair, end)
  }

  passes_text(text, rules, start, end)
  prove every at in start..end { separator_end(text, rules, at) == at }

  if is_space { passes_no_letters(text, rules, start, end) }
}

proof fn is_one_character(rest: Str, character: Str) {
  require not rest.is_empty(), character == rest.first_chars(1)
  claim character.size >= 1
  claim counted(character, :characters) == 1 and counted([character[0]], :characters) == 1
  claim every at in 1..character.size { character[0] >= 0x80 and 0x80 <= character[at] <= 0xbf }
}
