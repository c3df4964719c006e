// Judges how natural it is to pause at a point in a story's visible text.

import unicode
import ./visible { Seen, is_unseen }

// What a break falls between, from the worst place to end a post to the best.
pub type Boundary =
  | character
  | word
  | clause  // After a comma or a dash, or at a line break inside a sentence.
  | sentence
  | line  // A sentence that also ends its line, or the end of a list's item.
  | paragraph
  | scene
  | chapter
  | author  // The author marked it, so a post has to end here.

const stops = ".!?…‽؟।。！？"
const pauses = ",;:—–،、，；："
const apostrophes = "'’"
const non_breaking_spaces = "\u{a0}\u{2007}\u{202f}\u{2060}\u{feff}"

// These may close a quotation, an aside or an emphasis, after the punctuation inside it.
const closers = "\"'”’»›)]*_」』）"

// French has these no-break spaces before a closer.
const closer_padding = "\u{a0}\u{202f}"

// These close a German quotation, but open one in other languages.
const german_quotes = "“‘«‹"

// These are written with no space after them.
const unspaced_punctuation = "。！？、，；：—"

const abbreviations: List<Text> = [
  "Mr", "Mrs", "Ms", "Mx", "Dr", "Prof", "St", "Mt", "Capt", "Cmdr", "Col", "Gen", "Lt", "Sgt",
  "Rev", "vs",
]

// The gap from `start` up to `end` is all of the whitespace at this point, and may be empty.
pub fn boundary_between(seen: Seen, start: Size, end: Size) -> Boundary {
  require start <= end and seen.text.is_boundary(start) and seen.text.is_boundary(end)
  claim result is not :chapter | :author

  before = seen.before(start)
  after = seen.after(end)
  gap = seen.text[start..end]
  line_breaks = gap.count("\n")

  // A list's bullet belongs with its item.
  if before.ends_with_bullet() { return :character }
  if is_scene_change(before, line_breaks, after) { return :scene }
  if line_breaks >= 2 { return :paragraph }
  if after.starts_with_bullet() { return :line }

  if line_breaks == 0 and pads_french_quote(before.text, gap, after.text) { return :character }
  within_line = boundary_within_line(before.text, gap, after.text)
  if line_breaks == 0 { within_line } else if within_line is :sentence { :line } else { :clause }
}

// Both sides of a divider count, so that a post can end at one that it has no room for.
fn is_scene_change(before: Seen, line_breaks: Int, after: Seen) -> Bool {
  before.ends_with_hr()
    or after.starts_with_hr()
    or (line_breaks > 0 and (is_divider(before.last_line()) or is_divider(after.first_line())))
}

// A divider is a line of ornaments, such as `* * *`, `-x-x-` or `oOo`. In code, such a line may be
// the border of a box.
fn is_divider(line: Seen) -> Bool {
  if not line.text.chars.all(c => is_ornament(c) or is_filler(c)) { return false }
  if line.shows_code() { return false }
  seen = unicode.split_where(line.text, unicode.is_default_ignorable).join("")
  has_ornament(seen) and not is_speech(seen)
}

fn has_ornament(text: Str) -> Bool {
  text.chars.any(is_ornament) or text.contains("oOo") or text.contains("xXx")
}

// In `— ...`, the dash opens a line of dialogue.
fn is_speech(line: Str) -> Bool {
  var rest = unicode.trim(line)
  rest.next_char() is some('-' | '–' | '—' | '―') and rest.has('.') and not has_ornament(rest)
}

fn is_filler(c: Char) -> Bool { is_unseen(c) or c is 'o' | 'O' | '0' | 'x' | 'X' | '.' }

// The range has Unicode's box drawing, shapes, symbols and dingbats.
fn is_ornament(c: Char) -> Bool {
  is_in(c, "*-_=~#+^<>|—–―·•⁂※§＊") or c is '\u{2500}'..='\u{27bf}'
}

// In `« Oui »`, the spaces belong to the quotes. Only a quote that's a word of its own is French,
// since `»Ja«` has them the other way round.
fn pads_french_quote(before: Str, gap: Str, after: Str) -> Bool {
  if gap.is_empty() { return false }
  var earlier = before, later = after
  (earlier.next_back() is some('«' | '‹') and is_edge(earlier.next_back()))
    or (later.next_char() is some('»' | '›') and is_end_of_word(later))
}

// A word may have one comma or period attached.
fn is_end_of_word(rest: Str) -> Bool {
  unpunctuated = rest.strip_prefix(",") else rest.trim_prefix(".")
  is_edge(unpunctuated.chars.first())
}

fn is_edge(neighbor: Char?) -> Bool { neighbor.map(is_blank) else true }

// These are what a gap is made of, as in `Str.is_blank`.
pub fn is_blank(c: Char) -> Bool {
  c.is_space() or c is '\u{200b}'..='\u{200d}' | '\u{2060}' | '\u{feff}'
}

fn boundary_within_line(before: Str, gap: Str, after: Str) -> Boundary {
  is_spaced = gap.chars.any(c => not is_in(c, non_breaking_spaces))
  plain: Boundary = if is_spaced { :word } else { :character }

  // This only saves time, since most points come after a letter.
  var earlier = before
  if earlier.next_back() is some(last) and unicode.is_letter(last) { return plain }

  // The punctuation goes on, as in `?!`, `. . .` or `。」`.
  next = after.chars.first() else return plain
  if is_in(next, stops) or (not is_spaced and is_in(next, closers)) { return plain }

  ends_word = not gap.is_empty() or is_end_of_word(after)
  var words = without_closers(before, ends_word, is_spaced)
  punctuation = words.next_back() else return plain
  if not is_spaced and not is_in(punctuation, unspaced_punctuation) { return plain }
  if gap.is_empty() and closes_the_word(after) { return plain }

  if is_in(punctuation, pauses) { return :clause }
  if not is_in(punctuation, stops) or (punctuation == '.' and ends_in_abbreviation(words)) {
    return plain
  }

  // `"Why?" she asked.` is one sentence.
  if unicode.is_lower(next) { :clause } else { :sentence }
}

// Only closers are left of the word, so they close it, as after the dash in `„Warte—“ Sie`.
fn closes_the_word(text: Str) -> Bool {
  (_, rest) = unicode.split_prefix_where(text, c => may_close(c) or is_in(c, closer_padding))
  is_edge(rest.chars.first())
}

fn may_close(c: Char) -> Bool { is_in(c, closers) or is_in(c, german_quotes) }

// Each pass removes a run of closers, and the padding before it. A French quote has to end its
// word, and a German one needs a space after it.
fn without_closers(text: Str, ends_word: Bool, is_spaced: Bool) -> Str {
  var rest = text
  loop {
    decreases rest.size

    (unclosed, closing) = unicode.split_suffix_where(rest, c => {
      if is_spaced { may_close(c) } else { is_in(c, closers) }
    })

    is_french = closing is "»" | "›" and (ends_word or rest.size < text.size)
    (unpadded, padding) = unicode.split_suffix_where(unclosed, c => {
      if is_french { is_blank(c) and c != '\n' } else { is_in(c, closer_padding) }
    })

    if padding.is_empty() { return unclosed }
    if opens_after_padding(closing) { return rest }
    rest = unpadded
  }
}

// A no-break space parts a German quote from the punctuation, as in `dit : « Oui`, unless it pads
// a French quote between them, as in `Oui. »“`.
fn opens_after_padding(closing: Str) -> Bool {
  closing.chars.any(c => is_in(c, german_quotes)) and closing.chars.first() is not some('»' | '›')
}

// A single letter is taken for an initial, unless it's the word "I".
fn ends_in_abbreviation(text: Str) -> Bool {
  (_, quoted_word) = unicode.split_suffix_where(text, is_in_words)
  (_, word) = unicode.split_prefix_where(quoted_word, c => is_in(c, apostrophes))
  abbreviations.any(title => word == title or word == title.upper_ascii())
    or (word.char_count() == 1 and word.chars.all(unicode.is_letter) and word != "I")
}

fn is_in_words(c: Char) -> Bool {
  unicode.is_letter(c) or c.is_digit() or is_in(c, apostrophes)
}

fn is_in(c: Char, set: Str) -> Bool { set.chars.any(member => member == c) }
