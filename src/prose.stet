// Judges how natural it is to pause at a point in a story's visible text.

import unicode

// What a break falls between, from the worst place to end a post to the best.
pub type Boundary =
  | character
  | word
  | clause  // After a comma or a dash, or at a line break inside a sentence.
  | sentence
  | line  // A sentence that also ends its line, or the end of a list's item.
  | paragraph
  | scene
  | chapter

const stops = ".!?…‽؟।。！？"
const pauses = ",;:—–،、，；："
const closing_marks = "\"'”’»›)]*_」』）\u{a0}\u{202f}"
const apostrophes = "'’"
const non_breaking_spaces = "\u{a0}\u{2007}\u{202f}\u{2060}\u{feff}"

// These are written with no space after them.
const unspaced_marks = "。！？、，；：—"

const abbreviations: List<Text> = [
  "Mr", "Mrs", "Ms", "Mx", "Dr", "Prof", "St", "Mt", "Capt", "Cmdr", "Col", "Gen", "Lt", "Sgt",
  "Rev", "vs",
]

// `gap` is all of the whitespace at this point, and may be empty.
pub fn boundary_between(before: Str, gap: Str, after: Str) -> Boundary {
  claim result is not :chapter

  line_breaks = gap.count("\n")

  // A list's bullet belongs with its item.
  if before.ends_with("[*]") { return :character }
  if is_scene_change(before, line_breaks, after) { return :scene }
  if line_breaks >= 2 { return :paragraph }
  if after.starts_with("[*]") { return :line }

  within_line = boundary_within_line(before, gap, after)
  if line_breaks == 0 { within_line } else if within_line is :sentence { :line } else { :clause }
}

// Both sides of a divider count, so that a post can end at one that it has no room for.
fn is_scene_change(before: Str, line_breaks: Int, after: Str) -> Bool {
  is_at_rule = before.last_bytes(4).equals_no_case_ascii("[hr]")
    or before.last_bytes(5).equals_no_case_ascii("[/hr]")
    or after.first_bytes(4).equals_no_case_ascii("[hr]")

  is_at_rule
    or (line_breaks > 0 and (is_divider(last_line(before)) or is_divider(after.cut('\n').0)))
}

fn last_line(text: Str) -> Str { text.cut_last('\n').1 else text }

// A divider is a line of ornaments, such as `* * *`, `-x-x-` or `oOo`.
fn is_divider(line: Str) -> Bool {
  if not line.chars.all(c => is_ornament(c) or is_filler(c)) { return false }
  seen = unicode.split_where(line, unicode.is_default_ignorable).join("")
  seen.chars.any(is_ornament) or seen.contains("oOo") or seen.contains("xXx")
}

// Some can't be seen, such as the one that turns `❄` into an emoji.
fn is_filler(c: Char) -> Bool {
  c.is_space() or unicode.is_default_ignorable(c) or c is 'o' | 'O' | '0' | 'x' | 'X' | '.'
}

// The range has Unicode's box drawing, shapes, symbols and dingbats.
fn is_ornament(c: Char) -> Bool {
  is_in(c, "*-_=~#+^<>|—–―·•⁂※§＊") or c is '\u{2500}'..='\u{27bf}'
}

fn boundary_within_line(before: Str, gap: Str, after: Str) -> Boundary {
  is_spaced = gap.chars.any(c => not is_in(c, non_breaking_spaces))
  plain: Boundary = if is_spaced { :word } else { :character }

  // The punctuation goes on, as in `?!`, `. . .` or `。」`.
  next = after.chars.first() else return plain
  if is_in(next, stops) or (not is_spaced and is_in(next, closing_marks)) { return plain }

  (unquoted, _) = unicode.split_suffix_where(before, c => is_in(c, closing_marks))
  var words = unquoted
  mark = words.next_back() else return plain
  if not is_spaced and not is_in(mark, unspaced_marks) { return plain }

  if is_in(mark, pauses) { return :clause }
  if not is_in(mark, stops) or (mark == '.' and ends_in_abbreviation(words)) { return plain }

  // `"Why?" she asked.` is one sentence.
  if unicode.is_lower(next) { :clause } else { :sentence }
}

// A single letter is taken for an initial, unless it's the word "I".
fn ends_in_abbreviation(text: Str) -> Bool {
  (_, quoted_word) = unicode.split_suffix_where(text, is_in_words)
  (_, word) = unicode.split_prefix_where(quoted_word, c => is_in(c, apostrophes))
  abbreviations.any(title => word == title or word == title.upper_ascii())
    or (word.char_count() == 1 and word.chars.all(unicode.is_letter) and word != "I")
}

fn is_in_words(c: Char) -> Bool {
  unicode.is_letter(c) or c.is_digit() or is_in(c, apostrophes)
}

fn is_in(c: Char, set: Str) -> Bool { set.chars.any(member => member == c) }
