// Looks for the breaks around quotations, in examples and in chapters whose every pause is known.

import ../src/breaks { find_breaks }
import ../src/dialect { Dialect }
import ../src/markup { parse }
import ../src/prose { Boundary }
import ./helpers { in_italics, parts, without_italics }

test "a French quotation keeps its closing quote" {
  expect parts("Il dit : « Oui. » Elle partit sans un mot de plus.", 45)
    == [("Il dit : « Oui. »", :sentence), ("Elle partit sans un mot de plus.", :chapter)]
  expect parts("« Tu viens ? », demanda-t-il sans la regarder.", 42)
    == [("« Tu viens ? »,", :clause), ("demanda-t-il sans la regarder.", :chapter)]
}

test "a French quotation keeps its opening quote" {
  expect parts("Elle lut le mot « demain » sur le mur.", 32)
    == [("Elle lut le mot", :word), ("« demain » sur le mur.", :chapter)]
}

test "a German quotation ends its sentence" {
  speech = each("„Geh jetzt.“", "»Geh jetzt.«")
  expect parts("{speech} Sie blieb an der Tür stehen.", 40)
    == [(copy speech, :sentence), ("Sie blieb an der Tür stehen.", :chapter)]
}

test "opening quotes still open" {
  expect parts("Sie blieb stehen. »Geh jetzt nach Hause.«", 40)
    == [("Sie blieb stehen.", :sentence), ("»Geh jetzt nach Hause.«", :chapter)]
  expect parts("他走了。“你好吗我的朋友”", 20)
    == [("他走了。", :sentence), ("“你好吗我的朋友”", :chapter)]
}

// These go outside any others, so that each quote is a word of its own.
table SpacedQuotes | opening: Str | closing: Str {
  double           | "« "         | " »"
  single           | "‹ "         | " ›"
  wide             | "«  "        | " \t»"
  thin             | "«\u{2009}"  | "\u{2009}»"
  no_break         | "«\u{a0}"    | "\u{202f}»"
  mixed            | "‹\u{a0} "   | " \u{a0}›"
}

table TightQuotes | opening: Str | closing: Str {
  english         | "“"          | "”"
  english_single  | "‘"          | "’"
  straight        | "\""         | "\""
  aside           | "("          | ")"
  german          | "„"          | "“"
  german_single   | "‚"          | "‘"
  inward          | "»"          | "«"
  inward_single   | "›"          | "‹"
}

// The punctuation that's inside a phrase's closing quotes, and outside them.
table Ending | inside: Str | outside: Str | boundary: Boundary {
  bare       | ""          | ""           | :word
  stop       | "."         | ""           | :sentence
  shout      | "?!"        | ""           | :sentence
  comma      | ","         | ""           | :clause
  dash       | "—"         | ""           | :clause
  wide_stop  | "。"        | ""           | :sentence
  then_comma | "?"         | ","          | :clause
  then_stop  | ""          | "."          | :sentence
}

// Each list of quotes starts with the innermost.
data Phrase {
  is_lower: Bool,
  tight: List<TightQuotes>,
  spaced: List<SpacedQuotes>,
  ending: Ending,
  ends_line: Bool,
} where tight.size <= 3 and spaced.size <= 2

fn Phrase.typed(self) -> Text {
  var text = "{if @is_lower { "oui" } else { "Oui" }}{@ending.inside}"
  for quotes in @tight { text = "{quotes.opening}{text}{quotes.closing}" }
  for quotes in @spaced { text = "{quotes.opening}{text}{quotes.closing}" }
  "{text}{@ending.outside}{if @ends_line { "\n" } else { " " }}"
}

fn Phrase.boundary_before(self, next: Phrase) -> Boundary {
  is_stop = @ending.boundary is :sentence
  if is_stop and next.typed().starts_with("oui") { return :clause }
  if not @ends_line { @ending.boundary } else if is_stop { :line } else { :clause }
}

// Divides a chapter at each break that's better than a character's, and returns what's seen.
fn phrases_in(chapter: Str) -> List<(Text, Boundary)> {
  var phrases = List<(Text, Boundary)>(), start = 0
  for found in find_breaks(parse(chapter, Dialect([]))) {
    if found.boundary is :character { continue }
    seen = without_italics(chapter[start..found.at])
    phrases.push((seen.trim(), found.boundary))
    start = found.at
  }

  phrases
}

test "a quotation keeps its quotes, and its pause comes after them" (
  phrases: List<Phrase>,
  last: Phrase,
  italics: List<Bool>,
) {
  var chapter = "", expected = List<(Text, Boundary)>()
  all = phrases + [last]
  for index, phrase in all {
    chapter.add(phrase.typed())
    boundary = all.get(index + 1).map(next => phrase.boundary_before(next)) else :chapter
    expected.push((phrase.typed().trim(), boundary))
  }

  // The pattern of italics repeats through the chapter.
  var characters = List<(Bool, Text)>()
  for index, c in chapter.char_list() {
    characters.push((not italics.is_empty() and italics[index % italics.size], "{c}"))
  }

  expect phrases_in(in_italics(characters)) == expected
}
