import unicode
import ../tests/helpers { in_italics, without_italics }
import ./dialect { Dialect }
import ./markup { parse }

// Puts a `¦` at each break that's at least as good as `least`.
fn with_breaks(text: Str, least: Boundary = :character) -> Text {
  var output = "", start = 0
  for found in find_breaks(parse(text, Dialect([]))) {
    if Int(found.boundary) < Int(least) { continue }
    output.add("{text[start..found.at]}¦")
    start = found.at
  }

  output
}

expect with_breaks("") == "¦"
expect with_breaks(" ab  c ") == " a¦b  ¦c ¦"

test "a break keeps the next line's indentation" {
  expect with_breaks("a \n\n  b") == "a \n\n¦  b¦"
}

test "a break goes where the fewest tags are open" {
  expect with_breaks("a [b][i]bc[/i] [/b]d") == "a ¦[b][i]b¦c[/i] [/b]¦d¦"
  expect with_breaks("[spoiler]\na\n[/spoiler]\n[quote]\nb[/quote]")
    == "[spoiler]\na\n[/spoiler]\n¦[quote]\nb[/quote]¦"
}

test "accents, flags and joined emoji stay whole" {
  expect with_breaks("e\u{301}🇳🇿🇯🇵👩\u{200d}🚀") == "e\u{301}¦🇳🇿¦🇯🇵¦👩\u{200d}🚀¦"
}

test "nothing unbreakable is broken" {
  expect with_breaks("a[img]bc[/img][blur]d [b]e[/b][/blur]f")
    == "a¦[img]bc[/img]¦[blur]d [b]e[/b][/blur]¦f¦"
}

test "boundaries are seen through tags" {
  expect with_breaks("[i]No.[/i] [b]Mr.[/b] Ito left.", :sentence)
    == "[i]No.[/i] ¦[b]Mr.[/b] Ito left.¦"
  expect with_breaks("She wrote[quote]hi[/quote]and left", :paragraph)
    == "She wrote¦[quote]hi[/quote]¦and left¦"
  expect with_breaks("A.\n\nB.[center][b]* * *[/b][/center]C.", :scene)
    == "A.\n\nB.¦[center][b]* * *[/b][/center]¦C.¦"
}

test "a tag doesn't part a letter from its accent, or divide an emoji" {
  expect with_breaks("a[b]e[/b]\u{301}z") == "a¦[b]e[/b]\u{301}¦z¦"
  expect with_breaks("[i]👩[/i]\u{200d}🚀z") == "[i]👩[/i]\u{200d}🚀¦z¦"
  expect with_breaks("[i]🇳[/i]🇿🇯🇵") == "[i]🇳[/i]🇿¦🇯🇵¦"
}

// These make accented letters, joined emoji, flags and syllables, in many ways.
table Atom | typed: Str {
  letter   | "e"
  accent   | "\u{301}"
  joiner   | "\u{200d}"
  emoji    | "👩"
  flag     | "🇳"
  jamo     | "\u{1100}"
  space    | " "
  line     | "\n"
  indent   | "\u{3000}"
}

// Each atom may have a tag before it, which opens or closes italics.
fn typed(atoms: [(Bool, Atom)]) -> Text {
  in_italics(atoms.map(((has_tag, atom)) => (has_tag, copy atom.typed)))
}

fn without_blanks(text: Str) -> List<Char> { text.char_list().filter(c => not "{c}".is_blank()) }

test "each part between breaks has one character that a reader sees" (atoms: List<(Bool, Atom)>) {
  text = typed(atoms)
  seen = unicode.graphemes(without_italics(text)).list().filter(c => not c.is_blank())
  parts =
    without_italics(with_breaks(text)).split_text("¦").list().filter(part => not part.is_blank())
  expect parts.size == seen.size
  for index, part in parts { expect without_blanks(part) == without_blanks(seen[index]) }
}

test "a line keeps its indentation when the line break before it is inside a tag" {
  indent = each("    ", "\u{3000}")
  expect with_breaks("[i]a\n[/i]{indent}b") == "[i]a\n[/i]¦{indent}b¦"
}

// What's inside a tag stays with that tag, so only the indentation after the last `[/i]` counts.
test "no line loses its indentation" (atoms: List<(Bool, Atom)>) {
  for line in with_breaks(typed(atoms)).lines()[1..] {
    (margin, words) =
      unicode.split_prefix_where(line, c => c is ' ' | '\u{3000}' | '[' | '/' | 'i' | ']' | '¦')
    indentation = margin.split_text("[/i]").list().last() else panic("a split has a part")
    if words.starts_with("e") { expect not indentation.trim_prefix("¦").contains("¦") }
  }
}
