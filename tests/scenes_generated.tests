// Looks for the scene changes in chapters that are built so that every divider is known.

import ../src/breaks { find_breaks }
import ../src/dialect { Dialect, TagRule }
import ../src/markup { parse }
import ./forum { own_tags }

table Glyph  | typed: Str | is_seen: Bool | is_ornament: Bool {
  star       | "*"        | true          | true
  border     | "─"        | true          | true
  zero       | "0"        | true          | false
  letter     | "A"        | true          | false
  space      | " "        | false         | false
  no_break   | "\u{a0}"   | false         | false
  zero_width | "\u{200b}" | false         | false
  emoji_form | "\u{fe0f}" | false         | false
}

table Wrapping | opening: Str | closing: Str   | is_code: Bool {
  bare         | ""           | ""             | false
  italic       | "[i]"        | "[/i]"         | false
  code         | "[code]"     | "[/code]"      | true
  bold_code    | "[b][icode]" | "[/icode][/b]" | true
  own_literal  | "[raw]"      | "[/raw]"       | true
}

data Stroke { glyph: Glyph, wrapping: Wrapping }

// `ending` is around the line feed. A long line would seldom be only ornaments.
data Line { strokes: List<Stroke>, ending: Wrapping } where strokes.size <= 4

fn Line.is_divider(self) -> Bool {
  seen = @strokes.filter(stroke => stroke.glyph.is_seen)
  seen.any(stroke => stroke.glyph.is_ornament)
    and seen.all(stroke => stroke.glyph is not :letter and not stroke.wrapping.is_code)
}

// Neighbors with the same wrapping share its tags.
fn wrapped(pieces: [(Text, Wrapping)]) -> Text {
  var text = "", open = Wrapping.bare
  for (piece, wrapping) in pieces {
    if wrapping != open { text.add("{open.closing}{wrapping.opening}") }
    text.add(piece)
    open = wrapping
  }

  text + open.closing
}

// Returns all that comes before each scene change.
fn scenes_in(chapter: Str) -> List<Text> {
  find_breaks(parse(chapter, Dialect(own_tags)))
    .filter(found => found.boundary is :scene)
    .map(found => copy chapter[..found.at])
}

fn glyphs_seen(text: Str) -> Int {
  Glyph.all.filter(glyph => glyph.is_seen).sum(glyph => text.count(glyph.typed))
}

test "a scene changes just at the lines of ornaments that show no code" (lines: List<Line>) {
  var pieces: List<(Text, Wrapping)> = [("A\n", :bare)], seen = 1, expected = Set<Int>()
  for line in lines {
    pieces.append(line.strokes.map(stroke => (copy stroke.glyph.typed, stroke.wrapping)))
    pieces.push(("\n", line.ending))
    if line.is_divider() { expected.add(seen) }
    seen += line.strokes.count(stroke => stroke.glyph.is_seen)
    if line.is_divider() { expected.add(seen) }
  }

  expect Set.of(scenes_in(wrapped(pieces) + "A").map(scene => glyphs_seen(scene))) == expected
}

table Dash | typed: Str {
  hyphen   | "-"
  en_dash  | "–"
  em_dash  | "—"
  bar      | "―"
}

// No run of these spells `oOo` or `xXx`.
table Murmur | typed: Str {
  period     | "."
  initial    | "X"
  sigh       | "o"
  space      | " "
  no_break   | "\u{a0}"
  zero_width | "\u{200b}"
  italic     | "[i]..[/i]"
}

// Each is followed by a dash, and then by the closing tag if it has one.
table Lead | typed: Str  | closing: Str {
  flush    | ""          | ""
  indented | " \t"       | ""
  wide     | "\u{3000}"  | ""
  unseen   | "\u{200e} " | ""
  italic   | "[i]"       | "[/i]"
}

fn scenes_around(line: Str) -> Int { scenes_in("Tu viens ?\n{line}\r\nRéponds.").size }

test "one dash and a period make speech, and any more or less makes a divider" (
  lead: Lead,
  dash: Dash,
  murmurs: (List<Murmur>, List<Murmur>),
) {
  opening = "{lead.typed}{dash.typed}{lead.closing}"
  before = murmurs.0.map(murmur => murmur.typed).join("")
  after = murmurs.1.map(murmur => murmur.typed).join("")
  speech = "{opening}{before}.{after}"
  expect scenes_around(speech) == 0
  expect scenes_around(speech.replace(".", "")) == 2
  expect scenes_around(speech.replace(dash.typed, "~")) == 2
  expect scenes_around(".{speech}") == 2
  for ornament in [dash.typed, "*", "❄", "oOo"] {
    expect scenes_around("{opening}{before}{ornament}.{after}") == 2
    expect scenes_around("{speech}{ornament}") == 2
  }
}

// `other` is a name of the same size that means nothing.
table Separator | typed: Str | other: Str {
  hr            | "hr"       | "br"
  shouted_hr    | "HR"       | "BR"
  hr_end        | "/hr"      | "/br"
  item          | "*"        | "7"
  item_end      | "/*"       | "/7"
}

table Brackets | opening: Str | closing: Str {
  bare         | "["          | "]"
  code         | "[code]["    | "][/code]"
  own_literal  | "[raw]A. ["  | "] B[/raw]"
  address      | "[url]["     | "][/url]"
  own_address  | "[video]["   | "][/video]"
  around_tags  | "[[i]"       | "[/i]]"
}

table Neighbor | typed: Str {
  nothing      | ""
  space        | " "
  word         | "rain"
  sentence     | " It fell. "
  line         | "\n"
  paragraph    | "\n\n"
}

test "an [hr] or [*] that's only text is divided as any text in brackets is" (
  pieces: List<(Separator, Brackets, Neighbor)>,
) {
  are_declared = each(false, true)
  names: List<Text> = if are_declared { ["br", "7", "hr", "*"] } else { [] }
  dialect = Dialect(own_tags + names.map(name => TagRule { name, kind: :plain_text }))

  var chapter = "A", renamed = "A"
  for (separator, brackets, neighbor) in pieces {
    name = if are_declared or brackets is not :bare { separator.other } else { separator.typed }
    chapter.add("{brackets.opening}{separator.typed}{brackets.closing}{neighbor.typed}")
    renamed.add("{brackets.opening}{name}{brackets.closing}{neighbor.typed}")
  }

  expect find_breaks(parse(chapter, dialect)) == find_breaks(parse(renamed, dialect))
}
