// Compares `split` with a slow model, on chapters that are built so that every break is known.

import ../postsplit { Options, split }
import ../src/length { Unit }
import ../src/prose { Boundary }
import ./forum { Style, forum_length, own_tags }

table Wrapping | style: Style    | is_block: Bool {
  spoiler      | :titled_spoiler | false
  own_spoiler  | :own_spoiler    | false
  italic       | :italic         | false
  quote        | :quote          | true
}

// A `¦` is where the word could be divided.
table Word     | marked: Str {
  plain        | "R¦a¦i¦n"
  wide         | "E\u{301}¦語¦🦊"
  image        | "[img]A b. Png[/img]"
  unknown_pair | "[blur]No. [i]Yes.[/i][/blur]"
}

table Pause | mark: Str | space: Str | boundary: Boundary {
  unspaced  | ""        | ""         | :character
  word      | ""        | " "        | :word
  comma     | ","       | " "        | :clause
  wrapped   | ""        | "\n"       | :clause
  sentence  | "!"       | "  "       | :sentence
  line      | "."       | "\r\n"     | :line
  paragraph | "."       | "\n\n"     | :paragraph
  scene     | "."       | "\n"       | :scene
}

data Passage { opens: Wrapping?, word: Word, closes: Bool, pause: Pause }

// The model tries every end for every post, so a long list is slow.
type Passages = List<Passage> where 1 <= it.size <= 24

// Something that can't be divided, with its tags, and the break that follows it.
data Piece { source: Text, open: List<Style>, space: Text = "", boundary: Boundary = :character }

fn pieces_of(passages: [Passage]) -> List<Piece> {
  var pieces = List<Piece>(), open = List<Wrapping>()
  for index, passage in passages {
    first = pieces.size
    if passage.opens is some(wrapping) { open.push(wrapping) }
    for source in "{passage.word.marked}¦{passage.pause.mark}".split_text("¦") {
      if not source.is_empty() { pieces.push(Piece { source, open: open.map(w => w.style) }) }
    }

    if passage.opens is some(wrapping) {
      pieces[first].source.insert(0, wrapping.style.opening)
      if wrapping.is_block and first > 0 { pieces[first - 1].end_paragraph() }
    }

    edit last = pieces[pieces.size - 1]
    (last.space, last.boundary) = (passage.pause.space, passage.pause.boundary)
    closed = if index == passages.size - 1 { open.size } else if passage.closes { 1 } else { 0 }
    for wrapping in open.split_off(max(open.size - closed, 0)).reversed() {
      last.source.add(wrapping.style.closing)
      _ = last.open.pop()
      if wrapping.is_block { last.end_paragraph() }
    }

    if passage.pause is :scene {
      pieces.push(Piece {
        source: "#",
        open: open.map(w => w.style),
        space: "\n",
        boundary: :scene,
      })
    }
  }

  pieces[pieces.size - 1].boundary = :chapter
  pieces
}

fn Piece.end_paragraph(edit self) {
  if @boundary is not :scene { @boundary = :paragraph }
}

fn typed(pieces: [Piece]) -> Text { pieces.map(piece => piece.source + piece.space).join("") }

fn body_of(pieces: [Piece], first: Size, last: Size) -> Text {
  reopened = if first == 0 { "" } else { pieces[first - 1].open.map(s => s.opening).join("") }
  closed = pieces[last].open.reversed().map(style => style.closing).join("")
  "{reopened}{typed(pieces[first..last])}{pieces[last].source}{closed}"
}

const worst_to_best: List<Boundary> = [
  :character,
  :word,
  :clause,
  :sentence,
  :line,
  :paragraph,
  :scene,
  :chapter,
]

fn worth(boundary: Boundary, length: Int, room: Int) -> Int {
  is_early = 3 * length < room and boundary is :line | :paragraph | :scene
  worst_to_best.find(if is_early { :sentence } else { boundary }) else panic("it isn't ranked")
}

type Outcome =
  | posts(List<(Text, Boundary)>)
  | no_room(line: Int, column: Int, length: Int)
  | heading_too_long(Int)

fn modeled(pieces: [Piece], limit: Int, unit: Unit, planned_total: Int = 1) -> Outcome {
  reserved = "Part {planned_total}/{planned_total}\n\n".size
  room = limit - reserved
  if room <= 0 { return :heading_too_long(reserved) }

  var bodies = List<(Text, Boundary)>(), first = 0
  while first < pieces.size {
    var fitting = List<(Int, Size)>()
    for last in first..pieces.size {
      length = forum_length(body_of(pieces, first, last), unit)
      if length <= room {
        fitting.push((worth(pieces[last].boundary, length, room), last))
      }
    }

    (_, last) = fitting.max() else {
      lines = typed(pieces[..first]).split('\n').list().map(line => line.char_count())
      needed = reserved + forum_length(body_of(pieces, first, first), unit)
      return :no_room(lines.size, lines[lines.size - 1] + 1, needed)
    }

    bodies.push((body_of(pieces, first, last), pieces[last].boundary))
    first = last + 1
  }

  total = bodies.size
  if "{total}".size > "{planned_total}".size { return modeled(pieces, limit, unit, total) }
  for index, edit body in bodies { body.0.insert(0, "Part {index + 1}/{total}\n\n") }
  :posts(bodies)
}

fn actual(chapter: Str, limit: Size, unit: Unit) -> Outcome {
  posts = split(chapter, Options { limit, unit, tags: own_tags }) catch problem {
    return match problem {
      :no_room(place, length, _, _) => :no_room(place.line, place.column, length)
      :heading_too_long(length) => :heading_too_long(length)
      else => panic("a valid chapter was refused")
    }
  }

  :posts(posts.map(post => (post.text, post.ends_at)))
}

test "posts and refusals are exactly the model's" (
  passages: Passages,
  first_limit: u8,
  unit: Unit,
) {
  pieces = pieces_of(passages)

  // Each refusal is followed by the limit that it asks for, so every run ends by comparing posts.
  var limit: Size = first_limit
  loop {
    expected = modeled(pieces, limit, unit)
    expect actual(typed(pieces), limit, unit) == expected
    limit = match expected {
      :posts(_) => break
      :no_room(_, _, length) => length
      :heading_too_long(length) => length + 1
    }
  }
}
