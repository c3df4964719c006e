// Compares `split` with a slow model, on chapters that are built so that every break is known.

import ../postsplit { Options, split }
import ../src/dialect { TagKind, TagRule }
import ../src/length { Unit }
import ../src/place { Place }
import ../src/prose { Boundary }
import ./forum { Style, forum_length, own_marks, own_tags }
import ./helpers { place_after }

table Wrapping | style: Style    | is_block: Bool {
  spoiler      | :titled_spoiler | false
  own_spoiler  | :own_spoiler    | false
  italic       | :italic         | false
  quote        | :quote          | true
}

// A `¦` is where the word could be divided.
table Word      | divided: Str {
  plain         | "R¦a¦i¦n"
  wide          | "E\u{301}¦語¦🦊"
  image         | "[img]A b. Png[/img]"
  unknown_pair  | "[blur]No. [i]Yes.[/i][/blur]"
  hr            | "[hr][/hr]"
  spaced_hr     | "[HR] [/Hr]"
  false_hr      | "[url][hr][/url]"
  false_divider | "[code]#[/code]"
}

table HrKind | kind: TagKind? {
  undeclared | none
  block      | :block
  span       | :span
  embed      | :embed
}

table Pause | punctuation: Str | space: Str | boundary: Boundary {
  unspaced  | ""               | ""         | :character
  word      | ""               | " "        | :word
  comma     | ","              | " "        | :clause
  wrapped   | ""               | "\n"       | :clause
  sentence  | "!"              | "  "       | :sentence
  line      | "."              | "\r\n"     | :line
  paragraph | "."              | "\n\n"     | :paragraph
  scene     | "."              | "\n"       | :scene
}

data Passage { opens: Wrapping?, word: Word, closes: Bool, pause: Pause }

// The model tries every end for every post, so a long list is slow.
type Passages = List<Passage> where 1 <= it.size <= 24

// Something that can't be divided, with its tags, and the break that follows it.
data Piece {
  source: Text,
  open: List<Style>,
  space: Text = "",
  boundary: Boundary = :character,
  // The author's marks on each side of the source, and a line of them after the space.
  marks_before: Text = "",
  marks_after: Text = "",
  marked_line: Text = "",
  is_kept_with_next: Bool = false,
}

fn pieces_of(passages: [Passage]) -> List<Piece> {
  var pieces = List<Piece>(), open = List<Wrapping>()
  for index, passage in passages {
    first = pieces.size
    if passage.opens is some(wrapping) { open.push(wrapping) }
    for source in "{passage.word.divided}¦{passage.pause.punctuation}".split_text("¦") {
      if not source.is_empty() { pieces.push(Piece { source, open: open.map(w => w.style) }) }
    }

    if passage.opens is some(wrapping) {
      pieces[first].source.insert(0, wrapping.style.opening)
      if wrapping.is_block and first > 0 { pieces[first - 1].end_paragraph() }
    }

    edit last = pieces[pieces.size - 1]
    (last.space, last.boundary) = (passage.pause.space, passage.pause.boundary)
    closed = if index == passages.size - 1 { open.size } else if passage.closes { 1 } else { 0 }
    for wrapping in open.split_off(max(open.size - closed, 0)).reversed() {
      last.source.add(wrapping.style.closing)
      _ = last.open.pop()
      if wrapping.is_block { last.end_paragraph() }
    }

    if passage.word is :hr | :spaced_hr {
      for edit piece in pieces[max(first - 1, 0)..first + 1] { piece.boundary = :scene }
    }

    if passage.pause is :scene {
      pieces.push(Piece {
        source: "#",
        open: open.map(w => w.style),
        space: "\n",
        boundary: :scene,
      })
    }
  }

  pieces[pieces.size - 1].boundary = :chapter
  pieces
}

fn Piece.end_paragraph(edit self) {
  if @boundary is not :scene { @boundary = :paragraph }
}

// Each number picks a piece.
data Marks { kept: List<(u8, u8)>, splits: List<u8> } where kept.size <= 4 and splits.size <= 4

fn add_marks(edit pieces: [Piece], marks: Marks) {
  var passages = List<(Int, Int)>()
  for (pick, extent) in marks.kept {
    first = Int(pick) % pieces.size
    last = min(first + extent % 12, pieces.size - 1)
    crosses = passages.any(((a, b)) => a < first <= b < last or first < a <= last < b)
    if crosses or not is_balanced(pieces, first, last) { continue }

    passages.push((first, last))
    pieces[first].marks_before.add("[keep]")
    pieces[last].marks_after.add("[/keep]")
    for edit piece in pieces[first..last] { piece.is_kept_with_next = true }
  }

  for pick in marks.splits {
    edit piece = pieces[Int(pick) % pieces.size]
    if piece.space.ends_with("\n") {
      piece.marked_line.add(" [split]\r\n")
    } else {
      piece.marks_after.insert(0, "[split]")
    }

    if piece.boundary is not :chapter { piece.boundary = :author }
  }
}

// These pieces close just the tags that they open.
fn is_balanced(pieces: [Piece], first: Size, last: Size) -> Bool {
  depth = if first == 0 { 0 } else { pieces[first - 1].open.size }
  pieces[last].open.size == depth and pieces[first..last].all(piece => piece.open.size >= depth)
}

fn typed(pieces: [Piece]) -> Text {
  pieces.map(p => "{p.marks_before}{p.source}{p.marks_after}{p.space}{p.marked_line}").join("")
}

fn posted(pieces: [Piece]) -> Text { pieces.map(piece => piece.source + piece.space).join("") }

// Returns where this text is first typed in a piece.
fn place_in(pieces: [Piece], index: Size, text: Str) -> Place {
  place_after(typed(pieces[..index]) + typed(pieces[index..index + 1]).cut_text(text).0)
}

fn body_of(pieces: [Piece], first: Size, last: Size) -> Text {
  reopened = if first == 0 { "" } else { pieces[first - 1].open.map(s => s.opening).join("") }
  closed = pieces[last].open.reversed().map(style => style.closing).join("")
  "{reopened}{posted(pieces[first..last])}{pieces[last].source}{closed}"
}

const worst_to_best: List<Boundary> = [
  :character,
  :word,
  :clause,
  :sentence,
  :line,
  :paragraph,
  :scene,
  :chapter,
  :author,
]

fn worth(boundary: Boundary, length: Int, room: Int) -> Int {
  is_early = 3 * length < room and boundary is :line | :paragraph | :scene
  worst_to_best.find(if is_early { :sentence } else { boundary }) else panic("it isn't ranked")
}

type Outcome =
  | posts(List<(Text, Boundary)>)
  | no_room(place: Place, length: Int, kept: Place?)
  | impossible_break(Place)
  | heading_too_long(Int)

fn modeled(pieces: [Piece], limit: Int, unit: Unit, planned_total: Int = 1) -> Outcome {
  if pieces.find_where(p => p.boundary is :author and p.is_kept_with_next) is some(index) {
    return :impossible_break(place_in(pieces, index, "[split]"))
  }

  reserved = "Part {planned_total}/{planned_total}\n\n".size
  room = limit - reserved
  if room <= 0 { return :heading_too_long(reserved) }

  var bodies = List<(Text, Boundary)>(), first = 0
  while first < pieces.size {
    var fitting = List<(Int, Size)>()
    for last in first..pieces.size {
      if pieces[last].is_kept_with_next { continue }
      length = forum_length(body_of(pieces, first, last), unit)
      if length <= room {
        fitting.push((worth(pieces[last].boundary, length, room), last))
      }

      if pieces[last].boundary is :author { break }
    }

    (_, last) = fitting.max() else {
      var nearest = first
      while pieces[nearest].is_kept_with_next { nearest += 1 }
      opening = pieces[first].marks_before
      return :no_room(
        place_after(typed(pieces[..first]) + opening),
        reserved + forum_length(body_of(pieces, first, nearest), unit),
        if opening.is_empty() { none } else { place_in(pieces, first, "[keep]") },
      )
    }

    bodies.push((body_of(pieces, first, last), pieces[last].boundary))
    first = last + 1
  }

  total = bodies.size
  if "{total}".size > "{planned_total}".size { return modeled(pieces, limit, unit, total) }
  for index, edit body in bodies { body.0.insert(0, "Part {index + 1}/{total}\n\n") }
  :posts(bodies)
}

fn actual(chapter: Str, limit: Size, unit: Unit, hr_kind: HrKind) -> Outcome {
  var tags = own_tags + own_marks
  if hr_kind.kind is some(kind) { tags.push(TagRule { name: "hr", kind }) }
  posts = split(chapter, Options { limit, unit, tags }) catch problem {
    return match problem {
      :no_room(place, length, _, kept) => :no_room(place, length, kept)
      :impossible_break(place) => :impossible_break(place)
      :heading_too_long(length) => :heading_too_long(length)
      else => panic("a valid chapter was refused")
    }
  }

  :posts(posts.map(post => (post.text, post.ends_at)))
}

test "posts and refusals are exactly the model's" (
  passages: Passages,
  marks: Marks,
  first_limit: u8,
  unit: Unit,
  hr_kind: HrKind,
) {
  var pieces = pieces_of(passages)
  if each(false, true) { add_marks(edit pieces, marks) }

  // Each refusal is followed by the limit that it asks for, if any limit would do.
  var limit: Size = first_limit
  loop {
    expected = modeled(pieces, limit, unit)
    expect actual(typed(pieces), limit, unit, hr_kind) == expected
    limit = match expected {
      :posts(_) | :impossible_break(_) => break
      :no_room(_, length, _) => length
      :heading_too_long(length) => length + 1
    }
  }
}
