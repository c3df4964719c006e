// What the tests of several subjects share.

import ../postsplit { Options, Post, Problem, split }
import ../src/dialect { TagRule }
import ../src/place { Place }
import ../src/prose { Boundary }

pub fn texts(chapter: Str, options: Options) -> List<Text> {
  split(chapter, options).map(post => post.text)
}

// What a post has after its note and its label, neither of which may have a blank line.
pub fn without_heading(post: Post) -> Text {
  post.text.cut_text("\n\n").1 else panic("there's no label")
}

// Each post's story, without its label, and how it ends.
pub fn parts(chapter: Str, limit: Size, tags: [TagRule] = []) -> List<(Text, Boundary)> {
  split(chapter, Options { limit, tags }).map(post => (without_heading(post), post.ends_at))
}

pub fn problem_with(chapter: Str, options: Options) -> Problem? {
  _ = split(chapter, options) catch problem { return problem }
  none
}

// What the author is told, if the chapter is refused.
pub fn refusal(chapter: Str, options: Options) -> Text? {
  problem_with(chapter, options).map(problem => "{problem}")
}

// This doesn't call the library's `place_of`, whose answers it's compared with.
pub fn place_after(text: Str) -> Place {
  lines = text.split('\n').list()
  Place { line: lines.size, column: lines[lines.size - 1].char_count() + 1 }
}

// Joins the pieces, and opens or closes italics before each one that comes with `true`.
pub fn in_italics(pieces: [(Bool, Text)]) -> Text {
  var text = "", is_open = false
  for (has_tag, piece) in pieces {
    if has_tag {
      text.add(if is_open { "[/i]" } else { "[i]" })
      is_open = not is_open
    }

    text.add(piece)
  }

  if is_open { text + "[/i]" } else { text }
}

pub fn without_italics(text: Str) -> Text { text.replace("[i]", "").replace("[/i]", "") }
