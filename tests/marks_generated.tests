// Splits generated chapters that have the author's marks in them.

import ../postsplit { Options, Post, Problem, split }
import ../src/dialect { Dialect, TagRule }
import ../src/markup { parse }
import ../src/markup_error { MarkupError }
import ../src/place { place_of }
import ./forum { Sight, Step, chapter_of, own_marks, own_tags, shown, split_raising_limit }
import ./helpers { problem_with, without_heading }
import ./stray_brackets { chapter_of_fragments }

// The model forum shows where each [hr] and [secret] is, so here those are declared as the marks.
test "a post ends at each marked break, and no mark is posted" (steps: List<Step>, limit: u8) {
  mark = each(TagRule { name: "hr", kind: :break }, TagRule { name: "secret", kind: :keep })
  chapter = chapter_of(steps)
  var story = List<Sight>(), marked_ends = List<Int>()
  for sight in shown(chapter) {
    if mark.kind is :keep {
      story.push(Sight { ..sight, styles: sight.styles.filter(style => style is not :own_spoiler) })
    } else if sight.source == "[hr]" {
      marked_ends.push_unique(story.size)
    } else {
      story.push(sight)
    }
  }

  var options = Options { limit, tags: own_tags + [TagRule { name: "blur", kind: :span }, mark] }
  var posted = List<Sight>(), ends = List<Int>()
  for post in split_raising_limit(chapter, edit options) {
    expect post.text.char_count() <= options.limit
    posted.append(shown(without_heading(post)))
    if post.ends_at is :author { ends.push(posted.size) }
  }

  expect posted == story
  expect ends == marked_ends.filter(end => 0 < end < story.size)
}

// This test splits its chapter once for each byte.
type FewPicks = List<u8> where it.size <= 30

test "marks that ask nothing change nothing, unless they're in a tag" (picks: FewPicks, limit: u8) {
  chapter = chapter_of_fragments(picks)
  tags = parse(chapter, Dialect([])).tags
  var options = Options { limit: limit % 64 }
  expected = split_raising_limit(chapter, edit options)
  options.tags = own_marks
  marks = "[keep][/keep]"

  for at in 1..chapter.size {
    if not chapter.is_boundary(at) { continue }
    marked = "{chapter[..at]}{marks}{chapter[at..]}"
    tag = tags.last_where(earlier => earlier.start < at) else panic("a spoiler comes first")
    is_in_tag = at < tag.end()

    // Marks may be text in quotes, and are text until the closing tag of code is complete.
    may_be_quoted = is_in_tag and chapter[tag.start..at].bytes.any(byte => byte is '"' | '\'')
    is_verbatim = tags.last_where(earlier => earlier.end() <= at) is some(last)
      and last.is_opening
      and last.kind is :literal | :embed
    takes_its_line = marked.lines().any(line => line.trim() == marks)
    if may_be_quoted or is_verbatim or takes_its_line { continue }

    // The `[/i` of `[/ix` is a broken tag until its mark is taken out.
    if is_in_tag or ["[/i", "[/code"].any(part => chapter[..at].ends_with(part)) {
      error = MarkupError { flaw: :mark_in_tag, tag: "keep", place: place_of(chapter, at) }

      expect problem_with(marked, options) == Problem.broken_chapter(error)
    } else {
      expect split(marked, options) == expected.map(post => Post {
        ..post,
        start: post.start + if at <= post.start { marks.size } else { 0 },
        end: post.end + if at < post.end { marks.size } else { 0 },
      })
    }
  }
}
