// Divides a chapter in bracket-tag forum markup into posts that fit a size limit.

part src/proofs/postsplit

import ./src/breaks { find_breaks }
import ./src/dialect { Dialect, TagRule }
import ./src/fitting { excerpts_under_headings }
import ./src/headings { check_labels, heading }
import ./src/layout { Excerpt, joined, parts_in, shown_in, without_whitespace }
import ./src/length { Unit, counted }
import ./src/markup { Markup, parse }
import ./src/markup_error { MarkupError }
import ./src/pairs { UnknownPair }
import ./src/place { Place }
import ./src/plan { plan_breaks }
import ./src/prose { Boundary }
import ./src/spec/best_break { Part }
import ./src/spec/forum_display { shown, standalone, stands_alone }
import ./src/spec/forum_reading { is_valid }
import ./src/spec/heading_text {
  has_valid_labels, heading_length, heading_of, heading_stands_apart,
}
import ./src/spec/mark_removal {
  can_unmark, is_its_own_story, keeps_its_tags, shown_around_marks, story_of,
}
import ./src/spec/mark_requests { follow_marks, is_first_impossible }
import ./src/spec/posts {
  has_an_open_title, has_its_title, has_room, is_cut_from, is_stuck_at, is_true_of, is_well_divided,
  is_well_formed, part_of, parts_of, shows_its_part, story_in, story_shown,
}
import ./src/spec/title_words { gives_nothing_away }
import ./src/story { Story }
import ./src/title { title_of }

// What the forum allows, and what goes at the top of each post.
pub data Options {
  // The longest post that the forum accepts.
  limit: Size,
  // What the limit counts.
  unit: Unit = :characters,
  // The author's content note, which may have tags. It's left out if it's empty.
  note: Text = "",
  // The line that numbers a post, which may have tags. It needs `{part}`, and may have `{total}`.
  label: Text = `Part {part}/{total}`,
  // How this forum's tags differ from the standard ones, and which are the author's marks.
  tags: List<TagRule> = [],
}

// One part of a chapter.
pub data Post {
  // The first post is number 1.
  number: Size,
  // All that should be sent to the forum.
  text: Text,
  // The post has the chapter's bytes from here up to `end`, apart from any marks between them.
  start: Size,
  end: Size,
  // What kind of break ends the post, so that a tool can warn of an awkward one.
  ends_at: Boundary,
  // The first words of its part, in plain text, for a subject line. It may be empty.
  title: Text,
}

// Why a chapter couldn't be split.
pub type Problem =
  | broken_chapter(MarkupError)
  | broken_note(MarkupError)
  | broken_label(MarkupError)
  | label_without_part
  | invalid_tag_name(Text)
  // The note and the label are this long, which leaves no room for the story.
  | heading_too_long(length: Int)
  // What's at this place can't be divided, and a post with only that would be this long. If it
  // holds any unknown pairs, `pair` is the one that opens first. If it holds any kept passages,
  // `kept` is where the first of those opens.
  | no_room(place: Place, length: Int, pair: UnknownPair?, kept: Place?)
  // The author marked a break here, inside something that can't be divided.
  | impossible_break(place: Place)

pub Problem is Shown {
  fn text(self) -> Text {
    match self {
      :broken_chapter(error) => "in the chapter, {error}"
      :broken_note(error) => "in the note, {error}"
      :broken_label(error) => "in the label, {error}"
      :label_without_part => `the label has no {part}`
      :invalid_tag_name(name) => "\"{name}\" isn't a tag's name"
      :heading_too_long(length) => "the note and the label are {length} long, and fill the post"
      :no_room(place, length, pair, kept) => {
        var refusal = "what's at {place} can't be divided, and needs a post of {length}"
        if pair is some(UnknownPair { name, closes_at }) {
          refusal.add("; it holds the undeclared tag [{name}], which closes at {closes_at}")
        }

        if kept is some(opening) { refusal.add("; it holds the passage kept at {opening}") }
        refusal
      }
      :impossible_break(place) => "the break at {place} is inside something that can't be divided"
    }
  }
}

// Divides a chapter into numbered posts that each stand alone. An empty chapter has no posts.
export fn split(chapter: Str, options: Options) -> List<Post> fails Problem {
  spec rules = options.tags
  spec story_text = story_of(chapter, rules)  // With no marks, this is the chapter itself.
  spec parts = parts_of(result, chapter, rules)

  // The claims about breaks go by those that the library finds in this markup.
  spec story = Story(chapter, Dialect(rules))
  spec markup = parse(story.text(), Dialect(rules))

  claim terminates
  claim never panics

  // No post is over the limit.
  claim if succeeds {
    every post in result { counted(post.text, options.unit) <= options.limit }
  }

  // The posts' parts add up to all of the chapter, in order, apart from marks and whitespace.
  claim if succeeds {
    without_whitespace(story_in(story_text, parts)) == without_whitespace(story_text)
  }

  // A post is just its heading and its part, inside all of the tags that a forum has open there.
  claim if succeeds {
    every index, post in result {
      post.number == index + 1 and is_cut_from(post, chapter, options, result.size)
    }
  }

  // Each post is valid markup, and so has no mark. It shows the note, the label and its part, with
  // every byte inside just the tags that its author put around it. So a spoiler hides all that it
  // did, and no more.
  claim if succeeds {
    every post in result { shows_its_part(post, chapter, options, result.size) }
  }

  // Together, those parts show all that the chapter would have as it was typed, but for its marks.
  claim if succeeds {
    story_shown(story_text, rules, parts) == shown_around_marks(chapter, rules, chapter.size)
  }

  // A post ends at each break that's marked between visible text, and never in a kept passage.
  claim if succeeds { follow_marks(parts, story, markup) }

  // A marked break is only refused if it's the first that has nowhere to fall.
  claim if fails :impossible_break(place) and find_breaks(markup) returns breaks {
    is_first_impossible(place, story, markup, breaks)
  }

  // Each post ends at the latest of the best breaks that fit, and `ends_at` is that break's kind.
  claim if succeeds and plan_breaks(story, markup) returns plan {
    is_well_divided(story_text, options, plan.breaks, parts)
  }

  // A title is the first whole words of its own post's part, up to 40 code points or hidden text.
  claim if succeeds {
    every post in result {
      counted(post.title, :characters) <= 40 and has_its_title(post, chapter, rules)
    }
  }

  // A title gives nothing away. That part shows all of it, outside any tag that may hide text.
  claim if succeeds {
    every post in result { has_an_open_title(post, chapter, rules) }
  }

  // Broken markup is always refused, and every refusal is true of what was given.
  claim if succeeds {
    is_well_formed(story_text, options) and (is_valid(chapter, rules) or can_unmark(chapter, rules))
  }

  claim if fails problem { is_true_of(problem, chapter, options) }

  // A valid chapter that has no marks and fits in one post is accepted, and isn't divided.
  claim if is_well_formed(chapter, options)
      and has_valid_labels(options, 1)
      and heading_length(options, 1, 1) + max(counted(chapter, options.unit), 1) <= options.limit {
    succeeds and result.size <= 1
  }

  // Any other is accepted if there's room to get from each of its breaks to another.
  claim if is_well_formed(story_text, options)
      and Story(chapter, Dialect(rules)) succeeds
      and plan_breaks(story, markup) returns plan {
    if has_room(story_text, options, plan.breaks) { succeeds }
  }

  // It's only said that there's no room at a place from which no break fits. The refusal gives the
  // first unknown pair and the first kept passage between there and the nearest break, if any.
  claim if fails :no_room(place, length, pair, kept) and plan_breaks(story, markup) returns plan {
    is_stuck_at(chapter, options, plan, markup.pairings, place, length, pair, kept)
  }

  dialect = Dialect(options.tags) catch error { fail :invalid_tag_name(error.name) }
  if not options.label.contains(`{part}`) { fail :label_without_part }
  _ = parse(options.note, dialect) catch error { fail :broken_note(error) }
  unmarked = Story(chapter, dialect) catch error { fail :broken_chapter(error) }
  proof reads_as_typed(unmarked)
  parsed = parse(unmarked.text(), dialect) catch error { fail :broken_chapter(error) }

  excerpts = excerpts_under_headings(unmarked, parsed, options)
  check_labels(options, excerpts.size, dialect)

  proof parts_add_up(parsed, excerpts)
  var posts = List<Post>()
  for index, excerpt in excerpts {
    invariant posts.size == index and parts_of(posts, chapter, rules) == parts_in(excerpts[..index])
    invariant every done, post in posts {
      post.number == done + 1
        and is_cut_from(post, chapter, options, excerpts.size)
        and post.text == heading_of(options, done + 1, excerpts.size) + excerpts[done].text
    }

    invariant every post in posts {
      counted(post.title, :characters) <= 40 and has_its_title(post, chapter, rules)
    }

    typed = unmarked.typed_span(excerpt.start, excerpt.end)
    proof stands_alone(parsed.text, rules, excerpt.start, excerpt.end)
    body = parse(excerpt.text, dialect) catch _ { panic("an excerpt stands alone") }
    posts.push(Post {
      number: index + 1,
      text: heading(options, index + 1, excerpts.size) + excerpt.text,
      start: typed.start,
      end: typed.end,
      ends_at: excerpt.ends_at,
      title: title_of(body, dialect),
    })
  }

  prove every post in posts { shows_its_part(post, chapter, options, posts.size) } by {
    post_stands_alone(post, chapter, options, posts.size)
  }

  prove every post in posts { has_an_open_title(post, chapter, rules) } by {
    title_is_open(post, chapter, options, posts.size)
  }

  posts
}
