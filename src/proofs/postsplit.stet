// Shows that what's proved of a story's excerpts is true of the chapter's posts.

part of postsplit

proof fn post_stands_alone(post: Post, chapter: [u8], options: Options, total: Int) {
  spec story = story_of(chapter, options.tags)

  require is_well_formed(story, options), has_valid_labels(options, total)
  require 1 <= post.number <= total, is_cut_from(post, chapter, options, total)

  claim shows_its_part(post, chapter, options, total)

  part = part_of(post, chapter, options.tags)
  body = standalone(story, options.tags, part.start, part.end)
  stands_alone(story, options.tags, part.start, part.end)
  heading_stands_apart(options, post.number, total, body)
}

proof fn title_is_open(post: Post, chapter: [u8], options: Options, total: Int) {
  spec rules = options.tags
  spec story = story_of(chapter, rules)

  require is_valid(story, rules), is_cut_from(post, chapter, options, total)
  require has_its_title(post, chapter, rules)

  claim has_an_open_title(post, chapter, rules)

  part = part_of(post, chapter, rules)
  stands_alone(story, rules, part.start, part.end)
  gives_nothing_away(post.title, standalone(story, rules, part.start, part.end), rules)
}

// Either the story is the chapter itself, or it's valid and shows the same apart from the marks.
proof fn reads_as_typed(story: Story) {
  spec chapter = story.chapter

  require story.marks.is_empty() or can_unmark(chapter, story.rules)

  claim if story.marks.is_empty() {
    story.text() == chapter
  } else {
    is_valid(story.text(), story.rules) and not is_valid(chapter, story.rules)
  }

  claim shown(story.text(), story.rules) == shown_around_marks(chapter, story.rules, chapter.size)

  if story.marks.first() is some(mark) {
    keeps_its_tags(chapter, story.rules)
  } else {
    is_its_own_story(chapter, story.rules, chapter.size)
  }
}

proof fn parts_add_up(markup: Markup, excerpts: [Excerpt]) {
  claim story_in(markup.text, parts_in(excerpts)) == joined(markup.text, excerpts)
  claim story_shown(markup.text, markup.rules, parts_in(excerpts)) == shown_in(markup, excerpts)
}
