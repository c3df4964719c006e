// Shows that a post's heading and its excerpt don't affect each other.

part of postsplit

proof fn post_stands_alone(post: Post, chapter: [u8], options: Options, total: Int) {
  require is_well_formed(chapter, options), has_valid_labels(options, total)
  require 1 <= post.number <= total, post.start <= post.end <= chapter.size
  require can_break_at(chapter, options.tags, post.start),
    can_break_at(chapter, options.tags, post.end)

  spec body = standalone(chapter, options.tags, post.start, post.end)

  require post.text == heading_of(options, post.number, total) + body

  claim post.shows_its_part(chapter, options, total)

  stands_alone(chapter, options.tags, post.start, post.end)
  heading_stands_apart(options, post.number, total, body)
}

// No tag reaches from the note or the label into what follows.
proof fn heading_stands_apart(options: Options, part: Int, total: Int, body: [u8]) {
  spec rules = options.tags
  spec numbered = label_of(options, part, total)
  spec post = heading_of(options, part, total) + body

  require is_valid(options.note, rules), is_valid(numbered, rules), is_valid(body, rules)

  claim is_valid(post, rules)
  claim shown(post, rules)
    == shown(options.note, rules) + shown(numbered, rules) + shown(body, rules)

  note = options.note.bytes.trim()
  trims_alike(options.note, rules)
  lines_stand_alone([], body, rules)
  lines_stand_alone(numbered, ['\n'] + body, rules)
  rest = numbered + ['\n'] + (['\n'] + body)
  lines_stand_alone(note, rest, rules)
}
