// Shows that the list of omissions leads from a chapter to its story, and back.

part of story

// Each omission has as many bytes left out before it as its index says, and none is missing.
spec fn are_all_omissions(
  omissions: [Omission],
  chapter: [u8],
  rules: [TagRule],
  until: Int,
) -> Bool {
  omissions.size == until - story_position(chapter, rules, until)
    and every index, omission in omissions {
      omission.typed < until
        and is_omitted(chapter, rules, omission.typed)
        and omission.position == story_position(chapter, rules, omission.typed)
        and omission.typed == omission.position + index
    }
}

proof fn counts_omissions(story: Story, typed: Int, count: Int) {
  require 0 <= typed <= story.chapter.size, 0 <= count <= story.omissions.size
  require count == 0 or story.omissions[count - 1].typed < typed
  require count == story.omissions.size or story.omissions[count].typed >= typed
  claim story_position(story.chapter, story.rules, typed) == typed - count
  claim typed - count <= story.text().size

  // Nothing is left out between here and the next omission.
  later = story.omissions.get(count)?.typed else story.chapter.size
  positions_follow(story.chapter, story.rules, typed, later)
}

proof fn finds_origin(story: Story, position: Int, count: Int) {
  require 0 <= position < story.text().size, 0 <= count <= story.omissions.size
  require count == 0 or story.omissions[count - 1].position <= position
  require count == story.omissions.size or story.omissions[count].position > position

  spec typed = position + count
  claim is_origin(story.chapter, story.rules, typed, position)
  claim story.chapter[typed] == story.text()[position]

  counts_omissions(story, typed, count)
  positions_follow(story.chapter, story.rules, typed + 1, story.chapter.size)
}

// What's left out starts and ends at a bracket or at a line's edge.
proof fn omits_only_characters(chapter: Str, rules: [TagRule], at: Int) {
  require can_unmark(chapter, rules), 0 <= at <= chapter.size
  claim chapter.is_boundary(at)
    or is_omitted(chapter, rules, at - 1) == is_omitted(chapter, rules, at)
}
