// Shows that excerpts which end at the planned breaks obey the author's marks.

part of fitting

proof fn ends_as_marked(story: Story, markup: Markup, breaks: [Break], excerpts: [Excerpt]) {
  require are_granted(breaks, story, markup, story.chapter.size)
  require every planned in breaks {
    not is_kept(story, markup, planned.at)
      and (planned.boundary is not :author or is_wanted(story, markup, planned.at))
  }

  require every found in breaks {
    if found.boundary is :author {
      any excerpt in excerpts { excerpt.ends_before(found, markup.text) }
    }
  }

  require every excerpt in excerpts {
    any found in breaks { excerpt.ends_before(found, markup.text) }
  }

  claim follow_marks(parts_in(excerpts), story, markup)

  prove every excerpt in excerpts {
    every found in breaks {
      if excerpt.ends_before(found, markup.text) {
        is_kept(story, markup, excerpt.end) == is_kept(story, markup, found.at)
          and is_wanted(story, markup, excerpt.end) == is_wanted(story, markup, found.at)
          and every other in 0..=story.chapter.size {
            are_together(markup, other, excerpt.end) == are_together(markup, other, found.at)
          }
      }
    }
  } by {
    ignores_whitespace(story, markup, excerpt.end, found.at)
  }
}
