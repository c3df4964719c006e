// Describes the search for a post's break.

part of layout

// The break at this index is the first that's after `start`.
spec fn is_nearest(breaks: [Break], index: Int, start: Int) -> Bool {
  0 <= index < breaks.size
    and breaks[index].at > start
    and (index == 0 or breaks[index - 1].at <= start)
}

// `best` is the latest of the best among the first `count` breaks, if any of those fits.
spec fn is_best_before(task: Task, start: Int, count: Int, best: Int?, merit: Int) -> Bool {
  require count <= task.breaks.size

  chosen = best
    else return merit == 0
      and every index in 0..count { not task.fits(start, task.breaks[index].at) }

  0 <= chosen < count
    and task.fits(start, task.breaks[chosen].at)
    and merit == task.worth(start, task.breaks[chosen])
    and every index in 0..count {
      if task.fits(start, task.breaks[index].at) {
        (task.worth(start, task.breaks[index]), index) <= (merit, chosen)
      }
    }
}

// The length of an excerpt without its closing tags.
spec fn unclosed(markup: Markup, unit: Unit, start: Int, end: Int) -> Int {
  counted(reopening(open_at(markup.tags, start)), unit)
    + counted(between(markup.text, start, end), unit)
}

proof fn unclosed_adds_up(markup: Markup, unit: Unit, start: Int, middle: Int, end: Int) {
  require 0 <= start <= middle <= end <= markup.text.size

  spec added = counted(markup.text.bytes[middle..end], unit)
  claim unclosed(markup, unit, start, end) == unclosed(markup, unit, start, middle) + added
  claim 0 <= added <= 2 * (end - middle)
}

proof fn measures(markup: Markup, task: Task, start: Int, at: Int) {
  require task.story == markup.text,
    task.rules == markup.rules,
    0 <= start <= at <= markup.text.size

  spec end = task.end_before(start, at)
  claim task.length(start, at)
    == unclosed(markup, task.unit, start, end)
      + counted(closing(open_at(markup.tags, end)), task.unit)

  nests_as_read(markup, start)
  nests_as_read(markup, end)
}

// A longer excerpt has all of a shorter one but its closing tags.
proof fn only_grows(markup: Markup, task: Task, start: Int, earlier: Int, later: Int) {
  require task.story == markup.text, task.rules == markup.rules
  require 0 <= start <= earlier <= later <= markup.text.size

  spec end = task.end_before(start, earlier)
  claim unclosed(markup, task.unit, start, end) <= task.length(start, later)

  measures(markup, task, start, later)
  later_end = task.end_before(start, later)
  prove end <= later_end
  prove task.story[start..later_end] == task.story[start..end] + task.story[end..later_end]
}

// A story that's left whole needs no tags reopened or closed.
proof fn whole_is_no_longer(markup: Markup, task: Task, start: Int) {
  require task.story == markup.text,
    task.rules == markup.rules,
    0 <= start <= margin_of(markup.text)
  claim task.length(start, markup.text.size) <= counted(markup.text, task.unit)

  story = task.story
  end = task.end_before(start, story.size)
  skips_whitespace(story, task.rules, 0, start)
  skips_whitespace(story, task.rules, end, story.size)
  prove standalone(story, task.rules, start, end) == story[start..end]
  prove task.length(start, story.size) == counted(story[start..end], task.unit)
  prove counted(story[start..end], task.unit) <= counted(story, task.unit)
}
