// Makes a post's heading, which is the author's note and the label that numbers it.

import ../postsplit { Options, Problem }
import ./dialect { Dialect }
import ./length { length_of }
import ./markup { parse }
import ./spec/heading_text { has_valid_labels, heading_length, heading_of, label_of, longest_of }

pub fn longest_heading(options: Options, total: Size) -> Int {
  claim every index in 0..total { heading_length(options, index + 1, total) <= result }
  claim result == longest_of(options, total, total)

  var longest = 0
  for index in 0..total {
    invariant longest == longest_of(options, index, total)

    longest = max(longest, length_of(heading(options, index + 1, total), options.unit))
  }

  longest
}

// A label is checked with its numbers in it, since those could be part of a tag.
pub fn check_labels(options: Options, total: Size, dialect: Dialect) fails Problem {
  proved require dialect.rules == options.tags
  claim succeeds == has_valid_labels(options, total)
  claim if fails problem { problem is :broken_label(_) }

  for part in 1..=total {
    _ = parse(label(options, part, total), dialect) catch error { fail :broken_label(error) }
  }
}

pub fn heading(options: Options, part: Int, total: Int) -> Text {
  claim result == heading_of(options, part, total)

  note = options.note.trim()
  note_line = if note.is_empty() { "" } else { "{note}\n" }
  "{note_line}{label(options, part, total)}\n\n"
}

fn label(options: Options, part: Int, total: Int) -> Text {
  claim result == label_of(options, part, total)

  options.label.replace(`{part}`, "{part}").replace(`{total}`, "{total}")
}
