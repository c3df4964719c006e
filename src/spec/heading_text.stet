// Defines a post's heading. It checks headings.stet, and shares no code with it.

import ../../postsplit { Options }
import ../length { counted }
import ./forum_display { lines_stand_alone, shown, trims_alike }
import ./forum_reading { is_valid }

pub spec fn has_valid_labels(options: Options, total: Int) -> Bool {
  every part in 1..=total { is_valid(label_of(options, part, total), options.tags) }
}

// The length of the longest among the first `count` headings.
pub spec fn longest_of(options: Options, count: Int, total: Int) -> Int {
  decreases max(count, 0)
  claim result >= 0

  if count <= 0 { return 0 }
  max(longest_of(options, count - 1, total), heading_length(options, count, total))
}

pub spec fn heading_length(options: Options, part: Int, total: Int) -> Int {
  counted(heading_of(options, part, total), options.unit)
}

// The note comes first, on a line of its own, and then the label and a blank line.
pub spec fn heading_of(options: Options, part: Int, total: Int) -> [u8] {
  note = options.note.bytes.trim()
  (if note.is_empty() { [] } else { note + ['\n'] }) + label_of(options, part, total) + ['\n', '\n']
}

pub spec fn label_of(options: Options, part: Int, total: Int) -> [u8] {
  options.label.bytes
    .replace(`{part}`, signed_decimal(part))
    .replace(`{total}`, signed_decimal(total))
}

// No tag reaches from the note or the label into what follows.
pub proof fn heading_stands_apart(options: Options, part: Int, total: Int, body: [u8]) {
  spec rules = options.tags
  spec numbered = label_of(options, part, total)
  spec post = heading_of(options, part, total) + body

  require is_valid(options.note, rules), is_valid(numbered, rules), is_valid(body, rules)

  claim is_valid(post, rules)
  claim shown(post, rules)
    == shown(options.note, rules) + shown(numbered, rules) + shown(body, rules)

  note = options.note.bytes.trim()
  trims_alike(options.note, rules)
  lines_stand_alone([], body, rules)
  lines_stand_alone(numbered, ['\n'] + body, rules)
  rest = numbered + ['\n'] + (['\n'] + body)
  lines_stand_alone(note, rest, rules)
}
