// Describes the search for breaks.

part of breaks

// What has been found so far is between tags and in order, and ends by `until`.
spec fn are_before(breaks: [Break], gap: Gap?, markup: Markup, until: Int) -> Bool {
  pending = if gap is some(passed) { passed.best_cut } else { none }
  next = if pending is some(cut) { cut.at } else { until }
  are_in_order(breaks)
    and next <= until
    and (gap is none or margin_of(markup.text) < next)
    and (pending is none or (is_between(markup.tags, next) and markup.text.is_boundary(next)))
    and every found in breaks { found.at < next and found.is_in_gap_of(markup) }
}

// Any gap starts between two characters of the visible text, and no later than `until`.
spec fn starts_by(gap: Gap?, text: Str, until: Int) -> Bool {
  passed = gap else return true
  passed.visible_start <= until and text.is_boundary(passed.visible_start)
}

spec fn is_range_in(run: Run, start: Int, end: Int) -> Bool {
  start <= end
    and run.text.is_boundary(start)
    and run.text.is_boundary(end)
    and run.end() <= Size.max_items()
}

proof fn is_past_margin(text: [u8], start: Int, character: Str) {
  spec end = start + character.size

  require 0 <= start, end <= text.size, text[start..end] == character, not character.is_blank()

  claim margin_of(text) < end

  if margin_of(text) >= end { whitespace_is_blank(character) }
}

proof fn whitespace_is_blank(text: [u8]) {
  require every byte in text { byte.is_space() }
  decreases text.size
  claim every point in utf8_chars(text) { is_blank_char(point) }

  if not text.is_empty() { whitespace_is_blank(text[1..]) }
}

// So there's at most one break for each position.
pub proof fn spreads_out(breaks: [Break], index: Int) {
  require are_in_order(breaks), 0 <= index < breaks.size
  decreases index
  claim index <= breaks[index].at

  if index > 0 { spreads_out(breaks, index - 1) }
}
