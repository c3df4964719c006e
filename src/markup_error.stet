// Tells an author what's wrong with their markup, and where.

import ./dialect { TagRule }
import ./place { Place, place_of }
import ./spec/forum_reading { reader_at, token_at }
import ./spec/mark_removal { has_mark_at, spells_mark }
import ./spec/tag_spelling { name_in }

// What's wrong with a tag.
pub type Flaw =
  | unfinished  // Its `]` is missing or out of place, or its value has a stray quote or `[`.
  | never_closed
  | never_opened
  | crosses(Text)     // It closes while this other tag, which was opened inside it, is still open.
  | crossed_by(Text)  // It opens a kept passage, and this other tag closes inside that.
  | misplaced_mark    // It's a mark, in the note or the label.
  | mark_with_value
  | mark_in_tag  // It's a mark, and taking it out would make or change a tag.

// A mistake in the markup, with the name of the tag and where that is.
pub data MarkupError { flaw: Flaw, tag: Text, place: Place }

// The error points to a broken tag or a mark, or else to a tag that's still open at the end.
pub spec fn MarkupError.is_true_of(self, text: [u8], rules: [TagRule]) -> Bool {
  any at in 0..text.size { @points_to(text, rules, at) }
}

pub spec fn MarkupError.points_to(self, text: [u8], rules: [TagRule], at: Int) -> Bool {
  require 0 <= at <= text.size

  @place.is_of(text, at)
    and @tag == name_in(text[at..])
    and if @flaw is :mark_in_tag {
      spells_mark(text, rules, at)
    } else if @flaw is :never_closed and not has_mark_at(text, rules, at) {
      token_at(text, rules, at) is :opening(size)
        and reader_at(text, rules, text.size).open.last() == text[at..at + size]
    } else {
      token_at(text, rules, at) is :broken | :mark
    }
}

pub MarkupError is Shown {
  fn text(self) -> Text {
    match @flaw {
      :unfinished =>
        "{@place}: this {@tag} tag doesn't end properly, so check its brackets and quotes"
      :never_closed => "{@place}: [{@tag}] is never closed"
      :never_opened => "{@place}: [/{@tag}] has nothing to close"
      :crosses(inner) => "{@place}: [/{inner}] has to come before [/{@tag}]"
      :crossed_by(outer) => "{@place}: this [{@tag}] has to be closed before [/{outer}]"
      :misplaced_mark => "{@place}: [{@tag}] is a mark, which only a chapter can have"
      :mark_with_value => "{@place}: [{@tag}] is a mark, so it can't have a value"
      :mark_in_tag => "{@place}: taking out this {@tag} mark would make or change a tag"
    }
  }
}

pub fn error_at(text: Str, offset: Size, name: Str, take flaw: Flaw) -> MarkupError {
  proved require text.is_boundary(offset)

  MarkupError { flaw, tag: name, place: place_of(text, offset) }
}
