// Names the signs of a number that has only an old or only a new form, such as a new "(500)".

import ./figures { has_silent_signs }
import ./matches { Matches }
import ./numbers { find_terms }
import ./pronounce { proofread }
import ./redline { Span, text_of }
import ./wording { Wording }

// Returns the notes for one version of a change.
pub fn change_sign_notes(wording: Wording, change: Span, matches: Matches) -> Text {
  matches.lone_numbers(wording, change).map(number => sign_note(wording.phrase_at(number))).join("")
}

// Returns the notes for a sentence that came or went whole.
pub fn sentence_sign_notes(chars: [Char]) -> Text {
  var notes = ""
  for term in find_terms(chars) {
    if term.is_number { notes.add(sign_note(chars[term.start..term.end])) }
  }

  notes
}

// It's empty if the number needs none.
fn sign_note(number: [Char]) -> Text {
  if not has_silent_signs(number) { return "" }
  " Note that “{text_of(number)}” is written “{proofread(number)}”."
}
