// Names the signs of a number that has only an old or only a new form, such as a new "(500)".

import unicode
import ./matches { Matches }
import ./numbers { find_terms }
import ./pronounce { proofread }
import ./redline { Span, text_of }
import ./soundalikes { has_silent_signs, is_bracket }
import ./wording { Wording }

// Returns the notes for one version of a change.
pub fn change_sign_notes(wording: Wording, change: Span, matches: Matches) -> Text {
  matches.lone_numbers(wording, change).map(number => sign_note(wording.phrase_at(number))).join("")
}

// Returns the notes for a sentence that came or went whole.
pub fn sentence_sign_notes(chars: [Char]) -> Text {
  var notes = ""
  for term in find_terms(chars) {
    if term.is_number { notes.add(sign_note(chars[term.start..term.end])) }
  }

  notes
}

// It's empty if the number needs none.
fn sign_note(number: [Char]) -> Text {
  if not has_silent_signs(number) or is_label(number) { return "" }
  " Note that “{text_of(number)}” is written “{proofread(number)}”."
}

// Knows "(1)" and "(a)(2)". A loss of "(50)" looks just the same.
fn is_label(number: [Char]) -> Bool {
  bare = number.filter(char => not is_bracket(char))
  if bare.last() != ')' { return false }

  bare[..bare.size - 1].split_where(char => char == ')').all(group => {
    [gap, inside] = group.split_where(char => char == '(') else return false
    gap.all(char => char.is_space())
      and (inside.all(unicode.is_letter) or (inside.size <= 2 and inside.all(is_digit)))
  })
}

fn is_digit(char: Char) -> Bool { unicode.category(char) == :decimal_number }
