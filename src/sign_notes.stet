// Names the signs of a number that has only an old or only a new form, such as a new "(500)".

import ./figures { has_silent_signs, words_ahead }
import ./matches { Matches }
import ./numbers { find_terms }
import ./pronounce { proofread }
import ./redline { Span, text_of }
import ./wording { Wording }

// Returns the number words that a version's lone figures follow with no parentheses.
pub fn words_before_bare_figures(wording: Wording, changes: [Span], matches: Matches) -> Set<Text> {
  Set.of(
    changes
      .flat_map(change => matches.lone_numbers(wording, change))
      .flat_map(number => words_ahead(wording.phrase_at(number), is_enclosed: false))
  )
}

// Returns the notes for one version of a change. `bare_words` is from the other version, and
// parentheses after those words were gained or lost, so they aren't taken to repeat them.
pub fn change_sign_notes(
  wording: Wording,
  change: Span,
  matches: Matches,
  bare_words: Set<Text>,
) -> Text {
  var notes = ""
  for term in matches.lone_numbers(wording, change) {
    number = wording.phrase_at(term)
    if has_silent_signs(number)
        or words_ahead(number, is_enclosed: true).any(words => bare_words.has(words)) {
      notes.add(sign_note(number))
    }
  }

  notes
}

// Returns the notes for a sentence that came or went whole.
pub fn sentence_sign_notes(chars: [Char]) -> Text {
  var notes = ""
  for term in find_terms(chars) {
    number = chars[term.start..term.end]
    if term.is_number and has_silent_signs(number) { notes.add(sign_note(number)) }
  }

  notes
}

fn sign_note(number: [Char]) -> Text {
  " Note that “{text_of(number)}” is written “{proofread(number)}”."
}
