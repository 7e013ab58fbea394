// Names the signs of a number that has only an old or only a new form, such as a new "(500)".

import unicode
import ./numbers { find_terms }
import ./pairing { paired_numbers, unpaired_numbers }
import ./pronounce { proofread }
import ./redline { Cell, Span, text_of }
import ./soundalikes { find_replaced_parts, has_silent_signs, is_bracket, terms_noted_as_one }
import ./wording { Wording }

// Each number is a range of its own version's terms.
pub data LoneNumbers { was: Set<Span> = Set(), now: Set<Span> = Set() }

// Returns the numbers that have only one form, and that no other note spells out.
pub fn find_lone_numbers(
  cells: [Cell],
  before: Wording,
  after: Wording,
  changes: [Span],
) -> LoneNumbers {
  var lone = LoneNumbers {}

  // Most changes have no sign, and need no second look.
  if not changes.any(
    change => has_signed_number(before, change) or has_signed_number(after, change)
  ) {
    return lone
  }

  for part in find_replaced_parts(cells, before, after, changes) {
    lone.was.extend(unpaired_numbers(before, after, part))
    lone.now.extend(unpaired_numbers(after, before, part))
  }

  for change in changes {
    // One change may join a number's deletion to its insertion, with a kept space between them.
    for pair in paired_numbers(before, after, change) {
      if lone.was.has(pair.was) and lone.now.has(pair.now) {
        lone.was.swap_remove(pair.was)
        lone.now.swap_remove(pair.now)
      }
    }

    noted = terms_noted_as_one(before, after, change) else continue
    for at in noted.was.start..noted.was.end {
      lone.was.swap_remove(Span { start: at, end: at + 1 })
    }

    for at in noted.now.start..noted.now.end {
      lone.now.swap_remove(Span { start: at, end: at + 1 })
    }
  }

  lone
}

fn has_signed_number(wording: Wording, change: Span) -> Bool {
  wording.terms_in(change).any(term => term.is_number and has_silent_signs(wording.phrase([term])))
}

// Returns the notes for one version of a change. `lone` has that version's lone numbers.
pub fn change_sign_notes(wording: Wording, change: Span, lone: Set<Span>) -> Text {
  var notes = ""
  if lone.is_empty() { return notes }

  for number in wording.numbers_in(change) {
    if lone.has(number) { notes.add(sign_note(wording.phrase_at(number))) }
  }

  notes
}

// Returns the notes for a sentence that came or went whole.
pub fn sentence_sign_notes(chars: [Char]) -> Text {
  var notes = ""
  for term in find_terms(chars) {
    if term.is_number { notes.add(sign_note(chars[term.start..term.end])) }
  }

  notes
}

// It's empty if the number needs none.
fn sign_note(number: [Char]) -> Text {
  if not has_silent_signs(number) or is_label(number) { return "" }
  " Note that “{text_of(number)}” is written “{proofread(number)}”."
}

// Knows "(1)" and "(a)(2)". A loss of "(50)" looks just the same.
fn is_label(number: [Char]) -> Bool {
  bare = number.filter(char => not is_bracket(char))
  if bare.last() != ')' { return false }

  bare[..bare.size - 1].split_where(char => char == ')').all(group => {
    [gap, inside] = group.split_where(char => char == '(') else return false
    gap.all(char => char.is_space())
      and (inside.all(unicode.is_letter) or (inside.size <= 2 and inside.all(is_digit)))
  })
}

fn is_digit(char: Char) -> Bool { unicode.category(char) == :decimal_number }
