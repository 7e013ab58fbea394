// Finds the parts of a change that a voice would hide, such as "buyer" becoming "Buyer".

import ./numbers { Term }
import ./pronounce { proofread, sound_key }
import ./redline { Cell, Span, Version }
import ./wording { Wording }
import ./words { is_alphanumeric }

// Both forms are as a proofreader would say them.
pub data Soundalike { was: Text, now: Text }

pub fn find_soundalikes(before: Wording, after: Wording, change: Span) -> List<Soundalike> {
  // Terms that both forms begin or end with needn't be heard again.
  var was = before.terms_in(change), now = after.terms_in(change)
  while not was.is_empty()
      and before.phrase(was.first_items(1)) == after.phrase(now.first_items(1)) {
    was = was[1..]
    now = now[1..]
  }

  while not was.is_empty() and before.phrase(was.last_items(1)) == after.phrase(now.last_items(1)) {
    was = was[..was.size - 1]
    now = now[..now.size - 1]
  }

  if was.is_empty() or now.is_empty() { return [] }

  old_phrase = before.phrase_with_marks(was, change)
  new_phrase = after.phrase_with_marks(now, change)
  may_change_sign = was.size == 1
    and now.size == 1
    and now[0].is_number
    and silent_sign(old_phrase) != silent_sign(new_phrase)
  if may_change_sign or sound_key(old_phrase) == sound_key(new_phrase) {
    return [Soundalike { was: proofread(old_phrase), now: proofread(new_phrase) }]
  }

  match_by_sound(short_phrases(before, was), short_phrases(after, now))
}

// A voice may skip a leading dash or point, or the parentheses that turn a gain into a loss.
fn silent_sign(number: [Char]) -> Char? {
  first = try number.find_where(is_alphanumeric)
  number[..first].first_where(char => char is '(' | '.' | '-' | '–' | '‑')
}

data Phrase { sound: Text, exact: Text, is_pair: Bool }

// Returns each term, and each pair of terms, since "any one" may become "anyone".
fn short_phrases(wording: Wording, terms: [Term]) -> List<Phrase> {
  var phrases = List<Phrase>()
  for start in 0..terms.size {
    for end in start + 1..=min(start + 2, terms.size) {
      chars = wording.phrase(terms[start..end])
      phrases.push(Phrase {
        sound: sound_key(chars),
        exact: proofread(chars),
        is_pair: end - start == 2,
      })
    }
  }

  phrases
}

// Matches each old phrase that's gone with a new one that sounds like it.
fn match_by_sound(was: [Phrase], now: [Phrase]) -> List<Soundalike> {
  by_sound = Map.of(now, phrase => (phrase.sound, phrase))
  var settled = Set.of(now.map(phrase => phrase.exact)), found = List<Soundalike>()
  for phrase in was {
    alike = by_sound.get(phrase.sound) else continue

    // What differs between two pairs is found in their terms, or named between them.
    if settled.has(phrase.exact) or (phrase.is_pair and alike.is_pair) { continue }
    settled.add(phrase.exact)
    found.push(Soundalike { was: phrase.exact, now: alike.exact })
  }

  found
}

// Returns the square brackets that a change's numbers have in `own` and lack in `other`. If both
// forms sound the same, their soundalike already names those.
pub fn lone_brackets(cells: [Cell], own: Wording, other: Wording, change: Span) -> List<Char> {
  silent = ['[', ']'].filter(bracket => own.has_in_number(change, bracket))
  if silent.is_empty() or sound_key(own.chars_in(change)) == sound_key(other.chars_in(change)) {
    return []
  }

  span = if other.chars_in(change).is_empty() { with_counterpart(cells, change) } else { change }
  if other.chars_in(span).is_empty() { return [] }

  silent.flat_map(bracket => {
    extra = own.chars_in(span).count(char => char == bracket)
      - other.chars_in(span).count(char => char == bracket)
    List.filled(max(extra, 0), bracket)
  })
}

// Widens a deletion to the insertions that touch it, or the reverse. They're separate changes when
// two people made them.
fn with_counterpart(cells: [Cell], change: Span) -> Span {
  version: Version = if cells[change.start].is_in(:after) { :after } else { :before }
  var start = change.start, end = change.end
  while cells.get(start - 1) is some(cell) and not cell.is_in(version) { start -= 1 }
  while cells.get(end) is some(cell) and not cell.is_in(version) { end += 1 }
  Span { start, end }
}
