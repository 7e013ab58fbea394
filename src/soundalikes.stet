// Finds the parts of a change that a voice would hide, such as "buyer" becoming "Buyer".

import ./pairing { Pair, paired_numbers, respelled_phrases }
import ./pronounce { proofread, sound_key }
import ./redline { Cell, Span, Version }
import ./wording { Wording }
import ./words { is_alphanumeric }

// Both forms are as a proofreader would say them.
pub data Soundalike { was: Text, now: Text }

pub fn find_soundalikes(before: Wording, after: Wording, change: Span) -> List<Soundalike> {
  all = Pair { was: before.term_range(change), now: after.term_range(change) }
  if all.was.size() == 0 or all.now.size() == 0 { return [] }

  core = without_shared_ends(before, after, all)
  main = as_one_soundalike(before, after, change, core)
  var found = List<Soundalike>()
  if main is some(alike) { found.push(alike) }

  // Most changes are of one term. One that's only of spaces is dictated with their names.
  if all.was.size() == 1 and all.now.size() == 1 { return found }
  if core.was.size() == 0 and before.dictate(change) == after.dictate(change) { return found }

  for pair in silent_pairs(before, after, change).sorted_by(pair => pair.now.start) {
    if main is not none and core.now.start <= pair.now.start and pair.now.end <= core.now.end {
      continue
    }

    found.push(Soundalike.new(before.phrase_at(pair.was), after.phrase_at(pair.now)))
  }

  Set.of(found).keys()
}

fn Soundalike.new(was: [Char], now: [Char]) -> Soundalike {
  Soundalike { was: proofread(was), now: proofread(now) }
}

// Terms that both forms begin or end with needn't be heard again.
fn without_shared_ends(before: Wording, after: Wording, all: Pair) -> Pair {
  var was = all.was, now = all.now
  while was.size() > 0
      and now.size() > 0
      and before.phrase([before.terms[was.start]]) == after.phrase([after.terms[now.start]]) {
    was.start += 1
    now.start += 1
  }

  while was.size() > 0
      and now.size() > 0
      and before.phrase([before.terms[was.end - 1]]) == after.phrase([after.terms[now.end - 1]]) {
    was.end -= 1
    now.end -= 1
  }

  Pair { was, now }
}

// Returns one note for all of the terms that changed, if one will do.
fn as_one_soundalike(before: Wording, after: Wording, change: Span, core: Pair) -> Soundalike? {
  was = before.terms[core.was.start..core.was.end]
  now = after.terms[core.now.start..core.now.end]
  if was.is_empty() or now.is_empty() { return none }

  old_phrase = before.phrase_with_marks(was, change)
  new_phrase = after.phrase_with_marks(now, change)
  may_change_sign = was.size == 1
    and now.size == 1
    and now[0].is_number
    and silent_sign(old_phrase) != silent_sign(new_phrase)
  if not may_change_sign and sound_key(old_phrase) != sound_key(new_phrase) { return none }
  Soundalike.new(old_phrase, new_phrase)
}

fn silent_pairs(before: Wording, after: Wording, span: Span) -> List<Pair> {
  new_signs = paired_numbers(before, after, span).filter(
    pair => silent_sign(before.phrase_at(pair.was)) != silent_sign(after.phrase_at(pair.now))
  )
  respelled_phrases(before, after, span) + new_signs
}

// A voice may skip a leading dash or point, or the parentheses that turn a gain into a loss.
fn silent_sign(number: [Char]) -> Char? {
  first = try number.find_where(is_alphanumeric)
  number[..first].first_where(char => char is '(' | '.' | '-' | '–' | '‑')
}

// Returns the square brackets that a change's numbers have in `own` and lack in `other`. If both
// forms sound the same, their soundalike already names those.
pub fn lone_brackets(cells: [Cell], own: Wording, other: Wording, change: Span) -> List<Char> {
  silent = ['[', ']'].filter(bracket => own.has_in_number(change, bracket))
  if silent.is_empty() or sound_key(own.chars_in(change)) == sound_key(other.chars_in(change)) {
    return []
  }

  span = if other.chars_in(change).is_empty() { with_counterpart(cells, change) } else { change }
  if other.chars_in(span).is_empty() { return [] }

  silent.flat_map(bracket => {
    extra = own.chars_in(span).count(char => char == bracket)
      - other.chars_in(span).count(char => char == bracket)
    List.filled(max(extra, 0), bracket)
  })
}

// Widens a deletion to the insertions that touch it, or the reverse. They're separate changes when
// two people made them.
fn with_counterpart(cells: [Cell], change: Span) -> Span {
  version: Version = if cells[change.start].is_in(:after) { :after } else { :before }
  var start = change.start, end = change.end
  while cells.get(start - 1) is some(cell) and not cell.is_in(version) { start -= 1 }
  while cells.get(end) is some(cell) and not cell.is_in(version) { end += 1 }
  Span { start, end }
}
