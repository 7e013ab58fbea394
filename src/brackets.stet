// Finds the square brackets that a change's numbers gain or lose, which a voice would skip.

import ./figures { have_same_signs }
import ./pairing { Pair }
import ./pronounce { sound_the_same }
import ./redline { Cell, Span, Version }
import ./wording { Wording }
import ./words { is_bracket }

// Returns the square brackets that a change's numbers have in `own` and lack in `other`. If both
// forms sound the same, their soundalike already names those.
pub fn lone_brackets(cells: [Cell], own: Wording, other: Wording, change: Span) -> List<Char> {
  silent = ['[', ']'].filter(bracket => own.has_in_number(change, bracket))
  if silent.is_empty() or sound_the_same(own.chars_in(change), other.chars_in(change)) { return [] }

  span = if other.lacks(cells, change) { with_counterpart(cells, change) } else { change }
  if other.lacks(cells, span) { return [] }

  silent.flat_map(bracket => {
    extra = own.chars_in(span).count(char => char == bracket)
      - other.chars_in(span).count(char => char == bracket)
    List.filled(max(extra, 0), bracket)
  })
}

// Returns the pairs in a change that still need a note, after the one on its `lone_brackets`.
pub fn without_lone_brackets(
  cells: [Cell],
  before: Wording,
  after: Wording,
  change: Span,
  pairs: [Pair],
) -> List<Pair> {
  if pairs.is_empty() { return [] }

  span = if before.lacks(cells, change) { with_counterpart(cells, change) } else { change }
  net_gain = brackets_gained(before.chars_in(span), after.chars_in(span))
  pairs.filter(pair => not has_only_lone_brackets(before, after, pair, net_gain))
}

// Says whether the note from `lone_brackets` has all that's silent about a number. It doesn't if
// other brackets in the change cancel out this number's.
fn has_only_lone_brackets(before: Wording, after: Wording, pair: Pair, net_gain: Int) -> Bool {
  was = before.phrase_at(pair.was)
  now = after.phrase_at(pair.now)
  are_numbers = before.terms[pair.was.start].is_number and after.terms[pair.now.start].is_number
  if not are_numbers or brackets_gained(was, now).sign() * net_gain <= 0 { return false }

  old_bare = was.filter(char => not is_bracket(char))
  new_bare = now.filter(char => not is_bracket(char))
  old_bare == new_bare or (have_same_signs(was, now) and not sound_the_same(was, now))
}

pub fn brackets_gained(was: [Char], now: [Char]) -> Int {
  now.count(is_bracket) - was.count(is_bracket)
}

// Widens a deletion to the insertions that touch it, or the reverse. They're separate changes when
// two people made them.
fn with_counterpart(cells: [Cell], change: Span) -> Span {
  version: Version = if cells[change.start].is_in(:after) { :after } else { :before }
  var start = change.start, end = change.end
  while cells.get(start - 1) is some(cell) and not cell.is_in(version) { start -= 1 }
  while cells.get(end) is some(cell) and not cell.is_in(version) { end += 1 }
  Span { start, end }
}
