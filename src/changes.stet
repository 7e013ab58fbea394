// Widens a sentence's edits to changes of whole words and numbers.

import ./numbers { Term, find_terms }
import ./redline { Cell, Span, Version, authors_of, position_in, reading, shared_cuts }
import ./words { is_alphanumeric, is_inside_word }

// Returns the changes in order, as spans of `cells`.
pub fn find_changes(cells: [Cell]) -> List<Span> {
  // No edit is left out, and none is in two changes.
  claim every at in 0..cells.size {
    if cells[at].is_edit() { covers(result, at) }
  }

  claim every at in 1..result.size { result[at - 1].end <= result[at].start }
  claim every change in result { change.start < change.end <= cells.size }

  // No change begins or ends inside a word or a number, in either version.
  claim every change in result {
    every term in find_terms(reading(cells, :before)) { not splits(cells, change, term, :before) }
  }

  claim every change in result {
    every term in find_terms(reading(cells, :after)) { not splits(cells, change, term, :after) }
  }

  // The same, for what a word is, and not for what was found.
  claim every change in result { keeps_words(cells, change, reading(cells, :before), :before) }
  claim every change in result { keeps_words(cells, change, reading(cells, :after), :after) }

  widen(cells, term_cuts(cells))
}

pub spec fn covers(spans: [Span], at: Int) -> Bool {
  any span in spans { span.start <= at < span.end }
}

pub spec fn splits(cells: [Cell], change: Span, term: Term, version: Version) -> Bool {
  term.start < position_in(cells, change.start, version) < term.end
    or term.start < position_in(cells, change.end, version) < term.end
}

// `chars` is that version's reading of the cells.
pub spec fn keeps_words(cells: [Cell], span: Span, chars: [Char], version: Version) -> Bool {
  not is_inside_word(chars, position_in(cells, span.start, version))
    and not is_inside_word(chars, position_in(cells, span.end, version))
}

// Says, for each position in `cells` and for their end, whether it's outside every word and number.
pub fn term_cuts(cells: [Cell]) -> List<Bool> {
  shared_cuts(cells, cuts_between_terms(cells, :before), cuts_between_terms(cells, :after))
}

// Says, for each position in one version's text, whether it's outside every word and number.
pub fn cuts_between_terms(cells: [Cell], version: Version) -> List<Bool> {
  claim every at, is_cut in result { not (is_cut and is_inside_word(reading(cells, version), at)) }

  chars = reading(cells, version)
  cuts_outside(find_terms(chars), chars.size)
}

// Says, for each position up to `size`, whether it's outside every term.
fn cuts_outside(terms: [Term], size: Size) -> List<Bool> {
  claim result.size == size + 1
  claim every term in terms { is_uncut(term, result) }

  var cuts = List.filled(size + 1, true)
  for term in terms {
    for at in term.start + 1..term.end { cuts[at] = false }
  }

  cuts
}

spec fn is_uncut(term: Term, cuts: [Bool]) -> Bool {
  every at in term.start + 1..term.end { cuts.get(at) == false }
}

fn widen(cells: [Cell], cuts: [Bool]) -> List<Span> {
  require cuts.size == cells.size + 1 and cuts[0] and cuts[cells.size]

  claim every at in 0..cells.size {
    if cells[at].is_edit() { covers(result, at) }
  }

  claim every at in 1..result.size { result[at - 1].end <= result[at].start }
  claim every change in result { is_whole(change, cuts) }

  var changes = List<Span>(), start = 0, last_edited = Span { start: 0, end: 0 }
  for end in 1..cells.size + 1 {
    invariant 0 <= start < end and (end <= cells.size or start == cells.size)
    invariant every at in 0..start {
      if cells[at].is_edit() { covers(changes, at) }
    }

    invariant every change in changes { is_whole(change, cuts) and change.end <= start }

    if not cuts[end] { continue }

    piece = Span { start, end }
    if cells[start..end].any(cell => cell.is_edit()) {
      if not changes.is_empty() and is_one_phrase(cells, last_edited, piece) {
        changes[changes.size - 1].end = end
      } else {
        changes.push(piece)
      }

      last_edited = piece
    }

    start = end
  }

  changes
}

spec fn is_whole(change: Span, cuts: [Bool]) -> Bool {
  change.start < change.end < cuts.size and cuts[change.start] and cuts[change.end]
}

// Two edited pieces are one change if one person made both, and either the edits touch or the
// pieces are words with just a space between them.
fn is_one_phrase(cells: [Cell], left: Span, right: Span) -> Bool {
  last = cells[left.end - 1]
  first = cells[right.start]
  are_neighbors = match cells[left.end..right.start] {
    [] => last.is_edit() and first.is_edit()
    [between] => between.char == ' ' and is_alphanumeric(last.char) and is_alphanumeric(first.char)
    else => false
  }

  are_neighbors and authors_of(cells[left.start..right.end]).size == 1
}
