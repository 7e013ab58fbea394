// Finds where the tracking puts new text in the place of old. A change alone can't say: it may join
// several replacements, or be only one person's half of one.

import ./redline { Cell, Span }
import ./wording { Wording }

// Cuts a change wherever that leaves its terms whole, and returns the pieces that have an edit.
pub fn edited_pieces(cells: [Cell], before: Wording, after: Wording, change: Span) -> List<Span> {
  var pieces = List<Span>(), start = change.start
  for end in change.start + 1..=change.end {
    if before.is_inside_term(end) or after.is_inside_term(end) { continue }
    if cells[start..end].any(cell => cell.is_edit()) { pieces.push(Span { start, end }) }
    start = end
  }

  pieces
}

// Returns each stretch of edits that touch, and within it each term that was edited in place, and
// the retyped text between such terms.
pub fn find_replacements(cells: [Cell], pieces: [Span]) -> List<Span> {
  stretches = join_touching(pieces, _ => true)
  join_retyped(cells, pieces).filter(part => not has_span(stretches, part)) + stretches
}

pub fn has_span(sorted: [Span], span: Span) -> Bool {
  sorted.get(sorted.partition_point(other => other.start < span.start)) == span
}

fn join_retyped(cells: [Cell], pieces: [Span]) -> List<Span> {
  join_touching(pieces, piece => cells[piece.start..piece.end].all(cell => cell.is_edit()))
}

fn join_touching(pieces: [Span], may_join: fn(Span) -> Bool) -> List<Span> {
  var joined = List<Span>()
  for at, piece in pieces {
    if pieces.get(at - 1) is some(last)
        and last.end == piece.start
        and may_join(last)
        and may_join(piece) {
      joined[joined.size - 1].end = piece.end
    } else {
      joined.push(piece)
    }
  }

  joined
}
