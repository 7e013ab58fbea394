// Why a round's revisions are whole, and have all of its edits.

part of follower

pub proof fn excerpt_of_longer(part: [Cell], ahead: [Cell], cells: [Cell], behind: [Cell]) {
  require is_excerpt(part, cells)

  claim is_excerpt(part, ahead + cells + behind)

  prove every at in 0..=cells.size - part.size {
    (ahead + cells + behind)[ahead.size + at..ahead.size + at + part.size]
      == cells[at..at + part.size]
  }
}

proof fn revisions_in_two_parts(
  earlier: [Revision],
  front: [Cell],
  later: [Revision],
  back: [Cell],
  round: Round,
) {
  require are_revisions_of(earlier, front, round) and are_revisions_of(later, back, round)

  claim are_revisions_of(earlier + later, front + back, round)

  prove every revision in earlier { is_excerpt(revision.cells, front + back) } by {
    excerpt_of_longer(revision.cells, [], front, back)
  }

  prove every revision in later { is_excerpt(revision.cells, front + back) } by {
    excerpt_of_longer(revision.cells, front, back, [])
  }
}

proof fn one_more_sentence(earlier: [Revision], front: [Cell], next: Revision) {
  require are_revisions_of(earlier, front, next.round)

  claim are_revisions_of(earlier + [next], front + next.cells, next.round)
  claim next.cells.any(cell => cell.is_edit())
    or are_revisions_of(earlier, front + next.cells, next.round)

  prove next.cells[0..0 + next.cells.size] == next.cells

  revisions_in_two_parts(earlier, front, [next], next.cells, next.round)
  if not next.cells.any(cell => cell.is_edit()) {
    revisions_in_two_parts(earlier, front, [], next.cells, next.round)
  }
}
