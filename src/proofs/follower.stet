// Why a round's revisions are whole, and have all of its edits.

part of follower

proof fn one_more_sentence(earlier: [Revision], front: [Cell], next: Revision) {
  require are_revisions_of(earlier, front, next.round)

  claim are_revisions_of(earlier + [next], front + next.cells, next.round)
  claim next.cells.any(cell => cell.is_edit())
    or are_revisions_of(earlier, front + next.cells, next.round)
}
