// Why a narrator's queue tells of every edit.

part of spoken

// Every character has at least one byte, so a line that covers a cell also covers its offset.
proof fn said_lines_tell_of_all(said: [Utterance], lines: [Line], revision: Revision) {
  require said.size == lines.size and have_rising_offsets(revision.cells)
  require every line in lines { line.span.start < line.span.end <= revision.cells.size }
  require every at, line in lines { is_about(said[at], line, revision) }
  require every at, cell in revision.cells { is_announced(lines, cell, at) }

  claim every cell in revision.cells { is_told(said, revision.round, cell) }
}

// The revisions that `waited`, and those that were `added`, are now `queued` or else `held`.
proof fn told_or_held(
  earlier: [Utterance],
  later: [Utterance],
  waited: [Revision],
  added: [Revision],
  queued: [Revision],
  held: [Revision],
) {
  require earlier.is_prefix_of(later) and tells_of_all(later, queued)
  require is_permutation(queued + held, waited + added)

  claim every round: Round {
    every cell: Cell {
      if is_told(earlier, round, cell)
          or any_has(waited, round, cell)
          or any_has(added, round, cell) {
        is_told(later, round, cell) or any_has(held, round, cell)
      }
    }
  }
}

proof fn histories_rise(revisions: [Revision], complete: [History], held: [Revision]) {
  require all_rise(revisions) and is_permutation(revisions_in(complete) + held, revisions)

  claim all_rise(held) and every history in complete { all_rise(history) }
}
