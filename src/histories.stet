// Gathers the revisions of one part of the document into a history. Each round ends its sentences
// in its own time, so they don't arrive in the document's order.

import ./follower { Revision }
import ./redline { Cell }
import ./tracking { Round }

// Its newest round comes first, and each round's own sentences are in order.
pub type History = List<Revision>

// `start` and `end` are the offsets by which a revision overlaps others.
data Placed { revision: Revision, start: Int, end: Int }

// Spaces and breaks at the ends don't count. A sentence with nothing else is at its first.
fn Placed.new(take revision: Revision) -> Placed {
  first = revision.cells.find_where(cell => not cell.char.is_space()) else 0
  last = revision.cells.find_last_where(cell => not cell.char.is_space()) else 0
  Placed { start: revision.cells[first].offset, end: revision.cells[last].end(), revision }
}

fn starts_sooner(one: Placed, other: Placed) -> Bool { one.start < other.start }

pub type Histories {
  // Revisions that another may yet come ahead of.
  waiting: Heap<Placed> = Heap(),
  // The history that may yet go on, in the document's order, and how far it reaches.
  open: List<Revision> = [],
  open_end: Int = 0,
}

// Says whether a cell is in a history that has yet to end.
pub spec fn Histories.holds(self, round: Round, cell: Cell) -> Bool {
  (any placed in @waiting.items() { placed.revision.has(round, cell) })
    or any revision in @open { revision.has(round, cell) }
}

pub fn Histories.new() -> Histories { Histories {} }

// Returns the histories that are now complete. No revision that's still to come begins before the
// offset `settled`.
pub fn Histories.add(edit self, take revisions: List<Revision>, settled: Int) -> List<History> {
  for revision in take revisions { @waiting.push(Placed.new(revision), starts_sooner) }

  var complete = List<History>()
  while @waiting.peek() is some(first) and first.start < settled {
    next = @waiting.pop(starts_sooner) else panic("it has a first")
    if @open_end <= next.start { @close(edit complete) }
    @open_end = max(@open_end, next.end)
    @open.push(next.revision)
  }

  if @open_end <= settled { @close(edit complete) }
  complete
}

fn Histories.close(edit self, edit complete: List<History>) {
  if @open.is_empty() { return }

  @open.sort_by(revision => -revision.round)
  complete.push(replace(edit @open, []))
}
