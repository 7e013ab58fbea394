// Gathers the revisions of one part of the document into a history. Each round ends its sentences
// in its own time, so they don't arrive in the document's order.

import ./follower { Revision, any_has }
import ./redline { Cell }
import ./tracking { Round }

// Its newest round comes first, and each round's own sentences are in order.
pub type History = List<Revision>

// `start` and `end` are the offsets by which a revision overlaps others.
data Placed { revision: Revision, start: Int, end: Int } where start < end

// Spaces and breaks at the ends don't count. A sentence with nothing else is at its first.
fn Placed.new(take revision: Revision) -> Placed {
  first = revision.cells.find_where(cell => not cell.char.is_space()) else 0
  last = revision.cells.find_last_where(cell => not cell.char.is_space()) else 0
  Placed { start: revision.cells[first].offset, end: revision.cells[last].end(), revision }
}

fn starts_sooner(one: Placed, other: Placed) -> Bool { one.start < other.start }

pub type Histories {
  // Revisions that another may yet come ahead of.
  waiting: Heap<Placed> = Heap(),
  // The history that may yet go on, in the document's order, and how far it reaches.
  open: List<Revision> = [],
  open_end: Int = 0,
}
  claim is_heap(@waiting.items(), starts_sooner)

// Says whether a cell is in a history that has yet to end.
pub spec fn Histories.holds(self, round: Round, cell: Cell) -> Bool {
  any_has(@held(), round, cell)
}

pub spec fn Histories.held(self) -> [Revision] { @open + @unplaced() }

spec fn Histories.unplaced(self) -> [Revision] { @waiting.items().map(placed => placed.revision) }

// Says whether all that's held reaches beyond an offset.
pub spec fn Histories.is_waiting_beyond(self, offset: Int) -> Bool {
  (@open.is_empty() or @open_end > offset)
    and every placed in @waiting.items() { placed.start >= offset }
}

pub spec fn revisions_in(histories: [History]) -> [Revision] {
  histories.flat_map(history => history)
}

pub fn Histories.new() -> Histories { Histories {} }

// Returns the histories that are now complete. No revision that's still to come begins before the
// offset `settled`.
pub fn Histories.add(edit self, take revisions: List<Revision>, settled: Int) -> List<History> {
  // No revision is lost, repeated or altered.
  claim is_permutation(revisions_in(result) + @held(), (old self).held() + old revisions)
  claim @is_waiting_beyond(settled)
  claim every history in result { is_newest_first(history) }

  for at, revision in take revisions {
    invariant is_heap(@waiting.items(), starts_sooner)
    invariant is_permutation(@held(), (old self).held() + (old revisions)[..at])

    spec items = @waiting.items() + [Placed.new(revision)]
    @waiting.push(Placed.new(revision), starts_sooner)
    proof permutation_map(@waiting.items(), items, placed => placed.revision)
  }

  var complete = List<History>()
  while @waiting.peek() is some(first) and first.start < settled {
    invariant is_heap(@waiting.items(), starts_sooner)
    invariant is_permutation(revisions_in(complete) + @held(), (old self).held() + old revisions)
    invariant every history in complete { is_newest_first(history) }

    @place_first(edit complete)
  }

  proof heap_root_is_minimum(@waiting.items(), starts_sooner)
  if @open_end <= settled { @close(edit complete) }
  complete
}

spec fn is_newest_first(history: [Revision]) -> Bool {
  every at in 1..history.size { history[at - 1].round >= history[at].round }
}

// Moves the first revision that's waiting to the open history, or starts a new one with it.
fn Histories.place_first(edit self, edit complete: List<History>) {
  claim is_permutation(
    revisions_in(complete) + @held(),
    revisions_in(old complete) + (old self).held(),
  )
  claim every history in complete { is_newest_first(history) or (old complete).has(history) }

  next = @waiting.pop(starts_sooner) else panic("one is waiting")
  if @open_end <= next.start { @close(edit complete) }
  @open_end = max(@open_end, next.end)
  @open.push(next.revision)
}

fn Histories.close(edit self, edit complete: List<History>) {
  claim @open.is_empty() and identical(@waiting, old @waiting)
  claim is_permutation(revisions_in(complete), revisions_in(old complete) + old @open)
  claim every history in complete { is_newest_first(history) or (old complete).has(history) }

  if @open.is_empty() { return }

  @open.sort_by(revision => -revision.round)
  complete.push(replace(edit @open, []))
}
