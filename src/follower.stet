// Follows one round's redline through the document, and finds the sentences that it changed.

import ./pasted { Passages }
import ./redline { Cell }
import ./sentences { Sentence, Splitter }
import ./tracking { Round, Tracked }

// A sentence that a round changed. `notes` tells it from another that sounds the same.
pub data Revision { round: Round, cells: Sentence, notes: Text }

pub spec fn Revision.has(self, round: Round, cell: Cell) -> Bool {
  @round == round and @cells.has(cell)
}

pub type Follower {
  pub readonly round: Round,
  pub readonly splitter: Splitter,
  pub readonly passages: Passages,
}

pub fn Follower.new(round: Round) -> Follower {
  Follower { round, splitter: Splitter.new(), passages: Passages.new() }
}

// Takes the next character, and adds any revisions that are now known to be complete.
pub fn Follower.push(edit self, tracked: Tracked, edit revisions: List<Revision>) {
  cell = tracked.cell_in(@round) else return
  add_changed(@splitter.push(cell), @round, edit @passages, edit revisions)
}

pub fn Follower.flush(edit self, edit revisions: List<Revision>) {
  add_changed(@splitter.flush(), @round, edit @passages, edit revisions)
}

fn add_changed(
  sentences: [Sentence],
  round: Round,
  edit passages: Passages,
  edit revisions: List<Revision>,
) {
  for at, cells in sentences {
    notes = passages.add(cells, sentences[at + 1..])
    if cells.any(cell => cell.is_edit()) { revisions.push(Revision { round, cells, notes }) }
  }
}
