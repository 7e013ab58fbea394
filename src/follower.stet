// Follows one round's redline through the document, and finds the sentences that it changed.

import ./pasted { Passages }
import ./redline { Cell }
import ./sentences { Sentence, Splitter }
import ./tracking { Round, TrackedRun }

// A sentence that a round changed. `notes` tells it from another that sounds the same.
pub data Revision { round: Round, cells: Sentence, notes: Text }

pub spec fn Revision.has(self, round: Round, cell: Cell) -> Bool {
  @round == round and @cells.has(cell)
}

pub type Follower {
  pub readonly round: Round,
  pub readonly splitter: Splitter,
  pub readonly passages: Passages,
}

// `splitter` has the sentence that the round's redline is in.
pub fn Follower.new(round: Round, take splitter: Splitter) -> Follower {
  Follower { round, splitter, passages: Passages.new() }
}

// Takes the next run, and adds any revisions that are now known to be complete.
pub fn Follower.push(edit self, run: TrackedRun, edit revisions: List<Revision>) {
  mark = run.tracking.mark_in(@round) else return
  var offset = run.offset
  for char in run.chars {
    sentences = @splitter.push(Cell { char, mark, offset })
    add_changed(sentences, @round, edit @passages, edit revisions)
    offset += char.utf8_size()
  }
}

pub fn Follower.flush(edit self, edit revisions: List<Revision>) {
  add_changed(@splitter.flush(), @round, edit @passages, edit revisions)
}

fn add_changed(
  take sentences: List<Sentence>,
  round: Round,
  edit passages: Passages,
  edit revisions: List<Revision>,
) {
  for at in 0..sentences.size {
    cells = replace(edit sentences[at], [])
    notes = passages.add(cells, sentences[at + 1..])
    if cells.any(cell => cell.is_edit()) { revisions.push(Revision { round, cells, notes }) }
  }
}
