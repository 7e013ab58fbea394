// Follows one round's redline through the document, and finds the sentences that it changed.

part proofs/follower

import ./passages { Passages }
import ./pasted { PasteNote, find_notes }
import ./redline { Cell, have_rising_offsets }
import ./sentences { Sentence, Splitter, joined }
import ./tracking { Round, TrackedRun, byte_size, marked }

// A sentence that a round changed. `notes` tell it from other text that sounds the same.
pub data Revision { round: Round, cells: Sentence, notes: List<PasteNote> }

pub spec fn Revision.has(self, round: Round, cell: Cell) -> Bool {
  @round == round and @cells.has(cell)
}

pub spec fn any_has(revisions: [Revision], round: Round, cell: Cell) -> Bool {
  any revision in revisions { revision.has(round, cell) }
}

pub spec fn all_rise(revisions: [Revision]) -> Bool {
  every revision in revisions { have_rising_offsets(revision.cells) }
}

pub spec fn is_excerpt(part: [Cell], cells: [Cell]) -> Bool {
  any at in 0..=cells.size - part.size { cells[at..at + part.size] == part }
}

// Says whether the revisions are unbroken parts of `cells`, and have all of their edits.
pub spec fn are_revisions_of(revisions: [Revision], cells: [Cell], round: Round) -> Bool {
  (every revision in revisions {
    revision.round == round and is_excerpt(revision.cells, cells)
  }) and every cell in cells { not cell.is_edit() or any_has(revisions, round, cell) }
}

// The same, but for the last of the cells, which are `held`.
pub spec fn is_divided(cells: [Cell], round: Round, revisions: [Revision], held: [Cell]) -> Bool {
  is_ending(held, cells) and are_revisions_of(revisions, cells[..cells.size - held.size], round)
}

pub spec fn is_ending(part: [Cell], cells: [Cell]) -> Bool {
  part.size <= cells.size and cells[cells.size - part.size..] == part
}

pub type Follower {
  pub readonly round: Round,
  pub readonly splitter: Splitter,
  pub readonly passages: Passages,
}

// `splitter` has the sentence that the round's redline is in.
pub fn Follower.new(round: Round, take splitter: Splitter) -> Follower {
  Follower { round, splitter, passages: Passages.new() }
}

// Takes the next run, and returns any revisions that are now known to be complete.
pub fn Follower.push(edit self, run: TrackedRun) -> List<Revision> {
  claim @round == old @round
  claim is_divided(old @splitter.held + run.cells_in(@round), @round, result, @splitter.held)

  mark = run.tracking.mark_in(@round) else return []
  var revisions = List<Revision>(), offset = run.offset
  spec var ended: [Cell] = []
  for at, char in run.chars {
    invariant @round == old @round and offset == run.offset + byte_size(run.chars[..at])
    invariant ended + @splitter.held
      == old @splitter.held + marked(run.chars[..at], mark, run.offset)
    invariant are_revisions_of(revisions, ended, @round)

    cell = Cell { char, mark, offset }
    sentences = @splitter.push(cell)
    offset += char.utf8_size()
    if sentences.is_empty() { continue }

    spec cells = joined(sentences)
    changed = revisions_among(sentences, @round, edit @passages)
    revisions.append(changed)
    spec ended = ended + cells
  }

  revisions
}

pub fn Follower.flush(edit self) -> List<Revision> {
  claim @round == old @round and @splitter.held.is_empty()
  claim are_revisions_of(result, old @splitter.held, @round)

  revisions_among(@splitter.flush(), @round, edit @passages)
}

fn revisions_among(
  take sentences: List<Sentence>,
  round: Round,
  edit passages: Passages,
) -> List<Revision> {
  spec all = old sentences

  claim are_revisions_of(result, joined(all), round)

  var revisions = List<Revision>()
  for at in 0..sentences.size {
    cells = replace(edit sentences[at], [])
    notes = find_notes(edit passages, cells, sentences[at + 1..])
    proof one_more_sentence(revisions, joined(all[..at]), Revision { round, cells, notes })
    if cells.any(cell => cell.is_edit()) { revisions.push(Revision { round, cells, notes }) }
  }

  revisions
}
