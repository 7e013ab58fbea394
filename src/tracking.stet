// A negotiated document has the text of all of its drafts. Each round sees a redline of its own in
// it, from the draft that the round received to the one that it left.

import ./redline { Author, Cell }

// Edits that were pushed with no round make up round 0.
pub type Round = Int where 0 <= it <= 99

pub data Edit { round: Round, author: Author }

// Text with no insertion was in the first draft, and text with no deletion is in the last.
pub data Tracking { insertion: Edit? = none, deletion: Edit? = none }
  where is_in_order(insertion, deletion)

fn is_in_order(insertion: Edit?, deletion: Edit?) -> Bool {
  (insertion else return true).round < (deletion else return true).round
}

pub fn Tracking.is_kept(self) -> Bool { @insertion is none and @deletion is none }

// One character of the document, which shares its tracking with the rest of its run. `offset`
// counts bytes from the start of all that was pushed.
pub data Tracked { char: Char, tracking: Frozen<Tracking>, offset: Int }

// Returns none if it's in neither of that round's drafts.
pub fn Tracked.cell_in(self, round: Round) -> Cell? {
  var cell = Cell { char: @char, mark: :kept, offset: @offset }
  if @tracking.insertion is some(insertion) {
    if round < insertion.round { return none }
    if round == insertion.round { cell.mark = :inserted(insertion.author) }
  }

  if @tracking.deletion is some(deletion) {
    if round > deletion.round { return none }
    if round == deletion.round { cell.mark = :deleted(deletion.author) }
  }

  cell
}
