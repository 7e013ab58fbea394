// A negotiated document has the text of all of its drafts. Each round sees a redline of its own in
// it, from the draft that the round received to the one that it left.

import ./redline { Author, Cell, Mark, have_rising_offsets }

// Edits that were pushed with no round make up round 0.
pub type Round = Int where 0 <= it <= 99

pub data Edit { round: Round, author: Author }

// Text with no insertion was in the first draft, and text with no deletion is in the last.
pub data Tracking { insertion: Edit? = none, deletion: Edit? = none }
  where is_in_order(insertion, deletion)

fn is_in_order(insertion: Edit?, deletion: Edit?) -> Bool {
  (insertion else return true).round < (deletion else return true).round
}

pub fn Tracking.is_kept(self) -> Bool { @insertion is none and @deletion is none }

// Returns none for text that's in neither of that round's drafts.
pub fn Tracking.mark_in(self, round: Round) -> Mark? {
  // A round's redline goes from the draft that the round before it left to its own.
  claim (result is some(:kept | :deleted(_))) == @is_in_draft(round - 1)
  claim (result is some(:kept | :inserted(_))) == @is_in_draft(round)

  // Every edit shows in its own round and as its own author's, even if it was later undone.
  claim if @insertion is some(made) and made.round == round { result == Mark.inserted(made.author) }
  claim if @deletion is some(made) and made.round == round { result == Mark.deleted(made.author) }

  if @insertion is some(insertion) {
    if round < insertion.round { return none }
    if round == insertion.round { return :inserted(insertion.author) }
  }

  if @deletion is some(deletion) {
    if round > deletion.round { return none }
    if round == deletion.round { return :deleted(deletion.author) }
  }

  :kept
}

// Says whether the text is in the draft that a round left.
spec fn Tracking.is_in_draft(self, round: Int) -> Bool {
  not (@insertion is some(insertion) and insertion.round > round)
    and not (@deletion is some(deletion) and deletion.round <= round)
}

// `offset` counts bytes from the start of all that was pushed.
pub data TrackedRun { tracking: Tracking, chars: List<Char>, offset: Int }

pub spec fn redline_of(runs: [TrackedRun], round: Round) -> [Cell] {
  runs.flat_map(run => run.cells_in(round))
}

pub spec fn TrackedRun.cells_in(self, round: Round) -> [Cell] {
  mark = @tracking.mark_in(round) else return []
  marked(@chars, mark, @offset)
}

pub spec fn marked(chars: [Char], mark: Mark, start: Int) -> [Cell] {
  claim result.size == chars.size
  claim every cell in result { cell.mark == mark }
  claim have_rising_offsets(result)
  claim every cell in result {
    fitted(start) <= cell.offset <= fitted(start + byte_size(chars))
  }

  char = chars.last() else return []
  earlier = chars[..chars.size - 1]
  marked(earlier, mark, start) + [Cell { char, mark, offset: fitted(start + byte_size(earlier)) }]
}

// A real offset always fits in an Int, but a proof's text has no limit.
spec fn fitted(offset: Int) -> Int { offset.clamp(Int.min_value(), Int.max_value()) }

pub spec fn byte_size(chars: [Char]) -> Int { chars.sum(char => char.utf8_size()) }
