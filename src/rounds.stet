// Cuts every round's redline into sentences as the document arrives. A round is only followed near
// its edits, so text costs nothing for the rounds that leave it alone.

import ./follower { Follower, Revision }
import ./redline { Cell }
import ./sentences { Splitter }
import ./tracking { Round, TrackedRun, Tracking, byte_size }

pub type Rounds {
  // Round 0 is always followed.
  followers: List<Follower>,
  // A new follower starts from `common`, which is what every round held when they last agreed, and
  // catches up on the runs since.
  common: Splitter,
  recent: List<TrackedRun> = [],
  // How many bytes have been pushed.
  pub readonly size: Int = 0,
  // Every run that has been pushed, unless it was empty.
  pub readonly document: ProofOnly<List<TrackedRun>> = proof_only([]),
}
  claim @size == @document.sum(run => byte_size(run.chars))

// Says whether a cell is in a sentence that its round has yet to end.
pub spec fn Rounds.holds(self, round: Round, cell: Cell) -> Bool {
  any follower in @followers { follower.round == round and follower.splitter.held.has(cell) }
}

// Says whether just this run has been pushed since `earlier`.
pub spec fn Rounds.has_added(self, earlier: Rounds, tracking: Tracking, chars: [Char]) -> Bool {
  if chars.is_empty() { return @document == earlier.document }

  @document.last() is some(run)
    and @document == earlier.document + [run]
    and run.tracking == tracking
    and run.chars == chars
    and run.offset == earlier.size
}

pub fn Rounds.new() -> Rounds {
  Rounds { followers: [Follower.new(0, Splitter.new())], common: Splitter.new() }
}

// Takes the next run, and returns any revisions that are now known to be complete.
pub fn Rounds.push(edit self, tracking: Tracking, text: Str) -> List<Revision> {
  claim @has_added(old self, tracking, text.char_list())

  var revisions = List<Revision>()
  if text.is_empty() { return revisions }

  if tracking.insertion is some(insertion) { @follow_edit(insertion.round, edit revisions) }
  if tracking.deletion is some(deletion) { @follow_edit(deletion.round, edit revisions) }
  @add(TrackedRun { tracking, chars: text.char_list(), offset: @size }, edit revisions)
  revisions
}

// A round with no edit yet may still be in a sentence that the others have ended, as after a new
// label "2.". The next round stands for all those that receive the same draft. Round 1 does that
// for round 0, but only in a document that has turned out to have rounds.
fn Rounds.follow_edit(edit self, round: Round, edit revisions: List<Revision>) {
  if round == 0 { return }

  @follow(1, edit revisions)
  @follow(round, edit revisions)
  if Round.of(round + 1) is some(next) { @follow(next, edit revisions) }
}

fn Rounds.follow(edit self, round: Round, edit revisions: List<Revision>) {
  if @followers.any(follower => follower.round == round) { return }

  var follower = Follower.new(round, @common)
  for run in @recent { follower.push(run, edit revisions) }
  @followers.push(follower)
}

fn Rounds.add(edit self, take run: TrackedRun, edit revisions: List<Revision>) {
  for edit follower in @followers { follower.push(run, edit revisions) }
  @size += run.chars.sum(char => char.utf8_size())
  @document = proof_only(@document + [run])

  // Every round has a kept run, so they agree if their sentences begin at one place in it.
  held = @followers[0].splitter.held.size
  is_agreed = run.tracking.is_kept()
    and held <= run.chars.size
    and @followers.all(follower => follower.splitter.held.size == held)
  @recent.push(run)
  if is_agreed { @forget_recent() }
}

// Ends the sentence in every round, and returns the revisions that are left.
pub fn Rounds.flush(edit self) -> List<Revision> {
  var revisions = List<Revision>()
  for edit follower in @followers { follower.flush(edit revisions) }
  @forget_recent()
  revisions
}

fn Rounds.forget_recent(edit self) {
  @common = @followers[0].splitter
  @recent.clear()
  @followers.retain(is_still_needed)
}

// A sentence that was read whole may yet have to be compared with a later one.
fn is_still_needed(follower: Follower) -> Bool {
  follower.round <= 1 or not follower.passages.is_empty()
}

// Returns the offset up to which the sentences have ended in every round.
pub fn Rounds.settled(self) -> Int {
  var settled = @size
  for follower in @followers {
    if follower.splitter.held.first() is some(cell) { settled = min(settled, cell.offset) }
  }

  settled
}
