// Cuts every round's redline into sentences as the document arrives. A round is only followed near
// its edits, so text costs nothing for the rounds that leave it alone.

import ./follower { Follower, Revision }
import ./redline { Cell }
import ./tracking { Round, Tracked, Tracking }

pub type Rounds {
  // Round 0 is always followed.
  followers: List<Follower>,
  // The text since a sentence last ended in every round, which is where a new follower starts.
  recent: List<Tracked> = [],
  // How many bytes have been pushed.
  size: Int = 0,
  // Every character that has been pushed.
  pub readonly document: ProofOnly<List<Tracked>> = proof_only([]),
}
  claim @size == byte_size(@document)
  claim every at, tracked in @document { tracked.offset == byte_size(@document[..at]) }

spec fn byte_size(text: [Tracked]) -> Int { text.sum(tracked => tracked.char.utf8_size()) }

// Says whether a cell is in a sentence that its round has yet to end.
pub spec fn Rounds.holds(self, round: Round, cell: Cell) -> Bool {
  any follower in @followers { follower.round == round and follower.splitter.held.has(cell) }
}

pub spec fn is_run_added(was: [Tracked], now: [Tracked], tracking: Tracking, run: [Char]) -> Bool {
  was.is_prefix_of(now)
    and now[was.size..].map(tracked => tracked.char) == run
    and every tracked in now[was.size..] { tracked.tracking.value == tracking }
}

pub fn Rounds.new() -> Rounds { Rounds { followers: [Follower.new(0)] } }

// Takes the next run, and returns any revisions that are now known to be complete.
pub fn Rounds.push(edit self, tracking: Frozen<Tracking>, text: Str) -> List<Revision> {
  claim is_run_added(old @document, @document, tracking.value, text.char_list())

  var revisions = List<Revision>()
  if text.is_empty() { return revisions }

  if tracking.insertion is some(insertion) { @follow_edit(insertion.round, edit revisions) }
  if tracking.deletion is some(deletion) { @follow_edit(deletion.round, edit revisions) }
  for char in text.chars {
    @add(Tracked { char, tracking, offset: @size }, edit revisions)
  }

  revisions
}

// A round with no edit yet may still be in a sentence that the others have ended, as after a new
// label "2.". The next round stands for all those that receive the same draft. Round 1 does that
// for round 0, but only in a document that has turned out to have rounds.
fn Rounds.follow_edit(edit self, round: Round, edit revisions: List<Revision>) {
  if round == 0 { return }

  @follow(1, edit revisions)
  @follow(round, edit revisions)
  if Round.of(round + 1) is some(next) { @follow(next, edit revisions) }
}

fn Rounds.follow(edit self, round: Round, edit revisions: List<Revision>) {
  if @followers.any(follower => follower.round == round) { return }

  var follower = Follower.new(round)
  for tracked in @recent { follower.push(tracked, edit revisions) }
  @followers.push(follower)
}

fn Rounds.add(edit self, take tracked: Tracked, edit revisions: List<Revision>) {
  for edit follower in @followers { follower.push(tracked, edit revisions) }

  // Every round has a kept character, so if they hold nothing else, they've all just ended one.
  if tracked.tracking.is_kept() and @followers.all(follower => follower.splitter.held.size <= 1) {
    @recent.clear()
    @followers.retain(is_still_needed)
  }

  @size += tracked.char.utf8_size()
  @document = proof_only(@document + [tracked])
  @recent.push(tracked)
}

// Ends the sentence in every round, and returns the revisions that are left.
pub fn Rounds.flush(edit self) -> List<Revision> {
  var revisions = List<Revision>()
  for edit follower in @followers { follower.flush(edit revisions) }
  @recent.clear()
  @followers.retain(is_still_needed)
  revisions
}

// A sentence that was read whole may yet have to be compared with a later one.
fn is_still_needed(follower: Follower) -> Bool {
  follower.round <= 1 or not follower.passages.is_empty()
}

// Returns the offset up to which the sentences have ended in every round.
pub fn Rounds.settled(self) -> Int {
  var settled = @size
  for follower in @followers {
    if follower.splitter.held.first() is some(cell) { settled = min(settled, cell.offset) }
  }

  settled
}
