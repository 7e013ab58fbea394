// Cuts every round's redline into sentences as the document arrives. A round is only followed near
// its edits, so that a long negotiation doesn't slow down the text that it left alone.

part proofs/rounds

import ./follower { Follower, Revision, all_rise, any_has, is_divided, is_ending, is_excerpt }
import ./redline { Cell, have_rising_offsets }
import ./sentences { Splitter }
import ./tracking { Round, TrackedRun, Tracking, byte_size, redline_of }

pub type Rounds {
  // Round 0 is always followed.
  followers: List<Follower>,
  // A new follower starts from `common`, which is what every round held when they last agreed, and
  // catches up on the runs since.
  common: Splitter,
  recent: List<TrackedRun> = [],
  // How many bytes have been pushed.
  pub readonly size: Int = 0,
  // Every run that has been pushed, unless it was empty.
  pub readonly document: ProofOnly<List<TrackedRun>> = proof_only([]),
}
  claim @size == @document.sum(run => byte_size(run.chars))
  claim every round: Round { rises_to(redline_of(@document, round), @size) }
  claim is_followed(@followers, 0)

  // A follower holds the end of its own round's redline, however late it started.
  claim are_up_to_date(@followers, @document)
  claim every round: Round {
    is_ending(@common.held + redline_of(@recent, round), redline_of(@document, round))
  }

spec fn rises_to(cells: [Cell], end: Int) -> Bool {
  have_rising_offsets(cells) and every cell in cells { cell.offset <= end }
}

spec fn is_followed(followers: [Follower], round: Round) -> Bool {
  any follower in followers { follower.round == round }
}

spec fn are_up_to_date(followers: [Follower], document: [TrackedRun]) -> Bool {
  every follower in followers {
    is_ending(follower.splitter.held, redline_of(document, follower.round))
  }
}

// Says whether each revision is an unbroken part of its own round's redline.
pub spec fn are_excerpts(revisions: [Revision], document: [TrackedRun]) -> Bool {
  every revision in revisions {
    is_excerpt(revision.cells, redline_of(document, revision.round))
  }
}

// Says whether a cell is in a sentence that its round has yet to end.
pub spec fn Rounds.holds(self, round: Round, cell: Cell) -> Bool {
  any_holds(@followers, round, cell)
}

spec fn any_holds(followers: [Follower], round: Round, cell: Cell) -> Bool {
  any follower in followers { follower.round == round and follower.splitter.held.has(cell) }
}

// Says whether just this run has been pushed since `earlier`.
pub spec fn Rounds.has_added(self, earlier: Rounds, tracking: Tracking, chars: [Char]) -> Bool {
  if chars.is_empty() { return @document == earlier.document }

  @document.last() is some(run)
    and @document == earlier.document + [run]
    and run.tracking == tracking
    and run.chars == chars
    and run.offset == earlier.size
}

pub fn Rounds.new() -> Rounds {
  Rounds { followers: [Follower.new(0, Splitter.new())], common: Splitter.new() }
}

// Takes the next run, and returns any revisions that are now known to be complete.
pub fn Rounds.push(edit self, tracking: Tracking, text: Str) -> List<Revision> {
  claim @has_added(old self, tracking, text.char_list())
  claim are_excerpts(result, @document) and all_rise(result)

  // An edit that's new, or was held, is either given out or still held.
  claim every round: Round {
    every cell in redline_of(@document, round) {
      if cell.is_edit()
          and ((old self).holds(round, cell) or not redline_of(old @document, round).has(cell)) {
        any_has(result, round, cell) or @holds(round, cell)
      }
    }
  }

  chars = text.char_list()
  if chars.is_empty() { return [] }

  if tracking.insertion is some(insertion) { @follow_edit(insertion.round) }
  if tracking.deletion is some(deletion) { @follow_edit(deletion.round) }
  run = TrackedRun { tracking, chars, offset: @size }
  prove every round: Round {
    redline_of(@document + [run], round) == redline_of(@document, round) + run.cells_in(round)
      and redline_of([run], round) == run.cells_in(round)
  }

  prove every round: Round {
    every cell in run.cells_in(round) { not cell.is_edit() or is_followed(@followers, round) }
  }

  revisions = @add(run)
  proof excerpts_rise(revisions, @document)
  revisions
}

// A round with no edit yet may still be in a sentence that the others have ended, as after a new
// label "2.". The next round stands for all those that receive the same draft. Round 1 does that
// for round 0, but only in a document that has turned out to have rounds.
fn Rounds.follow_edit(edit self, round: Round) {
  claim is_followed(@followers, round) and @has_only_more_followers(old self)

  if round == 0 { return }

  @follow(1)
  @follow(round)
  if Round.of(round + 1) is some(next) { @follow(next) }
}

fn Rounds.follow(edit self, round: Round) {
  claim is_followed(@followers, round) and @has_only_more_followers(old self)

  if @followers.any(follower => follower.round == round) { return }

  // These runs have none of its edits, or it would have been followed already.
  var follower = Follower.new(round, @common)
  for at, run in @recent {
    invariant is_ending(follower.splitter.held, @common.held + redline_of(@recent[..at], round))

    _ = follower.push(run)
  }

  @followers.push(follower)
}

fn Rounds.add(edit self, take run: TrackedRun) -> List<Revision> {
  proved require run.offset == @size

  claim @document == old @document + [old run] and are_excerpts(result, @document)
  claim keeps_edits(old @followers, [old run], result, @followers)

  revisions = push_to_each(edit @followers, run, @document)
  prove every round: Round {
    is_ending(
      @common.held + redline_of(@recent + [run], round),
      redline_of(@document + [run], round),
    )
  }

  prove every round: Round {
    rises_to(redline_of(@document + [run], round), @size + byte_size(run.chars))
  } by {
    rises_with_run(@document, run, round)
  }

  @size += run.chars.sum(char => char.utf8_size())
  @document = proof_only(@document + [run])

  // Every round has a kept run, so they agree if their sentences begin at one place in it.
  held = @followers[0].splitter.held.size
  is_agreed = run.tracking.is_kept()
    and held <= run.chars.size
    and @followers.all(follower => follower.splitter.held.size == held)
  @recent.push(run)
  if is_agreed {
    proof agreed_on_kept_text(@followers, old @document, old run)
    @forget_recent()
  }

  revisions
}

fn push_to_each(
  edit followers: List<Follower>,
  run: TrackedRun,
  document: ProofOnly<List<TrackedRun>>,
) -> List<Revision> {
  proved require are_up_to_date(followers, document)

  claim followers.size == old followers.size
  claim every at, follower in followers { follower.round == (old followers)[at].round }
  claim are_up_to_date(followers, document + [run]) and are_excerpts(result, document + [run])
  claim keeps_edits(old followers, [run], result, followers)

  var revisions = List<Revision>()
  for at in 0..followers.size {
    invariant keeps_edits((old followers)[..at], [run], revisions, followers[..at])

    spec was = followers[at]
    found = followers[at].push(run)
    prove redline_of([run], was.round) == run.cells_in(was.round)
    proof after_dividing(
      was.splitter.held,
      redline_of(document, was.round),
      run.cells_in(was.round),
      was.round,
      found,
      followers[at].splitter.held,
    )
    revisions.append(found)
  }

  revisions
}

// Ends the sentence in every round, and returns the revisions that are left.
pub fn Rounds.flush(edit self) -> List<Revision> {
  claim @document == old @document and are_excerpts(result, @document) and all_rise(result)
  claim every round: Round {
    every cell: Cell {
      if cell.is_edit() and (old self).holds(round, cell) { any_has(result, round, cell) }
    }
  }

  var revisions = List<Revision>()
  for at in 0..@followers.size {
    invariant every follower in (old @followers)[..at] {
      every cell in follower.splitter.held {
        not cell.is_edit() or any_has(revisions, follower.round, cell)
      }
    }

    spec was = @followers[at]
    found = @followers[at].flush()
    proof after_dividing(
      was.splitter.held,
      redline_of(@document, was.round),
      [],
      was.round,
      found,
      [],
    )
    revisions.append(found)
  }

  @forget_recent()
  revisions
}

fn Rounds.forget_recent(edit self) {
  proved require is_agreed_on(@followers, @document)

  claim @document == old @document

  @common = @followers[0].splitter
  @recent.clear()
  @followers.retain(is_still_needed)
}

// Rounds 0 and 1 stand for those with no edits. Another round may yet have to compare a sentence
// that it read whole with a later one.
fn is_still_needed(follower: Follower) -> Bool {
  follower.round <= 1 or not follower.passages.is_empty()
}

// Returns the offset up to which the sentences have ended in every round.
pub fn Rounds.settled(self) -> Int {
  var settled = @size
  for follower in @followers {
    if follower.splitter.held.first() is some(cell) { settled = min(settled, cell.offset) }
  }

  settled
}
