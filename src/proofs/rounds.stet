// Why each follower holds the end of its own round's redline.

part of rounds

// Says whether every edit that the `earlier` followers held, or that's in `runs`, is in one of the
// revisions or is held by the `later` ones.
spec fn keeps_edits(
  earlier: [Follower],
  runs: [TrackedRun],
  revisions: [Revision],
  later: [Follower],
) -> Bool {
  every follower in earlier {
    every cell in follower.splitter.held + redline_of(runs, follower.round) {
      not cell.is_edit()
        or any_has(revisions, follower.round, cell)
        or any_holds(later, follower.round, cell)
    }
  }
}

spec fn Rounds.has_only_more_followers(self, earlier: Rounds) -> Bool {
  earlier.followers.size <= @followers.size
    and identical(@followers[..earlier.followers.size], earlier.followers)
    and identical(self, Rounds { ..earlier, followers: @followers })
}

// Says whether nobody holds an edit, and every round's redline ends with what the first one holds.
spec fn is_agreed_on(followers: [Follower], document: [TrackedRun]) -> Bool {
  first = followers.first() else return false
  (every round: Round { is_ending(first.splitter.held, redline_of(document, round)) })
    and every follower in followers {
      every cell in follower.splitter.held { not cell.is_edit() }
    }
}

proof fn after_dividing(
  held: [Cell],
  cells: [Cell],
  more: [Cell],
  round: Round,
  found: [Revision],
  rest: [Cell],
) {
  require is_ending(held, cells) and is_divided(held + more, round, found, rest)

  claim is_ending(rest, cells + more)
  claim every revision in found {
    revision.round == round and is_excerpt(revision.cells, cells + more)
  }

  claim every cell in held + more {
    not cell.is_edit() or any_has(found, round, cell) or rest.has(cell)
  }

  ahead = cells[..cells.size - held.size]
  ended = (held + more)[..held.size + more.size - rest.size]
  prove cells + more == ahead + ended + rest
}

proof fn agreed_on_kept_text(followers: [Follower], document: [TrackedRun], run: TrackedRun) {
  require not followers.is_empty()
    and are_up_to_date(followers, document + [run])
    and run.tracking.is_kept()
  require every follower in followers { follower.splitter.held.size <= run.chars.size }

  claim is_agreed_on(followers, document + [run])

  kept = run.cells_in(0)
  prove every round: Round {
    redline_of(document + [run], round) == redline_of(document, round) + kept
  }
}

proof fn rises_with_run(document: [TrackedRun], run: TrackedRun, round: Round) {
  require rises_to(redline_of(document, round), run.offset)

  claim rises_to(redline_of(document + [run], round), run.offset + byte_size(run.chars))
}

proof fn excerpts_rise(revisions: [Revision], document: [TrackedRun]) {
  require are_excerpts(revisions, document)
  require every round: Round { have_rising_offsets(redline_of(document, round)) }

  claim all_rise(revisions)
}
