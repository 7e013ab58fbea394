// Why each follower holds the end of its own round's redline.

part of rounds

proof fn ending_after_more(held: [Cell], cells: [Cell], more: [Cell], rest: [Cell]) {
  require is_ending(held, cells) and is_ending(rest, held + more)

  claim is_ending(rest, cells + more)

  prove cells + more == cells[..cells.size - held.size] + (held + more)
}

proof fn ending_with_run(
  common: [Cell],
  recent: [TrackedRun],
  document: [TrackedRun],
  run: TrackedRun,
  round: Round,
) {
  require is_ending(common + redline_of(recent, round), redline_of(document, round))

  claim is_ending(common + redline_of(recent + [run], round), redline_of(document + [run], round))

  prove redline_of(recent + [run], round) == redline_of(recent, round) + run.cells_in(round)
  prove redline_of(document + [run], round) == redline_of(document, round) + run.cells_in(round)

  ending_after_more(
    common + redline_of(recent, round),
    redline_of(document, round),
    run.cells_in(round),
    common + redline_of(recent + [run], round),
  )
}

proof fn after_dividing(
  held: [Cell],
  cells: [Cell],
  more: [Cell],
  round: Round,
  found: [Revision],
  rest: [Cell],
) {
  require is_ending(held, cells) and is_divided(held + more, round, found, rest)

  claim is_ending(rest, cells + more)
  claim every revision in found {
    revision.round == round and is_excerpt(revision.cells, cells + more)
  }

  claim every cell in held + more {
    not cell.is_edit() or any_has(found, round, cell) or rest.has(cell)
  }

  ending_after_more(held, cells, more, rest)
  ahead = cells[..cells.size - held.size]
  ended = (held + more)[..held.size + more.size - rest.size]
  prove held + more == ended + rest
  prove cells + more == ahead + ended + rest
  prove every revision in found { is_excerpt(revision.cells, cells + more) } by {
    excerpt_of_longer(revision.cells, ahead, ended, rest)
  }
}

proof fn agreed_on_kept_text(followers: [Follower], document: [TrackedRun], run: TrackedRun) {
  require not followers.is_empty()
    and are_up_to_date(followers, document + [run])
    and run.tracking.is_kept()
  require every follower in followers { follower.splitter.held.size <= run.chars.size }

  claim is_agreed_on(followers, document + [run])

  kept = run.cells_in(0)
  prove every cell in kept { not cell.is_edit() }
  prove every round: Round {
    redline_of(document + [run], round) == redline_of(document, round) + kept
  }

  prove every follower in followers { is_ending(follower.splitter.held, kept) }
}

proof fn rises_with_run(document: [TrackedRun], run: TrackedRun, round: Round) {
  require rises_to(redline_of(document, round), run.offset)

  claim rises_to(redline_of(document + [run], round), run.offset + byte_size(run.chars))

  prove redline_of(document + [run], round) == redline_of(document, round) + run.cells_in(round)
}

proof fn excerpts_rise(revisions: [Revision], document: [TrackedRun]) {
  require are_excerpts(revisions, document)
  require every round: Round { have_rising_offsets(redline_of(document, round)) }

  claim all_rise(revisions)
}
