// Turns a stream of tracked edits into announcements that a listener can follow.

part proofs/spoken

import ./src/describe { Tense }
import ./src/follower { Revision, all_rise, any_has }
import ./src/histories { Histories, History, revisions_in }
import ./src/names { NameStyle, Names, Roster }
import ./src/queue { Cue, Queue, Rewind, Utterance, is_rewound }
import ./src/redline { Cell, have_rising_offsets }
import ./src/rounds { Rounds }
import ./src/script { Line, announce, can_tell_of, is_announced, opening }
import ./src/tracking { Edit, Round, TrackedRun, Tracking, redline_of }

pub type Run = kept | inserted | deleted

// Why a run was refused. Text that was inserted and then deleted has an inserter and a deleter.
pub type Problem =
  | text_not_utf8
  | author_not_utf8
  | inserter_not_utf8
  | deleter_not_utf8
  | round_out_of_range
  | deletion_not_later

// `caught_up` means that all that's been queued was heard. There's more to come until `finish`.
pub type Status = ready | speaking | paused | caught_up

// The announcements for one document.
pub type Narrator {
  rounds: Rounds,
  histories: Histories,
  roster: Roster,
  queue: Queue,
  sentences_announced: Int = 0,
}
  // Every edit is in the queue, at its own place, in its round and as its author's, unless its
  // sentence or its history has yet to end.
  claim every round: Round {
    every cell in redline_of(@rounds.document, round) {
      is_told(@queue.utterances, round, cell)
        or @rounds.holds(round, cell)
        or @histories.holds(round, cell)
    }
  }

  // A history only waits while it reaches beyond the text that every round has ended.
  claim @histories.is_waiting_beyond(@rounds.settled())
  claim all_rise(@histories.held())
  claim every said in @queue.utterances { said.sentence <= @sentences_announced }

spec fn is_told(utterances: [Utterance], round: Round, cell: Cell) -> Bool {
  author = cell.author() else return true
  any said in utterances {
    said.round == round
      and can_tell_of(said.kind, cell)
      and said.start <= cell.offset < said.end
      and said.authors.has(author.value)
  }
}

spec fn tells_of_all(utterances: [Utterance], revisions: [Revision]) -> Bool {
  every revision in revisions {
    every cell in revision.cells { is_told(utterances, revision.round, cell) }
  }
}

// Every run that has been pushed, with its tracking.
spec fn Narrator.document(self) -> [TrackedRun] { @rounds.document }

export fn Narrator.new() -> Narrator {
  claim result.document().is_empty() and result.status() == :caught_up
  claim result.roster.style == :full

  Narrator.saying(:full)
}

// The same, but it says just the first name of an author who shares it with no other.
export fn Narrator.with_first_names() -> Narrator {
  claim result.document().is_empty() and result.status() == :caught_up
  claim result.roster.style == :first

  Narrator.saying(:first)
}

fn Narrator.saying(style: NameStyle) -> Narrator {
  Narrator {
    rounds: Rounds.new(),
    histories: Histories.new(),
    roster: Roster.new(style),
    queue: Queue.new(),
  }
}

// Takes the document's next run, which may end after any character. A kept run's author is ignored.
// It takes bytes so that a damaged document is refused, and doesn't stop the reader's process.
export fn Narrator.push(edit self, run: Run, author: [u8], text: [u8]) fails Problem {
  claim fails == (text.utf8() is none or (run != :kept and author.utf8() is none))
  claim if fails { identical(self, old self) }
  claim if succeeds { @has_added(old self, tracking_of(run, 0, author), text) }
  claim @queue.is_extension_of(old @queue)
  claim @roster.is_extension_of(old @roster)

  @add_run(tracking_of(run, 0, author), text)
}

// The same, for an insertion or a deletion that was made in a round from 1 to 99.
export fn Narrator.push_in_round(edit self, run: Run, round: Int, author: [u8], text: [u8])
    fails Problem {
  claim succeeds
    == (1 <= round <= 99
      and text.utf8() is not none
      and (run == :kept or author.utf8() is not none))
  claim if fails { identical(self, old self) }
  claim if succeeds { @has_added(old self, tracking_of(run, round, author), text) }
  claim @queue.is_extension_of(old @queue)
  claim @roster.is_extension_of(old @roster)

  @add_run(tracking_of(run, numbered(round), author), text)
}

// The same, for text that was inserted in one round and deleted in a later one.
export fn Narrator.push_inserted_then_deleted(
  edit self,
  inserted_in: Int,
  inserter: [u8],
  deleted_in: Int,
  deleter: [u8],
  text: [u8],
) fails Problem {
  claim succeeds
    == (1 <= inserted_in < deleted_in <= 99
      and inserter.utf8() is not none
      and deleter.utf8() is not none
      and text.utf8() is not none)
  claim if fails { identical(self, old self) }
  claim if succeeds {
    @has_added(
      old self,
      Tracking {
        insertion: edit_by(inserted_in, inserter),
        deletion: edit_by(deleted_in, deleter),
      },
      text,
    )
  }

  claim @queue.is_extension_of(old @queue)
  claim @roster.is_extension_of(old @roster)

  insertion = edit_by(numbered(inserted_in), inserter) else fail :inserter_not_utf8
  deletion = edit_by(numbered(deleted_in), deleter) else fail :deleter_not_utf8
  if deletion.round <= insertion.round { fail :deletion_not_later }
  @add_run(Tracking { insertion, deletion }, text)
}

fn numbered(round: Int) -> Round {
  if 1 <= round <= 99 { round } else { fail Problem.round_out_of_range }
}

fn tracking_of(run: Run, round: Round, author: [u8]) -> Tracking {
  claim if succeeds {
    match run {
      :kept => result.insertion is none and result.deletion is none
      :inserted => is_edit_by(result.insertion, round, author) and result.deletion is none
      :deleted => result.insertion is none and is_edit_by(result.deletion, round, author)
    }
  }

  if run == :kept { return Tracking {} }

  made = edit_by(round, author) else fail Problem.author_not_utf8
  if run == :inserted { Tracking { insertion: made } } else { Tracking { deletion: made } }
}

fn edit_by(round: Round, author: [u8]) -> Edit? {
  claim if author.utf8() is none { result is none } else { is_edit_by(result, round, author) }

  name: Text = try author.utf8()
  Edit { round, author: Frozen.of(name) }
}

spec fn is_edit_by(found: Edit?, round: Int, author: [u8]) -> Bool {
  found is some(made) and made.round == round and made.author.value.bytes == author
}

fn Narrator.add_run(edit self, tracking: Tracking, text: [u8]) {
  claim fails == (text.utf8() is none)
  claim if fails { identical(self, old self) } else { @has_added(old self, tracking, text) }
  claim @queue.is_extension_of(old @queue)
  claim @roster.is_extension_of(old @roster)

  decoded = text.utf8() else fail Problem.text_not_utf8
  if not decoded.is_empty() {
    if tracking.insertion is some(insertion) { @roster.add(insertion.author) }
    if tracking.deletion is some(deletion) { @roster.add(deletion.author) }
  }

  revisions = @rounds.push(tracking, decoded)
  spec added = revisions
  complete = @histories.add(revisions, @rounds.settled())
  proof histories_rise((old @histories).held() + added, complete, @histories.held())
  enqueue_all(edit @queue, edit @roster, edit @sentences_announced, complete)
  proof told_or_held(
    old @queue.utterances,
    @queue.utterances,
    (old @histories).held(),
    added,
    revisions_in(complete),
    @histories.held(),
  )
}

spec fn Narrator.has_added(self, earlier: Narrator, tracking: Tracking, text: [u8]) -> Bool {
  text.utf8() is some(written) and @rounds.has_added(earlier.rounds, tracking, written.char_list())
}

// Ends the last sentence, so that it's announced. Call it at the end of the document, or of a part
// such as a table's cell. Text that's pushed afterward starts a new sentence.
export fn Narrator.finish(edit self) {
  claim every round: Round {
    every cell in redline_of(@document(), round) { is_told(@queue.utterances, round, cell) }
  }

  claim @document() == (old self).document()
  claim @queue.is_extension_of(old @queue)
  claim @roster.is_extension_of(old @roster)

  revisions = @rounds.flush()
  spec added = revisions
  complete = @histories.add(revisions, settled: Int.max_value())
  proof histories_rise((old @histories).held() + added, complete, @histories.held())
  enqueue_all(edit @queue, edit @roster, edit @sentences_announced, complete)
  prove @histories.held().is_empty()
  proof told_or_held(
    old @queue.utterances,
    @queue.utterances,
    (old @histories).held(),
    added,
    revisions_in(complete),
    [],
  )
}

// `announced` counts the histories in the queue.
fn enqueue_all(edit queue: Queue, edit roster: Roster, edit announced: Int, histories: [History]) {
  proved require every said in queue.utterances { said.sentence <= announced }
  proved require every history in histories { all_rise(history) }

  claim every said in queue.utterances { said.sentence <= announced }
  claim tells_of_all(queue.utterances, revisions_in(histories))
  claim queue.is_extension_of(old queue)
  claim roster.is_extension_of(old roster)

  for at, history in histories {
    invariant tells_of_all(queue.utterances, revisions_in(histories[..at]))

    announced += 1
    enqueue_history(edit queue, edit roster, history, announced)
  }
}

fn enqueue_history(edit queue: Queue, edit roster: Roster, history: History, sentence: Int) {
  // Its utterances share a number that no other history has, which is how a replay finds their
  // start.
  proved require every said in queue.utterances { said.sentence < sentence }
  proved require all_rise(history)

  claim every said in queue.utterances[old queue.utterances.size..] { said.sentence == sentence }
  claim tells_of_all(queue.utterances, history)
  claim queue.is_extension_of(old queue)
  claim roster.is_extension_of(old roster)

  for revision in history {
    tense: Tense = if revision.round == history[0].round { :present } else { :past }
    enqueue(edit queue, revision, tense, roster.names_for(revision.cells), sentence)
  }
}

fn enqueue(edit queue: Queue, revision: Revision, tense: Tense, names: Names, sentence: Int) {
  proved require have_rising_offsets(revision.cells)

  // Every line is queued, with its words, its authors, its round and its place in the document.
  spec first = old queue.utterances.size

  claim queue.utterances.size == first + announce(revision.cells, revision.notes, tense, names).size
  claim every at, line in announce(revision.cells, revision.notes, tense, names) {
    is_about(queue.utterances[first + at], line, revision)
      and queue.utterances[first + at].text
        == if at == 0 { opening(revision.round, tense) + line.text } else { line.text }
  }

  claim every said in queue.utterances[first..] { said.sentence == sentence }
  claim tells_of_all(queue.utterances, [revision])
  claim queue.is_extension_of(old queue)

  lines = announce(revision.cells, revision.notes, tense, names)
  utterances = List.filled_by(lines.size, at => {
    line = lines[at]
    Utterance {
      text: if at == 0 { opening(revision.round, tense) + line.text } else { line.text },
      kind: line.kind,
      authors: line.authors.map(author => author.value),
      sentence,
      start: revision.cells[line.span.start].offset,
      end: revision.cells[line.span.end - 1].end(),
      round: revision.round,
    }
  })

  proof said_lines_tell_of_all(utterances, lines, revision)
  for utterance in take utterances { queue.add(utterance) }
}

spec fn is_about(utterance: Utterance, line: Line, revision: Revision) -> Bool {
  utterance.kind == line.kind
    and utterance.authors == line.authors.map(author => author.value)
    and utterance.round == revision.round
    and utterance.start == revision.cells[line.span.start].offset
    and utterance.end == revision.cells[line.span.end - 1].end()
}

// Returns what the voice should say now, or none unless the status is `ready`.
export fn Narrator.next(edit self) -> Cue? {
  claim (result is not none) == ((old self).status() == :ready)
  claim if result is some(cue) {
    cue.utterance == @queue.utterances[@queue.position]
      and cue.ticket == @queue.last_ticket > old @queue.last_ticket
      and @status() == :speaking
  } else {
    identical(self, old self)
  }

  claim @queue.position == old @queue.position and @has_same_script(old self)

  @queue.next()
}

// Reports that the voice said a cue to its end. Returns false, and does nothing, if that cue was
// already done, or was canceled by a pause or a replay.
export fn Narrator.done(edit self, ticket: Int) -> Bool {
  claim result == ((old self).status() == :speaking and ticket == old @queue.last_ticket)
  claim if result {
    @queue.position == old @queue.position + 1 and @status() is :ready | :caught_up
  } else {
    identical(self, old self)
  }

  claim @has_same_script(old self)

  @queue.done(ticket)
}

// Cancels the cue that's being said, and holds the rest. The caller has to stop its own voice.
export fn Narrator.pause(edit self) {
  claim @status() == :paused
  claim @queue.position == old @queue.position and @has_same_script(old self)

  @queue.pause()
}

// Carries on, from the start of any utterance that was interrupted.
export fn Narrator.resume(edit self) {
  claim if (old self).status() == :paused {
    @status() is :ready | :caught_up
  } else {
    identical(self, old self)
  }

  claim @queue.position == old @queue.position and @has_same_script(old self)

  @queue.resume()
}

// Cancels the cue that's being said, and goes back. It doesn't end a pause. Returns false if
// nothing has been said yet.
export fn Narrator.replay(edit self, rewind: Rewind) -> Bool {
  claim result == ((old @queue).last_begun() >= 0)
  claim if result {
    is_rewound(@queue.utterances, rewind, (old @queue).last_begun(), @queue.position)
      and @status() == if (old self).status() == :paused { :paused } else { :ready }
  } else {
    identical(self, old self)
  }

  claim @queue.position <= old @queue.position and @has_same_script(old self)

  @queue.replay(rewind)
}

export fn Narrator.status(self) -> Status {
  claim if result == :caught_up { @queue.position == @queue.utterances.size }

  if @queue.is_paused { return :paused }
  if @queue.progress == :speaking { return :speaking }
  if @queue.is_ready() { :ready } else { :caught_up }
}

// Says whether two narrators differ only in how far the voice has got.
spec fn Narrator.has_same_script(self, other: Narrator) -> Bool {
  @queue.utterances == other.queue.utterances
    and identical(@rounds, other.rounds)
    and identical(@histories, other.histories)
    and identical(@roster, other.roster)
}
