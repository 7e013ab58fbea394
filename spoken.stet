// Turns a stream of tracked edits into announcements that a listener can follow.

part proofs/spoken

import ./src/pasted { Passages }
import ./src/queue { Cue, Queue, Rewind, Utterance, is_rewound }
import ./src/redline { Cell, Mark }
import ./src/script { Line, announce, can_tell_of, is_announced }
import ./src/sentences { Sentence, Splitter, joined }

pub type Run = kept | inserted | deleted
pub type Problem = text_not_utf8 | author_not_utf8

// `caught_up` means that all that's been queued was heard. There's more to come until `finish`.
pub type Status = ready | speaking | paused | caught_up

// The announcements for one document.
pub type Narrator {
  splitter: Splitter,
  passages: Passages,
  queue: Queue,
  sentences_announced: Int = 0,
  next_sentence_offset: Int = 0,
  // The text of the sentences that have ended.
  ended: ProofOnly<List<Cell>> = proof_only([]),
}
  // Every edit in a sentence that has ended is in the queue, at its own place and as its author's.
  claim tells_of_all(@queue.utterances, @ended, 0)
  claim @next_sentence_offset == byte_size(@ended)
  claim every said in @queue.utterances { said.sentence <= @sentences_announced }

// `offset` is where `cells` begin in the document.
spec fn tells_of_all(utterances: [Utterance], cells: [Cell], offset: Int) -> Bool {
  every at in 0..cells.size {
    is_told(utterances, cells[at], offset + byte_size(cells[..at]))
  }
}

spec fn is_told(utterances: [Utterance], cell: Cell, offset: Int) -> Bool {
  author = cell.author() else return true
  any said in utterances {
    can_tell_of(said.kind, cell)
      and said.start <= offset < said.end
      and said.authors.has(author.value)
  }
}

// Every character that has been pushed, with its mark.
spec fn Narrator.document(self) -> [Cell] { @ended + @splitter.held }

export fn Narrator.new() -> Narrator {
  claim result.document().is_empty() and result.status() == :caught_up

  Narrator { splitter: Splitter.new(), passages: Passages.new(), queue: Queue.new() }
}

// Takes the document's next run, which may end after any character. A kept run's author is ignored.
// It takes bytes so that a damaged document is refused, and doesn't stop the reader's process.
export fn Narrator.push(edit self, run: Run, author: [u8], text: [u8]) fails Problem {
  claim fails == (text.utf8() is none or (run != :kept and author.utf8() is none))
  claim if fails { identical(self, old self) }
  claim if succeeds and text.utf8() is some(written) {
    @document() == (old self).document() + marked(written.char_list(), mark_of(run, author))
  }

  claim @queue.is_extension_of(old @queue)

  mark = mark_of(run, author)
  decoded = text.utf8() else fail :text_not_utf8
  for char in decoded.chars {
    invariant @document() + marked(_rest.char_list(), mark)
      == (old self).document() + marked(decoded.char_list(), mark)

    @enqueue_all(@splitter.push(Cell { char, mark }))
  }
}

spec fn marked(chars: [Char], mark: Mark) -> [Cell] { chars.map(char => Cell { char, mark }) }

fn mark_of(run: Run, author: [u8]) -> Mark {
  claim if succeeds {
    match result {
      :kept => run == :kept
      :inserted(name) => run == :inserted and name.value.bytes == author
      :deleted(name) => run == :deleted and name.value.bytes == author
    }
  }

  if run == :kept { return :kept }

  name: Text = author.utf8() else fail Problem.author_not_utf8
  if run == :inserted { :inserted(Frozen.of(name)) } else { :deleted(Frozen.of(name)) }
}

// Ends the last sentence, so that it's announced. Call it at the end of the document, or of a part
// such as a table's cell. Text that's pushed afterward starts a new sentence.
export fn Narrator.finish(edit self) {
  claim @ended == @document() and @document() == (old self).document()
  claim @queue.is_extension_of(old @queue)

  @enqueue_all(@splitter.flush())
}

fn Narrator.enqueue_all(edit self, sentences: [Sentence]) {
  claim @ended == old @ended + joined(sentences) and identical(@splitter, old @splitter)
  claim @queue.is_extension_of(old @queue)

  for at, sentence in sentences {
    notes = @passages.add(sentence, sentences[at + 1..])
    @enqueue(sentence, notes)
  }
}

fn Narrator.enqueue(edit self, sentence: Sentence, notes: Str) {
  // Every line is queued, with its words, its authors and its place in the document.
  spec first = old @queue.utterances.size

  claim @queue.utterances.size == first + announce(sentence, notes).size
  claim every at, line in announce(sentence, notes) {
    says(@queue.utterances[first + at], line, sentence, old @next_sentence_offset)
  }

  // They share a number that no other sentence has, which is how a replay finds their start.
  claim every said in @queue.utterances[first..] { said.sentence == old @sentences_announced + 1 }

  claim @ended == old @ended + sentence and identical(@splitter, old @splitter)
  claim @queue.is_extension_of(old @queue)

  offsets = byte_offsets(sentence, @next_sentence_offset)
  @next_sentence_offset = offsets[sentence.size]

  lines = announce(sentence, notes)
  if not lines.is_empty() { @sentences_announced += 1 }
  utterances = lines.map(line => Utterance {
    text: line.text,
    kind: line.kind,
    authors: line.authors.map(author => author.value),
    sentence: @sentences_announced,
    start: offsets[line.span.start],
    end: offsets[line.span.end],
  })

  proof said_lines_tell_of_all(utterances, lines, sentence, old @next_sentence_offset)
  proof told_in_two_parts(old @queue.utterances, @ended, utterances, sentence)
  for utterance in take utterances { @queue.add(utterance) }

  @ended = proof_only(@ended + sentence)
}

spec fn says(utterance: Utterance, line: Line, sentence: [Cell], offset: Int) -> Bool {
  utterance.text == line.text
    and utterance.kind == line.kind
    and utterance.authors == line.authors.map(author => author.value)
    and utterance.start == offset + byte_size(sentence[..line.span.start])
    and utterance.end == offset + byte_size(sentence[..line.span.end])
}

spec fn byte_size(cells: [Cell]) -> Int { cells.sum(cell => cell.char.utf8_size()) }

fn byte_offsets(cells: [Cell], first: Int) -> List<Int> {
  claim result.size == cells.size + 1
  claim every at, offset in result { offset == first + byte_size(cells[..at]) }

  var offsets: List<Int> = [first]
  for done, cell in cells { offsets.push(offsets[done] + cell.char.utf8_size()) }

  offsets
}

// Returns what the voice should say now, or none unless the status is `ready`.
export fn Narrator.next(edit self) -> Cue? {
  claim (result is not none) == ((old self).status() == :ready)
  claim if result is some(cue) {
    cue.utterance == @queue.utterances[@queue.position]
      and cue.ticket == @queue.last_ticket > old @queue.last_ticket
      and @status() == :speaking
  } else {
    identical(self, old self)
  }

  claim @queue.position == old @queue.position and @has_same_script(old self)

  @queue.next()
}

// Reports that the voice said a cue to its end. Returns false, and does nothing, if that cue was
// already done, or was canceled by a pause or a replay.
export fn Narrator.done(edit self, ticket: Int) -> Bool {
  claim result == ((old self).status() == :speaking and ticket == old @queue.last_ticket)
  claim if result {
    @queue.position == old @queue.position + 1 and @status() is :ready | :caught_up
  } else {
    identical(self, old self)
  }

  claim @has_same_script(old self)

  @queue.done(ticket)
}

// Cancels the cue that's being said, and holds the rest. The caller has to stop its own voice.
export fn Narrator.pause(edit self) {
  claim @status() == :paused
  claim @queue.position == old @queue.position and @has_same_script(old self)

  @queue.pause()
}

// Carries on, from the start of any utterance that was interrupted.
export fn Narrator.resume(edit self) {
  claim if (old self).status() == :paused {
    @status() is :ready | :caught_up
  } else {
    identical(self, old self)
  }

  claim @queue.position == old @queue.position and @has_same_script(old self)

  @queue.resume()
}

// Cancels the cue that's being said, and goes back. It doesn't end a pause. Returns false if
// nothing has been said yet.
export fn Narrator.replay(edit self, rewind: Rewind) -> Bool {
  claim result == ((old @queue).last_begun() >= 0)
  claim if result {
    is_rewound(@queue.utterances, rewind, (old @queue).last_begun(), @queue.position)
      and @status() == if (old self).status() == :paused { :paused } else { :ready }
  } else {
    identical(self, old self)
  }

  claim @queue.position <= old @queue.position and @has_same_script(old self)

  @queue.replay(rewind)
}

export fn Narrator.status(self) -> Status {
  claim if result == :caught_up { @queue.position == @queue.utterances.size }

  if @queue.is_paused { return :paused }
  if @queue.progress == :speaking { return :speaking }
  if @queue.is_ready() { :ready } else { :caught_up }
}

// Says whether two narrators differ only in how far the voice has got.
spec fn Narrator.has_same_script(self, other: Narrator) -> Bool {
  @queue.utterances == other.queue.utterances
    and @ended == other.ended
    and identical(@splitter, other.splitter)
    and identical(@passages, other.passages)
}
