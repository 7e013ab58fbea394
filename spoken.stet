// Turns a stream of tracked edits into announcements that a listener can follow.

import ./src/queue { Cue, Queue, Rewind, Utterance, is_rewound }
import ./src/redline { Cell, Mark }
import ./src/script { announce }
import ./src/sentences { Sentence, Splitter }

pub type Run = kept | inserted | deleted
pub type Problem = text_not_utf8 | author_not_utf8

// `caught_up` means that all that's been queued was heard. There's more to come until `finish`.
pub type Status = ready | speaking | paused | caught_up

// The announcements for one document.
pub type Narrator {
  splitter: Splitter,
  queue: Queue,
  sentences_announced: Int = 0,
  next_sentence_offset: Int = 0,
}

export fn Narrator.new() -> Narrator { Narrator { splitter: Splitter.new(), queue: Queue.new() } }

// Takes the document's next run, which may end after any character. A kept run's author is ignored.
// It takes bytes so that a damaged document is refused, and doesn't stop the reader's process.
export fn Narrator.push(edit self, run: Run, author: [u8], text: [u8]) fails Problem {
  claim if fails { identical(self, old self) }

  mark = mark_of(run, author)
  decoded = text.utf8() else fail :text_not_utf8
  for char in decoded.chars {
    for sentence in @splitter.push(Cell { char, mark }) { @enqueue(sentence) }
  }
}

fn mark_of(run: Run, author: [u8]) -> Mark {
  if run == :kept { return :kept }

  name: Text = author.utf8() else fail Problem.author_not_utf8
  if run == :inserted { :inserted(Frozen.of(name)) } else { :deleted(Frozen.of(name)) }
}

// Ends the last sentence, so that it's announced. Call it at the end of the document, or of a part
// such as a table's cell. Text that's pushed afterward starts a new sentence.
export fn Narrator.finish(edit self) {
  for sentence in @splitter.flush() { @enqueue(sentence) }
}

fn Narrator.enqueue(edit self, sentence: Sentence) {
  var offsets: List<Int> = [@next_sentence_offset]
  for cell in sentence {
    @next_sentence_offset += cell.char.utf8_size()
    offsets.push(@next_sentence_offset)
  }

  lines = announce(sentence)
  if not lines.is_empty() { @sentences_announced += 1 }
  for line in lines {
    @queue.add(Utterance {
      text: line.text,
      kind: line.kind,
      authors: line.authors.map(author => author.value),
      sentence: @sentences_announced,
      start: offsets[line.span.start],
      end: offsets[line.span.end],
    })
  }
}

// Returns what the voice should say now, or none unless the status is `ready`.
export fn Narrator.next(edit self) -> Cue? {
  claim (result is not none) == ((old self).status() == :ready)
  claim if result is some(cue) {
    cue.utterance == @queue.utterances[@queue.position]
      and cue.ticket == @queue.last_ticket > old @queue.last_ticket
      and @status() == :speaking
  } else {
    identical(self, old self)
  }

  claim @queue.position == old @queue.position and @has_same_script(old self)

  @queue.next()
}

// Reports that the voice said a cue to its end. Returns false, and does nothing, if that cue was
// already done, or was canceled by a pause or a replay.
export fn Narrator.done(edit self, ticket: Int) -> Bool {
  claim result == ((old self).status() == :speaking and ticket == old @queue.last_ticket)
  claim if result {
    @queue.position == old @queue.position + 1 and @status() is :ready | :caught_up
  } else {
    identical(self, old self)
  }

  claim @has_same_script(old self)

  @queue.done(ticket)
}

// Cancels the cue that's being said, and holds the rest. The caller has to stop its own voice.
export fn Narrator.pause(edit self) {
  claim @status() == :paused
  claim @queue.position == old @queue.position and @has_same_script(old self)

  @queue.pause()
}

// Carries on, from the start of any utterance that was interrupted.
export fn Narrator.resume(edit self) {
  claim if (old self).status() == :paused {
    @status() is :ready | :caught_up
  } else {
    identical(self, old self)
  }

  claim @queue.position == old @queue.position and @has_same_script(old self)

  @queue.resume()
}

// Cancels the cue that's being said, and goes back. It doesn't end a pause. Returns false if
// nothing has been said yet.
export fn Narrator.replay(edit self, rewind: Rewind) -> Bool {
  claim result == ((old @queue).last_begun() >= 0)
  claim if result {
    is_rewound(@queue.utterances, rewind, (old @queue).last_begun(), @queue.position)
      and @status() == if (old self).status() == :paused { :paused } else { :ready }
  } else {
    identical(self, old self)
  }

  claim @queue.position <= old @queue.position and @has_same_script(old self)

  @queue.replay(rewind)
}

export fn Narrator.status(self) -> Status {
  claim if result == :caught_up { @queue.position == @queue.utterances.size }

  if @queue.is_paused { return :paused }
  if @queue.progress == :speaking { return :speaking }
  if @queue.is_ready() { :ready } else { :caught_up }
}

// Says whether two narrators differ only in how far the voice has got.
spec fn Narrator.has_same_script(self, other: Narrator) -> Bool {
  @queue.utterances == other.queue.utterances and identical(@splitter, other.splitter)
}
