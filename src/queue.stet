// Hands utterances to the voice one at a time. The queue only moves on when the voice reports that
// it reached the end of one, so an utterance that was interrupted is always said again.

import ./script { Kind }

pub data Utterance {
  // What to say.
  text: Text,
  kind: Kind,
  // Everyone who edited the text that it's about, in its round.
  authors: List<Text>,
  // Counts from 1, and only counts the sentences that have changes. A history counts as one.
  sentence: Int,
  // The text that it's about, in bytes from the start of all that was pushed, deletions included.
  start: Int,
  end: Int,
  // The round of the edits that it's about, or 0 if they have none.
  round: Int = 0,
}

// One request to speak. A voice may report the end of speech that was canceled, so each request has
// its own ticket, even if its utterance was handed out before.
pub data Cue { ticket: Int, utterance: Utterance }

// How far the voice has got with the utterance at the queue's position.
pub type Progress = not_begun | speaking | interrupted

pub type Queue {
  pub readonly utterances: List<Utterance> = [],
  pub readonly position: Size = 0,
  pub readonly progress: Progress = :not_begun,
  pub readonly is_paused: Bool = false,
  pub readonly last_ticket: Int = 0,
  heard: ProofOnly<List<Size>> = proof_only([]),
}
  claim @position < @utterances.size or (@position == @utterances.size and @progress == :not_begun)
  claim not (@is_paused and @progress == :speaking)

  // Nothing is behind the position unless the voice has said it to its end.
  claim every at in 0..@position { @heard.has(at) }

pub fn Queue.new() -> Queue { Queue {} }

pub fn Queue.add(edit self, take utterance: Utterance) {
  claim @utterances == old @utterances + [utterance]
  claim identical(self, Queue { ..old self, utterances: @utterances })

  @utterances.push(utterance)
}

// Says whether nothing has happened since `earlier`, except that utterances were added.
pub spec fn Queue.is_extension_of(self, earlier: Queue) -> Bool {
  earlier.utterances.is_prefix_of(@utterances)
    and @position == earlier.position
    and @progress == earlier.progress
    and @is_paused == earlier.is_paused
    and @last_ticket == earlier.last_ticket
}

pub fn Queue.is_ready(self) -> Bool {
  not @is_paused and @progress != :speaking and @position < @utterances.size
}

pub fn Queue.next(edit self) -> Cue? {
  claim (result is not none) == (old self).is_ready()
  claim if result is some(cue) {
    cue.utterance == @utterances[@position] and cue.ticket == @last_ticket > old @last_ticket
  }

  claim @position == old @position and @utterances == old @utterances

  if not @is_ready() { return none }
  @progress = :speaking
  @last_ticket += 1
  Cue { ticket: @last_ticket, utterance: @utterances[@position] }
}

pub fn Queue.done(edit self, ticket: Int) -> Bool {
  claim result == (old @progress == :speaking and ticket == @last_ticket)
  claim if result { @position == old @position + 1 } else { identical(self, old self) }
  claim @utterances == old @utterances

  if @progress != :speaking or ticket != @last_ticket { return false }
  @heard = proof_only(@heard + [@position])
  @position += 1
  @progress = :not_begun
  true
}

pub fn Queue.pause(edit self) {
  claim not @is_ready() and @position == old @position and @utterances == old @utterances

  @is_paused = true
  if @progress == :speaking { @progress = :interrupted }
}

pub fn Queue.resume(edit self) {
  claim not @is_paused and @position == old @position and @utterances == old @utterances

  @is_paused = false
}

// How far to go back. The current utterance is the one that was begun last.
pub type Rewind = utterance | previous_utterance | sentence | previous_sentence | everything

// This is -1 until something has been said.
pub fn Queue.last_begun(self) -> Int {
  if @progress == :not_begun { @position - 1 } else { @position }
}

pub spec fn is_rewound(utterances: [Utterance], rewind: Rewind, from: Int, to: Int) -> Bool {
  match rewind {
    :utterance => to == from
    :previous_utterance => to == max(from - 1, 0)
    :sentence => is_sentence_start(utterances, from, to)
    :previous_sentence => any start in 0..=from {
      is_sentence_start(utterances, from, start)
        and is_sentence_start(utterances, max(start - 1, 0), to)
    }
    :everything => to == 0
  }
}

// Says whether `start` is the first utterance about the same sentence as the one at `at`.
spec fn is_sentence_start(utterances: [Utterance], at: Int, start: Int) -> Bool {
  0 <= start <= at < utterances.size
    and every other in start..at { utterances[other].sentence == utterances[at].sentence }
    and (start == 0 or utterances[start - 1].sentence != utterances[at].sentence)
}

// Returns false if nothing has been said yet.
pub fn Queue.replay(edit self, rewind: Rewind) -> Bool {
  claim result == (old @position > 0 or old @progress != :not_begun)
  claim @position <= old @position and @progress != :speaking
  claim @utterances == old @utterances and @is_paused == old @is_paused
  claim if result {
    is_rewound(@utterances, rewind, (old self).last_begun(), @position)
  }

  current = @last_begun()
  if current < 0 { return false }

  // Going back from the first utterance or sentence repeats it.
  @position = match rewind {
    :utterance => current
    :previous_utterance => max(current - 1, 0)
    :sentence => sentence_start(@utterances, current)
    :previous_sentence =>
      sentence_start(@utterances, max(sentence_start(@utterances, current) - 1, 0))
    :everything => 0
  }

  @progress = :interrupted
  true
}

fn sentence_start(utterances: [Utterance], at: Size) -> Size {
  require at < utterances.size

  claim is_sentence_start(utterances, at, result)

  var start = at
  while start > 0 and utterances[start - 1].sentence == utterances[at].sentence { start -= 1 }
  start
}
