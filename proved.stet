// Rules about several calls in a row, which are proved for every state of the narrator.

import ./spoken { Narrator }

// Speech that's paused is said again on resuming, whatever the voice reports in between. A late
// report about the first attempt doesn't end the second.
pub fn resuming_skips_nothing(edit narrator: Narrator, any_ticket: Int) -> Bool {
  claim result

  interrupted = narrator.next() else return true
  narrator.pause()
  _ = narrator.done(any_ticket)
  narrator.resume()
  again = narrator.next() else return false
  again.utterance == interrupted.utterance and not narrator.done(interrupted.ticket)
}

// A request to repeat gives the same utterance, whether or not the voice had reached its end.
pub fn repeating_says_the_same(edit narrator: Narrator, any_ticket: Int) -> Bool {
  claim result

  first = narrator.next() else return true
  _ = narrator.done(any_ticket)
  if not narrator.replay(:utterance) { return false }
  again = narrator.next() else return false
  again.utterance == first.utterance and not narrator.done(first.ticket)
}
