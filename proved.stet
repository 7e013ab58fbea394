// Rules about several calls in a row, which are proved for every state of the queue.

import ./src/queue { Queue }

// Speech that's paused is said again on resuming, whatever the voice reports in between. A late
// report about the first attempt doesn't end the second.
pub fn resuming_skips_nothing(edit queue: Queue, any_ticket: Int) -> Bool {
  claim result

  interrupted = queue.next() else return true
  queue.pause()
  _ = queue.done(any_ticket)
  queue.resume()
  again = queue.next() else return false
  again.utterance == interrupted.utterance and not queue.done(interrupted.ticket)
}
