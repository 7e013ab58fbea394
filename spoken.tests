import ./tests/listener { listen }

test "a number isn't announced until all of it has arrived" {
  var narrator = Narrator.new()
  narrator.push(:kept, "", "Pay €1")
  narrator.push(:inserted, "Ann", "5")
  narrator.push(:kept, "", ".")
  expect narrator.status() == :caught_up

  narrator.push(:kept, "", "50. Then")
  expect listen(edit narrator).last() == Utterance {
    text: "After “Pay”, Ann changed “€1.50” to “€15.50”.",
    kind: :change,
    authors: ["Ann"],
    sentence: 1,
    start: 4,
    end: 12,
  }
}

test "finishing announces the last sentence, and later text starts a new one" {
  var narrator = Narrator.new()
  narrator.push(:kept, "", "Fees\n")
  for amount in ["10", "20"] {
    narrator.push(:inserted, "Ann", amount)
    narrator.finish()
  }

  narrator.finish()
  expect listen(edit narrator).map(said => (said.sentence, said.start, said.end))
    == [(1, 5, 7), (2, 7, 9)]
}

test "the status follows the voice" {
  var narrator = Narrator.new()
  narrator.push(:deleted, "Ann", "No.")
  narrator.finish()
  expect narrator.status() == :ready
  _ = narrator.next()
  expect narrator.status() == :speaking
  narrator.pause()
  expect narrator.replay(:sentence)
  expect narrator.status() == :paused
  narrator.resume()
  expect listen(edit narrator).size == 1
  expect narrator.status() == :caught_up
}

test "a run that isn't UTF-8 is refused" {
  var narrator = Narrator.new()
  expect narrator.push(:inserted, "Ann", ['a', 0xff]) fails :text_not_utf8
  expect narrator.push(:deleted, [0xc3], "a") fails :author_not_utf8
  narrator.finish()
  expect listen(edit narrator).is_empty()
}

type Step = push | next | done | stale_done | pause | resume | replay(Rewind)

const contract: List<(Run, Text)> = [
  (:kept, "Pay $1"),
  (:inserted, "5"),
  (:kept, ". Then"),
  (:deleted, ","),
  (:kept, " ship. "),
  (:inserted, "Pack it. Insure it."),
  (:kept, "\n"),
  (:deleted, "End"),
]

test "listening while the text arrives, with any pauses and replays, skips nothing" (
  steps: List<Step>,
) {
  var undisturbed = Narrator.new()
  for (run, text) in contract { undisturbed.push(run, "Ann", text) }
  undisturbed.finish()

  var narrator = Narrator.new()
  var unpushed = Deque.of(contract)
  var heard = List<Utterance>()
  var canceled = 0
  var speaking: Cue? = none
  for step in steps.repeat(4) {
    match step {
      :push => if unpushed.pop_front() is some((run, text)) { narrator.push(run, "Ann", text) }
      :next => if narrator.next() is some(cue) { speaking = cue }
      :done => if speaking.take() is some(cue) {
        expect narrator.done(cue.ticket)
        heard.push_unique(cue.utterance)
      }
      :stale_done => { expect not narrator.done(canceled) }
      :pause => narrator.pause()
      :resume => narrator.resume()
      :replay(rewind) => _ = narrator.replay(rewind)
    }

    if step is :pause | :replay(_) and speaking.take() is some(cue) { canceled = cue.ticket }
  }

  for (run, text) in unpushed { narrator.push(run, "Ann", text) }
  narrator.finish()
  narrator.pause()
  narrator.resume()
  for said in listen(edit narrator) { heard.push_unique(said) }
  expect heard == listen(edit undisturbed)
}
