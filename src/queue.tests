// Has the utterances 1a, 1b, 2a, 2b, 3a and 3b.
fn three_sentences() -> Queue {
  var queue = Queue.new()
  for sentence in 1..=3 {
    for part in ["a", "b"] {
      queue.add(Utterance {
        text: "{sentence}{part}",
        kind: :change,
        authors: [],
        sentence,
        start: 0,
        end: 0,
      })
    }
  }

  queue
}

fn Queue.begin(edit self) -> Cue { @next() else panic("there should be something to say") }

fn Queue.speak(edit self, limit: Int = 99) -> Text {
  var texts = List<Text>()
  while texts.size < limit and @next() is some(cue) {
    texts.push(cue.utterance.text)
    _ = @done(cue.ticket)
  }

  texts.join(" ")
}

test "utterances come in order, and one at a time" {
  var queue = three_sentences()
  cue = queue.begin()
  expect queue.next() is none
  expect queue.done(cue.ticket)
  expect not queue.done(cue.ticket)
  expect queue.speak() == "1b 2a 2b 3a 3b"
}

test "a pause holds everything, and the interrupted utterance comes again" {
  var queue = three_sentences()
  cue = queue.begin()
  queue.pause()
  expect not queue.done(cue.ticket)
  expect queue.next() is none
  queue.resume()
  expect queue.speak(2) == "1a 1b"
}

test "a pause between utterances repeats nothing" {
  var queue = three_sentences()
  expect queue.speak(1) == "1a"
  queue.pause()
  queue.resume()
  expect queue.speak(1) == "1b"
}

test "a replay goes back from the last utterance that was begun, and then carries on" {
  (rewind, expected) = each(
    (Rewind.utterance, "3a 3b"),
    (Rewind.previous_utterance, "2b 3a 3b"),
    (Rewind.sentence, "3a 3b"),
    (Rewind.previous_sentence, "2a 2b 3a 3b"),
    (Rewind.everything, "1a 1b 2a 2b 3a 3b"),
  )
  var queue = three_sentences()
  _ = queue.speak(4)
  cue = queue.begin()
  if each(true, false) { _ = queue.done(cue.ticket) }

  expect queue.replay(rewind)
  expect not queue.done(cue.ticket)
  expect queue.speak() == expected
}

test "the last sentence can be replayed after the end" {
  var queue = three_sentences()
  _ = queue.speak()
  expect queue.replay(:sentence)
  expect queue.speak() == "3a 3b"
}

test "there's nothing to replay before the start, and going back stops there" {
  var queue = three_sentences()
  rewind = each(Rewind.all)
  expect not queue.replay(rewind)
  _ = queue.begin()
  expect queue.replay(rewind)
  expect queue.speak(1) == "1a"
}

type Step = next | done | stale_done | pause | resume | replay(Rewind)

test "whatever the listener and the voice do, everything is first heard in order" (
  steps: List<Step>,
) {
  var queue = three_sentences(), heard = List<Text>(), canceled = 0
  var speaking: Cue? = none
  for step in steps {
    match step {
      :next => if queue.next() is some(cue) { speaking = cue }
      :done => if speaking.take() is some(cue) {
        expect queue.done(cue.ticket)
        heard.push_unique(cue.utterance.text)
      }
      :stale_done => { expect not queue.done(canceled) }
      :pause => queue.pause()
      :resume => queue.resume()
      :replay(rewind) => _ = queue.replay(rewind)
    }

    if step is :pause | :replay(_) and speaking.take() is some(cue) { canceled = cue.ticket }
  }

  queue.pause()
  queue.resume()
  for text in queue.speak().words() { heard.push_unique(text) }
  expect heard.join(" ") == "1a 1b 2a 2b 3a 3b"
}
