// Has the utterances 1a, 1b, 2a, 2b, 3a and 3b.
fn three_sentences() -> Queue {
  var queue = Queue.new()
  for sentence in 1..=3 {
    for part in ["a", "b"] {
      queue.add(Utterance {
        text: "{sentence}{part}",
        kind: :change,
        authors: [],
        sentence,
        start: 0,
        end: 0,
      })
    }
  }

  queue
}

fn Queue.begin(edit self) -> Cue { @next() else panic("there should be something to say") }

fn Queue.listen(edit self, limit: Int = 99) -> Text {
  var texts = List<Text>()
  while texts.size < limit and @next() is some(cue) {
    texts.push(cue.utterance.text)
    _ = @done(cue.ticket)
  }

  texts.join(" ")
}

test "utterances come in order, and one at a time" {
  var queue = three_sentences()
  cue = queue.begin()
  expect queue.next() is none
  expect queue.done(cue.ticket)
  expect not queue.done(cue.ticket)
  expect queue.listen() == "1b 2a 2b 3a 3b"
}

test "a pause holds everything, and the interrupted utterance comes again" {
  var queue = three_sentences()
  cue = queue.begin()
  queue.pause()
  expect not queue.done(cue.ticket)
  expect queue.next() is none
  queue.resume()
  expect queue.listen(2) == "1a 1b"
}

test "a pause between utterances repeats nothing" {
  var queue = three_sentences()
  expect queue.listen(1) == "1a"
  queue.pause()
  queue.resume()
  expect queue.listen(1) == "1b"
}
