// Follows negotiations round by round, as a listener hears them.

import ../spoken { Narrator }
import ../src/markup { pieces_of }
import ./listener { heard_of, listen, narrate, push_all, texts }

fn narrator_of(markup: Str) -> Narrator {
  var narrator = Narrator.new()
  push_all(edit narrator, pieces_of(markup))
  narrator.finish()
  narrator
}

test "a counteroffer is heard first, and then the offer that it struck" {
  heard = narrate(pieces_of(`Pay within {-Ann 1:30}{+Ann 1 -Bob 2:60}{+Bob 2:45} days.`))
  expect texts(heard) == [
    "Round 2. 1 change. The sentence now reads: Pay within 45 days.",
    "After “Pay within”, Bob changed “60” to “45”.",
    "Earlier, in round 1. After “Pay within”, Ann changed “30” to “60”.",
  ]
  expect heard.map(said => (said.sentence, said.round, said.authors, said.start, said.end))
    == [(1, 2, ["Bob"], 0, 23), (1, 2, ["Bob"], 13, 17), (1, 1, ["Ann"], 11, 15)]
}

test "a number is whole in each round's own drafts" {
  heard = heard_of(`The cap is ${-Ann 1:1}{+Ann 1 -Bob 2:5}{+Bob 2:2},{-Ann 3:0}{+Ann 3:5}00,000.`)
  expect heard == [
    "Round 3. 1 change. The sentence now reads: The cap is $2,500,000.",
    "After “The cap is”, Ann changed “$2,000,000” to “$2,500,000”.",
    "Earlier, in round 2. After “The cap is”, Bob changed “$5,000,000” to “$2,000,000”.",
    "Earlier, in round 1. After “The cap is”, Ann changed “$1,000,000” to “$5,000,000”.",
  ]
}

const audit = `Title passes. {+Ann 1:Buyer may audit }{+Ann 1 -Bob 2:twice}{+Bob 2:once}`
  + `{+Ann 1: a year. }{+Ann 1 -Bob 2:Seller bears the cost.}`

test "a new sentence that was changed or struck has a history of its own" {
  heard = narrate(pieces_of(audit))
  expect texts(heard) == [
    "Round 2. 1 change. The sentence now reads: Buyer may audit once a year.",
    "After “Buyer may audit”, Bob changed “twice” to “once”.",
    "Earlier, in round 1. Ann inserted a sentence: Buyer may audit twice a year.",
    "Round 2. Bob deleted a sentence: Seller bears the cost.",
    "Earlier, in round 1. Ann inserted a sentence: Seller bears the cost.",
  ]
  expect heard.map(said => said.sentence) == [1, 1, 1, 2, 2]
}

test "an earlier note says what became of a word, and the document's words are left alone" {
  heard = heard_of(`Seller is now providing {-Ann 1:s}{+Ann 1 -Bob 4:S}{+Bob 4:s}ervices.`)
  expect heard == [
    "Round 4. 1 change. The sentence now reads: Seller is now providing services.",
    "After “is now providing”, Bob changed “Services” to “services”. Note that “capitalized Services” is now “services”.",
    "Earlier, in round 1. After “is now providing”, Ann changed “services” to “Services”. Note that “services” became “capitalized Services”.",
  ]
}

test "an earlier rewording says how the sentence then read" {
  heard = heard_of(
    `{-Ann 1:Seller}{+Ann 1:Buyer} may {-Ann 1:not }give {+Ann 1 -Bob 2:ir}revocable notice.`
  )
  expect heard == [
    "Round 2. 1 change. The sentence now reads: Buyer may give revocable notice.",
    "After “Buyer may give”, Bob changed “irrevocable” to “revocable”.",
    "Earlier, in round 1. Ann reworded a sentence. It used to read: Seller may not give revocable notice.",
    "It then read: Buyer may give irrevocable notice.",
  ]
}

test "edits with no round come before round 1" {
  heard = heard_of(
    `Seller is {+Ann 1:not }liable. {-Cyd:Seller}{+Cyd:Buyer} packs`
      + `{+Bob 2:,} or ships. {+Cyd:Title passes.}`
  )
  expect heard == [
    "Round 1. 1 change. The sentence now reads: Seller is not liable.",
    "After “Seller is”, Ann inserted “not”.",
    "Round 2. 1 change. The sentence now reads: Buyer packs, or ships.",
    "After “Buyer packs”, Bob inserted “comma”.",
    "Earlier. Before “packs or ships”, Cyd changed “Seller” to “Buyer”.",
    "Cyd inserted a sentence: Title passes.",
  ]
}

test "sentences that a round joined are one history" {
  heard = narrate(
    pieces_of(
      `The {-Ann 1:fee}{+Ann 1:price} is due{-Bob 2:.}{+Bob 2: when} Seller ships the {-Cyd 1:parts}{+Cyd 1:goods}.`
    )
  )
  expect texts(heard) == [
    "Round 2. 1 change. The sentence now reads: The price is due when Seller ships the goods.",
    "After “price is due”, Bob changed “full stop” to “when”.",
    "Earlier, in round 1. After “The”, Ann changed “fee” to “price”.",
    "Earlier, in round 1. After “Seller ships the”, Cyd changed “parts” to “goods”.",
  ]
  expect heard.all(said => said.sentence == 1)
}

test "replaying a sentence goes back to the start of its history" {
  var narrator = narrator_of(audit)
  for _ in 0..2 {
    expect narrator.next() is some(cue) and narrator.done(cue.ticket)
  }

  expect narrator.next()?.utterance.round == 1
  expect narrator.replay(:sentence)
  expect listen(edit narrator) == narrate(pieces_of(audit))
}

test "a run that's refused says why, and changes nothing" {
  var narrator = Narrator.new()
  narrator.push(:kept, "", "Pay within ")

  for round in [0, 100, -1, 257, Int.min_value(), Int.max_value()] {
    expect narrator.push_in_round(:inserted, round, "Ann", "x") fails :round_out_of_range
    expect narrator.push_in_round(:deleted, round, "Ann", "x") fails :round_out_of_range
    expect narrator.push_inserted_then_deleted(
      round,
      "Ann",
      99,
      "Bob",
      "x",
    ) fails :round_out_of_range
    expect narrator.push_inserted_then_deleted(1, "Ann", round, "Bob", "") fails :round_out_of_range
  }

  expect narrator.push_inserted_then_deleted(2, "Ann", 2, "Bob", "x") fails :deletion_not_later
  expect narrator.push_inserted_then_deleted(3, "Ann", 2, "Bob", "x") fails :deletion_not_later
  expect narrator.push_inserted_then_deleted(1, [0xff], 2, "Bob", "x") fails :inserter_not_utf8
  expect narrator.push_inserted_then_deleted(1, "Ann", 2, [0xff], "x") fails :deleter_not_utf8
  expect narrator.push_inserted_then_deleted(1, "Ann", 2, "Bob", [0xff]) fails :text_not_utf8
  expect narrator.push_in_round(:inserted, 1, [0xff], "x") fails :author_not_utf8
  expect narrator.push_in_round(:deleted, 1, "Ann", ['x', 0xff]) fails :text_not_utf8

  rest = `{-Ann 1:30}{+Ann 1 -Bob 2:60}{+Bob 2:45} days.`
  push_all(edit narrator, pieces_of(rest))
  narrator.finish()
  expect listen(edit narrator) == narrate(pieces_of("Pay within {rest}"))
}

test "someone may strike their own word, many rounds later" {
  expect heard_of(`Seller is {+Ann 1 -Ann 99:not }liable.`) == [
    "Round 99. 1 change. The sentence now reads: Seller is liable.",
    "After “Seller is”, Ann deleted “not”.",
    "Earlier, in round 1. After “Seller is”, Ann inserted “not”.",
  ]
}

test "a history is ready when the last of its rounds has ended it" {
  var narrator = Narrator.new()
  push_all(edit narrator, pieces_of(`Pay{+Ann 1: us}{+Bob 2: now}. {+Ann 1:Sign. }`))
  expect narrator.status() == :caught_up
  push_all(edit narrator, pieces_of(`{-Bob 2:G}`))
  expect listen(edit narrator).map(said => (said.sentence, said.round)) == [(1, 2), (1, 2), (1, 1)]
}

test "a new label joins the history of the sentence that it labels" {
  heard = narrate(pieces_of("Fees.\{+Ann 1:\n2.} Buyer \{+Bob 2:now }pays."))
  expect heard.map(said => (said.sentence, said.round)) == [(1, 2), (1, 2), (1, 1)]
}

test "until a round has been pushed, nothing is held back for one" {
  var narrator = Narrator.new()
  push_all(edit narrator, pieces_of("Fees.\{+Cyd:\n2.} Buyer "))
  expect listen(edit narrator).size == 1

  push_all(
    edit narrator,
    pieces_of("\{+Bob 2:now }pays.\nTax.\{+Cyd:\n3.} Seller \{+Bob 2:then }pays.\n"),
  )
  expect listen(edit narrator).map(said => (said.sentence, said.round))
    == [(2, 2), (2, 2), (3, 2), (3, 2), (3, 0)]
}

test "finishing ends the sentence in every round, and a pasted one is still compared" {
  var narrator = narrator_of(`{+Ann 3 -Bob 5:We pack or ship}`)
  push_all(edit narrator, pieces_of(`{+Bob 5:We pack, or ship}`))
  narrator.finish()
  expect listen(edit narrator).map(said => "{said.sentence}: {said.text}") == [
    "1: Round 5. Bob deleted a sentence: We pack or ship",
    "1: Earlier, in round 3. Ann inserted a sentence: We pack or ship",
    "2: Round 5. Bob inserted a sentence: We pack, or ship Note that the deleted sentence has"
      + " “pack or”, and the inserted one has “pack comma or”.",
  ]
}

test "an empty paragraph that was added and then struck is one history" {
  expect heard_of("Fees\n\{+Ann 1 -Bob 2:\n}\nTax") == [
    "Round 2. Bob deleted “paragraph break”.",
    "Earlier, in round 1. Ann inserted “paragraph break”.",
  ]
}
