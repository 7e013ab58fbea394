// Listens to documents with first names.

import ../spoken { Narrator }
import ../src/markup { pieces_of }
import ./listener { heard_of, listen, narrate, push_all, texts }

fn said_of(markup: Str) -> List<Text> {
  texts(narrate(pieces_of(markup), Narrator.with_first_names()))
}

const longer_term = `Pay within {-Ann Whitfield-Lee:30}{+Ann Whitfield-Lee:45} days.`

test "a cue says the first name, and lists the whole one" {
  heard = narrate(pieces_of(longer_term), Narrator.with_first_names())
  expect texts(heard) == [
    "1 change. The sentence now reads: Pay within 45 days.",
    "After “Pay within”, Ann changed “30” to “45”.",
  ]
  expect heard.map(said => (said.authors, said.start, said.end))
    == [(["Ann Whitfield-Lee"], 0, 21), (["Ann Whitfield-Lee"], 11, 15)]
}

test "names are whole unless the reader asks" {
  expect heard_of(longer_term) == [
    "1 change. The sentence now reads: Pay within 45 days.",
    "After “Pay within”, Ann Whitfield-Lee changed “30” to “45”.",
  ]
}

test "every round of a history has first names" {
  offers = `{-Ann Lee, Esq. 1:30}{+Ann Lee, Esq. 1 -Stone, Bob T. 2:60}{+Stone, Bob T. 2:45}`
  expect said_of("Pay within {offers} days.") == [
    "Round 2. 1 change. The sentence now reads: Pay within 45 days.",
    "After “Pay within”, Bob changed “60” to “45”.",
    "Earlier, in round 1. After “Pay within”, Ann changed “30” to “60”.",
  ]
}

test "the parts of a shared number have first names" {
  expect said_of(`The fee is ${-Ann Lee:1}{+Stone, Bob, Jr.:2},500.`) == [
    "1 change. The sentence now reads: The fee is $2,500.",
    "After “The fee is”, Ann and Bob changed “$1,500” to “$2,500”. "
      + "Within that, Ann deleted “1” and Bob inserted “2”.",
  ]
}

test "a rewording and a whole sentence have first names" {
  reworded = `{-Ann Lee:Seller}{+Ann Lee:Buyer} may {-Ann Lee:not }give {+Ann Lee:ir}revocable`
  expect said_of(reworded + ` notice. {+Jean-Noël Roy:Title passes.}`) == [
    "Ann reworded a sentence. It used to read: Seller may not give revocable notice.",
    "It now reads: Buyer may give irrevocable notice.",
    "Jean-Noël inserted a sentence: Title passes.",
  ]
}

test "the document's own words are never shortened" {
  expect said_of(`Notices go to {-Ann Lee:Ann Lee}{+Ann Lee:Bob Stone}.`) == [
    "1 change. The sentence now reads: Notices go to Bob Stone.",
    "After “Notices go to”, Ann changed “Ann Lee” to “Bob Stone”.",
  ]
}

test "a name with no first name to say is said as ever" {
  expect said_of(
    `{+Legal:Buyer pays. }{+Dr. Eve Park:Seller ships. }{+:Title passes. }`
      + `{+  Cyd  Moss :Risk follows.}`
  )
    == [
      "Legal inserted a sentence: Buyer pays.",
      "Dr. Eve Park inserted a sentence: Seller ships.",
      "Someone unnamed inserted a sentence: Title passes.",
      "Cyd inserted a sentence: Risk follows.",
    ]
}

test "two people with one first name aren't heard as one" {
  expect said_of(`${-Ann Lee:1}{+Ann Park:2},50{+Bob Stone:0}`) == [
    "Ann Lee, Ann Park and Bob changed “$1,50” to “$2,500”. "
      + "Within that, Ann Lee deleted “1”, Ann Park inserted “2” and Bob inserted “0”.",
  ]
  expect said_of(`{+Ann Lee 1 -Ann 2:Buyer pays.}`) == [
    "Round 2. Ann deleted a sentence: Buyer pays.",
    "Earlier, in round 1. Ann Lee inserted a sentence: Buyer pays.",
  ]
}

test "a namesake who turns up while I listen changes only the cues that follow" {
  (namesake, called) = each(("Ann Park", "Ann Park"), ("Ann", "Another Ann"))
  var narrator = Narrator.with_first_names()
  push_all(edit narrator, pieces_of("\{+Ann Lee:Buyer pays.}\n"))
  expect texts(listen(edit narrator)) == ["Ann inserted a sentence: Buyer pays."]

  if each(false, true) { narrator.finish() }
  expect narrator.replay(:everything)
  expect texts(
    narrate(pieces_of("\{+{namesake}:Seller ships.}\n\{+Ann Lee:Title passes.}"), narrator)
  )
    == [
      "Ann inserted a sentence: Buyer pays.",
      "{called} inserted a sentence: Seller ships.",
      "Ann Lee inserted a sentence: Title passes.",
    ]
}

test "a kept, empty or refused run makes nobody a namesake" {
  var narrator = Narrator.with_first_names()
  narrator.push(:kept, "Ann Park", "Fees\n")
  narrator.push(:inserted, "Ann Park", "")
  expect narrator.push(:inserted, "Ann Park", [0xff]) fails :text_not_utf8
  expect narrator.push_in_round(:inserted, 100, "Ann Park", "a") fails :round_out_of_range
  expect texts(narrate(pieces_of(`{+Ann Lee:Pay.}`), narrator)) == ["Ann inserted a sentence: Pay."]
}
