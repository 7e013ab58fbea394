import ./markup { pieces_of }
import ./redline { reading, text_of }

fn Rounds.push_markup(edit self, markup: Str) -> List<Revision> {
  pieces_of(markup).flat_map(piece => @push(piece.tracking(), piece.text))
}

fn revisions_in(markup: Str) -> List<Revision> {
  var rounds = Rounds.new()
  ended = rounds.push_markup(markup)
  (ended + rounds.flush()).sorted_by(revision => revision.round)
}

fn drafts_in(markup: Str) -> List<Text> {
  revisions_in(markup).map(revision => {
    was = text_of(reading(revision.cells, :before))
    now = text_of(reading(revision.cells, :after))
    "{revision.round}: {was}|{now}"
  })
}

test "each round goes from the draft that it received to the one that it left" {
  expect drafts_in(`Sign. Pay {-Ann 1:30}{+Ann 1 -Bob 99:60}{+Bob 99:45}. Go.`)
    == ["1: Pay 30. |Pay 60. ", "99: Pay 60. |Pay 45. "]
}

test "a round's sentence begins where its own drafts say, however late its first edit comes" {
  expect drafts_in(`We pay{+Bob 5:.} Seller ships{+Ann 3: now}{+Cyd 7: too}.`) == [
    "3: We pay Seller ships.|We pay Seller ships now.",
    "5: We pay Seller ships now.|We pay. Seller ships now.",
    "7: Seller ships now.|Seller ships now too.",
  ]
}

test "a character has the same place in every round" {
  for revision in revisions_in(`Pay {-Cyd:a}{-Ann 1:b}{-Bob 99:c}€`) {
    expect revision.cells.last()?.offset == 7 and revision.cells.last()?.end() == 10
  }
}

test "sentences that sound the same are only compared within a round" {
  deleted = `{-Ann 5:We pack or ship.}` + "\n"
  expect revisions_in(deleted + `{+Bob 5:We pack, or ship.}`)[1].notes[0].text().contains("comma")
  expect revisions_in(deleted + `{+Bob 6:We pack, or ship.}`)[1].notes == []
}

test "text is settled once its sentence has ended in every round" {
  var rounds = Rounds.new()
  _ = rounds.push_markup(`Go. We pay{-Bob 2:.} Seller`)
  expect rounds.settled() == 4
  _ = rounds.push_markup(" ships.\n")
  expect rounds.settled() == 26
}

test "a new label isn't settled, since a later round may change its sentence" {
  var rounds = Rounds.new()
  expect rounds.push_markup("Fees.\{+Ann 3:\n2.} Buyer").size == 1
  expect rounds.settled() == 6
}

test "a round isn't followed beyond the sentences that it changed" {
  var rounds = Rounds.new()
  for round in 1..=99 { _ = rounds.push_markup("Pay\{+Ann {round}: now}. ") }
  _ = rounds.push_markup("Go")
  expect rounds.followers.map(follower => follower.round) == [0, 1]
}
