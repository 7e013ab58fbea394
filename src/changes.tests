import ./markup { cells_of }
import ./redline { text_of }

// Writes each change as "old>new".
fn changes_in(markup: Str) -> List<Text> {
  cells = cells_of(markup)
  find_changes(cells).map(span => {
    change = cells[span.start..span.end]
    "{text_of(reading(change, :before))}>{text_of(reading(change, :after))}"
  })
}

test "scraps are widened to their word" {
  expect changes_in(`The Less{-Ann:o}{+Ann:e}{-Ann:r}{+Ann:e} pays.`) == ["Lessor>Lessee"]
  expect changes_in(`It is {+Ann:ir}revocable.`) == ["revocable>irrevocable"]
}

test "words that are split or joined are whole in both versions" {
  expect changes_in(`if any{-Ann: }one asks`) == ["any one>anyone"]
  expect changes_in(`it may{+Ann: }be so`) == ["maybe>may be"]
}

test "scraps are widened to their number" {
  expect changes_in(`Pay $1{+Ann:5},{-Ann:5}{+Ann:0}00.`) == ["$1,500>$15,000"]
  expect changes_in(`Pay {-Ann:$}{+Ann:€}500.`) == ["$500>€500"]
  expect changes_in(`Pay $5 {-Ann:m}{+Ann:b}illion.`) == ["$5 million>$5 billion"]
  expect changes_in(`in one hundred{+Ann: and ten} days`) == ["one hundred>one hundred and ten"]
  expect changes_in(`at 1{+Ann:.}5%`) == ["15%>1.5%"]
}

test "punctuation beside a word is a change of its own" {
  expect changes_in(`packing{+Ann:,} or shipping{-Ann:.}{+Ann:;}`) == [">,", ".>;"]
}

test "neighboring words are one change only if one person edited them" {
  expect changes_in(`use {-Ann:best}{+Ann:good} {-Ann:efforts}{+Ann:faith}`)
    == ["best efforts>good faith"]
  expect changes_in(`use {-Ann:best}{+Ann:good} {-Bob:efforts}{+Bob:faith}`)
    == ["best>good", "efforts>faith"]
  expect changes_in(`Buyer {-Ann:shall}{+Bob:may} pay`) == ["shall>", ">may"]
}

test "a word that two people edited is kept apart from the rest of their work" {
  expect changes_in(`{+Ann:a }{+Bob:non-}{+Ann:exclusive right}`)
    == [">a ", ">non-exclusive", "> right"]
}
