import ./changes { find_changes }
import ./markup { cells_of }

fn said(markup: Str) -> Text {
  cells = cells_of(markup)
  changes = find_changes(cells)
  comparison = Comparison.new(cells, changes)
  changes.map(change => comparison.describe(change)).join(" | ")
}

test "a change is placed by the words beside it" {
  expect said(`The Buyer shall pay $1{+Ann:5},{-Ann:5}{+Ann:0}00.`)
    == "After “Buyer shall pay”, Ann changed “$1,500” to “$15,000”."
  expect said(`{-Ann:Only }Buyer may end it.`) == "Before “Buyer may end”, Ann deleted “Only”."
  expect said(`{-Ann:3}{+Ann:6}0`) == "Ann changed “30” to “60”."
}

test "punctuation is named" {
  expect said(`packing{+Ann:,} or`) == "After “packing”, Ann inserted “comma”."
  expect said(`pays{-Ann:.}{+Ann:; and}`)
    == "After “pays”, Ann changed “full stop” to “semicolon and”."
}

test "spacing is named, apart from the usual space beside a word" {
  expect said(`shall {+Ann:not }pay`) == "After “shall”, Ann inserted “not”."
  expect said(`shall {+Ann: }pay`) == "After “shall”, Ann inserted “blank space”."
  expect said(`we {+Ann: must}{-Ann:may}`) == "After “we”, Ann changed “may” to “blank space must”."
  expect said("Pay.\{-Ann: }\{+Ann:\n}Go")
    == "After “Pay”, Ann changed “blank space” to “paragraph break”."
  expect said(`or{-Ann:,}{+Ann:, }`) == "After “or”, Ann changed “comma” to “comma blank space”."
}

test "a stray space is named even if the word beside it changed too" {
  expect said("pay\{+Ann:s }{each(".", "?", "!", ",", ";", ":", "”", "—now")}")
    .ends_with("changed “pay” to “pays blank space”.")
  expect said("{each("(", "“", "now—")}\{+Ann: re}pay").ends_with("to “blank space repay”.")
  expect said(`{+Ann:add }.5`) == "Before “.5”, Ann inserted “add”."
}

test "an edit that changes nothing is still announced" {
  expect said(`{-Ann:3}{+Ann:3}0`) == "Ann retyped “30”, leaving it as it was."
}

test "a number that two people edited is said whole, and then who did what" {
  expect said(`${-Ann:1}{+Ann:2}5,{-Bob:0}{+Bob:5}00`)
    == "Ann and Bob changed “$15,000” to “$25,500”. Within that, Ann deleted “1”, "
      + "Ann inserted “2”, Bob deleted “0” and Bob inserted “5”."
}

test "one person's deletion and another's insertion are told apart" {
  expect said(`{-Ann:shall}{+Bob:may}`)
    == "Before “may”, Ann deleted “shall”. | Bob inserted “may”."
}

test "an edit with no author isn't credited to anyone else" {
  expect said(`{+:un}{+Ann:fit}`)
    == "Someone unnamed and Ann inserted “unfit”. "
      + "Within that, Someone unnamed inserted “un” and Ann inserted “fit”."
}

test "forms that sound the same are told apart" {
  expect said(`{-Ann:b}{+Ann:B}uyer`)
    == "Ann changed “buyer” to “Buyer”. Note that “buyer” is now “capitalized Buyer”."
  expect said(`re{-Ann:-}sign`)
    == "Ann changed “re-sign” to “resign”. Note that “re hyphen sign” is now “resign”."
  expect said(`1{-Ann:,}{+Ann:.}500`)
    == "Ann changed “1,500” to “1.500”. Note that “1 comma 500” is now “1 full stop 500”."
}

test "a soundalike is found inside a longer change" {
  expect said(`{-Ann:the buyer pays}{+Ann:a Buyer pays}`)
    == "Ann changed “the buyer pays” to “a Buyer pays”. Note that “buyer” is now “capitalized Buyer”."
  expect said(`{-Ann:any one else}{+Ann:anyone here}`)
    == "Ann changed “any one else” to “anyone here”. Note that “any blank space one” is now “anyone”."
}

test "a retyped phrase whose only change is a comma needs no note" {
  expect said(`{-Ann:pack or ship}{+Ann:pack, or ship}`)
    == "Ann changed “pack or ship” to “pack comma or ship”."
}

test "an amount that turns negative says so" {
  expect said(`{-Ann:5}{+Ann:(6)}`)
    == "Ann changed “5” to “(6)”. Note that “5” is now “open parenthesis 6 close parenthesis”."
}

test "a note doesn't suggest that a mark was dropped when it wasn't" {
  expect said(`12{+Ann: }(b)`).ends_with("“12 blank space open parenthesis b close parenthesis”.")
}

test "a leading dash or point is noted, even if the digits change too" {
  expect said(`{-Ann:5}{+Ann:-6}`).ends_with("Note that “5” is now “hyphen 6”.")
  expect said(`{-Ann:5}{+Ann:–6}`).ends_with("is now “en dash 6”.")
  expect said("\{-Ann:5}\{+Ann:\u{2011}6}").ends_with("is now “no-break hyphen 6”.")
  expect said(`{-Ann:.5}{+Ann:6}`).ends_with("Note that “full stop 5” is now “6”.")
}

test "a stray accent is named" {
  expect said("\{+Ann:\u{301}}") == "Ann inserted “acute accent”."
}
