// What's heard of the signs of a number that has only an old or only a new form.

import ./listener { all_said, heard_of, voiced }
import ./redlines { numbers }

test "an inserted number's sign is named" {
  expect heard_of(`The margin is {+Ann:at -5% }in May.`) == [
    "1 change. The sentence now reads: The margin is at -5% in May.",
    "After “The margin is”, Ann inserted “at -5%”. "
      + "Note that “-5%” is written “hyphen 5 percent sign”.",
  ]
}

test "a deleted number's parentheses are named" {
  expect heard_of(`The result{-Ann: of ($5,000)} is final.`) == [
    "1 change. The sentence now reads: The result is final.",
    "After “The result”, Ann deleted “of ($5,000)”. Note that “($5,000)” is written "
      + "“open parenthesis dollar sign 5 comma 000 close parenthesis”.",
  ]
}

test "a loss in a whole sentence is named, and its labels aren't" {
  sentence = "(1) Within thirty (30) days, Buyer books (500) under (a)(2)."
  expect heard_of("\{+Ann:{sentence}}") == [
    "Ann inserted a sentence: {sentence} "
      + "Note that “(500)” is written “open parenthesis 500 close parenthesis”.",
  ]
}

// Each puts a number in place of "N", where no other number answers it.
const surroundings: List<Text> = [
  `It is {+Ann:N }in May.`,
  `It is{+Ann: about N in all}.`,
  `It is {-Ann:nil}{+Ann:N}.`,
  `It is {-Bob:nil}{+Ann:N}.`,
  `It is {-Ann:next to nothing}{+Ann:about N in all}.`,
  `It is {+Bob:at }{+Ann:N }{+Bob:or so }in May.`,
  `It is {-Ann:-7}{+Ann:-8 or N}.`,
  `It is {-Bob:-7}{+Ann:-8 or N}.`,
  `It is {-Ann:-7 or 9}{+Ann:-7 or N or 9}.`,
  `It is {+Ann:N or }-{-Ann:7}{+Ann:8}.`,
  `It is {-Ann:3 or }-7{+Ann:0 or N}.`,
  `It is {-Ann:N, we said,} so{+Ann: now}.`,
  `{-Ann:He}{+Ann:She} is {-Ann:up}{+Ann:down} by {+Ann:N }in {-Ann:May}{+Ann:June}.`,
  `{+Ann:It is N.}`,
  `{+Ann:N is what we owe}`,
  `{-Ann:We pay. We ship.}{+Bob:You owe -7, N and (800).}`,
]

// Makes each insertion a deletion, and the reverse.
fn undone(redline: Str) -> Text {
  redline.replace(`{+`, `{?`).replace(`{-`, `{+`).replace(`{?`, `{-`)
}

test "no two signs sound alike on a number that comes or goes, wherever it stands" {
  signs = "|-|−|–|\u{2010}|\u{2011}|\u{2012}|+|±|.|#|<|>|≤|≥|~|≈|-.|<-|< |+/-|>=|<=|+-|>= ".split(
    '|'
  ).list()
  forms = each(
    signs.map(sign => "{sign}600") + ["600+", "(600)", "(-600)", "-(600)"],
    ["$6 million", "-$6 million", "$-6 million", "($6 million)", "$(6) million", "$.6 million"],
    ["USD 600", "USD (600)", "USD -600", "(USD 600)", "USD ([600])"],
    ["ten percent (10%)", "ten percent (-10%)", "ten percent (.10%)"],
  )
  surrounding = each(surroundings)
  redline = each(surrounding, undone(surrounding))
  heard = forms.map(form => voiced(all_said(redline.replace("N", form))))
  expect Set.of(heard).size == forms.size
}

test "a number that comes or goes has a note just if it would when changed from a bare figure" {
  number =
    each(numbers + ["(500)", "(50%)", "(50) million", "(5.5)", "(½)", "(1)(100)", "65+", "3-4"])
  has_sign = all_said("It is \{-Ann:7}\{+Ann:{number}}.").contains("Note")
  for redline in [`It is {+Ann:N }in May.`, `It is {-Ann:nil}{+Ann:N}.`, `{+Ann:It is N.}`] {
    for either in [redline, undone(redline)] {
      expect all_said(either.replace("N", number)).count("Note") == if has_sign { 1 } else { 0 }
    }
  }
}

test "a label that comes or goes has no note" {
  label = each("(1)", "(50)", "(a)(2)", "(12)(iv)(B)", "(1) (2)", "([1])", "(one)")
  redline = each(`See {+Ann:N }below.`, `{+Ann:N We pay under N.}`)
  expect not all_said(each(redline, undone(redline)).replace("N", label)).contains("Note")
}

test "each signed number in a sentence or a change has its own note, in order" {
  redline = each(`{+Ann:Use -1, 2, +3 or -1.}`, `Use{-Ann: -1, 2, +3 or -1}.`)
  expect all_said(redline).split_text(" Note that ").list()[1..] == [
    "“-1” is written “hyphen 1”.",
    "“+3” is written “plus sign 3”.",
    "“-1” is written “hyphen 1”.",
  ]
}

test "a number that has both forms has no note on the signs that it keeps" {
  redline = each(
    `It is -{-Ann:5}{+Bob:6}.`,
    `It is {-Ann:-5}{+Ann:-6}.`,
    `It is {-Ann:-5}{+Bob:-6}.`,
    `It is {-Ann:(500) in May}{+Bob:about (600) in June}.`,
    `It is {-Ann:-5 or -6}{+Ann:-5 or -6}.`,
    `It is {-Ann:3 or -5 or 4}{+Ann:-5}.`,
    `It is {-Ann:at -5} {+Ann:near -6}.`,
    `It is {+Ann:9 or }9{-Ann:5}{+Ann:6} or (50{+Ann:0}).`,
  )
  expect not all_said(each(redline, undone(redline))).contains("Note")
}
