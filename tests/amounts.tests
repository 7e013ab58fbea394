// Checks that a number is heard whole in each of the ways that contracts write one.

import random
import ./listener { has_both_forms, heard_of, told_of }
import ./redlines { scrappy_edit }

test "an amount in parentheses keeps its signs and units" {
  expect heard_of(`({-Ann:$5}{+Ann:$6} million)`)
    == ["Ann changed “($5 million)” to “($6 million)”."]
  expect heard_of(`-$({-Ann:5}{+Ann:6}00)`) == ["Ann changed “-$(500)” to “-$(600)”."]
  expect heard_of(`({-Ann:5}{+Ann:6}) %`) == ["Ann changed “(5) %” to “(6) %”."]
}

test "a space doesn't part a number from its sign" {
  expect heard_of(`< {-Ann:5}{+Ann:6}%`) == ["Ann changed “< 5%” to “< 6%”."]
}

// Returns every way to take one choice for each part. A part's choices have "|" between them.
fn combinations(parts: [Str]) -> List<Text> {
  var texts: List<Text> = [""]
  for part in parts {
    texts = texts.flat_map(text => part.split('|').map(choice => "{text}{choice}"))
  }

  texts
}

fn is_said_whole(number: Str) -> Bool {
  var rng = random.new(number.size)
  has_both_forms(told_of(scrappy_edit(number, "7", edit rng)), number, "7")
    and has_both_forms(told_of(scrappy_edit("7", number, edit rng)), "7", number)
}

test "a number is said whole with any mix of signs, units, spaces and parentheses" {
  signs = "|-|−|\u{2010}|\u{2012}|− |< |≥ |± |≈|+/-|+/- |>=|<= "
  figures = "5|.5|1,500|5 million|1 1/2|two hundred and five"
  parts: List<Str> = each(
    [signs, "|$|$ |$  ", figures],
    [signs, figures, "%| %|  €|+"],
    [signs, "|$|$ ", "(", figures, ")"],
    [signs, "(", "|-|$", figures, ")"],
    ["(", figures, ")%|) %|%)| €)"],
  )
  expect combinations(parts).filter(number => not is_said_whole(number)) == []
}

test "an amount keeps its currency code and its short scale" {
  expect heard_of(`{-Ann:USD}{+Ann:EUR} 500`) == ["Ann changed “USD 500” to “EUR 500”."]
  expect heard_of(`$5 {-Ann:m}{+Ann:b}n`) == ["Ann changed “$5 mn” to “$5 bn”."]
  expect heard_of(`HK$ {-Ann:5}{+Ann:6}`) == ["Ann changed “HK$ 5” to “HK$ 6”."]
}

test "a fraction keeps what it's a fraction of" {
  expect heard_of(`one-half of {-Ann:one}{+Ann:two} percent`)
    == ["Ann changed “one-half of one percent” to “one-half of two percent”."]
}

test "a number is said whole with any of the words that say how much it is" {
  figures = "5|1.5|five"
  scales = "| million| millions| lakhs| bn| mn| MM| M| K"
  fractions = "half|one-half|two thirds|three sixteenths|1/2|½|one and an eighth"
  parts: List<Str> = each(
    ["$|USD |EUR |GBP |JPY |CHF |INR |US$ |HK$ |R$ ", figures, scales],
    [figures, scales, " USD| CAD| yen| yuan| francs| rupees| pounds sterling"],
    [fractions, " of one| of 1| of a| a", " percent| per centum| million"],
    ["|one |zero ", "point five", "| percent"],
    ["one thousand|one-thousand|ten million", ", | and | ", "five hundred"],
  )
  expect combinations(parts).filter(number => not is_said_whole(number)) == []
}

test "a sign of several characters is said whole" {
  expect heard_of(`The tolerance is +/-{-Ann:5}{+Ann:6}%. {+Ann:Uptime must be >= 99%.}`) == [
    "1 change. The sentence now reads: The tolerance is +/-6%.",
    "After “The tolerance is”, Ann changed “+/-5%” to “+/-6%”.",
    "Ann inserted a sentence: Uptime must be >= 99%. Note that “>= 99%” is written "
      + "“greater-than sign equals sign blank space 99 percent sign”.",
  ]
}

test "a sign that's typed out is heard just as its single character is, wherever it stands" {
  (single, typed, single_name, typed_name) = each(
    ("±", "+/-", "plus-or-minus sign", "plus sign slash hyphen"),
    ("±", "+/−", "plus-or-minus sign", "plus sign slash minus sign"),
    ("≥", ">=", "greater-than-or-equal sign", "greater-than sign equals sign"),
    ("≤", "<=", "less-than-or-equal sign", "less-than sign equals sign"),
  )
  edits = [
    `S5{+Ann:0}`,
    `S {-Ann:5}{+Bob:6}`,
    `S $5{-Ann:0}`,
    `S-{+Ann:1}5`,
    `S ({+Ann:1}500)`,
    `[S] {+Ann:1}5`,
    `{+Ann:S}5`,
    `{-Ann:S }5`,
    `{-Ann:5}{+Ann:S6}`,
    `{-Ann:S 5}{+Bob:> 6}`,
    `{+Ann:S five percent}`,
    `{-Ann:S5}`,
    `{+Ann:1}5S`,
    `{+Ann:S}`,
  ]
  for ahead in ["", "It is ", "It is (", "It is 7 ", "It is $", "It is: ", "It is a* "] {
    for redline in edits.map(tracked => "{ahead}{tracked} now.") {
      expect heard_of(redline.replace("S", typed)) == heard_of(redline.replace("S", single))
        .map(said => said.replace(single, typed).replace(single_name, typed_name))
    }
  }
}

test "an amount in U.S. dollars is one number" {
  expect heard_of(`Pay {-Ann:ten}{+Ann:five} thousand U.S. dollars (${-Ann:10}{+Ann:5},000).`) == [
    "1 change. The sentence now reads: Pay five thousand U.S. dollars ($5,000).",
    "After “Pay”, Ann changed “ten thousand U.S. dollars ($10,000)” "
      + "to “five thousand U.S. dollars ($5,000)”.",
  ]
}

test "any amount is said whole with any name for American dollars" {
  figures = "5|$1,500.00|five|(500)|5 million|($5 million)|-($5 million)|ten (10)|5 M|[5]"
  countries = "U.S.|US|United States|u.s.|us|UNITED STATES|United\u{a0}States|[U.S.]"
  parts: List<Str> = [figures, " ", countries, " dollars| Dollar|  DOLLARS", "| ($5)"]
  expect combinations(parts).filter(number => not is_said_whole(number)) == []
}

test "a country is a word of its own, unless it's between a number and its dollars" {
  (ahead, behind) = each(
    ("Pay in ", " dollars"),
    ("Pay 5, ", " dollars"),
    ("Pay 5 ", " banks"),
    ("Pay 5 ", " euros"),
    ("Pay 5 ", " dollarized banks"),
    ("Pay 5 ", ", dollars"),
  )
  country = each("US", "United States")
  expect heard_of("{ahead}\{-Ann:{country}}\{+Ann:other}{behind}.")[1]
    .ends_with("changed “{country}” to “other”.")
}

test "United States dollars and a long sign are each said with their own number" {
  expect heard_of(`Pay {-Ann:5}{+Ann:6} United States dollars if uptime is {-Bob:>=}{+Bob:<=} 99%.`)
    == [
      "2 changes. The sentence now reads: Pay 6 United States dollars if uptime is <= 99%.",
      "After “Pay”, Ann changed “5 United States dollars” to “6 United States dollars”.",
      "After “if uptime is”, Bob changed “>= 99%” to “<= 99%”. "
        + "Note that “greater-than sign equals sign blank space 99 percent sign” "
        + "is now “less-than sign equals sign blank space 99 percent sign”.",
    ]
}
