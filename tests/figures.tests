// Checks that each figure's signs are heard, when figures stand together as one number.

import ./listener { all_said, heard_of, voiced }

test "a loss is named though another figure stands beside it" {
  first = `Net income for 2026 {-Ann:$500}{+Ann:($600)}.`
  second = `{+Ann:Within thirty (30) days, book $100 ($300).}`
  expect heard_of("{first} {second}") == [
    "1 change. The sentence now reads: Net income for 2026 ($600).",
    "After “Net income for”, Ann changed “2026 $500” to “2026 ($600)”. "
      + "Note that “2026 blank space dollar sign 500” is now "
      + "“2026 blank space open parenthesis dollar sign 600 close parenthesis”.",
    "Ann inserted a sentence: Within thirty (30) days, book $100 ($300). "
      + "Note that “$100 ($300)” is written "
      + "“dollar sign 100 blank space open parenthesis dollar sign 300 close parenthesis”.",
  ]
}

fn is_noted(redline: Str) -> Bool { all_said(redline).contains("Note") }

// Each has "N" for its digits.
const signed: List<Text> = ["N", "-N", "(N)", "+N", "N+", "> N", "(-N)"]
const amounts: List<Text> = ["$N", "($N)", "$(N)", "-$N"]
const millions: List<Text> = ["$N million", "($N million)", "-$N million"]

// Returns each way to give these figures signs, with a space between them.
fn rows(forms: [Text], figures: [Int]) -> List<Text> {
  var found: List<Text> = [""]
  for figure in figures {
    found = found.flat_map(row => forms.map(form => "{row} {form.replace("N", "{figure}")}"))
  }

  found.map(row => "{row.trim()}")
}

test "no two ways of signing figures sound alike, when they come or go together" {
  forms = each(signed, amounts, millions)
  redline = each(`It is {+Ann:ROW }now.`, `{-Ann:It is ROW.}`, `It is 2026{+Ann: ROW}.`)
  all = rows(forms, each([100, 200][..], [100, 200, 300][..]))
  expect Set.of(all.map(row => voiced(all_said(redline.replace("ROW", row))))).size == all.size
}

test "changed figures get a note just if one of them has other signs than it had" {
  forms = each(signed, amounts.filter(form => form != "$(N)"), millions)
  inserter = each("Ann", "Bob")
  for old_at, was in rows(forms, [100, 200]) {
    for new_at, now in rows(forms, [300, 400]) {
      expect is_noted("It is \{-Ann:{was}}\{+{inserter}:{now}}.") == (old_at != new_at)
    }
  }
}

test "a figure's signs get the note that they'd get alone, whatever figure is beside it" {
  (ahead, behind) = each(
    ("2026 ", ""),
    ("", " 2026"),
    ("-7 ", " (800)"),
    ("($700) ", ""),
    ("7% ", ""),
    ("thirty (30) ", ""),
    ("2026 USD ", ""),
    ("700—", ""),
  )
  for old_form in signed + amounts {
    for new_form in signed + amounts {
      edits = "\{-Ann:{old_form.replace("N", "50")}}\{+Ann:{new_form.replace("N", "60")}}"

      // "> " isn't a sign after a dash.
      if ahead.ends_with("—") and edits.contains(">") { continue }
      expect is_noted("It is {ahead}{edits}{behind}.") == is_noted("It is {edits}.")
    }
  }
}

test "a figure that comes or goes beside another gets a note just for its own signs" {
  (tracked, has_sign) = each(("300", false), ("-300", true), ("(300)", true), ("($3)", true))
  sign = each("+", "-")
  for neighbor in ["100", "-100", "(100)"] {
    expect is_noted("It is {neighbor}\{{sign}Ann: {tracked}}.") == has_sign
    expect is_noted("It is \{{sign}Ann:{tracked} }{neighbor}.") == has_sign
  }
}

test "parentheses that a figure gains or loses after unchanged words are named" {
  words = each("first quarter", "Euro", "thirty", "2026 first half", "$5 million", "second")
  (plain, enclosed) =
    each(("$500", "($600)"), ("50", "(60)"), ("USD 5", "(USD 6)"), ("$5 million", "$(6) million"))
  for (was, now) in [(plain, enclosed), (enclosed, plain)] {
    for redline in [`WORDS {-Ann:WAS}{+Ann:NOW}`, `{-Ann:WORDS WAS}{+Bob:WORDS NOW}`] {
      edits = redline.replace("WORDS", words).replace("WAS", was).replace("NOW", now)
      expect all_said("The {edits} stands.").contains("open parenthesis")
    }
  }
}

test "other parentheses after number words are taken to repeat them, and a label is no loss" {
  number = each(
    "thirty (30)",
    "30 (thirty)",
    "2.1 Thirty (30)",
    "$5 million ($5,000,000)",
    "five million ($5 million)",
    "Five Hundred and 50/100 Dollars ($500.50)",
    "5 (2)",
    "5 (a)(2) (3)",
    "5(1A)",
    "12(b)(100)",
  )
  for redline in [`See {+Ann:N }now.`, `{-Ann:See N now.}`, `See {-Ann:7}{+Ann:N} now.`] {
    expect not is_noted(redline.replace("N", number))
  }
}

test "a label or a repeated figure needs no note when it comes, goes or changes" {
  expect not is_noted(
    each(
      `Within thirty{+Ann: (30)} days.`,
      `Within {-Ann:thirty (30)}{+Ann:forty (40)} days.`,
      `Within {-Ann:thirty 30}{+Ann:forty (40)} days.`,
      `Within {-Ann:thirty (30)}{+Ann:45} days.`,
      `The first quarter (${-Ann:5}{+Ann:6}00) stands.`,
      `See 5 {+Ann:(2) }now.`,
      `See 5 ({-Ann:1}{+Ann:2}) now.`,
      `See {-Ann:(1) }(2) now.`,
    )
  )
}

test "such parentheses are named too when another number keeps the two forms from being matched" {
  (was, now) = each(("$500", "($600)"), ("($500)", "$600"))
  redline = each(
    `{-Ann:first quarter WAS}{+Ann:first quarter NOW under clause 5}`,
    `{-Ann:first quarter WAS under clause 5}{+Bob:first quarter NOW}`,
    `first quarter {+Ann:NOW under clause 5}{-Ann:WAS}`,
  )
  said = all_said("The {redline.replace("WAS", was).replace("NOW", now)} stands.")
  expect said.count("open parenthesis") == 1 and not said.contains("is now")
}

test "parentheses after an amount are a loss if they have a scale of their own" {
  expect heard_of(`{+Ann:We lost $5 million ($6 million). We owe $5 million ($5,000,000).}`) == [
    "Ann inserted a sentence: We lost $5 million ($6 million). "
      + "Note that “$5 million ($6 million)” is written “dollar sign 5 blank space million "
      + "blank space open parenthesis dollar sign 6 blank space million close parenthesis”.",
    "Ann inserted a sentence: We owe $5 million ($5,000,000).",
  ]
}

test "a loss beside another figure is named in the round that made it one" {
  expect heard_of(`Net income for 2026 {-Ann 1:$500}{+Ann 1 -Bob 2:($600)}{+Bob 2:($700)}.`) == [
    "Round 2. 1 change. The sentence now reads: Net income for 2026 ($700).",
    "After “Net income for”, Bob changed “2026 ($600)” to “2026 ($700)”.",
    "Earlier, in round 1. After “Net income for”, Ann changed “2026 $500” to “2026 ($600)”. "
      + "Note that “2026 blank space dollar sign 500” became "
      + "“2026 blank space open parenthesis dollar sign 600 close parenthesis”.",
  ]
}
