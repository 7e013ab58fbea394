fn shortened(name: Text) -> Text { short_name(Frozen.of(name)) }

test "a first name is the first word, or the second after a comma" {
  name = each(
    "Ann Lee",
    "  Ann  Lee ",
    "Ann\tLee",
    "Ann\u{a0}Lee",
    "Ann Lee, Esq.",
    "Ann , Lee",
    "Lee, Ann",
    " Lee,  Ann T.",
    "Lee, Ann, Jr.",
    "Lee, Ann,,",
    ", Ann",
    "Jr., Ann",
  )
  expect shortened(name) == "Ann"
  expect shortened("de Vries, Eve") == "de"
}

test "a name with no first name to say is left whole" {
  name = each(
    "Legal",
    " Legal ",
    "Lee,",
    "Lee,Ann",
    "Lee, ,",
    "J. Park",
    "Dr. Eve Park",
    "Park, J.",
    "Park, J., Jr.",
  )
  expect shortened(name) == name
}

test "a blank name isn't shortened to “Someone”" {
  expect shortened(each("", "  ", "\u{200b} \u{200b}")) == "Someone unnamed"
}

// Each author's edit is announced before the next is pushed.
fn called_in_turn(authors: [Text]) -> List<Text> {
  var roster = Roster.new(:first), names = List<Text>()
  for author in authors {
    roster.add(Frozen.of(author))
    names.push(roster.choose(Frozen.of(author)))
  }

  names
}

test "those who share a first name are said in full once the second is known" {
  expect called_in_turn(["Ann Lee", "Ann Lee", "Park, Ann", "Bob Stone", "Ann Lee"])
    == ["Ann", "Ann", "Park, Ann", "Bob", "Ann Lee"]
  expect called_in_turn(["Ann", "Ann Lee", "Ann"]) == ["Ann", "Ann Lee", "Ann"]
}

test "first names that only differ silently are shared" {
  other = each("ZOË PARK", "Zoe Park", "Zoe\u{308} Park", "“Zoë” Park")
  expect called_in_turn(["Zoë Lee", other, "Zoë Lee"]) == ["Zoë", other, "Zoë Lee"]
}

test "a whole name that was used for someone else is told apart" {
  expect called_in_turn(["Ann Lee", "Ann", "Ann Lee", "Ann"])
    == ["Ann", "Another Ann", "Ann Lee", "Another Ann"]
  expect called_in_turn(["Ann Lee", "another_ann", "Ann"])
    == ["Ann", "another_ann", "Another Another Ann"]
}

test "a first name isn't used if it sounds like a whole name that was" {
  expect called_in_turn(["Jo Lee", "Jo Ann", "JoAnn Park"]) == ["Jo", "Jo Ann", "JoAnn Park"]
}

test "whole names that sound alike are said as they are without first names" {
  expect called_in_turn(["Legal", "LEGAL", "", " "])
    == ["Legal", "LEGAL", "Someone unnamed", "Someone unnamed"]
}
