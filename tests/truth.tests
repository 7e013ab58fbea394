// Checks that what's said is true of the two versions, and has whole words and numbers. It reads
// the words that reach the voice, and uses none of the library's code to do so.

import unicode
import ../src/markup { Piece }
import ../src/queue { Utterance }
import ./drafts { Draft, Slot }
import ./listener { narrate }
import ./redlines { jumble }

data Forms { was: Text, now: Text }

// Returns both versions of the text between two byte offsets.
fn forms_between(pieces: [Piece], start: Int, end: Int) -> Forms {
  var forms = Forms { was: "", now: "" }, offset = 0
  for piece in pieces {
    size = piece.text.size
    part = piece.text[(start - offset).clamp(0, size)..(end - offset).clamp(0, size)]
    if piece.run != :inserted { forms.was.add(part) }
    if piece.run != :deleted { forms.now.add(part) }
    offset += size
  }

  forms
}

// Returns the old and new forms that an announcement of a change gives.
fn quoted_forms(said: Utterance) -> Forms {
  without_notes = said.text.cut_text(" Note that ").0
  if without_notes.cut_text(" a sentence: ") is (lead, some(sentence)) {
    if lead.contains(" deleted") { return Forms { was: sentence, now: "" } }
    return Forms { was: "", now: sentence }
  }

  action = without_notes.cut_text(" Within that, ").0.trim_suffix("”.")
  if action.cut_text(" inserted “").1 is some(now) { return Forms { was: "", now } }
  if action.cut_text(" deleted “").1 is some(was) { return Forms { was, now: "" } }
  if action.cut_text(" retyped “").1 is some(rest) {
    same = rest.trim_suffix("”, leaving it as it was.")
    return Forms { was: same, now: same }
  }

  (was, now) =
    (action.cut_text(" changed “").1 else panic("a change has a verb")).cut_text("” to “")
  Forms { was, now: now else panic("a change has two forms") }
}

const mark_names: List<(Text, Text)> = [
  (" ", "blank space"),
  ("\t", "tab character"),
  ("\n", "paragraph break"),
  (".", "full stop"),
  (",", "comma"),
  (";", "semicolon"),
  ("-", "hyphen"),
  ("—", "em dash"),
  ("(", "open parenthesis"),
  (")", "close parenthesis"),
  ("[", "open bracket"),
  ("]", "close bracket"),
  ("$", "dollar sign"),
  ("%", "percent sign"),
  ("”", "close quote"),
  ("\u{301}", "acute accent"),
]

// Writes down what was dictated, with each mark in place of its name.
fn written_down(dictated: Str) -> Text {
  var text: Text = dictated
  for (mark, name) in mark_names {
    while text.cut_text(name) is (ahead, some(rest)) {
      text = if rest.cut_text(" times") is (count, some(behind))
          and count.trim().to_u64() is some(n) {
        "{ahead}{mark.repeat(Int(n))}{behind}"
      } else {
        "{ahead}{mark}{rest}"
      }
    }
  }

  text
}

fn is_in_word(char: Char) -> Bool {
  unicode.is_letter(char) or char.is_digit() or char == '\u{301}'
}

// Returns each run of letters and digits, and each mark. Only the spaces beside marks are lost.
fn tokens(text: Str) -> List<Text> {
  var spaced = ""
  for char in text.replace("\r\n", "\n").replace("\r", "\n").chars {
    spaced.add(if is_in_word(char) { "{char}" } else { " {char} " })
  }

  spaced.split(' ').filter(token => not token.is_empty()).map(token => "{token}")
}

fn jumbles_and_drafts() -> List<List<Piece>> {
  List.filled_by(1500, seed => jumble(seed)) + List.filled_by(500, seed => Draft.new(seed).pieces)
}

test "every form that's quoted, and every sentence that's read, is true of its version" {
  for pieces in jumbles_and_drafts() {
    for said in narrate(pieces) {
      truth = forms_between(pieces, said.start, said.end)
      match said.kind {
        :before => {
          expect said.text.cut_text("It used to read: ").1 == truth.was.trim()
        }
        :after | :context => {
          expect said.text.cut_text(" now reads: ").1 == truth.now.trim()
        }
        :change if said.text.contains(" a sentence: ") => {
          expect quoted_forms(said) == Forms { was: truth.was.trim(), now: truth.now.trim() }
        }
        :change => {
          quoted = quoted_forms(said)
          expect tokens(written_down(quoted.was)) == tokens(truth.was)
          expect tokens(written_down(quoted.now)) == tokens(truth.now)
          expect said.text.contains(" retyped ") == (truth.was == truth.now)
        }
      }
    }
  }
}

fn letters(text: Str) -> List<Char> { text.char_list().filter(is_in_word) }

test "the words that place a change are the nearest on that side of it" {
  for pieces in jumbles_and_drafts() {
    size = pieces.sum(piece => piece.text.size)
    for said in narrate(pieces) {
      lead = said.text.cut_text("”, {said.authors[0]}").0
      if lead.strip_prefix("After “") is some(landmark) {
        expect letters(forms_between(pieces, 0, said.start).now).ends_with(letters(landmark))
      } else if lead.strip_prefix("Before “") is some(landmark) {
        expect letters(forms_between(pieces, said.end, size).now).starts_with(letters(landmark))
      }
    }
  }
}

test "each part of a word that several people edited is credited to its own author" {
  for pieces in jumbles_and_drafts() {
    deeds =
      pieces.flat_map(piece => List.filled(piece.text.size, "{piece.author} {piece.run.name}"))
    for said in narrate(pieces).filter(said => said.kind == :change and said.authors.size > 1) {
      parts = said.text.cut_text(" Within that, ").1 else ""
      told = parts.replace("” and ", "”, ").split_text("”, ").map(part => "{part.cut_text(" “").0}")
      done = deeds[said.start..said.end].chunks_by(deed => deed).map(run => run[0])
      expect told == done.filter(deed => not deed.ends_with("kept"))
    }
  }
}

// Says whether a cut at this byte offset would leave a part of the slot on each side.
fn is_cut_by(pieces: [Piece], slot: Slot, cut: Int) -> Bool {
  if not (slot.start < cut < slot.end) { return false }

  ahead = forms_between(pieces, slot.start, cut)
  0 < ahead.was.size < slot.was.size or 0 < ahead.now.size < slot.now.size
}

fn words_and_numbers(draft: Draft) -> List<Slot> {
  draft.slots.filter(slot => slot.filling != :marks)
}

test "no announcement begins or ends inside a word or a number" {
  for seed in 0..1500 {
    draft = Draft.new(seed)
    for said in narrate(draft.pieces) {
      for slot in words_and_numbers(draft) {
        expect not is_cut_by(draft.pieces, slot, said.start)
        expect not is_cut_by(draft.pieces, slot, said.end)
      }
    }
  }
}

test "among other changes, a changed word is said whole, and a changed number is described" {
  var words_only_read = 0, numbers_also_read = 0, numbers_in_phrases = 0
  for seed in 0..1500 {
    draft = Draft.new(seed)
    heard = narrate(draft.pieces)
    for slot in words_and_numbers(draft).filter(slot => slot.was != slot.now) {
      about_it = heard.filter(said => said.start < slot.end and slot.start < said.end)
      quoted = about_it.filter(said => said.kind == :change).map(quoted_forms)
      readings = about_it.filter(said => said.kind is :before | :after)

      if slot.filling == :word and readings is [before, after] {
        expect before.text.contains(slot.was) and after.text.contains(slot.now)
        if quoted.is_empty() { words_only_read += 1 }
        continue
      }

      expect quoted.any(forms => forms.was.contains(slot.was))
      expect quoted.any(forms => forms.now.contains(slot.now))
      if slot.filling == :number {
        if not readings.is_empty() { numbers_also_read += 1 }
        if quoted.any(forms => forms.now.size > slot.now.size) { numbers_in_phrases += 1 }
      }
    }
  }

  // The drafts have to reach each way of being announced.
  expect words_only_read > 100 and numbers_also_read > 100 and numbers_in_phrases > 100
}

// Says whether a letter or a digit comes before the first space or em dash.
fn begins_within_word(chars: [Char]) -> Bool {
  chars.split_where(char => char.is_space() or char == '—')[0].any(is_in_word)
}

test "no announcement begins or ends inside a word, however odd the text" {
  for seed in 0..1500 {
    pieces = jumble(seed)
    size = pieces.sum(piece => piece.text.size)
    for cut in narrate(pieces).flat_map(said => [said.start, said.end]) {
      ahead = forms_between(pieces, 0, cut)
      behind = forms_between(pieces, cut, size)
      for (left, right) in [(ahead.was, behind.was), (ahead.now, behind.now)] {
        expect not (begins_within_word(left.char_list().reversed())
          and begins_within_word(right.char_list()))
      }
    }
  }
}
