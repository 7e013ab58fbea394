// Pushes runs through a Narrator, and collects all that it says.

import ../spoken { Narrator, Run }
import ../src/markup { runs_of }
import ../src/queue { Utterance }
import ../src/tracking { Edit, Tracking }

pub data Piece { run: Run, author: Text, text: Text }

pub fn kept(text: Str) -> Piece { Piece { run: :kept, author: "", text } }

pub fn narrate(pieces: [Piece]) -> List<Utterance> {
  var narrator = Narrator.new()
  for piece in pieces { narrator.push(piece.run, piece.author, piece.text) }
  narrator.finish()
  listen(edit narrator)
}

pub fn listen(edit narrator: Narrator) -> List<Utterance> {
  var heard = List<Utterance>()
  while narrator.next() is some(cue) {
    _ = narrator.done(cue.ticket)
    heard.push(cue.utterance)
  }

  heard
}

// Pushes a run by whichever call a reader would use for it.
pub fn push_run(edit narrator: Narrator, tracking: Tracking, text: Str) {
  match (tracking.insertion, tracking.deletion) {
    (none, none) => narrator.push(:kept, "", text)
    (some(insertion), none) => push_edit(edit narrator, :inserted, insertion, text)
    (none, some(deletion)) => push_edit(edit narrator, :deleted, deletion, text)
    (some(first), some(last)) => narrator.push_inserted_then_deleted(
      first.round, first.author.value, last.round, last.author.value, text,
    )
  }
}

fn push_edit(edit narrator: Narrator, run: Run, made: Edit, text: Str) {
  if made.round == 0 {
    narrator.push(run, made.author.value, text)
  } else {
    narrator.push_in_round(run, made.round, made.author.value, text)
  }
}

// Takes a redline as in `$[{-Ann:5}{+Bob:6}]`, where square brackets are ordinary text.
pub fn heard_of(redline: Str) -> List<Text> {
  var narrator = Narrator.new()
  for (tracking, text) in runs_of(redline) { push_run(edit narrator, tracking, text) }
  narrator.finish()
  listen(edit narrator).map(said => said.text)
}

// What's left of a text by a voice that skips all punctuation.
pub fn voiced(text: Str) -> List<u8> {
  text.lower_ascii().bytes.filter(b => b.is_letter() or b.is_digit())
}

// Puts a number's pieces in a sentence, and returns what's said of its changes.
pub fn told_of(number: [Piece]) -> Text {
  pieces = [kept("It is ")] + number + [kept(". Done.")]
  narrate(pieces).filter(said => said.kind == :change).map(said => said.text).join(" ")
}

pub fn has_both_forms(told: Str, was: Str, now: Str) -> Bool {
  told.contains("changed “{was}” to “{now}”")
    or (told.contains("deleted “{was}”.") and told.contains("inserted “{now}”."))
}
