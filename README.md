# Spoken Tracked Changes

This library lets a blind attorney listen to a document's tracked changes. Tracked edits often split a word into scraps, which a screen reader announces one at a time. The library regroups them into announcements about whole words, numbers and sentences, which the listener can pause and replay.

It's written in Stet, for a document reader in C++ to call. The reader keeps the document and the voice. It pushes runs of kept, inserted and deleted text to a narrator, and takes back cues, each of which is one thing to say.

## Announce a document's changes

Save this program as example.cpp, in the project's top folder.

```cpp
#include "spoken.hpp"
#include <iostream>

int main() {
  spoken::Narrator narrator;
  narrator.kept("Buyer shall pay $1");
  narrator.inserted("Ann", "5");
  narrator.kept(",000 for packing");
  narrator.deleted("Bob", ",");
  narrator.kept(" or shipping.");
  narrator.finish();  // The last sentence is held until this.

  while (auto cue = narrator.next()) {
    std::cout << cue->text << '\n';  // Have your voice say this,
    narrator.done(cue->ticket);      // and report when it has reached the end.
  }
}
```

Build the library and the program, and run it.

```sh
stet release spoken.stet --lib c -o out
c++ -std=c++17 -Iout -Icpp example.cpp out/libspoken.a -pthread -o out/example
out/example
```

The program prints these three cues.

```text
2 changes. The sentence now reads: Buyer shall pay $15,000 for packing or shipping.
After “Buyer shall pay”, Ann changed “$1,000” to “$15,000”.
After “$15,000 for packing”, Bob deleted “comma”.
```

- Text is UTF-8. You can speak while you push, and call from any thread.
- `pause()` cancels the cue that's being said, and after `resume()` it comes again from its start. Stop your own voice. It does no harm if that still calls `done`.
- `replay(rewind)` cancels it too, and goes back to this utterance or sentence, the previous one, or the start.
- A cue also has its authors and its place in the text, so the reader can move its cursor there.

[cpp/spoken.hpp](cpp/spoken.hpp) has the whole interface, and [NOTES.md](NOTES.md) has the rules for what's said. [cpp/reader.cpp](cpp/reader.cpp) is a small reader with keys to pause and replay, which you can build in the same way.

## Follow a negotiation

An edit may have a round, from 1 to 99. Here Ann changed 30 days to 60 in round 1, and Bob made it 45 in round 2:

```cpp
narrator.kept("Pay within ");
narrator.deleted_in(1, "Ann", "30");
narrator.inserted_then_deleted(1, "Ann", 2, "Bob", "60");
narrator.inserted_in(2, "Bob", "45");
narrator.kept(" days.");
narrator.finish();
```

```text
Round 2. 1 change. The sentence now reads: Pay within 45 days.
After “Pay within”, Bob changed “60” to “45”.
Earlier, in round 1. After “Pay within”, Ann changed “30” to “60”.
```

- Each round is a redline of its own, from the draft that it received to the one that it left. Edits with no round come before round 1, and their cues' `round` is 0.
- Changed sentences that overlap make one history, which is told from its newest round back. It has one sentence number, so a replay of the sentence goes back to its start.
- A run with a bad round, name or text throws `std::invalid_argument`, which says why.

## Say first names

Ask for them when you make the narrator. That lasts for the whole document.

```cpp
spoken::Narrator narrator(spoken::Names::first);
narrator.inserted("Ann Whitfield-Lee", "Buyer pays. ");
narrator.inserted("Stone, Bob T.", "Seller ships.");
narrator.finish();
```

```text
Ann inserted a sentence: Buyer pays.
Bob inserted a sentence: Seller ships.
```

- The first name is the first word, or the second if the first ends in a comma. Names such as "Legal", "J. Park" and "Dr. Eve Park" stay whole.
- A cue's `authors` are still as they were pushed.
- Once Ann Lee and Ann Park have both made an edit, each is said in full. Cues that were ready before then still say "Ann" for whichever came first. If the second's whole name is "Ann", and that's been used, she's "Another Ann".

## Limits

Some of these are bugs, and others are things that the text alone can't settle. In the examples, `{-Ann:text}` is a run that Ann deleted, `{+Ann:text}` is one that she inserted, and the rest is kept.

**Signs can go unnamed, or be named needlessly.**

- A sign isn't named if it touches the word before it, as in "LTV<60%" and "USD-600". Nor is a loss that's padded, as in "$(600 )".
- Parentheses after number words are taken to repeat them, as in "thirty (30)". So the loss isn't named when "first quarter ($600)", "Euro (600)" or "$5 million ($600,000)" is inserted or deleted, or when the words change along with it.
- One or two digits alone in parentheses, as in "(50)", are taken for a label, so that loss isn't named when it's inserted or deleted. A year after a citation, as in "§ 78 (2018)", is noted as if it were a loss.

**A word or a number can have the wrong edges, or the wrong partner.**

- Some amounts aren't said whole, such as "2 and 1/2 percent", "One Hundred & Fifty", "one point oh five", "5 bn. EUR" and "5% U.S. dollars". A kept line break or a call of `finish` also cuts a number.
- A bracket or a parenthesis at a word's edge may be cut off or named oddly, as in "Seller[s]", "$5,000 [30 days]" and the placing words "clause (a".
- A number takes in the number words beside it, so `Net income was {+Ann:-500 }dollars.` says that "dollars" changed.
- Retyped text with as many numbers in each version has them matched by order. If "-1% for 2 years" is retyped as "3 years at 1%", you're told that -1% is now 3.

**A difference that a voice hides can go without a note.** The change itself is still announced.

- A word or a number isn't spelled out if it's retyped as one that sounds different, as with "lessor" to "Lessee" and "1,500" to "1.600". Nor is a word that's only inserted or deleted, or a homophone such as "principle" for "principal". Forms aren't compared across rounds.
- When whole sentences replace others, and either passage has more than one, the runs can't say which answers which, so each is only read. A comma or a capital isn't pointed out if a word differs too, if sentences were joined or split, or if the other passage also has an exact copy.
- A label counts as a part of its sentence, so `2.1 The {-Ann:buyer pays. We sign.}{+Ann:seller signs. The Buyer pays.}` gets no note on the capital.

**A sentence can end in the wrong place.**

- An unknown abbreviation ends one, so all that's heard of `{+Ann:Max. }$500 is refundable.` is "Max." In an inserted numbered list, "2." may be read as a sentence.
- A replaced passage is said to have become the new one if it's unclear where it begins. That happens after "the U.S.", after a label that follows a colon, as in "Taxes: (a)", and where a label runs into a number, as in "(1) One party".
- Inserted paragraphs aren't ready to be heard until kept text ends them, or `finish` is called.

**An announcement can be unhelpful.**

- Three words may not be enough to place a change, as in a repeated phrase or a row with empty cells. The cue's offsets still place it.
- A mark with no name, such as a ticked box, is given by its Unicode number.
- A word or a line break that's only encoded another way is said to have changed.

**Authors can be confused by ear.**

- The rule for first names gets some wrong. "de Vries, Eve" is said as "de", and "Dr Eve Park" as "Dr".
- Two people may be heard as one if their names sound alike, as do "Legal" and "LEGAL", or the first names Jon and John. So may "Eve" and "Dr. Eve Park".
- Once a second Ann has made an edit, nothing says which of the two the earlier "Ann" was.

## What's proved

These rules are proved of the path from a push to the queue of announcements.

- A run is refused exactly if it isn't UTF-8, has a round out of range, or is deleted no later than it was inserted, and then it changes nothing.
- A round's redline goes from the draft that the round received to the one that it left. Each changed sentence that's found is an exact excerpt of that redline, with the same authors. The rules below hold within each round.
- Once `finish` has been called, every edit lies within a queued announcement that has its round and lists its author, even if a later round undid it. Until then, it's either there or in a sentence or a history that's still held. Which sentences make a history, and so just when one is ready, is only tested.
- A sentence's announcements are queued in order, and unchanged but for the words that give the round.
- An announcement lists exactly the people who edited the text that it covers. A sentence is read before and after only if one person made all of its changes, and never gets just one of those readings.

These are proved of whole words and numbers.

- The text that an announcement covers never begins or ends inside a word, in either version, and no sentence is cut there. Here a word runs from one letter or digit to another with no space, em dash or ellipsis between them, so "1,500.00" is one. `finish` cuts the text wherever you call it.
- Every digit is taken to be part of a number. The text that an announcement covers never begins or ends inside a number that was found in its sentence. That a number also takes in its signs, units and neighboring words is only tested.

These are proved of the words that are said.

- A change that was found to have a number, or to need a note about how it's written, gets its own description, unless its sentence is read as inserted or deleted whole. Which sentences are read that way is only tested.
- A description has each word and number that was found in the old and new forms. Finding them, and which form is called old and which new, are only tested.
- A description says the names that were chosen for its authors. So does an inserted or deleted sentence, and the first reading of a reworded one.
- Without first names, the full name is always chosen.
- With first names, two authors are never given matching names, anywhere in a document, unless their full names match too. Names match if they differ only in capitals, accents, punctuation or spacing, and that comparison is only tested. "Jon" and "John" don't match, so a listener may hear those two as one.

Those rules leave out how a word, a sentence or a name is written out for the voice. So it's only tested that none is cut short there, and that the narrator uses the names that were chosen.

These are proved of pausing and replaying, for the narrator that C++ calls.

- It never moves past an utterance until the voice reports that it's done, and is only `caught_up` when none is left.
- One that's paused comes again on resuming, whatever the voice reports in between.
- A replay goes back to the place that was asked for, and never forward.
- Pushing more text doesn't move the listener's place, and nothing removes an utterance.

The proofs are about calls that return, and take the classing of characters as letters, digits and spaces as given. They stop at the C interface.

## What's only tested

No real voice has been tried. `stet test --scripts` runs the tests below, and `stet prove` checks the proofs.

- **What's said is true.** Tests on generated contracts check that readings and quoted forms match the two versions, that deleted words aren't said to have become a space, that each part of a shared word is credited to its own author, and that no one else's name is said.
- **Numbers are whole.** Tests try signs, units, brackets and number words in combination, and check which retyped numbers are matched, so that none is said to have become two.
- **Nothing is left silent.** Tests check that capitals, accents, punctuation, spacing, signs and square brackets can be heard from a voice that skips marks. They try those alone, beside other edits and figures, and in pastes that stop at every character.
- **Sentences end in the right places.** Tests also check that each sentence of a replaced clause is heard once, and is paired with none.
- **Rounds and first names follow their rules.** [tests/model.tests](tests/model.tests) compares generated negotiations with a slow model, for how histories are made, ordered and worded, and when each is ready. It also checks which names are said, and that first names change nothing else.
- **Any input is handled.** Tests check that odd symbols don't lose the narrator, that a refusal gives the right reason, and that it makes no difference how the runs were cut.
- **The C++ class works.** [test/hosts.sh](test/hosts.sh) tries its threads, a failure on one of them, and a 10 MB document, which takes a few seconds.

Indexes and sums are checked at run time. If such a check fails, the C++ class throws and that narrator is lost, but the reader carries on.
