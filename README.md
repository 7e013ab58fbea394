# Spoken Tracked Changes

A library for a C++ document reader. It takes runs of kept, inserted and deleted text, and gives back announcements that a blind listener can follow, pause and replay. The reader keeps the document and the voice.

## Build it and try it

    stet release spoken.stet --lib c -o out
    c++ -std=c++17 -Iout -Icpp cpp/reader.cpp out/libspoken.a -pthread -o out/reader
    out/reader

That's a small reader whose voice prints. Build your own program the same way.

## Call it

```cpp
#include "spoken.hpp"
#include <iostream>

int main() {
  spoken::Narrator narrator;
  narrator.kept("Buyer shall pay $1");
  narrator.inserted("Ann", "5");
  narrator.kept(",000 for packing");
  narrator.deleted("Bob", ",");
  narrator.kept(" or shipping.");
  narrator.finish();  // The last sentence is held until this.

  while (auto cue = narrator.next()) {
    std::cout << cue->text << '\n';  // Have your voice say this,
    narrator.done(cue->ticket);      // and report when it has reached the end.
  }
}
```

```text
2 changes. The sentence now reads: Buyer shall pay $15,000 for packing or shipping.
After “Buyer shall pay”, Ann changed “$1,000” to “$15,000”.
After “$15,000 for packing”, Bob deleted “comma”.
```

- Text is UTF-8. You can speak while you push, and call from any thread.
- `pause()` cancels the cue that's being said, and after `resume()` it comes again from its start. Stop your own voice. It does no harm if that still calls `done`.
- `replay(rewind)` cancels it too, and goes back to this utterance or sentence, the previous one, or the start.
- A cue also has its authors and its place in the text, so the reader can move its cursor there.

[cpp/spoken.hpp](cpp/spoken.hpp) has the whole interface, and [NOTES.md](NOTES.md) the rules for what's said.

## Limits

- Longer passages are read, and not compared. When whole sentences replace others, and either passage has more than one, the runs can't say which new sentence answers which old one. So each is read as deleted or inserted, and a small difference between them, such as a comma, isn't pointed out.
- Text that one author inserted and another then deleted is in neither version, so the reader should leave it out, and it isn't announced. If 30 was changed to 60 and then to 45, push 30 as deleted and 45 as inserted.

## What's proved

- Cutting the stream into sentences loses, repeats and reorders no character.
- Every edit in a sentence lies within an announcement that lists its author. An announcement lists exactly the people who edited the text that it covers.
- A sentence is read before and after only if one person made all of its changes.
- No change begins or ends inside a word or a number that was found, in either version.
- The queue never moves past an utterance until the voice reports that it's done. One that's paused comes again on resuming, whatever the voice reports in between. A replay never moves forward.
- A run that's refused changes nothing.

## What's only tested

- Finding words, numbers and the ends of sentences.
- That each sentence of a replaced clause is heard once, and paired with none. [tests/clauses.tests](tests/clauses.tests) checks this on generated clauses.
- The wording: that it has the authors' names and both forms of a number, with or without square brackets, and that punctuation and capitals can be heard. [tests/rules.tests](tests/rules.tests) checks much of this on generated edits. No real voice has been tried.
- The code that passes runs to the sentences and their announcements to the queue, and that it makes no difference how the runs were cut.
- Where a replay goes back to.
- The C++ class, its threads, and a 10 MB document, which takes about two seconds. [test/hosts.sh](test/hosts.sh) runs those.

Indexes and sums are checked at run time. If such a check fails, the C++ class throws and that narrator is lost, but the reader carries on.
