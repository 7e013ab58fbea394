# Reviews

Of the bugs below, these are still open:
- The first review's bug 2, a sign that touches the word before it.
- The padded loss in the second review's bug 4, "$(600 )".
- The second review's bug 5, amounts such as "2 and 1/2 percent".

The first review's bug 4, and the inserted "Euro (600)" in the second's bug 4, are limits that README.md gives. The other bugs are fixed. The known gaps stand, but for two: numbers matched by order when their counts differ, and two authors' forms with a kept space between them.

## 2027-01-08, at 122aa76

I called a release build through the C++ class, with about 140 hand-written redlines on numbers, signs, pasted text, rounds and first names. On 700,000 random documents, pushing a character at a time changed no cue, and first names changed no cue's order, place or authors. Those and 1.8 million random pastes found one panic, bug 6. 3,000 random sessions of pausing, replaying and late reports matched a model. Time grew in step with size on six kinds of large document, and the slowest, 1 MB in 99 rounds, took 5 s. I tried no real voice and no threads.

Below, `{-Ann:text}` is deleted, `{+Ann:text}` is inserted, and the rest is kept. Cues that only read the sentence are left out.

### Bugs, worst first

1. **A gain becomes a loss unheard, if another number stands just before it.**
   - Input: `Net income for 2026 {-Ann:$500}{+Ann:($600)}.`
   - Right: a note that names the parentheses, as there is without "for 2026". NOTES.md gives one to "a number whose sign changes", and rule 8 to one that's inserted.
   - Got: `Ann changed “2026 $500” to “2026 ($600)”.` A voice that skips marks says that 500 rose to 600.
   - There's no note either for `The first quarter {-Ann:$500}{+Ann:($600)} adjustment applies.`, `Totals: ($100) {-Ann:($200)}{+Ann:$300}.`, `Totals: {-Ann:-100 200}{+Ann:300 -400}.` or `{+Ann:Net income: $100 ($300) $400.}`

2. **A sign that touches the word before it isn't named.**
   - Input: `Only if LTV{-Ann:<60}{+Ann:>70}%.`
   - Right: a note that less-than became greater-than, by the same rules. There is one with a space after "LTV".
   - Got: `Ann changed “LTV<60%” to “LTV>70%”.` Nothing says that the condition was reversed.
   - There's no note either for `Pay USD{-Ann:500}{+Ann:-600}.`, `{+Ann:This applies if LTV<60%.}` or `{+Ann:The rate is LIBOR−3%.}`, which has a true minus sign.

3. **A number with "+/-" or ">=" isn't said whole, and may be said as a negative.**
   - Input: `The tolerance is +/-{-Ann:5}{+Ann:6}%.`
   - Right: "+/-5%" and "+/-6%". SPEC.md has a changed number spoken whole, and NOTES.md gives it its signs. "±5%" works.
   - Got: `Ann changed “-5%” to “-6%”.`
   - `{+Ann:The tolerance is +/-5%.}` ends `Note that “-5%” is written “hyphen 5 percent sign”.` `{+Ann:Uptime must be >= 99%.}` gets no note, though "> 99%" and "≥ 99%" do.

4. **With first names, two people are heard as one if their names are said alike.**
   - Input: `Pay within {-Jon Smith:30}{+Jon Smith:45} days. Buyer may {+John Park:not }cancel.`
   - Right: names that a listener can tell apart, as without the option. README.md says "Two people are never heard as one because of it", and SPEC.md that different authors' edits are never credited to one person.
   - Got: `Jon changed “30” to “45”.` and `John inserted “not”.` Sara Lee and Sarah Park are likewise "Sara and Sarah".
   - This does follow the ticket's rule and the detailed one in NOTES.md, so the owner may prefer to accept it as a limit.

5. **A pasted comma or capital isn't pointed out, after a kept label, if a kept break or space parts the two copies.**
   - Input: `2.1 {-Ann:We pay for packing or shipping.}\n{+Ann:We pay for packing, or shipping.}`
   - Right: the comma is named, by rules 1 and 9.
   - Got: `After “2.1”, Ann deleted “We pay for packing or shipping full stop”.` and `Ann inserted a sentence: We pay for packing, or shipping.`
   - There's no note either for `2.1 {-Ann:The buyer pays.} {+Ann:The Buyer pays.}`, which gets one without the "2.1 ", or for `Pay {-Ann:$1,500} {+Ann:$1.500} now.`, which gets one without the dollar signs.

6. **A lone "≠" in its decomposed form can lose the narrator.** It's valid text, but rare.
   - Input: two table cells. Ann deletes "✔️" (U+2714 U+FE0F), `finish`, Ann inserts "≠" (U+003D U+0338), `finish`.
   - Right: both edits are announced, by rule 1.
   - Got: the call throws `Index at src/wording.stet:84`. So does a deleted U+003D U+0338, a kept line break and an inserted U+003C U+0338.

### Known gaps, for the owner to decide

README.md, NOTES.md or the ticket allows each of these. I tried them, and each could mislead a listener.

- Cues that were ready before a second Ann's first edit still say "Ann", even if the whole document is pushed before any is heard. So one person is "Ann" and later "Ann Lee", and nothing says which Ann the earlier one was.
- "de Vries, Eve" is "de", "Dr Eve Park" is "Dr", and "[EXT] Bob Stone" is "[EXT]". Eve Stone is "Eve" beside "Dr. Eve Park", so they may be taken for one person.
- Authors called "Legal" and "LEGAL" can't be told apart by ear.
- Replaced passages hide marks if a word or a sentence's end differs too. `{-Ann:Pay 1,500 now. We ship.}{+Ann:Pay 1.500 today. We ship.}` gets no note. Nor does `{-Ann:The buyer pays. Seller ships.}{+Ann:The Buyer pays; Seller ships.}`, which rule 9 would cover.
- `{-Ann:1,500}{+Ann:1.600}`, `{-Ann:lessor}{+Ann:Lessee}` and `{-Ann:principal}{+Ann:principle}` get no note.
- `The result is {+Ann:(50) }this year.` doesn't name the parentheses of the loss.
- `finish` cuts a number. Called after the 5 in `Pay $1{+Ann:5},000.`, it gives “$1” to “$15”. A kept line break does the same to "five hundred".

## 2027-01-08, at 1f9b625

This review looked where the one above didn't, and uses its notation. I called a release build through the C++ class, with about 180 hand-written redlines on clauses that are only partly pasted over, two authors in one sentence, abbreviations, repeated phrases and rows with tabs. 10 million short random documents of brackets, signs and odd Unicode found no new panic. Fifty sessions that pushed, paused and spoke on three threads skipped and repeated nothing. Memory didn't grow over 200,000 narrators, 2 million replays or 200,000 refused runs, and a thread with a 32 KB stack was enough. Eight more kinds of large document, of up to 1.5 MB, each took under 2 s. I tried no real voice.

### Bugs, worst first

1. **A pasted comma, point or capital goes unheard if the paste stops short of its last sentence's end.**
   - Input: `{-Ann:The fee is $1,500. Seller ships}{+Ann:The fee is $1.500. Seller ships} on time.`
   - Right: a note that the comma became a point, by rules 1 and 9. There is one if the paste takes in " on time." too. NOTES.md also says that a replacement that ends within a sentence is compared.
   - Got: `Ann deleted a sentence: The fee is $1,500.` and `Before “on time”, Ann changed “Seller ships” to “The fee is $1.500 full stop Seller ships”.` The only real change is never named.
   - A kept closing quote or semicolon is enough. There's no note for `{-Ann:The buyer pays. It is the “Price}{+Ann:The Buyer pays. It is the “Price}.”` or `{-Ann:We pay for packing, or shipping. We sign}{+Ann:We pay for packing or shipping. We sign}; and`

2. **It also goes unheard if a second person struck part of the old sentence.**
   - Input: `{-Ann:The fee is $1,500}{-Bob: a month}{-Ann:. We ship.}{+Ann:The fee is $1.500 a month. We ship.}`
   - Right: the same note, by rules 1 and 9, since the two drafts differ in nothing else. There is one if Ann deletes it all, or without "We ship."
   - Got: `Ann deleted “The fee is $1,500”.`, `Bob deleted “a month”.` and later `Ann inserted a sentence: The fee is $1.500 a month.` None of the six cues has a note.

3. **A note says that a number became one that it didn't.**
   - Input: `The {-Ann:rate is -1%}{+Ann:cap is 5% and the rate is 1%}.`
   - Right: -1% is now 1%. However numbers are matched, it can't have become two different ones.
   - Got: `Note that “hyphen 1 percent sign” is now “5 percent sign”. Note that “hyphen 1 percent sign” is now “1 percent sign”.`
   - `Pay {-Ann:$500}{+Ann:under clause (2) the sum of $600}.` ends `Note that “dollar sign 500” is now “open parenthesis 2 close parenthesis”.` That one follows NOTES.md's matching by order, but it's false.

4. **A gain becomes a loss unheard, after a currency's name.** This is like the first review's bug 1, but has no second number.
   - Input: `The loss is {-Ann:Euro 500}{+Ann:Euro (600)}.`
   - Right: a note that names the parentheses, as there is with "EUR". NOTES.md gives one to a number whose sign changes.
   - Got: `Ann changed “Euro 500” to “Euro (600)”.`
   - Despite rule 8, `{+Ann:The result is Euro (600).}` gets no note either. Nor does a loss that's padded with a space, as in `{+Ann:The result is $(600 ).}`

5. **Some amounts aren't said whole.**
   - Input: `Interest is 2 and {-Ann:1/2}{+Ann:3/4} percent.`
   - Right: "2 and 1/2 percent" to "2 and 3/4 percent", by SPEC.md and rule 3. It works with "two".
   - Got: `After “is 2 and”, Ann changed “1/2 percent” to “3/4 percent”.`
   - `Pay One Hundred & {-Ann:Fifty}{+Ann:Sixty} Dollars.` gives “Fifty Dollars” to “Sixty Dollars”, and `Pay one point oh {-Ann:five}{+Ann:six} percent.` gives “five percent” to “six percent”.
   - With `Pay 5 bn. {-Ann:EUR}{+Ann:USD} now.` no cue has the amount at all. They are `1 change. The sentence now reads: USD now.` and `Before “now”, Ann changed “EUR” to “USD”.`

### Known gaps, for the owner to decide

README.md or NOTES.md allows each of these, or could be read to. I tried them, and each could mislead or hold up a listener.

- Three words may not place a change. In "Buyer agrees that it shall sell, and Seller agrees that it shall buy", a "not" deleted from Buyer's duty sounds exactly like one deleted from Seller's: `After “that it shall”, Ann deleted “not”.` Only the cue's offsets differ. The same goes for the column of a figure deleted from a row with empty cells between tabs.
- An unknown abbreviation ends a sentence. All that's heard of `Buyer pays. {+Ann:Max. }$500 is refundable.` is `Ann inserted a sentence: Max.`, so the amount that she capped is never said.
- Matching numbers by order can hide every sign. `The {-Ann:rate is -1%}{+Ann:floor is -2% and the rate is 3%}.` gets no note.
- An exact copy elsewhere in a passage silences a note. `{-Ann:Fee\n1,500\nCap\n1.500\n}{+Ann:Fee\n1.500\nCap\n1.500\n}` doesn't point out the new fee.
- Forms that sound alike aren't compared across rounds, or between two authors with a kept space. `Pay {-Ann 1:1,500}{+Bob 2:1.500} now.` and `The {-Ann:buyer} {+Bob:Buyer} pays.` get no note.
- A ticked box, `{-Ann:☐}{+Ann:☒} Buyer waives.`, is “character U+2610” to “character U+2612”.
- Inserted paragraphs can't be heard while they're pushed. After `Intro.\n{+Ann:We pay.\nWe ship.\nWe sign.\nWe go.\n}` no cue is ready, though all four come after `finish`.
