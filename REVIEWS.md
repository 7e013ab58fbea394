# Reviews

## 2027-01-08, at 122aa76

I called a release build through the C++ class, with about 140 hand-written redlines on numbers, signs, pasted text, rounds and first names. On 700,000 random documents, pushing a character at a time changed no cue, and first names changed no cue's order, place or authors. Those and 1.8 million random pastes found one panic, bug 6. 3,000 random sessions of pausing, replaying and late reports matched a model. Time grew in step with size on six kinds of large document, and the slowest, 1 MB in 99 rounds, took 5 s. I tried no real voice and no threads.

Below, `{-Ann:text}` is deleted, `{+Ann:text}` is inserted, and the rest is kept. Cues that only read the sentence are left out.

### Bugs, worst first

1. **A gain becomes a loss unheard, if another number stands just before it.**
   - Input: `Net income for 2026 {-Ann:$500}{+Ann:($600)}.`
   - Right: a note that names the parentheses, as there is without "for 2026". NOTES.md gives one to "a number whose sign changes", and rule 8 to one that's inserted.
   - Got: `Ann changed “2026 $500” to “2026 ($600)”.` A voice that skips marks says that 500 rose to 600.
   - There's no note either for `The first quarter {-Ann:$500}{+Ann:($600)} adjustment applies.`, `Totals: ($100) {-Ann:($200)}{+Ann:$300}.`, `Totals: {-Ann:-100 200}{+Ann:300 -400}.` or `{+Ann:Net income: $100 ($300) $400.}`

2. **A sign that touches the word before it isn't named.**
   - Input: `Only if LTV{-Ann:<60}{+Ann:>70}%.`
   - Right: a note that less-than became greater-than, by the same rules. There is one with a space after "LTV".
   - Got: `Ann changed “LTV<60%” to “LTV>70%”.` Nothing says that the condition was reversed.
   - There's no note either for `Pay USD{-Ann:500}{+Ann:-600}.`, `{+Ann:This applies if LTV<60%.}` or `{+Ann:The rate is LIBOR−3%.}`, which has a true minus sign.

3. **A number with "+/-" or ">=" isn't said whole, and may be said as a negative.**
   - Input: `The tolerance is +/-{-Ann:5}{+Ann:6}%.`
   - Right: "+/-5%" and "+/-6%". SPEC.md has a changed number spoken whole, and NOTES.md gives it its signs. "±5%" works.
   - Got: `Ann changed “-5%” to “-6%”.`
   - `{+Ann:The tolerance is +/-5%.}` ends `Note that “-5%” is written “hyphen 5 percent sign”.` `{+Ann:Uptime must be >= 99%.}` gets no note, though "> 99%" and "≥ 99%" do.

4. **With first names, two people are heard as one if their names are said alike.**
   - Input: `Pay within {-Jon Smith:30}{+Jon Smith:45} days. Buyer may {+John Park:not }cancel.`
   - Right: names that a listener can tell apart, as without the option. README.md says "Two people are never heard as one because of it", and SPEC.md that different authors' edits are never credited to one person.
   - Got: `Jon changed “30” to “45”.` and `John inserted “not”.` Sara Lee and Sarah Park are likewise "Sara and Sarah".
   - This does follow the ticket's rule and the detailed one in NOTES.md, so the owner may prefer to accept it as a limit.

5. **A pasted comma or capital isn't pointed out, after a kept label, if a kept break or space parts the two copies.**
   - Input: `2.1 {-Ann:We pay for packing or shipping.}\n{+Ann:We pay for packing, or shipping.}`
   - Right: the comma is named, by rules 1 and 9.
   - Got: `After “2.1”, Ann deleted “We pay for packing or shipping full stop”.` and `Ann inserted a sentence: We pay for packing, or shipping.`
   - There's no note either for `2.1 {-Ann:The buyer pays.} {+Ann:The Buyer pays.}`, which gets one without the "2.1 ", or for `Pay {-Ann:$1,500} {+Ann:$1.500} now.`, which gets one without the dollar signs.

6. **A lone "≠" in its decomposed form can lose the narrator.** It's valid text, but rare.
   - Input: two table cells. Ann deletes "✔️" (U+2714 U+FE0F), `finish`, Ann inserts "≠" (U+003D U+0338), `finish`.
   - Right: both edits are announced, by rule 1.
   - Got: the call throws `Index at src/wording.stet:84`. So does a deleted U+003D U+0338, a kept line break and an inserted U+003C U+0338.

### Known gaps, for the owner to decide

README.md, NOTES.md or the ticket allows each of these. I tried them, and each could mislead a listener.

- Cues that were ready before a second Ann's first edit still say "Ann", even if the whole document is pushed before any is heard. So one person is "Ann" and later "Ann Lee", and nothing says which Ann the earlier one was.
- "de Vries, Eve" is "de", "Dr Eve Park" is "Dr", and "[EXT] Bob Stone" is "[EXT]". Eve Stone is "Eve" beside "Dr. Eve Park", so they may be taken for one person.
- Authors called "Legal" and "LEGAL" can't be told apart by ear.
- Replaced passages hide marks if a word or a sentence's end differs too. `{-Ann:Pay 1,500 now. We ship.}{+Ann:Pay 1.500 today. We ship.}` gets no note. Nor does `{-Ann:The buyer pays. Seller ships.}{+Ann:The Buyer pays; Seller ships.}`, which rule 9 would cover.
- `{-Ann:1,500}{+Ann:1.600}`, `{-Ann:lessor}{+Ann:Lessee}` and `{-Ann:principal}{+Ann:principle}` get no note.
- `The result is {+Ann:(50) }this year.` doesn't name the parentheses of the loss.
- `finish` cuts a number. Called after the 5 in `Pay $1{+Ann:5},000.`, it gives “$1” to “$15”. A kept line break does the same to "five hundred".
