# Notes

## Rules that must always hold
1. I hear about every change, even one that only touches punctuation, spacing or a capital, or that a later round undid.
2. I hear each change under its own round and its own authors. Edits by different people are never credited to one of them.
3. I hear a changed word or number whole, with or without square brackets in it, and a number both as it was and as it is now. Each form stood in the draft that its round received or left, and is never a scrap or pieced together from different drafts.
4. When I pause and resume, or ask to hear something again, nothing is skipped.
5. What I hear doesn't depend on how the reader happened to cut the text into runs.
6. When a clause of several sentences is replaced whole, I hear each old and each new sentence once, and I'm never told that one became another. When pasted text differs only in its punctuation, capitals, accents or spacing, I'm told what differs, wherever the paste begins or ends.
7. I hear the sign of a number that's inserted or deleted, and I'm told when a changed one's sign comes or goes, even beside another figure, and from a voice that skips marks.
8. No number is said to have become two.
9. With first names, I hear the same changes, in the same order, with the same old and new forms.

## Other rules
- **Language.** Announcements, number words and abbreviations are English. Other text is accepted, and a script without spaces is widened to the nearest space.
- **Sentences.** A kept line break always ends one, so the reader shouldn't push the breaks of wrapped lines. A full stop doesn't end one after an initial or a known abbreviation, or before a digit or a small letter. Only a sentence with a change is announced.
- **Changes.** A word has any punctuation inside it, as in "non-exclusive" and "12(b)(6)", and punctuation beside it is a change of its own. Neighboring words that one person edited are one change, which is a deletion or an insertion if a kept space is all that the other version has. Text that was typed again the same is announced as retyped. A word or a number that several people edited is said whole with all of their names, and then who did which part.
- **Numbers.** A number has its signs, its currency or percent symbol, any parentheses around it, and the figures and number words beside it, as in "($1.5 million)", "thirty (30)" and "2026 ($600)". Those words include common currencies and their codes, short scales and fractions, as in "USD 5 bn" and "half of one percent". They also include "U.S.", "US" or "United States" between a number and "dollar" or "dollars", whatever the capitals. Other units, such as days and basis points, are words of their own, and the parts of "January 5, 2027" are separate numbers.
- **Square brackets.** A number has all that it would have without them, and is said as written, as in "$[5] million". A bracket's partner is left out if other text comes between it and the number, and brackets around all of a number are punctuation beside it. A number that gains or loses brackets gets a note that names them, even if its figure changes too.
- **Reading a sentence.** It's usually read as it now stands, and then each change is described, with up to three nearby words to place it. It's read before and after instead if one person made all of its changes, and at least three of those, and one for every eight words, are plain rewordings. Changes to numbers, punctuation, spacing and capitals are then still described. A sentence that one person inserted or deleted whole is read once, as ordinary text, and the breaks and tabs that came or went with it are named and counted.
- **Marks.** In a change, punctuation between words is named, and "." is "full stop", since "period" is common in contracts. A space goes unsaid unless it's all that changed, is doubled, is beside an em dash, or parts a word from its bracket, curly double quote, comma or other stop.
- **Forms that sound alike.** Forms that differ only in capitals, accents, spacing or inner punctuation get a note that says how, even beside other edits, or if one person deleted the old form and another inserted the new one against it. Forms that also sound different get it if the silent edit was tracked by itself, or if a word only became its singular, plural or possessive, as in "party" to "Parties".
- **Retyped text.** Old and new phrases of up to five words are matched by their sound. If a word is there more often in one version, and its neighbors changed too, the copies that are spelled alike count as unchanged. If one version has more numbers, only those that sound the same are matched, and the rest count as only inserted or deleted. Where edits touch or make one change, a stretch that sounds as it did is matched first, and then the narrowest.
- **Signs.** A number gets a note that spells it out if a sign comes, goes or changes, and none for the signs that it keeps. It can keep them if it was edited in place or matched in retyped text, even by two people. Otherwise they come or go with it, in a change or in a whole sentence.
  - A sign may have a space after it, unless it's a dash or a point. "+/-", with any minus or short dash, ">=" and "<=" count wherever "±", "≥" and "≤" do, and are said as written.
  - Each of a number's figures has its own signs. Figures are compared by order, after those with the same digits if some came or went.
  - Parentheses are a sign, as in "(500)", unless they're within a word, as in "5(100)", or repeat number words. After such words they're still a sign if the words are all capitals, as in "USD (30)" and "THIRTY (30)", if each figure has its own scale or unit, as in "$5 million ($6 million)", or if the figure gained or lost them and the words didn't change, even when its two forms aren't matched.
  - A label, such as "(1)", "(a)(2)" or "(1) (2)", has only parentheses that each hold letters or up to two digits. It gets no note for coming or going, even after a figure, as in "5 (2)", but does if it replaces a single word.
- **Replaced passages.** Where whole sentences are deleted and others are inserted right beside them, and either passage has more than one, each is read whole, in the order pushed. The passages may share their last full stop as kept text, which then isn't read, but any other kept text between sentences ends a passage. One may begin after a bullet, a label such as "2.1", "(a)" or an opening initial, or a kept colon and a space or a tab, unless it begins with a small letter. Its edge may also be a full stop before a digit, or that of "Exhibit A.", "Inc." or "p.m.". Sentences that replace others one for one are described as a change instead, and so is a replacement that begins or ends within a sentence.
- **Pasted text.** A deleted sentence and an inserted one get a note if they sound the same, are written differently, and have no kept word or number between them. That holds in either order, with one author or several, and across `finish`.
  - The note comes with the later copy, after any on its signs. It gives both forms of each difference, with the whole word or number that it's in, or those beside it. It names nobody, and doesn't say that one became the other.
  - Spaces and breaks at a sentence's ends don't count, nor does how an accent is encoded, and a shared last full stop belongs to both. The first earlier match is used, unless one is written exactly the same.
  - A paste that isn't read whole is cut into each version's sentences too. Copies that touch are completed by the kept text around them, up to any other edit, and others are taken as they are. Its note speaks of "the old text" and "the new text", and is left out if another note in that sentence spells out the same words, or if the paste has one sentence and only the marks between its words differ.
- **Rounds.** In a round's redline, earlier rounds are accepted and later ones haven't happened, and every rule here applies to it. A cue has that round's authors alone. Its place counts all that was pushed, and runs from the first to the last character that it covers in that redline. A run with a bad round, name or text is refused even if it's empty.
- **Histories.** Changed sentences of different rounds make one history if their places overlap, directly or by a chain. Spaces and breaks at their ends don't count, and a sentence of nothing else is placed at its first character. Histories come in the document's order, as do one round's sentences within a history. In its newest round each sentence begins "Round 2. ", or as it is with no round. In the others it begins "Earlier, in round 1. " or "Earlier. ", "The sentence now reads" is left out, "It now reads" is "It then read", and a note's "is now" is "became".
- **When a history is ready.** It's ready once its sentences have ended in every round, which after the first numbered edit includes the rounds that have no edit yet. Nothing is held back before that edit, and a sentence that ended by then has ended for every round. So `Fees.{+Cyd:\n2.} Buyer {+Bob 2:now }pays.` is two histories, and Bob's begins at "Buyer".
- **Authors.** They're the same only if their names are exactly the same. A blank name is "Someone unnamed".
- **First names.** They're used wherever an author is said, but never in the document's own words. Any Unicode space parts a name's words, and a first name loses any commas at its end. A name stays whole if it's blank or one word, or if its first name would be empty or end in a full stop. It also does if another author's first name, or unshortened name, is the same but for capitals, accents, punctuation or spacing. That holds from the other's first edit, in any round and across `finish`, though an empty or refused run doesn't count. If "Another Ann" has been used too, she is "Another Another Ann".
- **Memory.** A narrator keeps all of its utterances, for replay, until it's destroyed.
