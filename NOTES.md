# Notes

## Rules that must always hold
1. I hear about every change, even one that only touches punctuation, spacing or a capital.
2. I hear a changed word whole, and never just a scrap of it.
3. I hear a changed number whole, as it was and as it is now, with or without square brackets in it.
4. Edits by different people are never credited to one of them.
5. When I pause and resume, or ask to hear something again, nothing is skipped.
6. What I hear doesn't depend on how the reader happened to cut the text into runs.
7. When a clause of several sentences is replaced whole, I hear each old and each new sentence once, under its own author, and I'm never told that one became another.
8. I hear the sign of a number that's inserted or deleted, and I'm told when a changed one's sign comes or goes, even beside another figure, and from a voice that skips marks.
9. When text is pasted over and only its punctuation, capitals, accents or spacing differ, I'm told what differs, wherever the paste begins or ends.
10. Every old or new form that I hear stood, whole, in the draft that its round received or left. I never hear a word or a number pieced together from different drafts.
11. I hear every round's changes, under that round and their own authors, even those that a later round undid.
12. With first names, I hear the same changes, in the same order, with the same old and new forms.
13. If the reader doesn't ask for first names, no rule about them changes any cue.
14. No number is said to have become two.

## Other rules
- An edit may have a round, from 1 to 99, and text may be inserted in one round and deleted in a later one. Edits with no round make up a round 0. A run with a bad round, or with a text or a name that isn't UTF-8, is refused even if it's empty, and the refusal says which.
- Each round is a redline of its own, in which earlier rounds are accepted and later ones haven't happened. The rules for what's said apply to each such redline.
- Changed sentences of different rounds make one history if their places overlap, directly or by a chain, not counting spaces and breaks at their ends. A sentence of only spaces or breaks is placed at its first character. A history has one sentence number.
- Histories come in the document's order. Within one the newest round comes first, and a round's own sentences stay in order.
- In a history's newest round each sentence begins "Round 2. ", or as it is with no round. In the others it begins "Earlier, in round 1. " or "Earlier. ", "The sentence now reads" is left out, "It now reads" is "It then read", and a note's "is now" is "became".
- A cue has its round, and that round's authors alone. Its place counts all that was pushed, and runs from the first to the last character that it covers in its round's redline.
- A history is ready once its sentences have ended in every round. After the first numbered edit, that includes the rounds that have no edit yet.
- A cue with no round isn't held back in case a first numbered edit follows. A sentence that ended before that edit has ended for every round, so `Fees.{+Cyd:\n2.} Buyer {+Bob 2:now }pays.` is two histories, and Bob's begins at "Buyer".
- Only a sentence with a change is announced.
- Announcements, number words and abbreviations are English. Other text is accepted, and a script without spaces is widened to the nearest space.
- A word has any punctuation inside it, as in "non-exclusive" and "12(b)(6)". Punctuation beside a word is a change of its own.
- A number has its signs, its currency or percent symbol, any parentheses around it, and the number words beside it, as in "($1.5 million)" and "thirty (30)". Those words include common currencies and their codes, short scales and fractions, as in "USD 5 bn" and "half of one percent". "U.S.", "US" or "United States" between a number and "dollar" or "dollars" is part of it too, whatever the capitals. Other units, such as days and basis points, are words of their own. The parts of "January 5, 2027" are separate numbers.
- A sign may have a space after it, as in "< 5", unless it's a dash or a point. "+/-", with any minus or short dash, ">=" and "<=" are each one sign. They count wherever "±", "≥" and "≤" do, and are said as written.
- Square brackets don't cut a number. It has all that it would have without them, and is said as written, with both brackets, as in "$[5] million". A bracket's partner is left out if other text comes between it and the number. Brackets around all of a number, as in "[$5,000]", are punctuation beside it.
- A number that gains or loses square brackets gets a note that names them, even if its figure changes too.
- A number that has only an old or only a new form is spelled out in a note if it has a sign, in a change or in a whole sentence. Its signs are those that would be noted if it had been changed from a bare figure, so "(500)" has them and "thirty (30)" doesn't. "THIRTY (30)" does, since it looks like "USD (30)".
- Figures that stand together are one number, as in "2026 ($600)", but each has its own signs. They're compared by order, after those with the same digits if some came or went.
- Parentheses after number words are taken to repeat them, unless a figure gained or lost them after unchanged words, as in "first quarter ($600)", even if its two forms aren't matched. They're also a sign if they follow another figure, and each has its own scale or unit, so "$5 million ($6 million)" is a loss, and "$5 million ($600,000)" is taken as a repeat. Those within a word, as in "5(100)", aren't.
- A label that's only inserted or deleted gets no note. That's a number made only of parentheses that each hold letters or up to two digits, as in "(1)", "(a)(2)" and "(1) (2)". Nor does one that comes or goes after a figure, as in "5 (2)". One that replaces a single word is still noted as that word's new form.
- A number has both forms if it was edited in place, or is matched with another in retyped text, even if two people did that. Signs that it keeps get no note.
- Neighboring words that one person edited are one change. If words on both sides of a kept space were only deleted, or only inserted, that's said as a deletion or an insertion.
- A sentence is usually read as it now stands, and then each change is described, with up to three nearby words to place it.
- It's read before and after instead if one person made all of its changes, and at least three of those, and one for every eight words, are plain rewordings. Changes to numbers, punctuation, spacing and capitals are then still described.
- A sentence that one person inserted or deleted whole is read once, as ordinary text. The breaks and tabs that came or went with it are named and counted.
- Where whole sentences are deleted and others are inserted right beside them, and either passage has more than one, each is read that way, in the order pushed. The passages may share their last full stop as kept text, which then isn't read. Any other kept text between sentences, even a space, ends a passage.
- Such a passage may begin after a bullet or a label, such as "2.1", "(a)" or "A.", or after a kept colon and a space or a tab, unless it begins with a small letter. An initial that starts a sentence is taken for a label. The passage's edge may also be a full stop that wouldn't otherwise end a sentence: one before a digit, or that of "Exhibit A.", "Inc." or "p.m.".
- Among sentences that are read whole, with no kept word or number between them, a deleted one and an inserted one may differ only in punctuation, capitals, accents or spacing. The later one then ends with a note, after any on its signs. That holds whichever comes first, with one author or two, and across a call of `finish`.
- That note gives the deleted and the inserted form of each difference, with the whole word or number that it's in, or those beside it. It names nobody, and doesn't say that one sentence became the other.
- In that comparison, spaces and breaks at a sentence's ends don't count, nor does how an accent is encoded, and a shared last full stop belongs to both passages. If several earlier sentences match, there's no note when one is written exactly the same, and otherwise the first is used.
- A sentence that replaces one sentence is compared with it, even if several such pairs follow each other. So is a replacement that begins or ends within a sentence.
- A paste that begins or ends within a sentence, or that several people struck or typed, is also cut into each version's sentences, and those get the same notes as sentences that are read whole. Copies that touch are completed by the kept text around them, up to any other edit, and copies that don't are taken as they are.
- Such a note speaks of "the old text" and "the new text", and comes with the change that has the later copy. It's left out if another note in that sentence spells out the same words, or if the paste has just one sentence and only the marks between its words differ, since the change names those.
- A word or a number that several people edited is said whole with all of their names, and then who did which part.
- In a change, punctuation between words is named, and "." is "full stop", since "period" is common in contracts. A mark with no name is given by its Unicode number.
- A space in a change goes unsaid unless it's all that changed, is doubled, is beside an em dash, or parts a word from its bracket, curly double quote, comma or other stop.
- Forms that differ only in capitals, accents, spacing or inner punctuation get a note that says how, and so does a number whose sign changes. That holds beside other edits, and when one person deleted the old form and another inserted the new one against it. Homophones such as "principal" and "principle" get no note.
- A word or a number that also sounds different gets that note if the silent edit was tracked by itself, or if the word only became its singular, plural or possessive, as in "party" to "Parties".
- In text that was struck and typed again, old and new phrases of up to five words are matched by their sound. If a word is there more often in one version, and its neighbors changed too, the copies that are spelled alike count as unchanged.
- Its numbers are matched by their order if each version has as many. Otherwise only those that sound the same are, and each of the rest counts as only inserted or only deleted. Where edits touch or make one change, a stretch of them that sounds as it did is matched first, and then the narrowest.
- Text that was deleted and typed again the same is announced as retyped.
- Authors are the same only if their names are exactly the same. A blank name is "Someone unnamed".
- A reader may ask for first names when it makes a narrator. They're then used wherever an author is said, but never in the document's own words or in a cue's list of authors.
- A first name is a name's first word or, if that ends in a comma, its second, less any commas at its end. Any Unicode space parts words, including a tab or a no-break space. A name isn't shortened if it's blank or one word, or if its first name would be empty or end in a full stop.
- Nor is it shortened if another author's first name, or unshortened name, is the same but for capitals, accents, punctuation or spacing. That holds from the other's first edit, in any round and across `finish`, for every cue that isn't ready yet. An empty or refused run doesn't count.
- If a whole name has already been used as someone else's first name, "Another" is said ahead of it, and again if that's taken too. Authors whose whole names sound alike aren't told apart, and first names that only sound alike, such as Jon and John, are still shortened.
- A kept line break always ends a sentence, so the reader shouldn't push the breaks of wrapped lines. A full stop doesn't end one after an initial or a known abbreviation, or before a digit or a small letter.
- A narrator keeps all of its utterances, for replay, until it's destroyed.
