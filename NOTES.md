# Notes

## Open questions
- **Are unchanged sentences read?** No. The reader keeps the document, so only a sentence with a change is announced.
- **What of text that one author inserted and another then deleted?** SPEC.md has three kinds of run, and that text is in neither the old document nor the new one.
- **Which language?** Announcements, number words and abbreviations are English. Other text is accepted, and a script without spaces is widened to the nearest space.

## Rules that must always hold
1. I hear about every change, even one that only touches punctuation, spacing or a capital.
2. I hear a changed word whole, and never just a scrap of it.
3. I hear a changed number whole, as it was and as it is now.
4. Edits by different people are never credited to one of them.
5. When I pause and resume, or ask to hear something again, nothing is skipped.
6. What I hear doesn't depend on how the reader happened to cut the text into runs.
