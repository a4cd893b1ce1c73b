# Notes

## Rules that must always hold
1. No edition includes a sentence without those it depends on.
2. An edition fits its word limit with all of its required sentences, or reports that they're too
   long. It never reports that when they'd fit.
3. A local rewording is never shown as current after its source is corrected.
4. The desk's words are kept until the desk itself lets them go. A rewording becomes a conflict when
   its sentence is corrected or removed. Rewording a sentence or settling a conflict never loses a
   current rewording that the request doesn't quote.
5. A correction, wherever it's made, reaches the master and every edition.
6. Nobody overwrites a change to a shared sentence that they haven't seen. Text typed over a current
   rewording never replaces the shared sentence unless the request quotes that sentence. Sending an
   edition's current rewording back to it never changes the master's text.
7. Only the newsroom sees its stories, and only the desk changes editions and rewordings, makes or
   lifts cuts, or records runs and notes.
8. A new run has exactly the title and the text that the desk approved. Runs and notes never change,
   and only go when their story does.
9. When a sentence that ran is corrected or removed, the desk is told, until it notes that very change
   or the text is put right. Until then, the story can't be deleted.
10. An edition leaves out a sentence that the desk has cut from it, unless rules 1 and 2 need it there,
    so correcting only a sentence's text never brings it back. A cut is never acknowledged while its
    sentence still shows. It stays until the desk lifts it, its sentence is removed or its edition is
    deleted.
11. Making or lifting a cut changes nothing in the master, not even a revision, or in any other edition.
12. Once a correction, a cut, a run or a note is acknowledged, a crash doesn't lose it.

## Other rules that a user would notice
- A server is one newsroom, whose members all read and edit every story.
- The client splits the text into sentences, and there are no paragraphs. An edition's text is its
  sentences in the master's order, with a space between them. The title doesn't count toward its limit.
- A sentence may need itself or a later one. Sentences that need each other stay or go together, which
  is how to keep a speaker's introduction from appearing without the quotation.
- Every change of a sentence's text is a correction, even a comma. It's accepted even if it makes an
  edition too long.
- Every accepted edit raises a sentence's revision. Moving or rewording it doesn't.
- An edit made in an edition may name a sentence that the edition has trimmed out or cut. A sentence
  that's added in an edition is trimmed like any other, and one that's removed there leaves every
  edition.
- An edition with no required sentences is empty, and not too long, if nothing fits or all is cut.
- A cut also takes out a sentence that only needs the cut one indirectly. What the cut sentence itself
  needed is trimmed like any other sentence.
- A `previous` that's null counts as left out, and an empty one is a wrong quotation. Repeating the
  current words still needs the latest revision.
- Blank text gets 400 even if it's a saved rewording that's sent back unchanged.
- A conflict stays even if a later correction restores the old text. To keep the old rewording, the
  desk sends it again with the new revision.
- `GET /conflicts` lists a story's conflicts by edition, in the order that the editions were made.
- If an edition is deleted and another takes its name, one note answers the runs of both.
- A run or a note keeps its author's name, even after that member is removed.
- Sending the same text again records another run, unless the request repeats its idempotency key.
- If two people set the same limit, title or position, or one makes a cut that the other lifts, the
  later one wins.
