# Notes

## Open questions about the spec
- **What does an edit made in an edition do to a sentence that the edition has reworded?** The spec
  carries edits in any edition back to the master, so this one replaces the shared sentence too,
  even if it was typed over the shorter local wording. The rewording becomes a conflict, which still
  has the shared text that was replaced. Changing only the local wording is a separate request.
- **Does every change of a sentence's text count as a correction?** Yes, even a comma, since the
  service can't tell a change of style from a change of fact.
- **Does removing a sentence raise a conflict?** No. Its rewordings and conflicts go with it, since
  there's nothing left to reword.
- **Who may do what?** The spec names reporters and desk editors, and gives only rewordings to the
  desk. Here a server is one newsroom, whose members all read and edit every story. The desk also
  sets the editions and deletes stories, and an admin adds the members.

## Rules that must always hold
1. No edition includes a sentence without those it depends on.
2. An edition fits its word limit with all of its required sentences, or reports that they're too
   long. It never reports that when they'd fit.
3. A local rewording is never shown as current after its source is corrected.
4. When the sentence beneath my rewording is corrected, I get a conflict, and my words are kept
   until the desk settles it.
5. A correction, wherever it's made, reaches the master and every edition, and once it's
   acknowledged a crash doesn't lose it.
6. Nobody overwrites a change to a shared sentence that they haven't seen.
7. Only the newsroom sees its stories, and only the desk changes editions and rewordings.
