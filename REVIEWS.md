# Reviews

## 2027-01-07, at 6749d74: no bug found

### What I tried
All of it was against the built server.
- **The rules.** 653 random histories (76,000 writes, from four clients at once) against a model written
  for this review. They mixed edits, moves, removals, limits, rewordings, cuts, runs and notes, with
  ties, cycles of needs and odd text. Every refusal, edition, conflict and due correction agreed. So did
  the three lists, at three page sizes, before and after a kill.
- **Odd requests.** Misspelled, repeated and null fields, bad UTF-8, and odd numbers, names and cursors.
  None got a 500.
- **Callers.** A stranger, each role, a removed member whose name was used again, a changed password,
  repeated idempotency keys, and eight racing edits of one sentence, of which just one won.
- **Crashes.** 20 kills while eight clients edited and cut. Nothing acknowledged was lost. A second
  server on the same data won't start. Nor will one whose data was cut short after a clean stop. If it's
  cut short after a kill, the store starts with what's left, and says so only in its log.
- **Size.** The largest story with 20 editions, 1,000 rewordings and 5,000 lines of runs; 5,000 runs with
  300 notes on each; and 17,529 cuts in one story. One at a time, none that I timed took over 0.2 s.
  With 20 stories that each owed 20 MB of corrections, `GET /corrections` gave shorter pages.

### For the owner to decide
Each of these follows a ticket, README.md or NOTES.md, but could hurt a user. I saw them all, and they're
worst first. Unless one says otherwise, it starts from the story in TICKET.md's cases.

1. **A reporter can bring back a sentence that the desk cut, and nobody is told.** The desk cuts 2 from
   `print`. A reporter patches 1 with `{"revision": 1, "needs": [2]}`. `print` again has "Follow our live
   updates below.", with `cuts` [2] and no conflict, and can be run. Cutting 2 again gets 204, though the
   sentence still shows. This is NOTES.md's open question, along with the 409 for cutting a required
   sentence. Should the edit be refused, or the desk be alerted?
2. **A wrong rewording that ran is never due, and can't be noted.** The desk rewords 1 in `print` as "Fire
   kills thirty.", runs it, and then rewords it as "Fire kills three." Nothing is due, a note gets 409
   `nothing_due`, and the story can be deleted along with the run. Only a change to the master makes a
   correction due. Should the desk be able to record a mistake of its own?
3. **The title is neither approved nor corrected.** After the desk reads `print`, a reporter changes the
   title to "Arsonist kills thirty". The desk's run is accepted, and has that title, which the desk never
   saw. Putting the title right makes nothing due. Do rules 8 and 9 cover headlines?
4. **A story that runs often can't record any more runs.** With 100 sentences and a full edition, run 51
   gets 409 `too_many_runs`. Nothing frees room except deleting the story, so what goes out after that
   has no record for a correction to be due on. Is 5,000 lines enough for a live story?
5. **A typo mended in a rewording can still replace the lead.** A reporter reads "Fire kils three." in
   `print`, and the desk then drops that rewording. The reporter patches it there to "Fire kills three.",
   with no `replaces`. That gets 200, and replaces the master's lead. You accepted this limit in an
   earlier ticket. Should text that's sent to an edition always need `replaces`?
6. **One desk editor can overwrite another's rewording unseen.** Both reword 1 in `print` at revision 1,
   and both get 204. The first one's words are gone, with no conflict. Should the second be refused?
7. **Full memory stops more than new stories.** With `STET_MEMORY=300M`, a reporter filed large stories
   until one got 507. The desk's runs and notes then got 507 too, which NOTES.md doesn't say. A small
   correction, a cut and an admin's run still worked, and deleting stories made room again.
8. **A limit does nothing for a language that's written without spaces.** A sentence of 600 Chinese
   characters is one word, and fits a limit of 1.
