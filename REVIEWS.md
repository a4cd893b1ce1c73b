# Reviews

## 2027-01-07, at 6749d74: no bug found

### What I tried
All of it was against the built server.
- **The rules.** 653 random histories (76,000 writes, from four clients at once) against a model written
  for this review. They mixed edits, moves, removals, limits, rewordings, cuts, runs and notes, with
  ties, cycles of needs and odd text. Every refusal, edition, conflict and due correction agreed. So did
  the three lists, at three page sizes, before and after a kill.
- **Odd requests.** Misspelled, repeated and null fields, bad UTF-8, and odd numbers, names and cursors.
  None got a 500.
- **Callers.** A stranger, each role, a removed member whose name was used again, a changed password,
  repeated idempotency keys, and eight racing edits of one sentence, of which just one won.
- **Crashes.** 20 kills while eight clients edited and cut. Nothing acknowledged was lost. A second
  server on the same data won't start. Nor will one whose data was cut short after a clean stop. If it's
  cut short after a kill, the store starts with what's left, and says so only in its log.
- **Size.** The largest story with 20 editions, 1,000 rewordings and 5,000 lines of runs; 5,000 runs with
  300 notes on each; and 17,529 cuts in one story. One at a time, none that I timed took over 0.2 s.
  With 20 stories that each owed 20 MB of corrections, `GET /corrections` gave shorter pages.

### For the owner to decide
Each of these follows a ticket, README.md or NOTES.md, but could hurt a user. I saw them all, and they're
worst first. Unless one says otherwise, it starts from the story in TICKET.md's cases.

1. **A reporter can bring back a sentence that the desk cut, and nobody is told.** The desk cuts 2 from
   `print`. A reporter patches 1 with `{"revision": 1, "needs": [2]}`. `print` again has "Follow our live
   updates below.", with `cuts` [2] and no conflict, and can be run. Cutting 2 again gets 204, though the
   sentence still shows. This is NOTES.md's open question, along with the 409 for cutting a required
   sentence. Should the edit be refused, or the desk be alerted?
2. **A wrong rewording that ran is never due, and can't be noted.** The desk rewords 1 in `print` as "Fire
   kills thirty.", runs it, and then rewords it as "Fire kills three." Nothing is due, a note gets 409
   `nothing_due`, and the story can be deleted along with the run. Only a change to the master makes a
   correction due. Should the desk be able to record a mistake of its own?
3. **The title is neither approved nor corrected.** After the desk reads `print`, a reporter changes the
   title to "Arsonist kills thirty". The desk's run is accepted, and has that title, which the desk never
   saw. Putting the title right makes nothing due. Do rules 8 and 9 cover headlines?
4. **A story that runs often can't record any more runs.** With 100 sentences and a full edition, run 51
   gets 409 `too_many_runs`. Nothing frees room except deleting the story, so what goes out after that
   has no record for a correction to be due on. Is 5,000 lines enough for a live story?
5. **A typo mended in a rewording can still replace the lead.** A reporter reads "Fire kils three." in
   `print`, and the desk then drops that rewording. The reporter patches it there to "Fire kills three.",
   with no `replaces`. That gets 200, and replaces the master's lead. You accepted this limit in an
   earlier ticket. Should text that's sent to an edition always need `replaces`?
6. **One desk editor can overwrite another's rewording unseen.** Both reword 1 in `print` at revision 1,
   and both get 204. The first one's words are gone, with no conflict. Should the second be refused?
7. **Full memory stops more than new stories.** With `STET_MEMORY=300M`, a reporter filed large stories
   until one got 507. The desk's runs and notes then got 507 too, which NOTES.md doesn't say. A small
   correction, a cut and an admin's run still worked, and deleting stories made room again.
8. **A limit does nothing for a language that's written without spaces.** A sentence of 600 Chinese
   characters is one word, and fits a limit of 1.

## 2027-01-07, at 62fc8a2: no bug found

### What I tried
This review looked where the one above didn't. All of it was against the built server.
- **Upgrades.** Random data from five earlier builds, back to b8b3381, opened by this one after a stop
  and after a kill, and also passed through all six in turn. Everything read as before, with no cuts or
  runs made up. An earlier build refuses data that it would lose, and leaves it intact.
- **Races between different requests,** 300 times each: a correction against a run, a note, a rewording
  and the story's deletion; a run against that deletion and against its own repeat; a removal against a
  new need; and a cut against its edition's deletion. Each ended as if one had come first.
- **Access that ends.** Two admins ousting each other, 40 times, always left one of them. A request was
  refused if its author was demoted, removed or signed out, or changed their password, while its body
  was arriving. README.md's way to replace an admin works, and a removed one doesn't come back.
- **The data folder.** Reached through a link, removed, moved or replaced while in use, unable to grow,
  and with one byte changed, which stops it from starting. 15 kills during corrections, runs and notes,
  14 of them while the store was rewriting its log, lost nothing that was acknowledged.
- **Lists.** Paging through all three while stories were added and deleted and the server was killed
  gave each story once. So did 30,000 stories with a run each, which restarted in about a second.
- **Size and load.** All 20,000 cuts in one story, and the largest story in text that doubles in JSON.
  With 200 callers at once on the largest story, a small one was still read and corrected in 0.1 s.
- README.md's example as written, invisible characters, huge limits, look-alike names and paths, and
  repeats of the largest writes.

### For the owner to decide
These add to the eight above. I saw them all, and they're worst first. Unless one says otherwise, it
starts from the story in TICKET.md's cases.

9. **A client that always sends `replaces` can wipe the lead by changing a priority.** The desk rewords 1
   in `print` as "Three dead." A reporter sends that line back there unchanged, with priority 1 and its
   `source` as `replaces`. That gets 200, and `web` now begins "Three dead." The old lead survives only
   in a conflict. NOTES.md allows this, and without `replaces` only the priority would change. But
   README.md says "To be safe, always quote the text that you edited", and quoting the rewording itself
   gets 409 `wrong_source`. Should an unchanged rewording count as left out, even with `replaces`?
10. **A rewording can go on showing a fact that was corrected in the sentence that it needs.** In a story
    of two sentences, "“It is out,” she said." needs "Chief Ada Okoro spoke." The desk rewords the
    quotation as "“It is out,” Okoro said." A reporter corrects the other to "Chief Ben Hall spoke." The
    edition reads "Chief Ben Hall spoke. “It is out,” Okoro said.", with no conflict. Rule 3 only covers
    the sentence beneath the rewording. Should the desk hear of a correction to one that it needs?
11. **A reporter's edit can take a sentence out of a full edition.** The desk cuts 2 from `web`. A reporter
    then patches 3 with `{"revision": 1, "needs": [2]}`. `web` loses "Quay Road stays shut until Monday."
    The only sign is `omitted` [2, 3]. This is gap 1 the other way round. Should the desk be alerted?
12. **Settling a conflict late deletes a colleague's new rewording.** `print` has a conflict on 1. One desk
    editor settles it by rewording 1 as "Four dead." Another, who still sees the conflict, settles it with
    `DELETE E/rewordings/1`. That gets 204, and "Four dead." is gone. Any cure for gap 6 should cover this.
13. **`GET /healthz` says "ok" while nothing can be saved.** With the data folder removed or its files
    replaced under a running server, every write got 503, and it still gave 200. Copying a backup over
    the files in place is worse: writes got 201, and the next start refused the data as damaged. Should
    the health check cover saving, and README.md say to stop the server before restoring?
14. **Editing a huge story without a pause takes more disk than README.md suggests, and can fail a later
    write.** Nine minutes of corrections to the largest story, with five runs, grew 26 MB of data to
    19 GB. In another test I made 1,000 rewordings and 1,000 corrections in such a story, and then 20,000
    cuts in one of short sentences. Both times that I did so, just after the store had shrunk a log of
    over 10 GB, one cut got 500 `unsure`, and writes stalled for over 2 s. The cut hadn't been made.
    I don't count this as a bug, since it's the library's CPU limit and no newsroom writes like that:
    99,000 corrections to a story of 30,000 words stayed near 300 MB and under 0.2 s.
15. **A sentence can look blank.** Text that's only a zero-width space (U+200B) is accepted, even for the
    required lead, and counts as one word. So is such a title. Should "not blank" rule those out?
