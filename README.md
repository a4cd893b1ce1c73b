# One Story, Several Lengths

An HTTP service that keeps a news story's full and shortened editions as editable views of one text,
so corrections reach every edition.

A story is a list of sentences, each with a priority and the sentences that it needs. An edition is a
word limit, and is trimmed from the master each time it's read. The desk can reword a sentence for
one edition. When the shared sentence is corrected, the edition shows the correction at once, and the
rewording waits as a conflict until the desk settles it. It does the same if the sentence is removed.
The desk can also cut a sentence from one edition alone.

A correction can't reach an edition that has already gone out. So the desk records each run, and is
told which corrections it owes on them until it notes what it did.

## Running it

    stet build
    ADMIN_NAME=chief ADMIN_PASSWORD='a long password' tmp/main

It listens on 127.0.0.1:8080 and saves in data/, unless you set `HOST`, `PORT` or `DATA`. Behind a
proxy, set `HOSTS` to the names that it answers to. If an admin is lost or can't be trusted, start it
with an `ADMIN_NAME` that's never been used, and have that admin remove them. In another shell:

```sh
field() { python3 -c "import json, sys; print(json.load(sys.stdin)['$1'])"; }
API=127.0.0.1:8080
TOKEN=$(curl -s $API/login --json '{"name": "chief", "password": "a long password"}' | field token)
call() { curl -s -H "Authorization: Bearer $TOKEN" -X "$1" "$API$2" ${3:+--json} ${3:+"$3"}; }

STORY=/stories/$(call POST /stories '{"title": "Dock fire", "sentences": [
  {"text": "A fire killed three people.", "required": true},
  {"text": "Chief Ada Okoro spoke.", "priority": 7},
  {"text": "“It is out,” she said.", "priority": 2, "needs": [2]},
  {"text": "Roads stay shut.", "priority": 4}]}' | field id)
BRIEF=$STORY/editions/brief

call PUT $BRIEF '{"word_limit": 8}'
call GET $BRIEF | field text        # A fire killed three people. Roads stay shut.

call PUT $BRIEF/cuts/4
call GET $BRIEF | field text        # A fire killed three people.
call DELETE $BRIEF/cuts/4

call PUT $BRIEF/rewordings/1 '{"revision": 1, "text": "Fire kills three."}'
call GET $BRIEF | field text        # Fire kills three. Roads stay shut.
call POST $BRIEF/runs '{"title": "Dock fire",
  "text": "Fire kills three. Roads stay shut."}' | field number

call PATCH $STORY/sentences/1 '{"revision": 1, "text": "A fire killed four people."}' | field conflicts
call GET $BRIEF | field text        # A fire killed four people. Roads stay shut.
call GET $BRIEF | field conflicts   # the rewording, its old source and the corrected sentence

call GET /corrections | field stories   # run 1 said "Fire kills three."
call POST $STORY/corrections '{"edition": "brief", "sentence": 1,
  "corrected": "A fire killed four people.", "note": "Corrected on page 2"}'
call GET /corrections | field stories   # []

call PUT $BRIEF/rewordings/1 '{"revision": 2, "text": "Fire kills four."}'
call PUT $BRIEF '{"word_limit": 2}'
call GET $BRIEF | field status      # too_long

call DELETE "$STORY/sentences/1?revision=2"
call GET $BRIEF | field conflicts   # the rewording, and the removed sentence as its source
```

## Routes

The roles are `reporter`, `desk` and `admin`, and each can do what the ones before it can. `S` stands
for `/stories/:id`, and `E` for `S/editions/:name`.

| Route | Who | Body, and what it does |
|-|-|-|
| `POST /stories` | reporter | `{title, sentences}`. The sentences get the ids 1, 2, 3 and so on |
| `GET /stories` | reporter | Lists stories, newest first |
| `GET S` | reporter | The master text, and the editions' names and limits |
| `PATCH S` | reporter | `{title}` |
| `DELETE S` | desk | Refused with `corrections_due` while any is due. Its runs and notes go too |
| `POST S/sentences` | reporter | A sentence, which goes at the end, or in front of the id in `before` |
| `PATCH S/sentences/:n` | reporter | `{revision}`, any of a sentence's fields, and perhaps `replaces` |
| `PUT S/sentences/:n/position` | reporter | `{before}`, or `{}` for the end |
| `DELETE S/sentences/:n?revision=R` | reporter | Refused while another sentence needs it. Its rewordings become conflicts, and its cuts go |
| Those four under `E/sentences` | reporter | The same edits, made in an edition. They change the master |
| `PUT E` | desk | `{word_limit}`, which is null for a full edition. Adds or changes it |
| `GET E` | reporter | The trimmed edition, and its `rewordings`, `conflicts` and `cuts` |
| `DELETE E` | desk | Its rewordings, conflicts and cuts go too. Its runs, and what's due on them, stay |
| `PUT E/rewordings/:n` | desk | `{revision, text}`, and perhaps `previous`. Rewords a sentence here only, and settles its conflict |
| `DELETE E/rewordings/:n` | desk | Perhaps `?previous=`. Goes back to the shared sentence, and settles its conflict |
| `PUT E/cuts/:n` | desk | No body. Cuts a sentence from this edition only. Cutting it again changes nothing |
| `DELETE E/cuts/:n` | desk | Lifts the cut, or gets 404 if there's none |
| `GET /conflicts` | reporter | Lists the stories that have conflicts, with those conflicts |
| `POST E/runs` | desk | `{title, text}`, the edition's as approved. Records a run, and returns its `number` |
| `GET S/runs` | reporter | Lists `runs`, oldest first, with `number`, `edition`, `by`, `at`, `words` and `due_count` |
| `GET S/runs/:number` | reporter | A run, with what's due on it and its notes |
| `GET /corrections` | reporter | Lists the stories that have corrections due, with those `corrections`, oldest run first |
| `POST S/corrections` | desk | `{edition, sentence, corrected, note}`. Says what was done about a correction |
| `POST /login` | anyone | `{name, password}`. Returns a bearer `token` |
| `POST /logout` | reporter | |
| `PUT /me/password` | reporter | `{old_password, new_password}`. Returns a new `token` |
| `GET /members`, `POST /members` | admin | Lists members, or adds `{name, password, role}` |
| `PUT /members/:id/role`, `DELETE /members/:id` | admin | `{role}`, or removes them. For anyone but yourself |
| `GET /healthz` | anyone | |

- **A sentence** has `text`, a `priority` from 1 (the most important) to 9 (5 by default), `required`,
  and `needs`, the ids of the sentences that it can't appear without.
- **`revision`** is the one that you last read. If the sentence has changed since, you get 409
  `stale_revision`.
- **A reworded line** of an edition has `source`, the master's text. Other lines don't.
- **`replaces`** quotes the master's text, in the master or in an edition. If it isn't exactly that,
  you get 409 `wrong_source`.
- **Text that's sent to an edition's sentence** replaces the master's. Where the edition has a current
  rewording, even one that's trimmed out, it needs `replaces`, or you get 409 `reworded`. The
  master's own text, typed over a different rewording, always gets `reworded`, since only the desk can
  drop that rewording.
- **Text that's exactly the edition's current rewording** counts as left out, with or without
  `replaces`. To make a rewording the shared sentence, edit the master.
- **Send `text` only when you changed it,** and quote the line's `source` as `replaces` if it has one.
  If the desk drops or changes a rewording between your read and your edit, the service no longer
  knows the old words, and may take them for a correction of the master.
- **A refused edit** changes nothing. A missing sentence, an unknown need or a stale revision is
  reported first, then `wrong_source`, then `reworded`.
- **An edition's `rewordings`** are its current ones, each as `{sentence, text}`, in the master's order.
  They include any that are trimmed out or cut, whatever the `status`.
- **`previous`** quotes the desk's words exactly, and is percent-encoded in a query. Replacing or
  deleting a current rewording needs it, and a first rewording or settling a conflict doesn't. If it's
  needed and missing, or isn't the words that are there, whether current or in a conflict, you get 409
  `rewording_changed` and nothing changes. A 404 or `stale_revision` comes first. Putting the very words
  that are already current gets 204, whatever `previous` says.
- **A conflict** has its `edition` and `sentence`, the desk's `rewording`, the `source` that it was
  written for, and the sentence's `revision` and `corrected` text. If the sentence has been removed,
  `corrected` is null and `revision` is its last. Those come after the edition's other conflicts,
  lowest id first. The desk settles one by deleting the rewording, and gets 404 for putting another.
- **An edition's `status`** is `fits`, with `text`, `words`, `sentences` and the `omitted` ids, or
  `too_long`, with `required_words` and `required_sentences` and no text. Both come with 200.
- **Trimming** starts with the required sentences and what they need. It then takes each other
  sentence, by priority and then from the top, if it fits along with what it needs, and none of
  that is cut.
- **A cut** keeps a sentence out of one edition, even one with no limit, along with any that need it.
  They're all in `omitted`. `cuts` has just the ids that the desk cut, in the master's order, whatever
  the `status`. A cut stays through corrections, moves, rewordings and new limits, and leaves the
  sentence's rewording or conflict alone. It alters no run, and nothing that's due on one.
- **Required sentences outrank cuts.** Cutting one, or a sentence that one depends on, gets 409
  `required`, even if it's already in `cuts`. If a later edit makes a cut sentence one of those, the
  edition shows it for as long as that lasts. It stays in `cuts`, and the cut then applies again.
- **A run** has its `number`, `edition`, `by` (a name), `at`, `due` and `notes`, and the `title`,
  `words`, `text` and `sentences` that the edition gave then. It's a record of the past, so it goes on
  showing the rewordings that ran. A story's runs are numbered from 1, across its editions.
- **A run is refused** with 409 `too_long`, `edition_changed` if `title` or `text` isn't exactly the
  edition's now, `empty_edition` or `too_many_runs`, in that order. Conflicts don't stop one.
- **A correction is due** on a run's line if its sentence has been removed, or the master's text is
  neither the line's `text` nor its `source`. Once the line has a note, it's due just when the master
  differs from the latest note's `corrected`, even by going back to what ran. Each has `run`,
  `edition`, `sentence`, the text that `ran`, and the master's `corrected` text, or null if it's gone.
  Mending a title or a rewording makes nothing due.
- **A note** answers every run under that edition's name in which the sentence is due, and adds
  `{sentence, corrected, note, by, at}` to their `notes`. If there's none, you get 409 `nothing_due`.
  `corrected` has to be sent, if only as null, and gets 409 `wrong_source` if it isn't what's due.
  `note` follows a title's rules.
- The lists of stories, conflicts and corrections are newest story first. They take `?limit=` and
  `?from=`, which is the last page's `next`. An error is `{error, message}`. A write that repeats its
  `idempotency-key` header within a day isn't done twice.

A sentence, a rewording, a title or a note gets 400 if it's blank, which means that it has nothing but
spaces and these: U+00AD, U+200B to U+200F, U+202A to U+202E, U+2060 to U+206F, and U+FEFF. That list is
the limit. Other text is kept as it's sent, even if it's invisible. Blank text that's already saved can
still be read, run, quoted and corrected.

A story can have 1,000 sentences, 20 editions and 1,000 rewordings. Conflicts count as rewordings, even
those of removed sentences, so that limit never stops a correction or a removal. A sentence can have
2,000 bytes and 20 needs. At all of those limits together, a read, an edit or a cut took under 0.2 s.
Cuts have no limit of their own.
Stories are held in memory, and each edit saves its whole story, so delete the ones that you no longer
need.

A story's runs can hold 5,000 lines in all, and notes have no limit. They're held in memory too, but
an edit doesn't save them again. With 5,000 of the longest lines, as five runs or as 5,000, an edit, a
run, a note or a read took at most about 0.2 s. A run's notes aren't paged: 40,000 of the longest made
a reply of 100 MB, in 0.3 s.

Leave room on the disk if stories are very large. Editing one of the largest 2,000 times in three
minutes grew the data to 5.5 GB, and a restart then took 45 s. It shrank again after about a minute of
quiet. After 20,000 edits to a story of 3,000 words, the data took 4 MB.

## How it's checked

**Proved of what an edition shows,** for every story:
- It has its required sentences, and no sentence without those it depends on.
- If it fits, its `text` is its sentences in the master's order, each once, with a space between them.
  `words` counts that text, and is within the limit. `omitted` lists all the other sentences.
- It has no sentence that the desk has cut from it, unless that's required or a required one depends
  on it. `cuts` lists exactly its own cuts, in the master's order.
- It leaves out a sentence only if keeping it would bring back a cut one, or push out a required one or
  a shown one that ranks ahead of it. If there's no limit, or the whole story fits, only cuts take
  anything out.
- It reports `too_long` only if no choice of sentences with the required ones and their needs would
  fit. The report has just those sentences, and `required_words` is their total.
- Each line has its sentence's `revision`. Its text is the edition's current rewording if there is
  one, and otherwise the master's, and `reworded` says which. Only a reworded line has `source`, which
  is the master's text.
- `rewordings` lists exactly its own current ones, in the master's order.
- Its list of conflicts has exactly its own, each with the desk's words, the text that they were
  written for, and the sentence and its revision as they are now. Those of removed sentences come
  last, lowest id first, with the last revision and no corrected text. A story's list has those of
  all its editions, and no others.

**Proved of each change to a story:**
- An edit, a removal or a rewording that names an old revision is refused.
- A change to a sentence or an edition is refused just when it breaks a rule or a limit under Routes.
  It then changes nothing.
- Changing a sentence's text ends all of its rewordings, turns each into a conflict that keeps the
  desk's words, and keeps its earlier conflicts.
- Once an edit made in an edition is accepted, that edition's wording of the sentence is the text that
  was sent.
- Text typed over an edition's current rewording never replaces the master's text, unless `replaces`
  quotes the master exactly.
- Sending an edition's current rewording back to it never changes the master's text, or any rewording.
- Adding, editing, moving or removing a sentence does what was asked, and leaves the other sentences
  as they were, with their rewordings, conflicts and cuts.
- Removing a sentence turns each of its rewordings into a conflict, and keeps those that it had. They
  then stay through every change but settling them or deleting their edition.
- Rewording, settling a conflict, and setting or deleting an edition leave the shared sentences, and
  the other editions' limits, rewordings, conflicts and cuts, as they were.
- Rewording a sentence or settling a conflict never loses a current rewording, unless `previous` quotes
  it exactly.
- Making or lifting a cut changes that one cut and nothing else: no sentence, revision, limit, rewording
  or conflict. A cut of a sentence is refused just if it's required or a required one depends on it.
- Whenever a cut is accepted, even a repeated one, the edition then leaves its sentence out.
- Editing, moving or rewording a sentence, settling its conflict and setting a limit all keep every cut.
- Editing a sentence's text or priority never brings back one that's cut. Changing `required` or `needs`
  can, and so can adding a required sentence that needs it.
- A new title leaves the sentences, editions, rewordings, conflicts and cuts as they were.
- A story never has a sentence that needs a missing one, two sentences with one id, or a rewording, a
  conflict or a cut for an edition that it doesn't have.

**Proved of runs and notes:**
- A run is only made if its edition fits, isn't empty and has exactly the approved title and text. It
  keeps those, with the edition's lines and word count. It takes its story's next number, and changes no
  other run or note.
- A run lists exactly the lines on which a correction is due, in order, with the words that ran and the
  master as it is now. A story's list has those of all its runs, and no others.
- A note is accepted just if its sentence is due in a run of the edition that it names, and it quotes the
  master as it is now. It's kept as it was sent, for just those runs. One that's refused changes nothing.
- Whatever the master says later, a note silences no change but the one that it quotes, in its own
  edition's runs.

Those proofs stop at the functions that the routes call. They don't cover reading a request or
writing its reply.

**Proved of every route,** including any that's added later. Only `POST /login` and `GET /healthz` can be
called without signing in. That signing in finds the right member is only tested.

Each change is also checked against the rules below before it's saved, and it's proved that no route
fails those checks, if Stet's store works as it says. That the checks would catch a bad change is only
tested.
- No rewording outlasts a correction. Each becomes a conflict, whoever made the correction.
- When a sentence is removed, or swapped for a new one, its rewordings and conflicts stay as conflicts,
  with the desk's words.
- A sentence that's already in a story only gains a conflict by being corrected or removed.
- Changing a sentence's text, priority, `required` or `needs` raises its revision, and keeps its cuts.
- A story never uses a sentence's id again.
- A run or a note is never altered, and is only removed along with its story.
- A story isn't deleted while a correction is due on it, and leaves no runs or notes behind.

The rules about sentences compare a story with what was saved just before. So they wouldn't stop a later
route from restoring a deleted story from an old copy.

**Checked on every change before it's saved,** but not proved: only members change stories, and only
the desk deletes one, changes its editions, writes or drops a rewording, settles a conflict, makes or
lifts a cut, or records a run or a note. Any member can still correct or remove the sentence beneath a
rewording or a cut, or make it required.

**Only tested:**
- That the routes call the proved functions, with the revision, the edition and the quotations that
  the client sent, and send their answers. Random requests are compared with the same calls made
  directly. Saving can't tell which edition an edit was made in, so a later route has to pass that on.
- Which refusal an edit, a rewording, a run or a note gets, if several apply, and the limit of 5,000 lines.
- Which text is blank, on every character, and that data which was saved with blank text still opens.
- Which stories `GET /conflicts`, `GET /corrections` and `GET /stories` list, and that a story's
  corrections come oldest run first.
- That a cut makes no correction due, and clears none.
- Which notes a run shows, and that `by` and `at` are the caller and the time.
- Which role may call each route, and that a stranger or someone who has left gets the same replies
  whether or not a story was filed or corrected.
- That an admin can end any other member's access, and that one admin is always left.
- Requests that race, and crashes and disk faults during a correction, a cut, a run or a note.

Trimming is also compared with a search of every subset, and long random histories with a plain model.
