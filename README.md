# One Story, Several Lengths

A newsroom often runs one story at several lengths while reporters are still changing it. This HTTP
service keeps a single text of each story, called the *master*, and works out every *edition* from it.
So a correction that's made anywhere reaches them all.

The master is a list of sentences, each with a priority and the other sentences that it needs. An
edition has a word limit, and is trimmed to that each time it's read. The editors, who are called the
*desk*, can *reword* a sentence for one edition, or *cut* it from one. If a reworded sentence is then
corrected, the edition shows the correction at once, and the desk's words wait as a *conflict* until
the desk settles it.

A correction can't reach an edition that has already gone out. So the desk records what went out as a
*run*, and is told which corrections it owes on its runs until it *notes* what it did.

## Getting started

Build the server, and start it with a name and a password for its first admin.

    stet build
    ADMIN_NAME=chief ADMIN_PASSWORD='a long password' tmp/main

In another shell, sign in. You'll need curl and Python. `call` sends a request, and `field` prints one
field of the reply.

```sh
field() { python3 -c "import json, sys; print(json.load(sys.stdin)['$1'])"; }
API=127.0.0.1:8080
TOKEN=$(curl -s $API/login --json '{"name": "chief", "password": "a long password"}' | field token)
call() { curl -s -H "Authorization: Bearer $TOKEN" -X "$1" "$API$2" ${3:+--json} ${3:+"$3"}; }
```

**File a story.** Its sentences get the ids 1 to 4. The first is required in every edition, and the
quotation needs sentence 2, which introduces its speaker.

```sh
STORY=/stories/$(call POST /stories '{"title": "Dock fire", "sentences": [
  {"text": "A fire killed three people.", "required": true},
  {"text": "Chief Ada Okoro spoke.", "priority": 7},
  {"text": "“It is out,” she said.", "priority": 2, "needs": [2]},
  {"text": "Roads stay shut.", "priority": 4}]}' | field id)
```

**Trim it** to a brief of eight words. The quotation gets the first chance at the room that's left, but
it doesn't fit along with its speaker, so the line about roads goes in.

```sh
BRIEF=$STORY/editions/brief
call PUT $BRIEF '{"word_limit": 8}'
call GET $BRIEF | field text        # A fire killed three people. Roads stay shut.
```

**Reword** the first sentence in the brief alone. `revision` says which version of it you read.

```sh
call PUT $BRIEF/rewordings/1 '{"revision": 1, "text": "Fire kills three."}'
call GET $BRIEF | field text        # Fire kills three. Roads stay shut.
```

**Correct** that sentence in the master. The brief stops showing the old rewording, and has a conflict.

```sh
call PATCH $STORY/sentences/1 '{"revision": 1, "text": "A fire killed four people."}' |
  field conflicts                   # ['brief']
call GET $BRIEF | field text        # A fire killed four people. Roads stay shut.
```

**Settle the conflict** by rewording the corrected sentence, which is now at revision 2. To keep the
master's words instead, you'd delete the rewording.

```sh
call PUT $BRIEF/rewordings/1 '{"revision": 2, "text": "Fire kills four."}'
call GET $BRIEF | field text        # Fire kills four. Roads stay shut.
call GET $BRIEF | field conflicts   # []
```

## Routes

The roles are `reporter`, `desk` and `admin`, and each can do what the ones before it can. `S` stands
for `/stories/:id`, and `E` for `S/editions/:name`.

| Route | Who | Body, and what it does |
|-|-|-|
| `POST /stories` | reporter | `{title, sentences}`. The sentences get the ids 1, 2, 3 and so on |
| `GET /stories` | reporter | Lists stories, newest first |
| `GET S` | reporter | The master text, and the editions' names and limits |
| `PATCH S` | reporter | `{title}` |
| `DELETE S` | desk | Refused with `corrections_due` while any is due. Its runs and notes go too |
| `POST S/sentences` | reporter | A sentence, which goes at the end, or in front of the id in `before` |
| `PATCH S/sentences/:n` | reporter | `{revision}`, any of a sentence's fields, and perhaps `replaces` |
| `PUT S/sentences/:n/position` | reporter | `{before}`, or `{}` for the end |
| `DELETE S/sentences/:n?revision=R` | reporter | Refused while another sentence needs it. Its rewordings become conflicts, and its cuts go |
| Those four under `E/sentences` | reporter | The same edits, made in an edition. They change the master |
| `PUT E` | desk | `{word_limit}`, which is null for a full edition. Adds or changes it |
| `GET E` | reporter | The trimmed edition, and its `rewordings`, `conflicts` and `cuts` |
| `DELETE E` | desk | Its rewordings, conflicts and cuts go too. Its runs, and what's due on them, stay |
| `PUT E/rewordings/:n` | desk | `{revision, text}`, and perhaps `previous`. Rewords a sentence here only, and settles its conflict |
| `DELETE E/rewordings/:n` | desk | Perhaps `?previous=`. Goes back to the shared sentence, and settles its conflict |
| `PUT E/cuts/:n` | desk | No body. Cuts a sentence from this edition only. Cutting it again changes nothing |
| `DELETE E/cuts/:n` | desk | Lifts the cut, or gets 404 if there's none |
| `GET /conflicts` | reporter | Lists the stories that have conflicts, with those conflicts |
| `POST E/runs` | desk | `{title, text}`, the edition's as approved. Records a run, and returns its `number` |
| `GET S/runs` | reporter | Lists `runs`, oldest first, with `number`, `edition`, `by`, `at`, `words` and `due_count` |
| `GET S/runs/:number` | reporter | A run, with what's due on it and its notes |
| `GET /corrections` | reporter | Lists the stories that have corrections due, with those `corrections`, oldest run first |
| `POST S/corrections` | desk | `{edition, sentence, corrected, note}`. Says what was done about a correction |
| `POST /login` | anyone | `{name, password}`. Returns a bearer `token` |
| `POST /logout` | reporter | Signs you out |
| `PUT /me/password` | reporter | `{old_password, new_password}`. Returns a new `token` |
| `GET /members`, `POST /members` | admin | Lists members, or adds `{name, password, role}` |
| `PUT /members/:id/role`, `DELETE /members/:id` | admin | `{role}`, or removes them. For anyone but yourself |
| `GET /healthz` | anyone | Says that the server is up |

An error is `{error, message}`. A write that repeats its `idempotency-key` header within a day isn't
done twice. The lists of stories, conflicts and corrections are newest story first. They take `?limit=`
and `?from=`, which is the last page's `next`.

## Rules

NOTES.md lists the rules that must always hold, and some finer points.

### Sentences
- A sentence has `text`, a `priority` from 1 (the most important) to 9 (5 by default), `required`, and
  `needs`, the ids of the sentences that it can't appear without.
- Send the `revision` that you last read. If the sentence has changed since, you get 409
  `stale_revision`.
- An edit may quote the master's text as `replaces`, in the master or in an edition. If it isn't exactly
  that, you get 409 `wrong_source`, even if you sent no `text`.
- A refused edit changes nothing. A missing sentence, an unknown need or a stale revision is reported
  first, then `wrong_source`, then `reworded`.

### Editions and trimming
- Trimming starts with the required sentences and what they need. It then takes each other sentence, by
  priority and then from the top, if it fits along with what it needs, and none of that is cut.
- An edition that fits has the `status` `fits`, with `text`, `words`, `sentences` and the `omitted` ids.
  One that doesn't has `too_long`, with `required_words` and `required_sentences` and no text. Both come
  with 200.
- A word is whatever stands between spaces, so a dash on its own is one. That makes a word limit useless
  for a language that's written without spaces, since 600 Chinese characters count as one word.

### Rewordings
- An edition's `rewordings` are its current ones, each as `{sentence, text}`, in the master's order.
  They include any that are trimmed out or cut, whatever the `status`.
- To replace or delete a current rewording, quote it exactly as `previous`, which is percent-encoded in
  a query. A first rewording doesn't need that, and nor does settling a conflict.
- If `previous` is needed and missing, or isn't the words that are there, whether current or in a
  conflict, you get 409 `rewording_changed` and nothing changes. A 404 or `stale_revision` comes first.
  Putting the very words that are already current gets 204, whatever `previous` says.

### Editing a reworded line
- A reworded line has `source`, which is the master's text. Other lines don't.
- Text that's sent to an edition's sentence replaces the master's. Where the edition has a current
  rewording, even one that's trimmed out, it needs `replaces`, or you get 409 `reworded`. The master's
  own text, typed over a different rewording, always gets `reworded`, since only the desk can drop that
  rewording.
- Text that's exactly the edition's current rewording counts as left out, with or without `replaces`. To
  make a rewording the shared sentence, edit the master.
- Send `text` only when you changed it, and quote the line's `source` as `replaces` if it has one. If the
  desk drops or changes a rewording between your read and your edit, the service no longer knows the old
  words, and may take them for a correction of the master.

### Conflicts
- A rewording becomes a conflict when its sentence is corrected or removed. A conflict has its `edition`
  and `sentence`, the desk's `rewording`, the `source` that it was written for, and the sentence's
  `revision` and `corrected` text.
- If the sentence has been removed, `corrected` is null and `revision` is its last. Those conflicts come
  after the edition's others, lowest id first. The desk settles one by deleting the rewording, and gets
  404 for putting another.
- Correcting a sentence raises no conflict on those that need it. So if a rewording repeats a fact from
  another sentence, such as a speaker's name, it goes on showing that after it's corrected.

### Cuts
- A cut keeps a sentence out of one edition, even one with no limit, along with any that need it. They're
  all in `omitted`. `cuts` has just the ids that the desk cut, in the master's order, whatever the
  `status`.
- A cut stays through corrections, moves, rewordings and new limits, and leaves the sentence's rewording
  or conflict alone. It alters no run, and nothing that's due on one.
- Required sentences outrank cuts. Cutting one, or a sentence that one depends on, gets 409 `required`,
  even if it's already in `cuts`.
- Any member's edit can make a cut sentence one of those. The edition then shows it for as long as that
  lasts, and can be run with it, and nothing alerts the desk. It stays in `cuts`, and the cut applies
  again afterward.
- Any member can also take a sentence out of an edition, even a full one, by making it need a cut one.
  The only sign of that is in `omitted`.

### Runs, corrections and notes
- A run has its `number`, `edition`, `by` (a name), `at`, `due` and `notes`, and the `title`, `words`,
  `text` and `sentences` that the edition gave then. It's a record of the past, so it goes on showing the
  rewordings that ran. A story's runs are numbered from 1, across its editions.
- A run is refused with 409 `too_long`, `edition_changed` if `title` or `text` isn't exactly the
  edition's now, `empty_edition` or `too_many_runs`, in that order. Conflicts don't stop one.
- A correction is due on a run's line if its sentence has been removed, or the master's text is neither
  the line's `text` nor its `source`. Once the line has a note, it's due just when the master differs
  from the latest note's `corrected`, even by going back to what ran. Each correction has `run`,
  `edition`, `sentence`, the text that `ran`, and the master's `corrected` text, or null if it's gone.
- Mending a title or a rewording makes nothing due. So if a wrong rewording ran, the desk can't note
  that, and the story can be deleted along with the run.
- A note answers every run under that edition's name in which the sentence is due, and adds
  `{sentence, corrected, note, by, at}` to their `notes`. If there's none, you get 409 `nothing_due`.
  `corrected` has to be sent, if only as null, and gets 409 `wrong_source` if it isn't what's due.

### Blank text
A sentence, a rewording, a title or a note has to be one line. It gets 400 if it's blank, which means
that it has nothing but spaces and these: U+00AD, U+200B to U+200F, U+202A to U+202E, U+2060 to U+206F,
and U+FEFF. Other text is kept as it's sent, even if it's invisible. Blank text that's already saved can
still be read, run, quoted and corrected.

## Limits

| What | The most |
|-|-|
| A story's sentences | 1,000 |
| A story's editions | 20 |
| A story's rewordings | 1,000. Conflicts count too, even those of removed sentences, so this never stops a correction or a removal |
| The lines of all of a story's runs | 5,000 |
| A sentence's needs | 20 |
| A sentence or a rewording | 2,000 bytes |
| A title or a note | 500 bytes |
| An edition's name | 40 characters, from a-z, 0-9 and - |
| A page of a list | 200 stories, and 50 by default |

Stories, cuts and notes have no limit on their number, and members have no quota.

**Runs can fill up.** A full edition of 100 sentences can run 50 times, and then gets 409
`too_many_runs`. Only deleting the story frees room, so whatever goes out after that has no record for
a correction to be due on.

**Speed.** With a story at all of its limits, a read, an edit, a cut, a run or a note took at most about
0.2 s. A run's notes aren't paged, and 40,000 of the longest made a reply of 100 MB, in 0.3 s.

**Memory.** Stories, runs and notes are all held in memory. When that's full, a new story gets 507, and
the desk's runs and notes can too, though a small correction or a cut may still work. Deleting stories
makes room again, so delete those that you no longer need.

**Disk.** Each edit saves its whole story, though not its runs or notes. After 20,000 edits to a story of
3,000 words, the data took 4 MB, and 99,000 corrections to one of 30,000 words kept it near 300 MB. The
largest stories take far more if they're edited without a pause. Three minutes of that grew the data to
5.5 GB, and a restart then took 45 s. Nine minutes grew it to 19 GB. It shrinks after about a minute of
quiet. Just after it had shrunk from over 10 GB, writes stalled for over 2 s, and one got 500 `unsure`
and wasn't made. If you get that error, read the story to see whether your change was saved.

## Operating it

The server listens on 127.0.0.1:8080 and saves in data/, unless you set `HOST`, `PORT` or `DATA`. Behind
a proxy, set `HOSTS` to the names that it answers to. If an admin is lost or can't be trusted, start it
with an `ADMIN_NAME` that's never been used, and have that admin remove them.

`GET /healthz` doesn't check that anything can be saved. If the data folder is removed or its files are
replaced, it still gives 200 while every write gets 503. **Stop the server before you restore a backup.**
If you copy one over the files that it's using, writes seem to succeed, and the next start refuses the
data as damaged.

## What's proved, and what's only tested

`stet prove` checks the proofs, and `stet prove --list-claims` gives their exact terms.
`stet test --scripts` runs the tests.

### Proved
The first three groups hold for every story. They stop at the functions that the routes call, so they
don't cover reading a request or writing its reply.

- **What an edition shows.** It has its required sentences, and no sentence without those it depends on.
  Its text is within its limit, or it reports `too_long`, which it only does if no choice would fit. It
  shows no cut sentence that it could do without. It leaves out another only if keeping that would undo
  a cut, or push out a required or higher-ranking one. Its lines are in the master's order, each with
  its current rewording or else the master's text. Its word count, and its lists of omitted sentences,
  rewordings, conflicts and cuts, are exact.
- **Changes to a story.** A change to a sentence, an edition, a rewording or a cut is refused just when it
  breaks a rule or a limit above, such as by naming an old revision, and then changes nothing. Otherwise
  it does what was asked, and leaves the rest alone. Correcting or removing a sentence turns its
  rewordings into conflicts that keep the desk's words. Text that's typed over a current rewording only
  replaces the master's if the edit quotes that, and sending the rewording itself back never does.
  Rewording and settling never lose a current rewording that isn't quoted. Once a cut is accepted, the
  edition leaves its sentence out, and no edit of only text or priority brings it back.
- **Runs and notes.** A run has exactly the approved title and text. The corrections that are listed on
  a story's runs are exactly those that are due. A note is accepted just if it names one of those and
  quotes the master as it is now, and it silences no other change.
- **Signing in.** Only `POST /login` and `GET /healthz` can be called without it.
- **Saving.** Every change is checked before it's saved, and it's proved that no route, even one that's
  added later, fails these checks, if Stet's store works as it says. A correction or a removal turns each
  rewording of its sentence into a conflict, and nothing else raises one on an existing sentence. An
  edited sentence gets a later revision and keeps its cuts, and its id is never used again. Runs and
  notes are never altered, and go just when their story does, which can't be while a correction is due.
  The checks compare a story with what was saved just before, so they wouldn't stop a new route from
  restoring a deleted story from an old copy.

### Checked on every change, but not proved
Only members change stories. Only the desk deletes one, changes its editions, writes or drops a
rewording, settles a conflict, makes or lifts a cut, or records a run or a note.

### Only tested
- The routes pass what the client sent to the proved functions, and send their answers. Random requests
  are compared with the same calls made directly. Saving can't tell which edition an edit was made in,
  so a new route has to pass that on.
- The checks on saving catch a bad change.
- The right refusal is given if several apply, a story's runs stop at 5,000 lines, and blank text is
  refused, though it still opens if it was saved.
- The three lists have the right stories, with corrections oldest run first. A run shows the right notes,
  `by` and `at`. A cut makes no correction due, and clears none.
- Signing in finds the right member, and each route refuses a role that's too low. Outsiders can't tell
  that a story was filed or corrected. An admin can end any other member's access, and one admin is
  always left.
- The rules hold when requests race, and through crashes and disk faults during a correction, a cut, a
  run or a note.

Trimming is also compared with a search of every subset, and long random histories with a plain model.

## Finding the code

| In src/ | What's there |
|-|-|
| main.stet, accounts.stet, `*_routes.stet` | The routes |
| story.stet, story/, sentence.stet | A story, and each change to it |
| edition.stet, edition/, trim.stet, conflicts.stet | What an edition shows |
| run.stet, archive.stet | Runs, the corrections that are due on them, and notes |
| state.stet, state/ | The stored tables, and the checks on saving |
| scenes/, model.tests | Tests of the whole server, and the plain model |
