# One Story, Several Lengths

An HTTP service that keeps a news story's full and shortened editions as editable views of one text,
so corrections reach every edition.

A story is a list of sentences, each with a priority and the sentences that it needs. An edition is a
word limit, and is trimmed from the master each time it's read. The desk can reword a sentence for
one edition. When the shared sentence is corrected, the edition shows the correction at once, and the
rewording waits as a conflict until the desk settles it.

## Running it

    stet build
    ADMIN_NAME=chief ADMIN_PASSWORD='a long password' tmp/main

It listens on 127.0.0.1:8080 and saves in data/, unless you set `HOST`, `PORT` or `DATA`. Behind a
proxy, set `HOSTS` to the names that it answers to. In another shell:

```sh
field() { python3 -c "import json, sys; print(json.load(sys.stdin)['$1'])"; }
API=127.0.0.1:8080
TOKEN=$(curl -s $API/login --json '{"name": "chief", "password": "a long password"}' | field token)
call() { curl -s -H "Authorization: Bearer $TOKEN" -X "$1" "$API$2" ${3:+--json} ${3:+"$3"}; }

STORY=/stories/$(call POST /stories '{"title": "Dock fire", "sentences": [
  {"text": "A fire killed three people.", "required": true},
  {"text": "Chief Ada Okoro spoke.", "priority": 7},
  {"text": "“It is out,” she said.", "priority": 2, "needs": [2]},
  {"text": "Roads stay shut.", "priority": 4}]}' | field id)
BRIEF=$STORY/editions/brief

call PUT $BRIEF '{"word_limit": 8}'
call GET $BRIEF | field text        # A fire killed three people. Roads stay shut.

call PUT $BRIEF/rewordings/1 '{"revision": 1, "text": "Fire kills three."}'
call GET $BRIEF | field text        # Fire kills three. Roads stay shut.

call PATCH $STORY/sentences/1 '{"revision": 1, "text": "A fire killed four people."}' | field conflicts
call GET $BRIEF | field text        # A fire killed four people. Roads stay shut.
call GET $BRIEF | field conflicts   # the rewording, its old source and the corrected sentence

call PUT $BRIEF/rewordings/1 '{"revision": 2, "text": "Fire kills four."}'
call PUT $BRIEF '{"word_limit": 2}'
call GET $BRIEF | field status      # too_long
```

## Routes

The roles are `reporter`, `desk` and `admin`, and each can do what the ones before it can. `S` stands
for `/stories/:id`, and `E` for `S/editions/:name`.

| Route | Who | Body, and what it does |
|-|-|-|
| `POST /stories` | reporter | `{title, sentences}`. The sentences get the ids 1, 2, 3 and so on |
| `GET /stories` | reporter | Lists stories, newest first |
| `GET S` | reporter | The master text, and the editions' names and limits |
| `PATCH S` | reporter | `{title}` |
| `DELETE S` | desk | |
| `POST S/sentences` | reporter | A sentence, which goes at the end, or in front of the id in `before` |
| `PATCH S/sentences/:n` | reporter | `{revision}`, and any of a sentence's fields |
| `PUT S/sentences/:n/position` | reporter | `{before}`, or `{}` for the end |
| `DELETE S/sentences/:n?revision=R` | reporter | Refused while another sentence needs it |
| Those four under `E/sentences` | reporter | The same edits, made in an edition. They change the master |
| `PUT E` | desk | `{word_limit}`, which is null for a full edition. Adds or changes it |
| `GET E` | reporter | The trimmed edition, and its conflicts |
| `DELETE E` | desk | Its rewordings go too |
| `PUT E/rewordings/:n` | desk | `{revision, text}`. Rewords a sentence here only, and settles its conflict |
| `DELETE E/rewordings/:n` | desk | Goes back to the shared sentence, and settles its conflict |
| `GET /conflicts` | reporter | Lists the stories that have conflicts, with those conflicts |
| `POST /login` | anyone | `{name, password}`. Returns a bearer `token` |
| `POST /logout` | reporter | |
| `PUT /me/password` | reporter | `{old_password, new_password}`. Returns a new `token` |
| `GET /members`, `POST /members` | admin | Lists members, or adds `{name, password, role}` |
| `PUT /members/:id/role`, `DELETE /members/:id` | admin | `{role}`, or removes them. Not for another admin |
| `GET /healthz` | anyone | |

- **A sentence** has `text`, a `priority` from 1 (the most important) to 9 (5 by default), `required`,
  and `needs`, the ids of the sentences that it can't appear without.
- **`revision`** is the one that you last read. If the sentence has changed since, you get 409
  `stale_revision`.
- **An edition's `status`** is `fits`, with `text`, `words`, `sentences` and the `omitted` ids, or
  `too_long`, with `required_words` and `required_sentences` and no text. Both come with 200.
- **Trimming** starts with the required sentences and what they need. It then takes each other
  sentence, by priority and then from the top, if it fits along with what it needs.
- The lists of stories and conflicts take `?limit=` and `?from=`, which is the last page's `next`. An
  error is `{error, message}`. A write that repeats its `idempotency-key` header isn't done twice.

A story can have 1,000 sentences, 20 editions and 1,000 rewordings. A sentence can have 2,000 bytes
and 20 needs. At all of those limits together, a read or an edit took under 0.2 s. Stories are held in
memory, and each edit saves its whole story, so delete the ones that you no longer need.

## How it's checked

Proved, for every story:
- An edition that fits has its required sentences, and no sentence without those it depends on.
- Its sentences' word counts add up to no more than its limit. It reports `too_long` only if no choice
  of sentences with the required ones and their needs would fit. Counting a sentence's words, and
  joining the sentences in order, are only tested.
- Trimming leaves out a sentence only if keeping it would push out a required one, or a kept one
  that ranks ahead of it. That an edition shows all that trimming kept is only tested.
- An edition shows each sentence as the master has it now, or as its own current rewording.
- Changing a sentence's text ends all of its rewordings, and turns each into a conflict that keeps the
  desk's words. An edition's list of conflicts has each of its own.
- A sentence refuses an edit, a removal or a rewording that names an old revision.
- A story never has a sentence that needs a missing one, or two sentences with one id.

Checked on every change before it's saved, whichever route made it: no rewording outlasts a
correction, only members change stories, and only the desk deletes one or changes its editions and
rewordings.

Only tested: that the routes call the proved functions and send their answers, who may call each
route, `GET /conflicts`, requests that race, and crashes and disk faults during a correction. Trimming
is also compared with a search of every subset, and long random histories with a plain model.
