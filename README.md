# A Notebook With Two Owners

This is a journal for a mentoring program, served over HTTP from Postgres 14 or later. A mentor and
a young person write goals, meeting notes and replies in a shared notebook, which a coordinator
oversees. It lets each of the two decide what to keep, without taking anything from the other.

- Both people keep every new entry, and nobody can edit one. Either can remove their own side of an
  entry at any time, and that can't be undone.
- When the match ends, each chooses once what to keep. The young person can also carry goals to a
  new mentor, who sees nothing else of the earlier notebook.
- The coordinator can place a safety hold on the whole notebook, or on one thread, which is a goal
  or a note with all the replies under it. Neither person is told of a hold.
- An entry's words are destroyed as soon as neither person keeps it and no hold covers it. If a
  reply to it remains, it leaves an empty placeholder.
- If a mentor never chooses, the coordinator can give them notice, and once that has run out, make
  their choice lapse. The mentor then keeps nothing.

NOTES.md has the rules that must always hold, and the finer points that this page leaves out.

## A first run

You need Stet, Postgres and curl. Make up a token for the admin, and start the server. It listens on
http://127.0.0.1:8080, and makes a development database for itself.

```sh
export ADMIN_TOKEN=$(openssl rand -hex 16)
echo "$ADMIN_TOKEN"
stet run
```

### A match from start to finish

Open another shell, set ADMIN_TOKEN there to the same value, and run these commands in order. The
ids are those of a new database. Each reply is shown after `#>`, with `…` for what's left out.

The admin adds four people, and makes a token for each.

```sh
api() { curl -s -X "$2" "127.0.0.1:${PORT:-8080}$3" -H "Authorization: Bearer $1" -d "$4" \
  -H "Content-Type: application/json"; echo; }
token() { api "$ADMIN_TOKEN" POST "/accounts/$1/token" | cut -d'"' -f4; }

api "$ADMIN_TOKEN" POST /accounts '{"name": "Cleo", "role": "coordinator"}'   #> {"id":2}
api "$ADMIN_TOKEN" POST /accounts '{"name": "Mo", "role": "mentor"}'          #> {"id":3}
api "$ADMIN_TOKEN" POST /accounts '{"name": "Yara", "role": "young_person"}'  #> {"id":4}
api "$ADMIN_TOKEN" POST /accounts '{"name": "Nia", "role": "mentor"}'         #> {"id":5}
cleo=$(token 2) mo=$(token 3) yara=$(token 4) nia=$(token 5)
```

Cleo matches Mo with Yara, and they write in their notebook. Mo's note worries Cleo, so she holds it.

```sh
api "$cleo" POST /notebooks '{"mentor_id": 3, "young_person_id": 4}'               #> {"id":1}
api "$yara" POST /notebooks/1/entries '{"kind": "goal", "text": "Learn to swim"}'  #> {"id":1}
api "$mo" POST /notebooks/1/entries/1/replies '{"text": "By June?"}'               #> {"id":2}
api "$mo" POST /notebooks/1/entries '{"kind": "note", "text": "Yara was upset"}'   #> {"id":3}
api "$cleo" POST /notebooks/1/holds '{"reason": "A worry", "entry_id": 3}'         #> {"id":1}
```

The match ends. Yara keeps only her goal, and Mo keeps only his reply, which he now sees under a
placeholder.

```sh
api "$cleo" POST /notebooks/1/end
api "$yara" POST /notebooks/1/choice '{"keep": [1]}'
api "$mo" POST /notebooks/1/choice '{"keep": [2]}'
api "$yara" GET /notebooks/1/entries
#> {"items":[{"state":"whole","id":1,…"text":"Learn to swim",…}]…}
api "$mo" GET /notebooks/1/entries
#> {"items":[{"state":"placeholder","id":1,"parent_id":null},{…"text":"By June?",…}]…}
```

Nobody kept the note, so Cleo asks why it still exists. It's destroyed when she releases the hold.

```sh
api "$cleo" GET /notebooks/1/entries/3/why
#> {"state":"whole","kept_by":[],"held_by":[1],"holds_replies":[]}
api "$cleo" POST /notebooks/1/holds/1/release
api "$cleo" GET /notebooks/1/entries/3/why
#> {"error":"it wasn't found"}
```

Cleo matches Yara with Nia, and Yara carries her goal over. Nia sees the goal without Mo's reply,
and can't open the earlier notebook.

```sh
api "$cleo" POST /notebooks '{"mentor_id": 5, "young_person_id": 4}'
#> {"id":2}
api "$yara" POST /notebooks/2/carried-goals '{"from_notebook_id": 1, "goal_ids": [1]}'
#> {"items":[{"id":10001}]}
api "$nia" GET /notebooks/2/entries
#> {"items":[{"state":"whole","id":10001,…"text":"Learn to swim",…"is_carried":true,…}]…}
api "$nia" GET /notebooks/1/entries
#> {"error":"it wasn't found"}
```

## Routes

Callers send a bearer token. Below, `…` is `/notebooks/:id`, which is 404 to all but its three people.

| Route | Who | Body, and what it does |
|-|-|-|
| `POST /accounts` | admin | `{name, role}`: `young_person`, `mentor` or `coordinator` |
| `POST /accounts/:id/token` | admin | Returns a new token, and ends the last one |
| `GET /accounts` | admin, coordinators | Lists everyone |
| `GET /accounts/:id/notebooks` | admin | Lists the notebooks that a coordinator oversees, by id, as `{id, ended_at}`. It's 404 for anyone else's id |
| `GET /me`, `GET /notebooks` | anyone signed in | Their own account, and their notebooks |
| `POST /notebooks` | coordinators | `{mentor_id, young_person_id}` starts a match |
| `PUT …/coordinator` | admin | `{coordinator_id}` hands the notebook over |
| `GET …`, `GET …/people` | all three | The match, and its people |
| `GET …/handovers` | all three | Each change of coordinator, oldest first, as `{from, to, at}`. `from` and `to` are `{id, name}` |
| `GET …/entries` | all three | Their own view, oldest first. Each `state` is `whole` or `placeholder` |
| `POST …/entries` | the two | `{kind, text}`: a `goal` or a `note` |
| `POST …/entries/:id/replies` | the two | `{text}` |
| `DELETE …/entries/:id` | the two | Removes their own side |
| `POST …/end` | all three | Ends the match |
| `POST …/choice` | the two | `{keep, keep_threads}` lists the ids of entries and, optionally, of threads. It removes their side of everything else |
| `POST …/choice/preview` | the two | Takes a choice, even during the match, changes nothing, and returns `{keeps, gives_up, goals_given_up, placeholders}` |
| `POST …/carried-goals` | young person | `{from_notebook_id, goal_ids}` copies goals into this notebook |
| `POST …/holds` | its coordinator | `{reason, entry_id}` holds that entry's thread, or with no entry, the notebook |
| `GET …/holds`, `POST …/holds/:id/release` | its coordinator | Lists holds, and ends one |
| `GET …/entries/:id/why` | its coordinator | `{state, kept_by, held_by, holds_replies}` |
| `POST …/notice` | its coordinator | Gives the mentor of an ended match a time to choose by |
| `POST …/lapse` | its coordinator | From that time on, makes the mentor's choice for them, keeping nothing |
| `GET /closing` | coordinators | Lists their ended notebooks where someone hasn't chosen or a hold is in force |
| `GET /healthz` | anyone | Whether the server is up |

A list is `{items, next}`, and takes `?limit=` (up to 100) and `?after=` (the last page's `next`).
An error is `{error}`, with a `code` on a 409. A write that's retried with the same
`idempotency-key` header is done once, apart from making a token.

Writes to a notebook take turns. **A write gives up with 503 once it has waited 5 seconds for its
turn,** and never sooner. It then saves nothing, and can be sent again under the same key. It may
wait that long at each step: behind the sender's other writes, for the notebook, and for the earlier
notebook of a carry. Reads don't wait for a turn.

Each whole entry has a `quote`. For a reply, that's the first 80 characters of the entry that it
answers, and then "…" if there are more. It's null for a goal or a note, and for a reply to an entry
that the reader is shown only as a placeholder.

When closing out a match, the first of these codes that applies is given:

| Request | Codes |
|-|-|
| Choice | `match_active`, `already_chosen`, `not_yours` |
| Preview | `already_chosen`, `not_yours` |
| Notice | `match_active`, `already_chosen` (the mentor has) |
| Lapse | `match_active`, `already_chosen`, `no_notice`, `not_due` |

A notebook's `notice` is null or `{given_by, due_at, lapsed_by, lapsed_at}`, and is always null for
the young person, so a lapse looks to them like any choice.

Each item of `/closing` has the notebook's `id` and `ended_at`, and its notice's `due_at` or null.
- `waiting_for` lists those of `mentor` and `young_person` who haven't chosen.
- `holds` lists the holds that are in force.
- `only_held` counts the entries that have words which nobody keeps.
- `lapse_would_destroy` counts those whose words would go if the mentor lapsed now, due or not.

## Running it for real

`stet release` writes a release to out/. It reads these settings from its environment.

| Setting | What it says |
|-|-|
| DATABASE_URL | This is the address of its Postgres database. |
| ADMIN_TOKEN | This is the admin's token. The server won't start unless it has at least 16 bytes. |
| HOST, PORT | These say where it listens, which is 127.0.0.1:8080 if they're unset. |
| HOSTS | This lists the names that it answers to. |
| NOTICE_SECONDS | This is how long a notice gives a mentor to choose, or 14 days if it's unset. The server won't start unless it's from 1 to 31536000, in digits alone. |

### Upgrading

A new build brings the database up to date as it starts. If the running build is so old that it
numbers all entries from one counter, stop it first. It can't write or remove entries once the newer
migrations have run, and won't start again.

### Backing up

The service may keep running. The file has the words of every entry, so guard it like the database.

```sh
pg_dump --format=custom --file=notebook.dump "$DATABASE_URL"
```

### Restoring

**A restore undoes every later removal, choice, hold and handover, and the log can't redo them,**
since it names no notebook or entry. So words that were destroyed come back, later holds are gone,
and a notebook returns to its earlier coordinator with no record of the handovers since. Later
accounts, matches and entries are lost too, and their ids are given out again.

The steps are the same for a backup that was made under an earlier build.

1. Stop every copy of the service.
2. Make a new, empty database that the service's role owns, as with `createdb --owner=ROLE NAME`.
   Set RESTORED_URL to its address, as that role.
3. Run both of these. **Never start the service on a restored database until the second has
   succeeded,** since the backup has tokens that may since have been stolen and replaced.

   ```sh
   pg_restore --single-transaction --no-owner --no-privileges --dbname="$RESTORED_URL" notebook.dump
   psql --command='update account set token_hash = null' "$RESTORED_URL"
   ```

4. Start the service with that address as its DATABASE_URL, and drop the old database.
5. Every token but ADMIN_TOKEN now gets 401. The admin lists people with `GET /accounts`, and makes
   each a new one with `POST /accounts/:id/token`.

Run the `psql` command after any other kind of restore too, such as from a snapshot or to a point in
time, since the service can't tell that there was one. A restart or an upgrade ends no token.

## What is proved, and what is only tested

The rules on who keeps what, who sees what and what is destroyed are proved, which means that
`stet prove` shows that they hold for every input. The database checks the most important ones again
before it saves a change. The SQL, the locks, sign-in and the replies are only tested, by
`stet test --scripts`.

### Proved

These are proved of every route, at the end of src/main.stet.
- A request only asks for the entries or handovers of a notebook that its caller is in, so a new
  mentor's never asks for the last mentor's.
- Only the code that adds, gives up or destroys entries can write to them. Nothing is added to a
  match that has ended.
- Only you can give up your side of an entry. The one exception is a lapse: the notebook's
  coordinator may give up the side of a mentor who hasn't chosen, once the match has ended and the
  notice is due.
- Only a notebook's coordinator asks for its holds, apart from the cleanup, which decides what to
  destroy. The worklist also looks for holds when it picks its notebooks, and that's only tested.

These are proved of each decision, given the rows that were loaded.
- **Destroying.** A cleanup never picks an entry that either person keeps or that a hold covers. In
  the threads that it's given, it picks the words of every other entry, and leaves a placeholder
  exactly where a reply still needs one. It harms no other thread.
- **Giving up.** A removal gives up just the entry that it names. A choice gives up exactly what you
  have and didn't list, singly or by its thread, and nothing if the match is active or you're
  recorded as having chosen. A lapse gives up all of the mentor's side, and none of the young
  person's.
- **Cleaning up.** A cleanup follows every removal, choice and lapse. It isn't proved that one follows
  a hold's release, or that a removal's is of the right thread. The database checks both, below.
- **Refusing a list.** A choice's list is found wrong just when it names something that you don't
  have. That doesn't depend on a hold, or on what the other person has removed.
- **Previews.** A preview's `keeps` and `gives_up` are what that choice would keep and give up. Its
  `goals_given_up` and `placeholders` are only tested.
- **Views.** You see in full just the entries that you keep, and a placeholder for any other entry
  that has one of yours somewhere under it. Neither depends on a hold, or on what the other person
  has removed.
- **Quotes.** A quote is made from the words that were loaded for the entry that the reply answers:
  all of them, or the first 80 characters and "…". It's null just when none were loaded.
- **Carrying.** Only the words of goals that the young person named reach the new notebook, whatever
  else the earlier one holds. That each named goal arrives, and only once, is only tested.
- **Reasons.** The reasons for an entry are exactly its keepers, holds and replies, and whatever a
  cleanup spares has at least one.

The proofs stop in three places.
- They stop at SQL. They know which functions a request calls, and for whom, but not what a
  statement reads, writes or locks. So they don't show that a decision is saved, or that a choice is
  recorded as made. They trust sign-in, and wouldn't see a new statement in src/access.stet.
- They stop at the reply. Views, quotes and reasons are proved as rules. That their routes apply
  those rules to the right person and rows, and send the answers, is only tested.
- They don't show that a valid request is accepted.

### Checked by the database

The database refuses any change that breaks one of these, by the rules in src/database/rules.stet
and its tables' constraints.
- A kept or held entry is never erased or deleted, and no entry is left without a reason.
- A side is only removed in its owner's name, or the mentor's in that of whoever made their choice
  lapse. It never comes back.
- A notice is given once, by the coordinator, after the match and before the mentor's choice. A lapse
  is the coordinator's too, once the notice is due and if the mentor still hasn't chosen. Both are final.
- An entry is written by one of the two, for both, in an active match. It's never rewritten, moved
  or relabeled.
- A carried goal has the words of a goal that the same young person keeps in an ended match.
- A match keeps its two people, and is never reopened. A choice comes after its end, and is final.
- A hold's record is never deleted, and is only changed by its release.
- A change of coordinator is recorded by the database itself. No record is ever changed or deleted.

### Only tested

- The SQL and the replies, including each keeper's `because`, are compared with a plain model. That
  runs generated histories of three notebooks, with carrying, handovers, previews and lapses, and
  also covers the worklist, its counts and the admin's lists of notebooks (src/histories.tests).
- A reply's quote is loaded from its parent's opening, on whichever page that is, for everyone who
  can still read that entry and for nobody else (src/reading.tests, and that model).
- A notice lasts NOTICE_SECONDS (src/closing.tests), and a bad setting stops the server
  (test/settings.py).
- No whole reply tells a new mentor of the earlier notebook, or a participant of a hold or of what
  the other removed, or a young person of a notice or a lapse (src/privacy.tests).
- Destroyed words are in no table or view that the database role can read (src/cleanup.tests).
- Each route gives each kind of caller the right answer (src/access.tests), and a replaced token
  saves nothing more (src/sign_in.tests).
- Two requests at once end as if one had come first (src/races.tests). A retried write is saved once
  (src/writing.tests), and a choice or a lapse is saved whole or not at all, even in a crash.
- A stuck notebook doesn't stall the others (src/turns.tests), and a write gives up after 5 seconds
  (test/stuck_notebook.py).
- A database that an earlier release wrote goes on working (src/upgrades.tests).
- A backup and a restore, by the commands above, end every token (test/restore.py), also if an
  earlier build made the backup (slow/older_backup.sh).
- The match on this page runs as it's shown (test/readme_example.py).
- A full notebook, of 10,000 entries of 10,000 characters, works with and without a lapse
  (slow/full_notebook.sh). The scripts in test/ do the same with 2,000 entries.

## Known limits

The slowest request on a full notebook, which is a choice or a lapse, takes up to about 2 s. It
varies from run to run, and was 1.2 s at best. With words that don't compress, it was 5 s when
measured by hand. Also by hand, a worklist of 100 notebooks of 10,000 short entries took 0.3 s.

The time that a reply takes can tell a participant whether what they removed still exists, and so
hint at a hold or at what the other keeps.

"Destroyed" means that no query by the service's database role returns the words, unless a carried
goal or a hold's reason has them too. Postgres is told to keep no sample of entries' words in its
statistics, and the first start after an upgrade drops any that it has. Its files on disk and your
backups keep old rows until they're reused or expire. A write that had an idempotency key leaves a
hash of its request for at least a day, and longer on a quiet server, since it's later writes with
keys that clear it.
