# A Notebook With Two Owners

A mentoring journal, as an HTTP service on Postgres 14 or later. A mentor and a young person share
goals, meeting notes and replies, overseen by a coordinator. Either can remove their side of an
entry, and its words disappear for good only when neither keeps it and no safety hold covers it.
NOTES.md has the rules, and the choices that were made where SPEC.md is silent.

## Running it

    export ADMIN_TOKEN=$(openssl rand -hex 16)
    stet run        # serves http://127.0.0.1:8080, on a development database
    stet release    # writes a release to out/, which runs on the Postgres in DATABASE_URL

HOST and PORT say where it listens, and HOSTS lists the names that it answers to. NOTICE_SECONDS
is how long a notice gives a mentor to choose, or 14 days if it's unset. The server won't start unless
it's from 1 to 31536000, in digits alone.

With the same ADMIN_TOKEN in another shell, and a new database:

```sh
api() { curl -s -X "$2" "127.0.0.1:8080$3" -H "Authorization: Bearer $1" ${4:+--json "$4"}; echo; }
token() { api "$ADMIN_TOKEN" POST "/accounts/$1/token" | cut -d'"' -f4; }

api "$ADMIN_TOKEN" POST /accounts '{"name": "Cleo", "role": "coordinator"}'   # {"id":2}
api "$ADMIN_TOKEN" POST /accounts '{"name": "Mo", "role": "mentor"}'          # {"id":3}
api "$ADMIN_TOKEN" POST /accounts '{"name": "Yara", "role": "young_person"}'  # {"id":4}
cleo=$(token 2) mo=$(token 3) yara=$(token 4)

api "$cleo" POST /notebooks '{"mentor_id": 3, "young_person_id": 4}'
api "$yara" POST /notebooks/1/entries '{"kind": "goal", "text": "Learn to swim"}'
api "$mo" POST /notebooks/1/entries/1/replies '{"text": "By June?"}'
api "$yara" DELETE /notebooks/1/entries/1
api "$yara" GET /notebooks/1/entries        # a placeholder, and Mo's reply with no quote
api "$cleo" GET /notebooks/1/entries/1/why  # the mentor still keeps it
```

To upgrade from a build that numbered all entries from one counter, stop it first. It can't write or
remove entries once the newer migrations have run, and won't start again.

### Backing up

The service may keep running. The file has the words of every entry, so guard it like the database.

```sh
pg_dump --format=custom --file=notebook.dump "$DATABASE_URL"
```

### Restoring

**A restore undoes every later removal, choice, hold and handover, and the log can't redo them,**
since it names no notebook or entry. So words that were destroyed come back, later holds are gone,
and a notebook returns to its earlier coordinator with no record of the handovers since. Later
accounts, matches and entries are lost too, and their ids are given out again.

The steps are the same for a backup that was made under an earlier build.

1. Stop every copy of the service.
2. Make a new, empty database that the service's role owns, as with `createdb --owner=ROLE NAME`.
   Set RESTORED_URL to its address, as that role.
3. Run both of these. **Never start the service on a restored database until the second has
   succeeded,** since the backup has tokens that may since have been stolen and replaced.

   ```sh
   pg_restore --single-transaction --no-owner --no-privileges --dbname="$RESTORED_URL" notebook.dump
   psql --command='update account set token_hash = null' "$RESTORED_URL"
   ```

4. Start the service with that address as its DATABASE_URL, and drop the old database.
5. Every token but ADMIN_TOKEN now gets 401. The admin lists people with `GET /accounts`, and makes
   each a new one with `POST /accounts/:id/token`.

Run the `psql` command after any other kind of restore too, such as from a snapshot or to a point in
time, since the service can't tell that there was one. A restart or an upgrade ends no token.

## Routes

Callers send a bearer token. Below, `…` is `/notebooks/:id`, which is 404 to all but its three people.

| Route | Who | Body, and what it does |
|-|-|-|
| `POST /accounts` | admin | `{name, role}`: `young_person`, `mentor` or `coordinator` |
| `POST /accounts/:id/token` | admin | Returns a new token, and ends the last one |
| `GET /accounts` | admin, coordinators | Lists everyone |
| `GET /accounts/:id/notebooks` | admin | Lists the notebooks that a coordinator oversees, by id, as `{id, ended_at}`. It's 404 for anyone else's id |
| `GET /me`, `GET /notebooks` | anyone signed in | Their own account, and their notebooks |
| `POST /notebooks` | coordinators | `{mentor_id, young_person_id}` starts a match |
| `PUT …/coordinator` | admin | `{coordinator_id}` hands the notebook over |
| `GET …`, `GET …/people` | all three | The match, and its people |
| `GET …/handovers` | all three | Each change of coordinator, oldest first, as `{from, to, at}`. `from` and `to` are `{id, name}` |
| `GET …/entries` | all three | Their own view, oldest first. Each `state` is `whole` or `placeholder` |
| `POST …/entries` | the two | `{kind, text}`: a `goal` or a `note` |
| `POST …/entries/:id/replies` | the two | `{text}` |
| `DELETE …/entries/:id` | the two | Removes their own side |
| `POST …/end` | all three | Ends the match |
| `POST …/choice` | the two | `{keep, keep_threads}` lists the ids of entries and, optionally, of threads. It removes their side of everything else |
| `POST …/choice/preview` | the two | Takes a choice, changes nothing, and returns `{keeps, gives_up, goals_given_up, placeholders}` |
| `POST …/carried-goals` | young person | `{from_notebook_id, goal_ids}` copies goals into this notebook |
| `POST …/holds` | its coordinator | `{reason, entry_id}` holds that entry's thread, or with no entry, the notebook |
| `GET …/holds`, `POST …/holds/:id/release` | its coordinator | Lists holds, and ends one |
| `GET …/entries/:id/why` | its coordinator | `{state, kept_by, held_by, holds_replies}` |
| `POST …/notice` | its coordinator | Gives the mentor of an ended match a time to choose by |
| `POST …/lapse` | its coordinator | From that time on, makes the mentor's choice for them, keeping nothing |
| `GET /closing` | coordinators | Lists their ended notebooks where someone hasn't chosen or a hold is in force |
| `GET /healthz` | anyone | Whether the server is up |

A list is `{items, next}`, and takes `?limit=` (up to 100) and `?after=` (the last page's `next`).
An error is `{error}`, with a `code` on a 409. A write that's retried with the same
`idempotency-key` header is done once, apart from making a token.

Writes to a notebook take turns. **A write gives up with 503 once it has waited 5 seconds for its
turn,** and never sooner. It then saves nothing, and can be sent again under the same key. It may
wait that long at each step: behind the sender's other writes, for the notebook, and for the earlier
notebook of a carry. Reads don't wait for a turn.

Each whole entry has a `quote`. For a reply, that's the first 80 characters of the entry that it
answers, and then "…" if there are more. It's null for a goal or a note, and for a reply to an entry
that the reader is shown only as a placeholder.

When closing out a match, the first of these codes that applies is given:

| Request | Codes |
|-|-|
| Choice | `match_active`, `already_chosen`, `not_yours` |
| Preview | `already_chosen`, `not_yours` |
| Notice | `match_active`, `already_chosen` (the mentor has) |
| Lapse | `match_active`, `already_chosen`, `no_notice`, `not_due` |

A notebook's `notice` is null or `{given_by, due_at, lapsed_by, lapsed_at}`, and is always null for
the young person. Each item of `/closing` has:
- `id`, `ended_at`, and its notice's `due_at` or null;
- `waiting_for`, those of `mentor` and `young_person` who haven't chosen, and the `holds` in force;
- `only_held`, how many entries have words that nobody keeps;
- `lapse_would_destroy`, how many entries' words would go if the mentor lapsed now, due or not.

## How sure it is

**Proved of every route** (the end of src/main.stet):
- A request only asks for the entries or handovers of a notebook that its caller is in, so a new
  mentor's never asks for the last mentor's.
- Only the code that adds, gives up or destroys entries can write to them. Nothing is added to a
  match that has ended.
- Only you can give up your side of an entry. The one exception is a lapse: the notebook's
  coordinator may give up the side of a mentor who hasn't chosen, once the match has ended and the
  notice is due.
- Only a notebook's coordinator asks for its holds, apart from the cleanup, which decides what to
  destroy. The worklist also looks for holds when it picks its notebooks, and that's only tested.

**Proved of each decision,** given the rows that were loaded:
- **Destroying.** A cleanup never picks an entry that either person keeps or that a hold covers. In
  the threads that it's given, it picks the words of every other entry, and leaves a placeholder
  exactly where a reply still needs one. It harms no other thread.
- **Giving up.** A removal gives up just the entry that it names. A choice gives up exactly what you
  have and didn't list, singly or by its thread, and nothing if the match is active or you're
  recorded as having chosen. A lapse gives up all of the mentor's side, and none of the young
  person's.
- **Cleaning up.** A cleanup follows every removal, choice and lapse. It isn't proved that one follows
  a hold's release, or that a removal's is of the right thread. The database checks both, below.
- **Refusing a list.** A choice's list is found wrong just when it names something that you don't
  have. That doesn't depend on a hold, or on what the other person has removed.
- **Previews.** A preview's `keeps` and `gives_up` are what that choice would keep and give up. Its
  `goals_given_up` and `placeholders` are only tested.
- **Views.** You see in full just the entries that you keep, and a placeholder for any other entry
  that has one of yours somewhere under it. Neither depends on a hold, or on what the other person
  has removed.
- **Quotes.** A quote is made from the words that were loaded for the entry that the reply answers:
  all of them, or the first 80 characters and "…". It's null just when none were loaded.
- **Carrying.** Only the words of goals that the young person named reach the new notebook, whatever
  else the earlier one holds. That each named goal arrives, and only once, is only tested.
- **Reasons.** The reasons for an entry are exactly its keepers, holds and replies, and whatever a
  cleanup spares has at least one.

**Where the proofs stop:**
- At SQL. They know which functions a request calls, and for whom, but not what a statement reads,
  writes or locks. So they don't show that a decision is saved, or that a choice is recorded as made.
  They trust sign-in, and wouldn't see a new statement in src/access.stet.
- At the reply. Views, quotes and reasons are proved as rules. That their routes apply those rules to
  the right person and rows, and send the answers, is only tested.
- At success. They don't show that a valid request is accepted.

**Checked by the database at every commit** (src/database/rules.stet):
- A kept or held entry is never erased or deleted, and no entry is left without a reason.
- A side is only removed in its owner's name, or the mentor's in that of whoever made their choice
  lapse. It never comes back.
- A notice is given once, by the coordinator, after the match and before the mentor's choice. A lapse
  is the coordinator's too, once the notice is due and if the mentor still hasn't chosen. Both are final.
- An entry is written by one of the two, for both, in an active match. It's never rewritten, moved
  or relabeled.
- A carried goal has the words of a goal that the same young person keeps in an ended match.
- A match keeps its two people, and is never reopened. A choice comes after its end, and is final.
- A hold's record is never deleted, and is only changed by its release.
- A change of coordinator is recorded by the database itself. No record is ever changed or deleted.

**Only tested:**
- The SQL and the replies, including each keeper's `because`. Generated histories of three notebooks,
  with carrying, handovers, previews and lapses, are compared with a plain model (src/histories.tests).
- That a reply's quote is loaded from its parent's opening, on whichever page that is, for everyone
  who can still read that entry and for nobody else (src/reading.tests, and that model).
- The worklist, its counts and the admin's lists of notebooks, against that model too, and that a
  notice lasts NOTICE_SECONDS.
- That no whole reply tells a new mentor of the earlier notebook, or a participant of a hold or of
  what the other removed, or a young person of a notice or a lapse (src/privacy.tests).
- That destroyed words are in no table or view that the database role can read (src/cleanup.tests).
- Sign-in, and each route's answer to each kind of caller (src/access.tests).
- The locks (src/races.tests), and that a replaced token saves nothing more (src/sign_in.tests).
  Retries and crashes.
- That a stuck notebook doesn't stall the others (src/turns.tests), and the limit of 5 seconds
  (test/stuck_notebook.py).
- That a backup and a restore, by the commands above, end every token (test/restore.py), also if
  an earlier build made the backup (slow/older_backup.sh).
- Size: slow/full_notebook.sh runs a notebook of 10,000 entries of 10,000 characters, with and without
  a lapse, whose slowest request takes about 1 s. With words that don't compress, that was 5 s when
  measured by hand. The scripts in test/ do the same with 2,000 entries. By hand, a worklist of 100
  notebooks of 10,000 short entries took 0.3 s.

**Not hidden:** the time that a reply takes can tell a participant whether what they removed still
exists, and so hint at a hold or at what the other keeps.

"Destroyed" means that no query by the service's database role returns the words, unless a carried
goal or a hold's reason has them too. Postgres is told to keep no sample of entries' words in its
statistics, and the first start after an upgrade drops any that it has. Its files on disk and your
backups keep old rows until they're reused or expire. A write that had an idempotency key leaves a
hash of its request for at least a day, and longer on a quiet server, since it's later writes with
keys that clear it.
