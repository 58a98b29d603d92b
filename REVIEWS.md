# Reviews

## 2027-01-08, of bdcd3dc

**No bug found.** All of this ran on the built server, with Postgres 15.

- **Histories:** 8,700 random steps through two servers on one database, against a model written
  for this review. Every view, quote, preview, reason and worklist count agreed.
- **Callers at once:** 12 clients for two minutes, with handovers and replaced tokens, retrying under
  idempotency keys while one of two servers was killed every 9 s. There was no 5xx and no deadlock.
  None of 4,355 entries was doubled, or lost to someone who kept it.
- **Strangers and odd input:** each notebook route as an outsider, the admin and nobody; ids from
  other notebooks; NUL, blank and combining text; the edges of 80 and 10,000 characters; malformed
  choices and cursors; a carry that crosses the quota; odd values of NOTICE_SECONDS.
- **Size:** notebooks of 10,000 entries (flat, one chain, pairs, and all under one goal), with up to
  500 holds, and with fresh and stale database statistics. The slowest request took 3.4 s. A worklist
  of 205 notebooks paged correctly.
- **Upgrade:** a database written by the first build (c8c959a), with a placeholder and a hold, then
  had the right quotes, and could be written in, lapsed and carried from.

### Gaps for the owner to decide

These two are new:

1. **The admin can read a notebook without anyone's token stopping.** NOTES.md says that the admin
   can read as someone, who then sees that their token has stopped. But the admin can also add a
   coordinator, hand the notebook to them, and hand it back. I read a held entry that both people
   had removed that way. Afterward the notebook looked as before, and the log named neither it nor
   the new coordinator. Should a handover leave a record?
2. **A request's hash can outlast the day that README.md gave it.** I wrote a note under an
   idempotency key, had both people remove it, and backdated its row in `acted_once` by three days.
   The row stayed through 9 idle minutes, and in another run through a restart and 300 writes with
   no key. It went only after more writes with keys, 21 in one run. It holds no words, and its hash
   differs with the key. Is "at least a day" good enough?

These are already stated, and each is as described:

3. **A reply to a placeholder has a null quote,** though the ticket asks for one on every reply. This
   is the open question in NOTES.md. I'd keep it, since a quote would show removed words.
4. **A cut can change a quote's last character.** After 79 letters, "é" written as "e" and an accent
   is quoted as "e…", and "🇬🇧" as "🇬…".

The owner has settled these as built. I saw each again:

5. **Timing shows a hold.** With 2,000 entries, the second of two empty choices took 0.28 s under a
   hold and 0.52 s without. The mentor's empty view then took 7.2 ms against 4.7 ms (medians of 200).
6. **A hold's reason keeps any words that it quotes,** after the entry is destroyed.
7. **A mentor can be shown a goal that they gave up,** even by a lapse, if the same two are matched
   again and the young person carries it.
8. **A mentor can lapse without knowing of the notice,** since nothing has to have shown it to them.

## 2027-01-08, of 635d53d

**No bug found.** This review looked where the one above didn't, on the built server with Postgres 15.

- **A failing database:** six clients took 311 matches from first entry to lapse and carry, retrying
  under idempotency keys, while a proxy cut 2,370 database connections. Nothing was lost, doubled or
  half done, and every failure was a 503.
- **Repeats:** one key from two people, in two notebooks, and 40 times at once. Repeats after a
  handover, a new token, the match's end and the entry's destruction, which a repeat didn't reveal.
- **Paging during changes:** 760 pages from two servers, with writes and removals between them, often
  of the cursor's own entry. Every page and quote agreed with a model.
- **Odd requests:** doubled, null and misspelled fields, a choice cut off mid-body, half a surrogate
  pair, HEAD, and another notebook's id in the query or the body. README.md's example works as written.
- **A large database:** a million entries in 5,000 notebooks with 10,000 holds, most of them loaded by
  SQL. A full notebook's choice, lapse and release each took under 2 s, and a worklist page 0.2 s. A
  full notebook also served 200 readers at once.
- **Old builds left running:** 0b6dbf8 worked beside today's build, and started again after it.
  c8c959a couldn't write, remove or start again, as README.md says.
- **A dump and restore:** ids, cursors and the database's rules went on working. But see gap 2.

### Gaps for the owner to decide

1. **Destroyed words can still be read by a plain `select`, from Postgres's statistics.** I wrote 80
   short notes, waited 16 s for Postgres to analyze the table by itself, and had both people give them
   all up. `entry` was then empty, but the app's own database role could read all 80, word for word:

       select histogram_bounds from pg_stats where tablename = 'entry' and attname = 'text'

   They outlasted another automatic analysis and `vacuum full analyze`, and went only once the table
   was analyzed with new entries in it. No route shows them, and a larger table has only a sample
   there. I don't count it as a bug, since README.md says that "Postgres's own files" keep old rows.
   But a reader wouldn't expect that to cover a query, and rule 3 in NOTES.md says "gone at once, and
   for good". Should entries' words be kept out of the statistics?
2. **A restore undoes removals, holds and token replacements, and the log can't say which.** After a
   dump, both people removed an entry, the coordinator placed a hold, and the admin replaced a token.
   Once the dump was restored, the hold was gone, the new token got 401, and the old one read the
   destroyed entry. Any backup loses later changes, but these can't be done again from the log, whose
   lines name no notebook, entry or target account. README.md says only that backups keep old rows.
   Should the log have those ids, and should a restore end every token?
3. **One stuck notebook can stall the others.** I held a notebook's lock from psql for 40 s, and sent
   it 30 writes. They all got 503, and a read of an unrelated notebook waited 31 s. The worst that I
   caused through the API alone was a wait of 0.6 s, by 300 choices at once on a full notebook. Should
   a write give up sooner on a lock?
4. **The admin can't list the notebooks that need a handover.** `GET /notebooks` is empty for the
   admin, and `GET /closing` is 403. So when a coordinator leaves, the admin finds their notebooks' ids
   by making a token for them, which can also read every entry there. Should the admin have a list?
