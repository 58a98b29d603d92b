# Reviews

## 2027-01-08, of bdcd3dc

**No bug found.** All of this ran on the built server, with Postgres 15.

- **Histories:** 8,700 random steps through two servers on one database, against a model written
  for this review. Every view, quote, preview, reason and worklist count agreed.
- **Callers at once:** 12 clients for two minutes, with handovers and replaced tokens, retrying under
  idempotency keys while one of two servers was killed every 9 s. There was no 5xx and no deadlock.
  None of 4,355 entries was doubled, or lost to someone who kept it.
- **Strangers and odd input:** each notebook route as an outsider, the admin and nobody; ids from
  other notebooks; NUL, blank and combining text; the edges of 80 and 10,000 characters; malformed
  choices and cursors; a carry that crosses the quota; odd values of NOTICE_SECONDS.
- **Size:** notebooks of 10,000 entries (flat, one chain, pairs, and all under one goal), with up to
  500 holds, and with fresh and stale database statistics. The slowest request took 3.4 s. A worklist
  of 205 notebooks paged correctly.
- **Upgrade:** a database written by the first build (c8c959a), with a placeholder and a hold, then
  had the right quotes, and could be written in, lapsed and carried from.

### Gaps for the owner to decide

These two are new:

1. **The admin can read a notebook without anyone's token stopping.** NOTES.md says that the admin
   can read as someone, who then sees that their token has stopped. But the admin can also add a
   coordinator, hand the notebook to them, and hand it back. I read a held entry that both people
   had removed that way. Afterward the notebook looked as before, and the log named neither it nor
   the new coordinator. Should a handover leave a record?
2. **A request's hash can outlast the day that README.md gave it.** I wrote a note under an
   idempotency key, had both people remove it, and backdated its row in `acted_once` by three days.
   The row stayed through 9 idle minutes, and in another run through a restart and 300 writes with
   no key. It went only after more writes with keys, 21 in one run. It holds no words, and its hash
   differs with the key. Is "at least a day" good enough?

These are already stated, and each is as described:

3. **A reply to a placeholder has a null quote,** though the ticket asks for one on every reply. This
   is the open question in NOTES.md. I'd keep it, since a quote would show removed words.
4. **A cut can change a quote's last character.** After 79 letters, "é" written as "e" and an accent
   is quoted as "e…", and "🇬🇧" as "🇬…".

The owner has settled these as built. I saw each again:

5. **Timing shows a hold.** With 2,000 entries, the second of two empty choices took 0.28 s under a
   hold and 0.52 s without. The mentor's empty view then took 7.2 ms against 4.7 ms (medians of 200).
6. **A hold's reason keeps any words that it quotes,** after the entry is destroyed.
7. **A mentor can be shown a goal that they gave up,** even by a lapse, if the same two are matched
   again and the young person carries it.
8. **A mentor can lapse without knowing of the notice,** since nothing has to have shown it to them.
