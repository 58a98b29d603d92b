# Notes

## Open questions

1. **What if someone never chooses what to keep?** They go on keeping all that they haven't removed.
   There's no deadline, since a missed one would destroy entries for good.
2. **May every coordinator act on every notebook?** No: only on those that they oversee, since these
   are young people's private words. They can read all that still exists there, even after the match.
3. **Should the two people be told of a hold?** They aren't, since that could warn the one whom it's
   about. So someone who removes an entry isn't told whether it was destroyed.
4. **May a goal that the previous mentor wrote be carried?** Yes, since goals are shared. Its words
   are carried as they stand, and its author and replies aren't. That holds even if the mentor has
   removed it, so if the same two are matched again, the mentor can be shown those words anew.
5. **May each person see that the other has made their choice?** They can, but not what was chosen.
6. **Does it matter that a reply's speed can hint at a hold?** It's left so. With 2,000 entries, the
   second of two empty choices took about 140 ms under a hold and 260 ms without, and reading the
   empty view afterward took about 1 ms longer. Hiding that would mean delaying every reply.
7. **Should a hold's reason outlast the entries?** It does, for good, even if it quotes their words.
   The alternative is to erase it some time after the release.
8. **Should it be recorded whose token the admin replaced?** The log says only that one was. With
   that token the admin can read and remove as that person, who sees only that theirs has stopped.

## Rules that must always hold

1. The other person's deletion never takes away an entry that I keep.
2. An entry is destroyed only when neither of us keeps it and no hold covers it.
3. Once nobody has a claim to an entry, its words are gone at once, and for good. An empty
   placeholder stays only while a reply needs it.
4. What I've removed is never shown to me again, and a reply that I keep never loses its place.
5. My new mentor sees exactly the goals that I carried over, and nothing else from my last match.
6. Nobody but the two of us and our coordinator can read or change our notebook.
7. A coordinator who asks why an entry still exists is told every reason, and only true ones.

## Other rules

- Both people keep a new entry, whoever wrote it. Nobody can edit one, and a removal can't be undone.
- Removing an entry doesn't remove the replies to it. Nobody can reply to an entry that they've removed.
- A placeholder has only its id and its parent's. Neither person is told what the other has removed.
- Two people have one active match at a time, but each may have other matches.
- A match that has ended can't be reopened or written in.
- Each person chooses once, after the match, and may still remove single entries later. Keeping an
  entry doesn't keep its replies. A choice that lists an entry they don't have changes nothing.
- A thread is a goal or a note with all the replies under it. A hold also covers entries written
  after it, and can't bring back what was already destroyed.
- A hold lasts until it's released, and its record and reason stay afterward.
- A goal can be carried only from an ended match to an active one, and only while the young person
  keeps it. So one that they leave out of their choice can't be carried later.
- A carried goal is a new entry, written by the young person. It and its original are kept, held
  and destroyed separately. It can be carried to the same notebook again only after they remove it.
- Entries' ids count up from a range that their notebook reserved, so they say nothing of how much
  was written in any other. Those from before this rule keep the ids that they had.
- A request carries up to 100 goals, all or none. Its reply lists the copies in their originals'
  order, oldest first, whatever order they were named in.
- An entry or a hold's reason has up to 10,000 characters. Each person may write 5,000 entries in a
  notebook, counting carried goals and those since removed.
- Once the admin has a person's new token, nothing more is saved with their old one. The replacement
  first waits for any of that token's writes that are already under way in the database.
- The admin has no route to a notebook's entries, but can make a token for anyone, so ADMIN_TOKEN is
  as sensitive as the database.
