# Notes

## Open questions

None.

## Rules that must always hold

1. The other person's deletion never takes away an entry that I keep.
2. An entry is destroyed only when neither of us keeps it and no hold covers it.
3. Once nobody has a claim to an entry, its words are gone at once, and for good. An empty
   placeholder stays only while a reply needs it.
4. What I've removed is never shown to me again, and a reply that I keep never loses its place.
5. My new mentor sees exactly the goals that I carried over, and nothing else from my last match.
6. Nobody but the two of us and our coordinator can read or change our notebook.
7. A coordinator who asks why an entry still exists is told every reason, and only true ones.
8. Nobody else can take away my side of an entry, unless I'm a mentor who was given the whole notice
   and still hadn't chosen, and then only our coordinator can.
9. A lapse never takes anything that the young person keeps, or destroys anything that a hold
   covers.
10. If nothing changes in between, my choice does exactly what its preview said. Neither reply tells
    me of a hold, or of what the other person keeps.
11. A quote is word for word the opening of the entry that its reply answers, and never of any other
    entry.
12. A reply's quote is the same however I page through the notebook. Another reader's may differ.
13. Once an entry is destroyed, the service's database role can't read its words back, unless a
    carried goal or a hold's reason has them too.
14. A token that was replaced never works again, even after a restore by README.md's steps.
15. The two of us can see every change of our coordinator, and that record never changes. Those from
    before there was a record aren't known, and a restore loses any that came after its backup.

## Other rules

- A coordinator acts only on the notebooks that they oversee. They can read all that still exists
  there, even after the match.
- A handover that's refused, or that names the current coordinator, records nothing. A coordinator
  who has been replaced can't see the record, and nor can the admin.
- Both people keep a new entry, whoever wrote it. Nobody can edit one, and a removal can't be
  undone.
- Removing an entry doesn't remove the replies to it. Nobody can reply to an entry that they've
  removed.
- A placeholder has only its id and its parent's. Neither person is told what the other has removed.
- A reply quotes the first 80 characters of the entry that it directly answers, untidied, and then
  one "…" if there are more. Characters are code points, as for the limit of 10,000, so the cut may
  part a letter from its accent.
- A reply has a quote only for someone who can still read the entry that it answers. So each of the
  two loses it by giving up that entry, and the coordinator when its words are destroyed. A reply to
  a placeholder has a null quote.
- Two people have one active match at a time, but each may have other matches.
- A match that has ended can't be reopened or written in.
- Each person chooses once, after the match, and may still remove single entries later. Keeping an
  entry doesn't keep its replies. A choice that lists an entry they don't have changes nothing.
- A choice may name a thread by its goal or note, if that's in the person's own view, whole or as a
  placeholder. That keeps all that they still have in it. Repeats and overlaps are fine.
- Each person sees that the other has chosen, but not what was chosen.
- A preview is refused as its choice would be, except that it also works during the match.
- Until someone chooses, they keep all that they haven't removed. A young person has no deadline.
- After the match, the coordinator may give a mentor who hasn't chosen a notice. Its time is never
  moved, whether by a second notice, a handover or a changed setting.
- The service sends no messages, so it's the coordinator's job to tell the mentor of a notice. The
  time runs whether or not the mentor knows.
- From that time on, the notebook's current coordinator may make the mentor's choice, keeping
  nothing. Nothing lapses by itself, and until the lapse the mentor may still choose, even late.
- A notice's record stays after a choice or a lapse. The young person is never shown it, so a lapse
  looks to them like any choice.
- The worklist has a coordinator's ended notebooks where someone hasn't chosen or a hold is in
  force.
- A thread is a goal or a note with all the replies under it. A hold also covers entries written
  after it, and can't bring back what was already destroyed.
- A hold lasts until it's released. Its record and reason stay for good, even if the reason quotes
  words that have been destroyed.
- Neither person is told of a hold, or whether an entry that they removed was destroyed. The time
  that a reply takes can still hint at both.
- A goal can be carried only from an ended match to an active one, and only while the young person
  keeps it. So one that they leave out of their choice can't be carried later.
- A goal may be carried whoever wrote it, without its author or replies. That holds even if the
  mentor no longer has it, so if the same two are matched again, the mentor can be shown those words
  anew.
- A carried goal is a new entry, written by the young person. It and its original are kept, held
  and destroyed separately. It can be carried to the same notebook again only after they remove it.
- Entries' ids count up from a range that their notebook reserved, so they say nothing of how much
  was written in any other. Those from before this rule keep the ids that they had.
- A request carries up to 100 goals, all or none. Its reply lists the copies in their originals'
  order, oldest first, whatever order they were named in.
- An entry or a hold's reason has up to 10,000 characters. Each person may write 5,000 entries in a
  notebook, counting carried goals and those since removed.
- One person's writes take turns even across notebooks. So a write of theirs that's waiting for a
  stuck notebook can delay their others, and the replacement of their token, until it gives up.
- A write that had an idempotency key leaves a hash of its request for at least a day, even if its
  words are destroyed.
- Once the admin has a person's new token, nothing more is saved with their old one. The replacement
  first waits for any of that token's writes that are already under way in the database.
- The admin has no route to a notebook's entries, but can make a token for anyone, so ADMIN_TOKEN is
  as sensitive as the database. With that token the admin can read and remove as that person, who
  sees only that theirs has stopped. The log says that a token was replaced, but not whose.
