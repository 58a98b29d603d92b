# Notes

## Rules that must always hold

1. Nobody else can take away an entry that I keep, and it's destroyed only when neither of us keeps
   it and no hold covers it. The one exception is a lapse: if I'm a mentor who was given the whole
   notice and still hasn't chosen, our coordinator can give up my side, and nothing more.
2. Once nobody has a claim to an entry, its words are gone at once and for good, even from all that
   the service's database role can read. A carried goal or a hold's reason that has the same words
   keeps its own copy. An empty placeholder stays only while a reply needs it.
3. What I've removed is never shown to me again, and a reply that I keep never loses its place.
4. My new mentor sees exactly the goals that I carried over, and nothing else from my last match.
5. Nobody but the two of us and our coordinator can read or change our notebook.
6. A coordinator who asks why an entry still exists is told every reason, and only true ones.
7. If nothing changes in between, my choice does exactly what its preview said. Neither reply tells
   me of a hold, or of what the other person keeps.
8. A reply's quote is word for word the opening of the entry that it directly answers, and never of
   any other. I'm shown it only while I can read that entry, so another reader's may differ, but
   mine is the same however I page through the notebook. It's untidied, and is cut by code points,
   which may part a letter from its accent.
9. A token that was replaced never works again, even after a restore by README.md's steps.
10. The two of us can see every change of our coordinator, and that record never changes. Those from
    before there was a record aren't known, and a restore loses any that came after its backup.

## Other rules

### Matches

- Two people have one active match at a time, but each may have other matches.
- A coordinator can read all that still exists in the notebooks they oversee, even after the match.
- A handover that's refused, or that names the current coordinator, records nothing.

### Entries

- An entry or a hold's reason has up to 10,000 characters, counted as code points. Each person may
  write 5,000 entries in a notebook, counting carried goals and those since removed.
- Removing an entry doesn't remove the replies to it. Nobody can reply to an entry that they've
  removed.
- A placeholder has only its id and its parent's.
- Entries' ids count up from a range that their notebook reserved, so they say nothing of how much
  was written in any other. Ids that an early build gave out from one shared counter still do.

### Choices and lapses

- Until someone chooses, they keep all that they haven't removed, and afterward they may still
  remove single entries. A young person has no deadline.
- Keeping an entry doesn't keep its replies. A choice that lists an entry that the person doesn't
  have changes nothing.
- A choice may name a thread by its goal or note, if that's in the person's own view, whole or as a
  placeholder. That keeps all that they still have in it. Repeats and overlaps are fine.
- Each person sees that the other has chosen. They aren't told what the other chose or removed, or
  whether an entry that they removed themselves was destroyed.
- A notice's time is never moved, whether by a second notice, a handover or a changed setting. Its
  record stays after a choice or a lapse.
- The service sends no messages, so it's the coordinator's job to tell the mentor of a notice. The
  time runs whether or not the mentor knows.
- Nothing lapses by itself, and until the lapse the mentor may still choose, even late.

### Holds

- A hold lasts until it's released. It also covers entries written after it, but can't bring back
  what was already destroyed.

### Carried goals

- A goal can be carried only to an active match, and only while the young person keeps it. So one
  that they leave out of their choice can't be carried later.
- A goal may be carried whoever wrote it, without its author or replies. That holds even if the
  mentor no longer has it, so if the same two are matched again, the mentor can be shown those words
  anew.
- A carried goal is a new entry, written by the young person. It and its original are kept, held
  and destroyed separately. It can be carried to the same notebook again only after they remove it.
- A request carries 1 to 100 goals, all or none. Its reply lists the copies in their originals'
  order, oldest first, whatever order they were named in.

### Tokens

- Once the admin has a person's new token, nothing more is saved with their old one. The replacement
  first waits for any of that token's writes that are already under way in the database.
- One person's writes take turns even across notebooks. So a write of theirs that's waiting for a
  stuck notebook can delay their others, and the replacement of their token, until it gives up.
- The admin has no route to a notebook's entries, but can make a token for anyone, so ADMIN_TOKEN is
  as sensitive as the database. With that token the admin can read and remove as that person, who
  sees only that theirs has stopped. The log says that a token was replaced, but not whose. The
  admin can also read a notebook by handing it to a coordinator whom they've added, which stops
  nobody's token, but is recorded like any handover.
