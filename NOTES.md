# Notes

## Open questions

1. **What if someone never chooses what to keep?** They go on keeping all that they haven't removed.
   There's no deadline, since a missed one would destroy entries for good.
2. **May every coordinator act on every notebook?** No: only on those that they oversee, since these
   are young people's private words. They can read all that still exists there, even after the match.
3. **Should the two people be told of a hold?** They aren't, since that could warn the one whom it's
   about. So someone who removes an entry isn't told whether it was destroyed.
4. **May a goal that the previous mentor wrote be carried?** Yes, since goals are shared. Its words
   are carried as they stand, and its author and replies aren't.

## Rules that must always hold

1. The other person's deletion never takes away an entry that I keep.
2. An entry is destroyed only when neither of us keeps it and no hold covers it.
3. Once nobody has a claim to an entry, its words are gone at once, and for good. An empty
   placeholder stays only while a reply needs it.
4. What I've removed is never shown to me again, and a reply that I keep never loses its place.
5. My new mentor sees exactly the goals that I carried over, and nothing else from my last match.
6. Nobody but the two of us and our coordinator can read or change our notebook.
7. A coordinator who asks why an entry still exists is told every reason, and only true ones.
