# A Notebook With Two Owners

A mentoring journal, as an HTTP service on Postgres. Either person can remove their side of a shared
entry, and its words disappear for good only when nobody has a claim to them.
