// The two participants write goals, meeting notes and replies. A new entry is kept by both.
// There's no editing, since that would let one person wipe out words that the other keeps.
import error
import json { Json }
import sql { Row }
import server/db { Tx }
import server/http { Created }
import server/row
import server/verbs { Verbs }
import ./access
import ./bodies { Added, Words }
import ./callers { WritingParticipant }
import ./entry_rows { Kind }
import ./sign_in { User }

pub fn add_routes(edit router: http.Router<User>) {
  router.change("POST /notebooks/:notebook_id/entries", add_entry)
  router.change("POST /notebooks/:notebook_id/entries/:entry_id/replies", add_reply)
}

type TopKind = Kind where it != :reply, "has to be goal or note"

data NewEntry is Json { kind: TopKind, text: Words }

fn add_entry(author: WritingParticipant, edit tx: Tx, new: NewEntry) -> Created<Added> {
  Created(add(edit tx, author, Draft { kind: new.kind, text: new.text }))
}

data NewReply is Json { text: Words }

fn add_reply(
  author: WritingParticipant,
  edit tx: Tx,
  entry_id: Int,
  new: NewReply,
) -> Created<Added> {
  top_id = entry_rows.thread_of_readable(edit tx, author.reader(), entry_id)
  Created(add(edit tx, author, Draft { kind: :reply, text: new.text, parent_id: entry_id, top_id }))
}

pub data Draft {
  kind: Kind,
  text: Text,
  parent_id: Int? = none,
  top_id: Int? = none,
  carried_from: Int? = none,
}

pub fn add(edit tx: Tx, author: WritingParticipant, draft: Draft) -> Added {
  // An ended match is never written in.
  claim if author.notebook().ended_at is not none { fails and access.writable_entries never called }

  author.check_active()
  id = take_id(edit tx, author)
  row.required(tx.execute_one<Added>("""
    insert into {access.writable_entries(author.writer)}
      (id, notebook_id, parent_id, top_id, kind, author_id, text, carried_from)
    values ({id}, {author.notebook().id}, {draft.parent_id}, {draft.top_id}, {draft.kind},
      {author.id}, {draft.text}, {draft.carried_from})
    returning id
    """))
}

// A notebook reserves twice this many ids, so raising it takes a migration.
const max_entries_per_author = 5_000

const latest_id: Sql = "first_entry_id + written_by_mentor + written_by_young_person - 1"

data Counted is Row { written: Int, entry_id: Int }

// Returns the new entry's id, and counts it against its author's quota. Both go by what was ever
// written here, and not by what still exists, which would give away whether the other person or a
// hold keeps a removed entry.
fn take_id(edit tx: Tx, author: WritingParticipant) -> Int {
  notebook = access.locked_notebook(author.writer)
  counted = row.required(match author.party {
    :mentor => tx.execute_one<Counted>("""
      update {notebook} set written_by_mentor = written_by_mentor + 1
      returning written_by_mentor as written, {latest_id} as entry_id
      """)
    :young_person => tx.execute_one<Counted>("""
      update {notebook} set written_by_young_person = written_by_young_person + 1
      returning written_by_young_person as written, {latest_id} as entry_id
      """)
  })

  if counted.written > max_entries_per_author {
    fail error.conflict(
      "You've written all the entries that a notebook allows.",
      code: "over_quota",
    )
  }

  counted.entry_id
}
