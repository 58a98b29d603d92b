// A young person carries goals to a new mentor. Each becomes a new entry with the same words, so
// the new notebook has no way to the old one's replies, authors or dates, and each notebook's
// people remove their own entry without touching the other's.
import error
import json { Json }
import sql { Row }
import server/db { Tx }
import server/http { Created }
import server/verbs { Verbs }
import ./access
import ./bodies { Added }
import ./callers { Reader, WritingParticipant }
import ./entry_rows { Kind }
import ./sign_in { User }
import ./writing { Draft }

pub fn add_routes(edit router: http.Router<User>) {
  router.change("POST /notebooks/:notebook_id/carried-goals", carry_goals)
}

type GoalIds = List<Int> where 1 <= it.size <= 100
data Carry is Json { from_notebook_id: Int, goal_ids: GoalIds }

pub data Original is Row { id: Int, kind: Kind, text: Text }
data Carried is Json { items: List<Added> }

fn carry_goals(person: WritingParticipant, edit tx: Tx, carry: Carry) -> Created<Carried> {
  // All that reaches the new notebook is the words of goals that the young person named.
  claim before writing.add(_, author, draft) {
    author.party == :young_person and any load_originals returned originals {
      any original in originals { carry.goal_ids.has(original.id) and is_copy(draft, original) }
    }
  }

  earlier = callers.earlier_match(edit tx, person, carry.from_notebook_id)
  drafts = copies(load_originals(edit tx, earlier, carry.goal_ids), carry.goal_ids)
    else fail error.conflict("You can only carry goals that you keep.", code: "not_yours")

  // A copy that they've removed doesn't count, or this would tell them that it still exists.
  own = access.readable_entries(person.reader())
  ids = carry.goal_ids[..]
  if tx.one<Int>("select id from {own} where carried_from = any({ids}) limit 1") is not none {
    fail error.conflict("One of those goals is already here.", code: "already_carried")
  }

  Created(Carried { items: drafts.map(draft => writing.add(edit tx, person, draft)) })
}

fn load_originals(edit tx: Tx, earlier: Reader, ids: [Int]) -> List<Original> {
  tx.all<Original>("""
    select id, kind, text from {access.readable_entries(earlier)}
    where id = any({ids}) and kind is not null and text is not null order by id
    """)
}

// This lists every field, so one that's added to Draft can't be carried unnoticed.
spec fn is_copy(draft: Draft, original: Original) -> Bool {
  Draft { kind, text, parent_id, top_id, carried_from } = draft
  original.kind == :goal
    and kind == :goal
    and text == original.text
    and carried_from == some(original.id)
    and parent_id is none
    and top_id is none
}

// Returns a copy of each goal that's named, or none if an id isn't that of a goal in `kept`.
fn copies(kept: [Original], ids: [Int]) -> List<Draft>? {
  claim (result is not none) == every id in ids {
    any entry in kept { entry.id == id and entry.kind == :goal }
  }

  claim if result is some(drafts) {
    every draft in drafts {
      any entry in kept { ids.has(entry.id) and is_copy(draft, entry) }
    }
  }

  claim if result is some(drafts) {
    every id in ids {
      any draft in drafts { draft.carried_from == some(id) }
    }
  }

  goals = kept.filter(entry => entry.kind == :goal and ids.has(entry.id))
  if not ids.all(id => goals.any(goal => goal.id == id)) { return none }
  goals.map(goal => Draft { kind: :goal, text: goal.text, carried_from: goal.id })
}

// Two earlier notebooks that differ only in their notes, replies and uncarried goals give the same
// copies, in the same order, or are both refused.
pub proof fn only_named_goals_matter(one: [Original], other: [Original], ids: [Int]) {
  require one.filter(entry => entry.kind == :goal and ids.has(entry.id))
    == other.filter(entry => entry.kind == :goal and ids.has(entry.id))

  claim copies(one, ids) == copies(other, ids)
}
