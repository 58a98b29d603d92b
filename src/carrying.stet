// A young person carries goals to a new mentor. Each becomes a new entry with the same words, so
// the new notebook has no way to the old one's replies, authors or dates, and each notebook's
// people remove their own entry without touching the other's.
import error
import json { Json }
import sql { Row }
import server/db { Tx }
import server/http { Created }
import server/verbs { Verbs }
import ./access { Participant }
import ./accounts { Added }
import ./writing { Draft }

pub fn add_routes(edit router: http.Router<Text>) {
  router.change("POST /notebooks/:notebook_id/carried-goals", carry_goals)
}

type GoalIds = List<Int> where 1 <= it.size <= 100
data Carry is Json { from_notebook_id: Int, goal_ids: GoalIds }

data Goal is Row { id: Int, text: Text }
data Carried is Json { items: List<Added> }

fn carry_goals(person: Participant, edit tx: Tx, carry: Carry) -> Created<Carried> {
  earlier = access.earlier_match(edit tx, person, carry.from_notebook_id)
  ids = Set.of(carry.goal_ids).keys()
  goals = tx.all<Goal>("""
    select id, text from {access.readable_entries(earlier)}
    where id = any({ids}) and kind = 'goal' and text is not null order by id
    """)

  if goals.size != ids.size {
    fail error.conflict("You can only carry goals that you keep.", code: "not_yours")
  }

  // A copy that they've removed doesn't count, or this would tell them that it still exists.
  own = access.readable_entries(person.writer.reader)
  if tx.one<Int>("select id from {own} where carried_from = any({ids}) limit 1") is not none {
    fail error.conflict("One of those goals is already here.", code: "already_carried")
  }

  items = goals.map(goal => {
    writing.add(edit tx, person, Draft { kind: :goal, text: goal.text, carried_from: goal.id })
  })

  Created(Carried { items })
}
