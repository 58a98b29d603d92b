// Proves that a participant's view, choice and preview don't depend on the other person's side, or
// on a hold. Nothing calls this code. privacy.tests checks the same of whole replies.
import ./retention { Choice, Outline, Outlines, Party, left_out, view, view_without }

// Two states of one notebook, in which this person keeps the same entries. They may differ in what
// the other keeps, and in which of the rest are held, erased or deleted.
spec fn have_same_side(one: [Outline], other: [Outline], party: Party) -> Bool {
  side_is_in(one, other, party) and side_is_in(other, one, party) and every entry in one {
    every twin in other {
      if twin.id == entry.id { twin.parent_id == entry.parent_id }
    }
  }
}

spec fn side_is_in(one: [Outline], other: [Outline], party: Party) -> Bool {
  every entry in one {
    if entry.is_kept_by(party) {
      any twin in other { twin.id == entry.id and twin.is_kept_by(party) }
    }
  }
}

// A foreign key keeps this true.
spec fn has_every_parent(entries: [Outline]) -> Bool {
  every reply in entries {
    if reply.parent_id is some(id) {
      any parent in entries { parent.id == id }
    }
  }
}

// Whatever is shown in one state is shown in the other, and is whole in both or in neither.
pub proof fn view_depends_only_on_own_side(one: Outlines, other: Outlines, party: Party, at: Size) {
  require have_same_side(one, other, party), has_every_parent(other), at < one.size
  decreases one.size - at

  spec id = one[at].id
  spec here = view(one, :participant(party))
  spec there = view(other, :participant(party))

  claim if here.shown.has(id) {
    (any twin in other { twin.id == id })
      and there.shown.has(id)
      and there.whole.has(id) == here.whole.has(id)
  }

  // A placeholder is there for some later reply, which is shown in both.
  if one.find_where(reply => reply.parent_id == some(id) and here.shown.has(reply.id))
      is some(later) {
    view_depends_only_on_own_side(one, other, party, later)
  }
}

// The database's rule entry_is_never_moved_or_relabeled keeps this true.
spec fn have_same_threads(one: [Outline], other: [Outline]) -> Bool {
  every entry in one {
    every twin in other {
      if twin.id == entry.id { twin.thread_id == entry.thread_id }
    }
  }
}

pub proof fn refusal_depends_only_on_own_side(
  one: Outlines,
  other: Outlines,
  party: Party,
  choice: Choice,
) {
  require have_same_side(one, other, party), have_same_threads(one, other)

  claim (left_out(one, party, choice) is none) == (left_out(other, party, choice) is none)
}

// `later` is the notebook once this person has given up those entries. Anything may have happened
// to the other person's side, and any entry that this one no longer keeps may be erased or deleted.
spec fn has_given_up(earlier: [Outline], later: [Outline], party: Party, ids: Set<Int>) -> Bool {
  (every twin in later {
    any entry in earlier { twin.id == entry.id }
  })
    and every entry in earlier {
      is_kept = entry.is_kept_by(party) and not ids.has(entry.id)
      (not is_kept or any twin in later { twin.id == entry.id }) and every twin in later {
        if twin.id == entry.id {
          twin.parent_id == entry.parent_id and twin.is_kept_by(party) == is_kept
        }
      }
    }
}

// All that a preview foresaw is then shown, whole or as a placeholder as it said.
pub proof fn what_is_foreseen_is_shown(
  earlier: Outlines,
  later: Outlines,
  party: Party,
  ids: Set<Int>,
  at: Size,
) {
  require has_given_up(earlier, later, party, ids), has_every_parent(later), at < earlier.size
  decreases earlier.size - at

  spec id = earlier[at].id
  spec foreseen = view_without(earlier, party, ids)
  spec seen = view(later, :participant(party))

  claim if foreseen.shown.has(id) {
    (any twin in later { twin.id == id })
      and seen.shown.has(id)
      and seen.whole.has(id) == foreseen.whole.has(id)
  }

  if earlier.find_where(reply => reply.parent_id == some(id) and foreseen.shown.has(reply.id))
      is some(next) {
    what_is_foreseen_is_shown(earlier, later, party, ids, next)
    prove any reply in later { reply.parent_id == some(id) and seen.shown.has(reply.id) }
  }
}

pub proof fn what_is_shown_was_foreseen(
  earlier: Outlines,
  later: Outlines,
  party: Party,
  ids: Set<Int>,
  at: Size,
) {
  require has_given_up(earlier, later, party, ids), at < later.size
  decreases later.size - at

  spec id = later[at].id
  spec seen = view(later, :participant(party))

  claim if seen.shown.has(id) { view_without(earlier, party, ids).shown.has(id) }

  if later.find_where(reply => reply.parent_id == some(id) and seen.shown.has(reply.id))
      is some(next) {
    what_is_shown_was_foreseen(earlier, later, party, ids, next)
  }
}
