// Which entries remain, and for whom. These are pure rules, which never see an entry's words.
import json { Json }
import sql { Row }

pub type Party = mentor | young_person

// An entry's place in its notebook, and who keeps it. A thread is a goal or a note with all the
// replies under it, and has the id of that first entry.
pub data Outline is Row {
  id: Int,
  parent_id: Int?,
  thread_id: Int,
  is_kept_by_mentor: Bool,
  is_kept_by_young_person: Bool,
  is_erased: Bool,
}

pub fn Outline.is_kept_by(self, party: Party) -> Bool {
  claim if party == :mentor { result == @is_kept_by_mentor }
  claim if party == :young_person { result == @is_kept_by_young_person }

  match party {
    :mentor => @is_kept_by_mentor
    :young_person => @is_kept_by_young_person
  }
}

// Oldest first, so that every reply comes after the entry that it answers.
pub type Outlines = List<Outline> where is_in_order(it)

fn is_in_order(entries: [Outline]) -> Bool {
  (every at in 1..entries.size { entries[at - 1].id < entries[at].id })
    and entries.all(entry => not (entry.parent_id is some(parent_id) and parent_id >= entry.id))
}

spec fn has_reply_among(entry: Outline, entries: [Outline], ids: Set<Int>) -> Bool {
  any reply in entries { reply.parent_id == some(entry.id) and ids.has(reply.id) }
}

// Returns the wanted ids, along with those of the entries that hold them in place.
fn with_ancestors(entries: Outlines, wanted: Set<Int>) -> Set<Int> {
  claim every entry in entries {
    result.has(entry.id) == (wanted.has(entry.id) or has_reply_among(entry, entries, result))
  }

  var needed = copy wanted
  for at, entry in reverse entries {
    invariant every id: Int {
      needed.has(id)
        == (wanted.has(id) or any later in at..entries.size {
          entries[later].parent_id == some(id) and needed.has(entries[later].id)
        })
    }

    if needed.has(entry.id) and entry.parent_id is some(parent_id) { needed.add(parent_id) }
  }

  needed
}

// ## What each person sees

pub type Viewer = participant(Party) | coordinator

// The ids of the entries that someone is shown. Those that aren't `whole` are empty placeholders.
pub data View { shown: Set<Int>, whole: Set<Int> }

pub fn view(entries: Outlines, viewer: Viewer) -> View {
  // A participant reads just what they keep, whatever the other has done.
  claim every entry in entries {
    result.whole.has(entry.id) == match viewer {
      :participant(party) => entry.is_kept_by(party)
      :coordinator => not entry.is_erased
    }
  }

  // Anything else is shown only if it holds a shown reply in place, and then it always is.
  claim every entry in entries {
    result.shown.has(entry.id)
      == (result.whole.has(entry.id) or has_reply_among(entry, entries, result.shown))
  }

  whole = ids_where(entries, entry => match viewer {
    :participant(party) => entry.is_kept_by(party)
    :coordinator => not entry.is_erased
  })

  View { shown: with_ancestors(entries, whole), whole }
}

fn ids_where(entries: Outlines, test: pure fn(Outline) -> Bool) -> Set<Int> {
  claim every entry in entries { result.has(entry.id) == test(entry) }
  claim every id in result {
    any entry in entries { entry.id == id }
  }

  Set.of(entries.filter(test).map(entry => entry.id))
}

// ## Choosing what to keep

// `keep` has no default, so that an empty body can't give everything up.
pub data Choice is Json { keep: List<Int>, keep_threads: List<Int> = [] }

pub spec fn Choice.names(self, entry: Outline) -> Bool {
  @keep.has(entry.id) or @keep_threads.has(entry.thread_id)
}

// Returns the ids that someone gives up by this choice. Returns none if it names an entry or a
// thread which they don't have, since a mistyped id would otherwise cost them the one that they
// meant.
pub fn left_out(entries: Outlines, party: Party, choice: Choice) -> Set<Int>? {
  claim (result is not none)
    == ((every id in choice.keep {
      any entry in entries { entry.id == id and entry.is_kept_by(party) }
    })
      and every id in choice.keep_threads {
        any entry in entries { entry.thread_id == id and entry.is_kept_by(party) }
      })

  claim if result is some(given_up) {
    every entry in entries {
      given_up.has(entry.id) == (entry.is_kept_by(party) and not choice.names(entry))
    }
  }

  (ids, threads) = (Set.of(choice.keep), Set.of(choice.keep_threads))
  own = ids_where(entries, entry => entry.is_kept_by(party))
  if not own.has_all(ids) or not threads_of(entries, party).has_all(threads) { return none }

  ids_where(entries, entry => entry.is_kept_by(party) and not threads.has(entry.thread_id))
    .difference(ids)
}

// A goal or a note is in someone's view, whole or as a placeholder, just if they keep some of its
// thread.
fn threads_of(entries: [Outline], party: Party) -> Set<Int> {
  claim every id: Int {
    result.has(id) == any entry in entries { entry.thread_id == id and entry.is_kept_by(party) }
  }

  Set.of(entries.filter(entry => entry.is_kept_by(party)).map(entry => entry.thread_id))
}

// What someone would see once they'd given up those entries.
pub fn view_without(entries: Outlines, party: Party, given_up: Set<Int>) -> View {
  claim every entry in entries {
    result.whole.has(entry.id) == (entry.is_kept_by(party) and not given_up.has(entry.id))
  }

  claim every entry in entries {
    result.shown.has(entry.id)
      == (result.whole.has(entry.id) or has_reply_among(entry, entries, result.shown))
  }

  whole = ids_where(entries, entry => entry.is_kept_by(party) and not given_up.has(entry.id))
  View { shown: with_ancestors(entries, whole), whole }
}

// ## What is destroyed

// A safety hold that's in force. It covers one thread, or the whole notebook if it names none.
pub data Hold is Row { id: Int, thread_id: Int? }

pub spec fn is_claimed(entry: Outline, holds: [Hold]) -> Bool {
  entry.is_kept_by_mentor or entry.is_kept_by_young_person or any hold in holds {
    hold.thread_id is none or hold.thread_id == some(entry.thread_id)
  }
}

// The ids of the entries to turn into placeholders, and of those to delete outright.
pub data Cleanup { to_erase: Set<Int>, to_delete: Set<Int> }

// `entries` may be a whole notebook, or whole threads of one (see whole_threads_are_enough).
pub fn cleanup(entries: Outlines, holds: [Hold]) -> Cleanup {
  // Nothing that anyone keeps, or that a hold covers, is touched.
  claim every entry in entries {
    if is_claimed(entry, holds) {
      not result.to_erase.has(entry.id) and not result.to_delete.has(entry.id)
    }
  }

  // No words outlive the last claim to them.
  claim every entry in entries {
    if not is_claimed(entry, holds) {
      entry.is_erased or result.to_erase.has(entry.id) or result.to_delete.has(entry.id)
    }
  }

  // An unclaimed entry stays, as a placeholder, exactly when a reply to it stays.
  claim every entry in entries {
    if not is_claimed(entry, holds) {
      result.to_delete.has(entry.id) == every reply in entries {
        if reply.parent_id == some(entry.id) { result.to_delete.has(reply.id) }
      }
    }
  }

  // No other entry is named, as one from another thread would be.
  claim every id: Int {
    if result.to_erase.has(id) or result.to_delete.has(id) {
      any entry in entries { entry.id == id }
    }
  }

  held = Set.of(holds.map(hold => hold.thread_id))
  claimed = ids_where(entries, entry => {
    entry.is_kept_by_mentor
      or entry.is_kept_by_young_person
      or held.has(none)
      or held.has(some(entry.thread_id))
  })

  staying = with_ancestors(entries, claimed)
  Cleanup {
    to_erase: ids_where(entries, entry => {
      staying.has(entry.id) and not claimed.has(entry.id) and not entry.is_erased
    }),
    to_delete: ids_where(entries, entry => not staying.has(entry.id)),
  }
}

// The database's rule reply_is_in_its_parents_thread keeps this true.
spec fn keeps_threads_apart(notebook: [Outline]) -> Bool {
  every reply in notebook {
    every parent in notebook {
      if reply.parent_id == some(parent.id) { reply.thread_id == parent.thread_id }
    }
  }
}

spec fn are_whole_threads(threads: [Outline], notebook: [Outline]) -> Bool {
  every entry in threads {
    notebook.has(entry) and every other in notebook {
      if other.thread_id == entry.thread_id { threads.has(other) }
    }
  }
}

// A plan that's made from whole threads harms nothing in the rest of the notebook, which it never
// saw: no claimed entry is touched, and no reply loses its place.
pub proof fn whole_threads_are_enough(notebook: Outlines, threads: Outlines, holds: [Hold]) {
  require keeps_threads_apart(notebook), are_whole_threads(threads, notebook)

  spec plan = cleanup(threads, holds)

  claim every entry in notebook {
    if is_claimed(entry, holds) {
      not plan.to_erase.has(entry.id) and not plan.to_delete.has(entry.id)
    }
  }

  claim every reply in notebook {
    if reply.parent_id is some(id) and plan.to_delete.has(id) { plan.to_delete.has(reply.id) }
  }
}

// ## Why an entry still exists

// Keepers and holds each preserve an entry's words. Replies only preserve its place.
pub data Reasons { keepers: List<Party>, hold_ids: List<Int>, reply_ids: List<Int> }

pub fn reasons(entry: Outline, entries: Outlines, holds: [Hold]) -> Reasons {
  claim every party: Party { result.keepers.has(party) == entry.is_kept_by(party) }
  claim every id: Int {
    result.hold_ids.has(id) == any hold in holds {
      hold.id == id and (hold.thread_id is none or hold.thread_id == some(entry.thread_id))
    }
  }

  claim every id: Int {
    result.reply_ids.has(id)
      == any reply in entries { reply.id == id and reply.parent_id == some(entry.id) }
  }

  covering = holds.filter(hold => (hold.thread_id else entry.thread_id) == entry.thread_id)
  Reasons {
    keepers: Party.all.filter(party => entry.is_kept_by(party)),
    hold_ids: covering.map(hold => hold.id),
    reply_ids: entries.filter(reply => reply.parent_id == some(entry.id)).map(reply => reply.id),
  }
}

// A coordinator is never left without an answer: whatever a cleanup spares has a reason, and words
// that it spares have a keeper or a hold.
pub proof fn what_is_spared_has_a_reason(entries: Outlines, holds: [Hold], entry: Outline) {
  require entries.has(entry)

  spec plan = cleanup(entries, holds)
  spec why = reasons(entry, entries, holds)
  spec has_claim = why.keepers.size > 0 or why.hold_ids.size > 0

  claim plan.to_delete.has(entry.id) or has_claim or why.reply_ids.size > 0
  claim entry.is_erased
    or has_claim == not (plan.to_erase.has(entry.id) or plan.to_delete.has(entry.id))

  prove has_claim == is_claimed(entry, holds)
}
