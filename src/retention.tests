// Builds a thread whose ids count from 1. Each entry is its parent's id, or 0 for the first, and
// who keeps it: "m" for the mentor and "y" for the young person. "-" marks a placeholder.
fn thread(entries: [(Int, Str)]) -> Outlines {
  List.filled_by(entries.size, at => {
    (parent_id, keepers) = entries[at]
    Outline {
      id: at + 1,
      parent_id: if parent_id == 0 { none } else { parent_id },
      thread_id: 1,
      is_kept_by_mentor: keepers.has('m'),
      is_kept_by_young_person: keepers.has('y'),
      is_erased: keepers == "-",
    }
  })
}

fn ids(list: [Int]) -> Set<Int> { Set.of(list) }

test "each person has placeholders above the replies that they keep, and nowhere else" {
  entries = thread([(0, "m"), (1, "-"), (2, "y"), (1, "m"), (4, "")])
  expect view(entries, :participant(:mentor)) == View { shown: ids([1, 4]), whole: ids([1, 4]) }
  expect view(entries, :participant(:young_person))
    == View { shown: ids([1, 2, 3]), whole: ids([3]) }
  expect view(entries, :coordinator)
    == View { shown: ids([1, 2, 3, 4, 5]), whole: ids([1, 3, 4, 5]) }
}

test "an unclaimed entry is erased if a reply needs it, and is otherwise deleted" {
  entries = thread([(0, ""), (1, "-"), (2, "y"), (1, "-"), (4, "")])
  expect cleanup(entries, []) == Cleanup { to_erase: ids([1]), to_delete: ids([4, 5]) }
}

test "a hold protects its own thread, or every thread if it names none" {
  entries = thread([(0, ""), (1, "")])
  nothing = Cleanup { to_erase: ids([]), to_delete: ids([]) }
  expect cleanup(entries, [Hold { id: 1, thread_id: 1 }]) == nothing
  expect cleanup(entries, [Hold { id: 1, thread_id: none }]) == nothing
  expect cleanup(entries, [Hold { id: 1, thread_id: 7 }]).to_delete == ids([1, 2])
}

test "an empty notebook has nothing to show or destroy" {
  expect view([], :coordinator).shown.is_empty() and cleanup([], []).to_delete.is_empty()
}
