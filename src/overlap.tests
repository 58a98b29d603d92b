// A helper that slows the database down, and starts one request at a chosen point in the course of
// another, so that every run tries the same overlaps.
import tasks
import server/scenarios { set_peer, wait }

pub const round_trip = 10ms

// No request makes this many round trips, so the first and the last head starts don't overlap.
pub const longest_head_start = 18

// `first` starts that many round trips early, or late if it's negative.
pub fn overlap<A: Owned, B: Owned>(
  head_start: Int,
  first: concurrent fn() -> A,
  second: concurrent fn() -> B,
) -> (A, B) {
  set_peer("sql", :slow(round_trip))
  results = tasks.all(
    () => {
      wait(round_trip * max(-head_start, 0))
      first()
    },
    () => {
      wait(round_trip * max(head_start, 0))
      second()
    },
  )

  set_peer("sql", :ok)
  results
}
