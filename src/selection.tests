import time { Date }
import ./state { Envelope }

type Small = Int where 3 <= it <= 9
type Promises = List<Small> where it.size <= 8

const day = Date { year: 2027, month: 3, day: 1 }

test "if an earlier version disabled a leaver, their reply is left out until they're enabled" {
  now = day.start_of_day()
  due = Envelope { earliest_date: day, time_zone: "UTC", opens_at: now, promised_minimum: 5 }
  var db = State {}
  for author in ["ann", "bo"] { db.envelopes.put(author, due) }
  db.disabled_since.put("ann", now)
  expect ready_authors(db, now) == ["bo"]
  db.disabled_since.remove("ann")
  expect ready_authors(db, now) == ["ann", "bo"]
}

// Tries every group, and returns the positions in the largest that's enough for all of its members.
fn best_of_all_groups(promises: [Small], minimum: Int) -> List<Int> {
  var groups: List<List<Int>> = [[]]
  for i in 0..promises.size { groups += groups.map(group => group + [i]) }
  allowed = groups.filter(group => group.all(i => group.size >= max(promises[i], minimum)))
  copy (allowed.max_by(group => group.size) else panic("the empty group is allowed"))
}

test "who goes and how many are missing are what trying every group finds" (
  promises: Promises,
  minimum: Small,
) {
  var db = State { minimum }, ready = List<Text>()
  for i, promised_minimum in promises {
    ready.push("{i}")
    db.envelopes.put("{i}", Envelope {
      earliest_date: day,
      time_zone: "UTC",
      opens_at: day.start_of_day(),
      promised_minimum,
    })
  }

  expect (largest_group(db, ready) else []) == best_of_all_groups(promises, minimum).map(i => "{i}")

  var with_more: List<Small> = copy promises
  while best_of_all_groups(with_more, minimum).is_empty() { with_more.push(minimum) }
  expect fewest_missing(db, ready) == with_more.size - promises.size
}
