import ./helpers { engineering, legal, sales }

fn members(count: Size, department: Int?, promised: Int = 5) -> List<Member> {
  List.filled(count, Member { department, promised })
}

test "departments that are large enough are parts, the largest first and then the first added" {
  batch = members(5, legal) + members(6, engineering) + members(5, sales)
  expect into_parts(batch, 5) == [:department(engineering), :department(sales), :department(legal)]
  expect into_parts(batch + members(7, none), 5)
    == [:department(engineering), :department(sales), :department(legal), :everyone_else]
  expect into_parts(members(5, none), 5) == [:everyone_else]
}

test "the smallest department joins a rest that's too small, or in a tie the one added last" {
  expect into_parts(members(5, sales) + members(6, engineering) + members(1, legal), 5)
    == [:department(engineering), :everyone_else]
  expect into_parts(members(5, engineering) + members(5, sales) + members(1, none), 5)
    == [:department(sales), :everyone_else]
  expect into_parts(members(9, sales) + members(1, legal), 5) == [:everyone_else]
}

test "departments go on joining until the rest meets every promise" {
  others = members(1, sales, promised: 8)
    + members(3, sales, promised: 3)
    + members(5, engineering, promised: 3)
  expect into_parts(others + members(4, legal, promised: 3), 3)
    == [:department(engineering), :everyone_else]
  expect into_parts(others + members(3, legal, promised: 3), 3) == [:everyone_else]
}

test "a part meets today's minimum, even if its replies were promised less" {
  expect into_parts(members(5, sales) + members(5, legal) + members(6, engineering), 6)
    == [:department(engineering), :everyone_else]
}

type Few = Int where 0 <= it <= 5
type Promise = Int where 3 <= it <= 7

// Some replies that are alike. Department 0 stands for "Rather not say".
data Alike { department: Few, count: Few, promised: Promise }
type Drawn = List<Alike> where it.size <= 12

// Follows NOTES.md's rules for parts, by moving the replies from part to part.
fn split_by_hand(batch: [Member], minimum: Int) -> List<PartId> {
  var parts = List<(Int, List<Member>)>(), rest = batch.filter(it => it.department is none)
  for number in 1..=5 {
    own = batch.filter(it => it.department == number)
    if own.size >= needed_by(own, minimum) { parts.push((number, own)) } else { rest += own }
  }

  while 0 < rest.size < needed_by(rest, minimum) and not parts.is_empty() {
    var smallest = 0
    for i, part in parts {
      if part.1.size <= parts[smallest].1.size { smallest = i }
    }

    rest += parts.remove(smallest).1
  }

  var ids = List<PartId>()
  for size in reverse 0..batch.size + 1 {
    for (number, own) in parts {
      if own.size == size { ids.push(:department(number)) }
    }
  }

  if not rest.is_empty() { ids.push(:everyone_else) }
  ids
}

fn needed_by(group: [Member], minimum: Int) -> Int {
  max(minimum, group.map(it => it.promised).max() else 0)
}

test "the parts are those of a split by hand, in any order of the replies" (
  drawn: Drawn,
  minimum: Promise,
) {
  batch = drawn.flat_map(
    it => members(
      it.count,
      if it.department > 0 { it.department } else { none },
      promised: it.promised,
    )
  )
  expect into_parts(batch, minimum) == split_by_hand(batch, minimum)
  expect into_parts(batch.reversed(), minimum) == into_parts(batch, minimum)
}
