// Which departments of a batch are shown separately. A part goes by its department's number, and
// "Everyone else" by none.

// All that the split knows of a reply.
pub data Member { department: Int?, promised: Int }

// Returns the parts in the order that they're shown.
pub fn into_parts(batch: [Member], minimum: Int) -> List<Int?> {
  claim result.all_distinct(it => it)
  claim every member in batch { result.has(part_for(member.department, result)) }
  claim every part in result {
    if is_large_enough(batch, minimum) { is_large_enough(in_part(batch, result, part), minimum) }
  }

  var separate = large_departments(batch, minimum)
  loop {
    rest = batch.filter(it => not separate.has(it.department))
    if rest.is_empty() { return separate }

    // With no department left, the rest is the whole batch, which was chosen to be large enough.
    if separate.is_empty() or is_large_enough(rest, minimum) { break }
    _ = separate.pop()  // the smallest, or in a tie the one added last
  }

  separate.push(none)
  separate
}

// Returns the part in which a reply from that department is counted.
pub fn part_for(department: Int?, parts: [Int?]) -> Int? {
  if parts.has(department) { department } else { none }
}

// Gives the largest first, and ties in the order added.
fn large_departments(batch: [Member], minimum: Int) -> List<Int?> {
  claim result.all_distinct(it => it)
  claim every department in result {
    department is not none
      and is_large_enough(batch.filter(it => it.department == department), minimum)
  }

  var named = List<Int?>()
  for member in batch {
    invariant named.all_distinct(it => it)

    if member.department is not none and not named.has(member.department) {
      named.push(member.department)
    }
  }

  named
    .filter(department => is_large_enough(batch.filter(it => it.department == department), minimum))
    .sorted_by(department => (-batch.count(it => it.department == department), department else 0))
}

pub fn is_large_enough(group: [Member], minimum: Int) -> Bool {
  group.size >= minimum and group.all(it => group.size >= it.promised)
}

pub spec fn in_part(batch: [Member], parts: [Int?], part: Int?) -> List<Member> {
  batch.filter(it => part_for(it.department, parts) == part)
}
