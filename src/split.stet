// Which departments of a batch are shown separately.
import ./state { PartId }

// All that the split knows of a reply. The department is none for "Rather not say".
pub data Member { department: Int?, promised: Int }

// Returns the parts in the order that they're shown.
pub fn into_parts(batch: [Member], minimum: Int) -> List<PartId> {
  claim result.all_distinct(it => it)
  claim every member in batch { result.has(part_for(member.department, result)) }
  claim every id in result {
    if is_large_enough(batch, minimum) { is_large_enough(in_part(batch, result, id), minimum) }
  }

  var ids = large_departments(batch, minimum).map(number => PartId.department(number))
  loop {
    invariant every id in ids {
      id is :department(number)
        and is_large_enough(batch.filter(it => it.department == number), minimum)
    }

    rest = batch.filter(it => part_for(it.department, ids) is :everyone_else)
    if rest.is_empty() { return ids }

    // With no department left, the rest is the whole batch, which was chosen to be large enough.
    if ids.is_empty() or is_large_enough(rest, minimum) { break }
    _ = ids.pop()  // the smallest, or in a tie the one added last
  }

  spec separate = ids
  ids.push(:everyone_else)
  prove every member in batch {
    part_for(member.department, ids) == part_for(member.department, separate)
  }

  ids
}

// Returns the part in which a reply from that department is counted.
pub fn part_for(department: Int?, ids: [PartId]) -> PartId {
  number = department else return :everyone_else
  if ids.has(:department(number)) { :department(number) } else { :everyone_else }
}

// Gives the largest first, and ties in the order added.
fn large_departments(batch: [Member], minimum: Int) -> List<Int> {
  claim result.all_distinct(it => it)
  claim every number in result {
    is_large_enough(batch.filter(it => it.department == number), minimum)
  }

  var named = List<Int>()
  for member in batch {
    invariant named.all_distinct(it => it)

    if member.department is some(number) and not named.has(number) { named.push(number) }
  }

  named
    .filter(number => is_large_enough(batch.filter(it => it.department == number), minimum))
    .sorted_by(number => (-batch.count(it => it.department == number), number))
}

pub fn is_large_enough(group: [Member], minimum: Int) -> Bool {
  group.size >= minimum and group.all(it => group.size >= it.promised)
}

pub spec fn in_part(batch: [Member], ids: [PartId], id: PartId) -> List<Member> {
  batch.filter(it => part_for(it.department, ids) == id)
}
