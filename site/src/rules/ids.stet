// Tells whether passages or members each have an id of their own.

pub spec fn are_distinct(ids: [Int]) -> Bool {
  every later in 0..ids.size {
    every earlier in 0..later { ids[earlier] != ids[later] }
  }
}

pub fn has_repeat(ids: [Int]) -> Bool {
  claim result == not are_distinct(ids)

  var seen = Set<Int>()
  for at, id in ids {
    invariant are_distinct(ids[..at])
      and every other: Int { seen.has(other) == ids[..at].has(other) }

    if not seen.add(id) { return true }
  }

  false
}
