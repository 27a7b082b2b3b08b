// Groups recipients by the passages that they get.
import ./letters { Letter }

// `passages` are ids, and `members` are positions in the list of letters.
pub data Group { passages: List<Int>, members: List<Size> }

// Each letter is in the one group that has just its passages, and no group is empty.
pub spec fn is_grouping(groups: [Group], letters: [Letter]) -> Bool {
  (every at in 0..letters.size {
    any one in groups { one.members.has(at) }
  })
    and (every one in groups { is_group(one.passages, one.members, letters) })
    and every later in 0..groups.size {
      every earlier in 0..later { groups[earlier].passages != groups[later].passages }
    }
}

pub spec fn is_group(passages: [Int], members: [Size], letters: [Letter]) -> Bool {
  members.size > 0
    and (every place in 1..members.size { members[place - 1] < members[place] })
    and every at in members {
      at < letters.size and passages == letters[at].paragraphs.map(it => it.wording.passage)
    }
}

// The largest group comes first.
pub fn group(letters: [Letter]) -> List<Group> {
  claim is_grouping(result, letters)

  var members = Map<List<Int>, List<Size>>()
  for at, letter in letters {
    invariant every done in 0..at {
      any _, positions in members { positions.has(done) }
    }

    invariant every passages, positions in members {
      is_group(passages, positions, letters) and every member in positions { member < at }
    }

    members.get_or_insert(letter.paragraphs.map(it => it.wording.passage), []).push(at)
  }

  var groups = members.map((passages, positions) => Group { passages, members: positions })
  prove is_grouping(groups, letters)
  groups.sort_by(it => -it.members.size)
  groups
}
