// Groups recipients by the passages that they get.
import ./letters { Letter }

// `passages` are ids, and `members` are positions in the list of letters.
pub data Group { passages: List<Int>, members: List<Size> }

// The largest group comes first.
pub fn group(letters: [Letter]) -> List<Group> {
  var members = Map<List<Int>, List<Size>>()
  for at, letter in letters {
    members.get_or_insert(letter.paragraphs.map(it => it.wording.passage), []).push(at)
  }

  var groups = List<Group>()
  for passages, positions in members { groups.push(Group { passages, members: positions }) }

  groups.sort_by(it => -it.members.size)
  groups
}
