// The page's state: the mailing on the desk, and what follows from it.
import storage
import ./example/renewal
import ./rules/mailings { Mailing }
import ./rules/reviews { Review }
import ./rules/templates { Template }

live saved = storage.slot("mailing", renewal.mailing())

pub live mailing = @saved.value
pub live review = Review(@mailing)
pub live is_save_unreadable = @saved.is_unreadable

pub fn change(make_change: pure fn(edit Mailing)) { @saved.change(make_change) }

// The closure is given the passage's position.
pub fn change_passage(id: Int, make_change: pure fn(edit Mailing, Size)) {
  at = @mailing.passages.find_where(passage => passage.id == id) else return
  change(it => make_change(edit it, at))
}

pub fn reword(id: Int, source: Text) {
  change_passage(
    id,
    (it, at) => it.edit_passage(at, Template(source), copy it.passages[at].condition),
  )
}

// The closure is given the member's position.
pub fn change_member(id: Int, make_change: pure fn(edit Mailing, Size)) {
  at = @mailing.members.find_where(member => member.id == id) else return
  change(it => make_change(edit it, at))
}
