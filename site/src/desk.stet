// The page's state: the mailing on the desk, and what follows from it.
import storage
import ./example/renewal
import ./rules/mailings { Mailing }
import ./rules/reviews { Review }

live saved = storage.slot("mailing", renewal.mailing())

pub live mailing = @saved.value
pub live review = Review(@mailing)
pub live is_save_unreadable = @saved.is_unreadable

pub fn change(make_change: pure fn(edit Mailing)) { @saved.change(make_change) }
