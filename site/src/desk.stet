// The page's state: the mailing on the desk, and what follows from it.
import ./example/renewal
import ./rules/reviews { Review }

pub var mailing = renewal.mailing()
pub live review = Review(@mailing)
