// Which saved dives the first screen offers.
import ./journal { Journal }

pub data Offer { yours: Journal? = none, another: Journal? = none }

// `own` is the dive that this tab kept, and `latest` the last to have moved in any tab.
pub fn Offer.of(take own: Journal?, take latest: Journal?) -> Offer {
  // No move of either is lost, and what's called yours has all that this tab played.
  claim if (old own) is some(kept) { result.yours is some(yours) and goes_on_from(yours, kept) }
  claim if (old latest) is some(kept) { result.yours == kept or result.another == kept }

  if own is none or (own is some(kept) and latest is some(later) and goes_on_from(later, kept)) {
    return Offer { yours: latest }
  }

  Offer { yours: own, another: latest }
}

// The later one is the same dive, as it was or played further.
fn goes_on_from(later: Journal, earlier: Journal) -> Bool {
  count = earlier.logbook.moves.size
  later.logbook.sea == earlier.logbook.sea
    and later.logbook.rival == earlier.logbook.rival
    and count <= later.logbook.moves.size
    and later.logbook.moves[..count] == earlier.logbook.moves
}
