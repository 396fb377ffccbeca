// Which saved dives the first screen offers.
import ./journal { Journal }
import ./lexicon { Lexicon }
import ./logbook { Logbook }

pub type Save = missing | unreadable | written(Logbook)

pub data Offer { yours: Journal? = none, another: Journal? = none, has_unopened: Bool = false }

pub fn Offer.from_saves(own: Save, latest: Save, lexicon: Lexicon) -> Offer {
  // The player is told of a save that doesn't open, and only then.
  claim result.has_unopened == (is_lost(own, lexicon) or is_lost(latest, lexicon))

  // One that does open is offered, whatever became of the other.
  claim if own is :written(logbook) and not is_lost(own, lexicon) {
    result.yours is some(yours) and goes_on_from(yours.logbook, logbook)
  }

  claim if latest is :written(logbook) and not is_lost(latest, lexicon) {
    result.yours?.logbook == logbook or result.another?.logbook == logbook
  }

  (kept, later) = (own.opened(lexicon), latest.opened(lexicon))
  has_unopened = (own != :missing and kept is none) or (latest != :missing and later is none)
  Offer { ..Offer.of(kept, later), has_unopened }
}

fn Save.opened(self, lexicon: Lexicon) -> Journal? {
  if self is :written(logbook) { Journal.open(logbook, lexicon) } else { none }
}

pub fn Offer.has_unfinished(self) -> Bool {
  @yours?.dive.is_over() == false or @another?.dive.is_over() == false
}

// `own` is the dive that this tab kept, and `latest` the last to have moved in any tab.
fn Offer.of(take own: Journal?, take latest: Journal?) -> Offer {
  // No move of either is lost, and what's called yours has all that this tab played.
  claim if (old own) is some(kept) {
    result.yours is some(yours) and goes_on_from(yours.logbook, kept.logbook)
  }

  claim if (old latest) is some(kept) { result.yours == kept or result.another == kept }

  if own is none
      or (own is some(kept)
        and latest is some(later)
        and goes_on_from(later.logbook, kept.logbook)) {
    return Offer { yours: latest }
  }

  Offer { yours: own, another: latest }
}

// The later one is the same dive, as it was or played further.
fn goes_on_from(later: Logbook, earlier: Logbook) -> Bool {
  count = earlier.moves.size
  later.sea == earlier.sea
    and later.rival == earlier.rival
    and count <= later.moves.size
    and later.moves[..count] == earlier.moves
}

// The rest says what the claims' terms mean. None of it runs.

spec fn is_lost(save: Save, lexicon: Lexicon) -> Bool {
  save == :unreadable or (save is :written(logbook) and logbook.dive(lexicon) is none)
}
