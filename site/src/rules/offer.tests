import ./scatter { SeaNumber }
import ./spot { Spot }
import ./squid { Rival }

// Each of these places lights one letter or more.
fn swept_at(places: [Int], sea: SeaNumber = 1, rival: Rival = :glass) -> Journal {
  var journal = Journal(sea, rival)
  for x in places { journal.sweep(Spot.clamped(x, 640)) }
  expect journal.logbook.moves.size == places.size
  journal
}

test "a dive that another tab has played further is offered once, as it now stands" {
  (earlier, later) = (swept_at([100]), swept_at([100, 900]))
  expect Offer.of(earlier, later) == Offer { yours: later }
  expect Offer.of(later, later) == Offer { yours: later }
  expect Offer.of(none, later) == Offer { yours: later }
  expect Offer.of(later, none) == Offer { yours: later }
}

test "a dive that lacks a move of this tab's, or has another sea or rival, is offered beside it" {
  own = swept_at([100, 900])
  for latest in [
    swept_at([100]),
    swept_at([100, 550]),
    swept_at([100, 900], sea: 2),
    swept_at([100, 900], rival: :giant),
  ] {
    expect Offer.of(own, latest) == Offer { yours: own, another: latest }
  }
}
