import ../rules/scatter { SeaNumber, sea_numbered }
import ../rules/sea { Sea }
import ../rules/sight

// Six gold letters make the longest label that there is.
fn feast(sea: Sea, spot: Spot) -> Meal {
  Meal { hunter: :fish, spot, letters: sea.letters[..6].map(it => it) }
}

fn all_lit(take sea: Sea) -> List<Mark> {
  for id in 0..sea.letters.size { sea.light(id) }
  sight.marks(sea, :fish)
}

test "in dark water a label is just above its meal, and going without has none" {
  sea = sea_numbered(1)
  meal = feast(sea, Spot { x: 505, y: 298 })
  patch = Patch { left: 390, right: 621, top: 220, bottom: 260 }
  expect Label.of(meal, sight.marks(sea, :fish), false)
    == Label { text: "GABARN +22", font_size: 30, patch }
  expect Label.of(Meal { ..meal, letters: [] }, [], false) is none
}

test "there's room for the longest label, even if every letter in the sea is known" (
  number: SeaNumber,
  spot: Spot,
  is_upright: Bool,
) {
  sea = sea_numbered(number)
  expect Label.of(feast(sea, spot), all_lit(sea), is_upright) is not none
}

test "a label is smaller where the larger has no room" {
  sea = sea_numbered(72)
  expect Label.of(feast(sea, Spot { x: 0, y: 0 }), all_lit(sea), false)?.font_size == 23
}
