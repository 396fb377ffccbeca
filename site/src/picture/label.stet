// Where a meal's label goes: the nearest water that's clear of the letters that the picture shows.
import ../rules/meal { Meal }
import ../rules/patch { Patch }
import ../rules/sight { Mark }
import ../rules/spot { Spot, sea_height, sea_width }

// A letter is drawn within this distance of its spot, even as it bobs.
pub const letter_room = 22

// The smaller size is for a sea that has no room for the larger.
const font_sizes = [30, 23]

const grid = 10

pub data Label { text: Text, font_size: Int, patch: Patch }

// On an upright screen the sea lies on its side, and the label runs down it.
pub fn Label.of(meal: Meal, marks: [Mark], is_upright: Bool) -> Label? {
  claim if result is some(label) {
    every mark in marks {
      every spot: Spot {
        if mark.look is :red(_) | :blue(_) and label.patch.has(spot) {
          spot.distance_squared(mark.spot) > letter_room * letter_room
        }
      }
    }
  }

  if meal.letters.is_empty() { return none }
  text = "{meal.word()} +{meal.points()}"
  letters = marks.filter(it => it.is_legible()).map(it => it.spot)
  (x, y) = (meal.spot.x, meal.spot.y)
  above = if is_upright { Spot.clamped(x - 58, y) } else { Spot.clamped(x, y - 58) }
  for font_size in font_sizes {
    (length, thickness) = (font_size * (text.size + 1) * 7 / 10, font_size * 4 / 3)
    (width, height) = if is_upright { (thickness, length) } else { (length, thickness) }
    if clear_patch(above, width, height, letters) is some(patch) {
      return Label { text, font_size, patch }
    }
  }

  none
}

fn clear_patch(goal: Spot, width: Size, height: Size, letters: [Spot]) -> Patch? {
  claim if result is some(patch) {
    every letter in letters { not letter.is_within(letter_room, patch.nearest_to(letter)) }
  }

  var best: Patch? = none, least = Int.max_value()
  for left in 0..=sea_width - width by grid {
    for top in 0..=sea_height - height by grid {
      distance = goal.distance_squared(Spot { x: left + width / 2, y: top + height / 2 })
      if distance >= least { continue }
      patch = Patch { left, right: left + width, top, bottom: top + height }
      if not letters.any(it => it.is_within(letter_room, patch.nearest_to(it))) {
        (best, least) = (patch, distance)
      }
    }
  }

  best
}
