// Makes the sea that has a given number: a few tight shoals of rich letters, in thin open water.
import random { Rng }
import ./sea { Capital, Letter, Sea, lean_worth, rich_worth }
import ./spot { Radius, Spot, sea_height, sea_width }

pub const last_sea_number = 99_999

pub type SeaNumber = Int where 1 <= it <= last_sea_number, "Seas are numbered from 1 to 99999."

const shore = 40
const shoal_radius = 108
const shoal_spacing = 50
const open_spacing = 70
const neighborhood = 115

// Each is drawn about as often as short words use it.
const vowels = "AAAAEEEEEEIIIOOOU"
const consonants = "TTTTSSSNNNRRRRLLLDDDHHCCMMPPGGBBFWYK"

pub fn sea_numbered(number: SeaNumber) -> Sea {
  claim result.is_untouched()

  var rng = random.new(number)
  var spots = List<Spot>()
  for center in shoal_centers(edit rng) { add_shoal(edit spots, edit rng, center) }
  rich_count = spots.size
  add_open_water(edit spots, edit rng)

  var letters = List<Letter>()
  for id, spot in spots {
    symbol = next_symbol(edit rng, letters.filter(it => it.spot.is_within(neighborhood, spot)))
    worth = if id < rich_count { rich_worth } else { lean_worth }
    letters.push(Letter { id, spot, symbol, worth })
  }

  Sea(letters)
}

// The three shoals zigzag across the sea, which leaves open water between them.
fn shoal_centers(edit rng: Rng) -> List<Spot> {
  first_row = rng.below(2)
  var centers = List<Spot>()
  for column in 0..3 {
    x = 150 + 350 * column + rng.below(80)
    y = 150 + 290 * ((first_row + column) % 2) + rng.below(110)
    centers.push(Spot { x, y })
  }

  centers
}

fn add_shoal(edit spots: List<Spot>, edit rng: Rng, center: Spot) {
  for _ in 0..300 {
    x = center.x - shoal_radius + rng.below(2 * shoal_radius)
    y = center.y - shoal_radius + rng.below(2 * shoal_radius)
    spot = Spot { x, y }
    if spot.is_within(shoal_radius, center) { add_if_clear(edit spots, spot, shoal_spacing) }
  }
}

fn add_open_water(edit spots: List<Spot>, edit rng: Rng) {
  for _ in 0..1200 {
    x = shore + rng.below(sea_width - 2 * shore)
    y = shore + rng.below(sea_height - 2 * shore)
    add_if_clear(edit spots, Spot { x, y }, open_spacing)
  }
}

fn add_if_clear(edit spots: List<Spot>, spot: Spot, spacing: Radius) {
  if not spots.any(other => other.is_within(spacing, spot)) { spots.push(spot) }
}

// Words are easiest to find where two letters in five are vowels, and few are repeated.
fn next_symbol(edit rng: Rng, neighbors: [Letter]) -> Capital {
  vowel_count = neighbors.count(it => vowels.bytes.has(it.symbol))
  wants_vowel = 10 * vowel_count + rng.below(10) < 4 * (neighbors.size + 1)
  bag = if wants_vowel { vowels } else { consonants }
  var symbol = bag[rng.below(bag.size)]
  for _ in 0..3 {
    if neighbors.any(it => it.symbol == symbol) { symbol = bag[rng.below(bag.size)] }
  }

  symbol
}
