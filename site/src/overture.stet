// The picture on the first screen. The lamp reads out the game's name, and then the fish eats a
// word, and the squid comes to the flash.
import ./picture/scene { Scene }
import ./rules/meal { Meal }
import ./rules/scatter { sea_numbered }
import ./rules/sea { Capital, Letter, Sea, lean_worth }
import ./rules/sight
import ./rules/spot { Spot }
import ./rules/squid { Rival }

const name = row("THE SECRET", 270, 215) + row("RED LIGHT", 300, 295)
const bait = row("KRILL", 640, 530)
const read_count = name.size + bait.size

const meal_beat = read_count + 4
pub const last_beat = meal_beat + 6

fn row(text: Str, left: Int, y: Int) -> List<Letter> {
  var letters = List<Letter>()
  for column, byte in text.bytes {
    symbol = Capital.of(byte) else continue
    spot = Spot.clamped(left + 60 * column, y + 8 * (column % 2))
    letters.push(Letter { id: 0, spot, symbol, worth: lean_worth })
  }

  letters
}

pub fn dark_sea() -> Sea {
  others = sea_numbered(7).letters.filter(letter => {
    not name.any(it => it.spot.is_within(70, letter.spot))
      and not bait.any(it => it.spot.is_within(56, letter.spot))
  })

  Sea(name + bait + others)
}

pub fn scene_at(beat: Int, take sea: Sea, rival: Rival) -> Scene {
  lit_count = beat.clamp(0, read_count)
  for id in 0..lit_count { sea.light(id) }

  letters = sea.letters[name.size..read_count].map(it => it)
  meal = Meal { hunter: :fish, spot: letters[2].spot, letters }
  ids = meal.letters.map(it => it.id)
  has_eaten = beat >= meal_beat and ids.all(id => sea.is_food_for(:fish, id))
  if has_eaten { sea.eat(:fish, ids) }

  is_done = beat >= last_beat
  Scene {
    marks: sight.marks(sea, :fish),
    rival,
    squid: if is_done { meal.spot } else { Spot { x: 900, y: 110 } },
    lamp: if is_done { Spot { x: 400, y: 450 } } else { sea.letters[max(lit_count - 1, 0)].spot },
    has_charge: true,
    latest_meal: if has_eaten { meal } else { none },
  }
}
