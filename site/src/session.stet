// The dive that's being played, and what the player can do to it.
import ./rules/dive { Dive }
import ./rules/scatter { sea_numbered }
import ./rules/spot { Spot }

pub var dive = Dive(sea_numbered(1), :glass)

pub live is_my_turn = @dive.is_turn_of(:fish)

pub fn sweep(to: Spot) {
  @dive.swim(to)
  @dive.shine()
}
