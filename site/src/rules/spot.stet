// Places in the water. They're whole numbers, so "nearby" means the same on every device.
import json { Json }

pub const sea_width = 1080
pub const sea_height = 700

pub type Across = Int where 0 <= it <= sea_width
pub type Down = Int where 0 <= it <= sea_height
pub type Radius = Int where 0 <= it <= sea_width

pub data Spot { x: Across, y: Down }
pub Spot is Json

// The place in the sea that's closest to these coordinates.
pub fn Spot.clamped(x: Int, y: Int) -> Spot {
  Spot { x: x.clamp(0, sea_width), y: y.clamp(0, sea_height) }
}

pub fn Spot.distance_squared(self, other: Spot) -> Int {
  spec across = (@x - other.x).abs()
  spec down = (@y - other.y).abs()
  claim result == across * across + down * down

  (@x - other.x) * (@x - other.x) + (@y - other.y) * (@y - other.y)
}

pub fn Spot.is_within(self, radius: Radius, other: Spot) -> Bool {
  spec across = (@x - other.x).abs()
  spec down = (@y - other.y).abs()
  claim result == (across * across + down * down <= radius * radius)

  // The circle has its rim, and doesn't go past the square around it.
  claim if across + down <= radius { result }
  claim if across > radius or down > radius { not result }

  @distance_squared(other) <= radius * radius
}

expect Spot { x: 10, y: 20 }.is_within(50, Spot { x: 40, y: 60 })
expect not Spot { x: 10, y: 20 }.is_within(49, Spot { x: 40, y: 60 })
expect Spot.clamped(-5, 9000) == Spot { x: 0, y: sea_height }
