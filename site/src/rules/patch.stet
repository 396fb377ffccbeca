// A rectangle of the sea's spots, with those on its edges.
import ./spot { Across, Down, Spot, sea_height, sea_width }

pub data Patch { left: Across, right: Across, top: Down, bottom: Down }
  where left <= right and top <= bottom

pub const whole_sea = Patch { left: 0, right: sea_width, top: 0, bottom: sea_height }

pub fn Patch.nearest_to(self, spot: Spot) -> Spot {
  claim @has(result)
  claim every other: Spot {
    if @has(other) {
      spot.distance_squared(result) <= spot.distance_squared(other)
    }
  }

  Spot { x: spot.x.clamp(@left, @right), y: spot.y.clamp(@top, @bottom) }
}

// Cuts across the longer side.
pub fn Patch.halves(self) -> (Patch, Patch) {
  require @left < @right or @top < @bottom
  claim every spot: Spot { @has(spot) == (result.0.has(spot) or result.1.has(spot)) }

  if @right - @left >= @bottom - @top {
    middle = (@left + @right) / 2
    (Patch { ..self, right: middle }, Patch { ..self, left: middle + 1 })
  } else {
    middle = (@top + @bottom) / 2
    (Patch { ..self, bottom: middle }, Patch { ..self, top: middle + 1 })
  }
}

// The rest says what the claims' terms mean. None of it runs.

pub spec fn Patch.has(self, spot: Spot) -> Bool {
  @left <= spot.x <= @right and @top <= spot.y <= @bottom
}
