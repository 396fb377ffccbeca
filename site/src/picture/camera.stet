// Where the sea's spots fall in a picture. One that's taller than it's wide shows the sea on its
// side.
import vectors { Vec2, vec2 }
import ../rules/spot { Spot, sea_height, sea_width }

// A position in the picture, in the sea's units.
pub type Point = Vec2<F64>

// `scale` is the number of CSS pixels to one of the sea's units.
pub data Camera { is_upright: Bool, scale: F64 }

pub fn Camera.fitting(width: F64, height: F64) -> Camera {
  Camera { is_upright: height > width, scale: max(max(width, height), 1.0) / sea_width }
}

pub fn Camera.is_small(self) -> Bool { @scale < 0.6 }

pub fn Camera.size(self) -> Point { @place(Spot { x: sea_width, y: sea_height }) }

pub fn Camera.place(self, spot: Spot) -> Point {
  if @is_upright { vec2(F64(spot.y), F64(spot.x)) } else { vec2(F64(spot.x), F64(spot.y)) }
}

pub fn Camera.spot_at(self, pixel_x: F64, pixel_y: F64) -> Spot {
  x = (pixel_x / @scale).round().to_int_clamped(0, sea_width)
  y = (pixel_y / @scale).round().to_int_clamped(0, sea_width)
  if @is_upright { Spot.clamped(y, x) } else { Spot.clamped(x, y) }
}

expect Camera.fitting(540.0, 350.0).spot_at(100.0, 50.0) == Spot { x: 200, y: 100 }
expect Camera.fitting(350.0, 540.0).spot_at(100.0, 50.0) == Spot { x: 100, y: 200 }
expect Camera.fitting(350.0, 540.0).place(Spot { x: 100, y: 200 }) == vec2(200.0, 100.0)
expect Camera.fitting(540.0, 350.0).spot_at(-9.0, 999.0) == Spot { x: 0, y: 700 }
