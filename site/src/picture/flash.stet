// The blue flash: where one would fall, and one that's going off.
import browser
import math { tau }
import vectors { vec2 }
import ../rules/meal { Meal }
import ../rules/sea { Letter, flash_radius }
import ./camera { Camera }
import ./paint { Color, Pen, glow, ring, write }

const flash_seconds = 1.1
const caption_seconds = 2.2

// The circles are one shape, so the water is no brighter where they overlap.
pub fn draw_forecast(pen: Pen, picked: [Letter], camera: Camera) {
  pen.begin_path()
  for letter in picked {
    at = camera.place(letter.spot)
    pen.move_to(at.x + flash_radius, at.y)
    pen.arc(at.x, at.y, flash_radius, 0, tau)
  }

  pen.fill_style = Color.blue.at(0.13)
  pen.fill()
}

// `age` is the number of seconds since the meal.
pub fn draw(pen: Pen, meal: Meal, age: F64, camera: Camera) {
  if meal.letters.is_empty() { return }
  if age < flash_seconds { draw_burst(pen, meal, age / flash_seconds, camera) }
  if age < caption_seconds { draw_caption(pen, meal, age / caption_seconds, camera) }
}

fn draw_burst(pen: Pen, meal: Meal, progress: F64, camera: Camera) {
  (spread, left) = (1.0 - (1.0 - progress).pow(4.0), 1.0 - progress)
  mouth = camera.place(meal.spot)
  for letter in meal.letters {
    at = camera.place(letter.spot)
    glow(pen, at, 40.0 + flash_radius * spread, :blue, 0.85 * left)
    ring(pen, at, flash_radius * spread, 2.0, Color.ice.at(0.55 * left * left))
    write(
      pen,
      "{Char(letter.symbol)}",
      at.mix(mouth, progress * progress),
      8.0 + 24.0 * left,
      Color.white.at(left),
    )
  }
}

fn draw_caption(pen: Pen, meal: Meal, progress: F64, camera: Camera) {
  margin = vec2(130.0, 36.0)
  at = (camera.place(meal.spot) - vec2(0.0, 40.0 + 36.0 * progress)).max(margin)
    .min(camera.size() - margin)
  opacity = min(progress * 8.0, (1.0 - progress) * 4.0)
  color = if meal.hunter == :fish { Color.rose } else { Color.ice }
  caption = "{meal.word()} +{meal.points()}"
  width = 21.0 * F64(caption.size) + 20.0
  pen.fill_style = Color.ink.at(0.85 * min(opacity, 1.0))
  pen.begin_path()
  pen.round_rect(at.x - width / 2.0, at.y - 24.0, width, 48, [24.0])
  pen.fill()
  write(pen, caption, at, 30.0, color.at(opacity))
}
