// The blue flash: where one would fall, and one that's going off.
import browser
import math { tau }
import ../rules/meal { Meal }
import ../rules/sea { Hunter, Letter, flash_radius }
import ../rules/sight { Mark }
import ../rules/spot { Spot }
import ./camera { Camera }
import ./label { Label, letter_room }
import ./paint { Color, Pen, glow, ring, write }

const flash_seconds = 1.1
const label_seconds = 2.2

// The circles are one shape, so the water is no brighter where they overlap.
pub fn draw_forecast(pen: Pen, picked: [Letter], camera: Camera) {
  pen.begin_path()
  for letter in picked {
    at = camera.place(letter.spot)
    pen.move_to(at.x + flash_radius, at.y)
    pen.arc(at.x, at.y, flash_radius, 0, tau)
  }

  pen.fill_style = Color.blue.at(0.13)
  pen.fill()
}

// `age` is the number of seconds since the meal.
pub fn draw(pen: Pen, meal: Meal, marks: [Mark], age: F64, camera: Camera) {
  if meal.letters.is_empty() or age >= flash_seconds { return }
  pen.save()
  spare_letters(pen, marks, camera)
  draw_burst(pen, meal, age / flash_seconds, camera)
  pen.restore()
}

fn draw_burst(pen: Pen, meal: Meal, progress: F64, camera: Camera) {
  (spread, left) = (1.0 - (1.0 - progress).pow(4.0), 1.0 - progress)
  mouth = camera.place(meal.spot)
  for letter in meal.letters {
    at = camera.place(letter.spot)
    glow(pen, at, 40.0 + flash_radius * spread, :blue, 0.85 * left)
    ring(pen, at, flash_radius * spread, 2.0, Color.ice.at(0.55 * left * left))
    write(
      pen,
      "{Char(letter.symbol)}",
      at.mix(mouth, progress * progress),
      8.0 + 24.0 * left,
      Color.white.at(left),
    )
  }
}

// Leaves a hole at each letter, so that the glare and the eaten letters pass behind it.
pub fn spare_letters(pen: Pen, marks: [Mark], camera: Camera) {
  pen.begin_path()
  pen.rect(0, 0, camera.size().x + 2.0, camera.size().y + 2.0)
  for mark in marks.filter(it => it.is_legible()) {
    at = camera.place(mark.spot)
    pen.move_to(at.x + letter_room, at.y)
    pen.arc(at.x, at.y, letter_room, 0, tau)
  }

  pen.clip(:evenodd)
}

pub fn draw_label(pen: Pen, label: Label, hunter: Hunter, age: F64, camera: Camera) {
  if age >= label_seconds { return }
  progress = age / label_seconds
  opacity = min(progress * 8.0, (1.0 - progress) * 4.0)
  color = if hunter == :fish { Color.rose } else { Color.ice }
  corner = camera.place(Spot { x: label.patch.left, y: label.patch.top })
  size = camera.place(Spot { x: label.patch.right, y: label.patch.bottom }) - corner
  pen.fill_style = Color.ink.at(0.85 * min(opacity, 1.0))
  pen.begin_path()
  pen.round_rect(corner.x, corner.y, size.x, size.y, [size.y / 2.0])
  pen.fill()
  middle = corner + size / 2.0
  write(pen, label.text, middle, F64(label.font_size), color.at(opacity), max_width: size.x - 12.0)
}
