// The squid's own blue light. It's drawn before the letters, so that it hides none of them.
import browser
import ../rules/search { Search }
import ../rules/sight { Mark }
import ./camera { Camera, Point }
import ./flash { spare_letters }
import ./paint { Color, Pen, disc, glow, ring }

const spread_seconds = 0.7

// `age` is the number of seconds since the search began. The light stays once it has spread.
pub fn draw(pen: Pen, search: Search, marks: [Mark], age: F64, camera: Camera) {
  post = camera.place(search.post)
  radius = F64(search.radius) * (1.0 - (1.0 - min(age / spread_seconds, 1.0)).pow(3.0))
  pen.save()
  spare_letters(pen, marks, camera)
  disc(pen, post, radius, Color.blue.at(0.16))
  glow(pen, post, radius, :blue, 0.3)
  draw_rim(pen, post, radius, camera)
  pen.restore()
}

pub fn draw_warning(pen: Pen, search: Search, marks: [Mark], camera: Camera) {
  pen.save()
  spare_letters(pen, marks, camera)
  draw_rim(pen, camera.place(search.post), F64(search.radius), camera)
  pen.restore()
}

// It's solid and bold, where the fish's reach and the forecast's rings are dotted.
fn draw_rim(pen: Pen, post: Point, radius: F64, camera: Camera) {
  ring(pen, post, radius, if camera.is_small() { 6.0 } else { 3.5 }, Color.blue.at(1.0))
}
