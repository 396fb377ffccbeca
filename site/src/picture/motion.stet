// What a picture remembers from frame to frame, so that it can ease from one scene to the next.
import math { pi }
import vectors { vec2 }
import ../rules/meal { Meal }
import ../rules/search { Search }
import ./camera { Camera, Point }
import ./scene { Scene }

const fish_distance = 160.0
const lunge_seconds = 0.9

// A step of this many seconds is so long that everything arrives.
const at_once = 1000.0

pub data Motion {
  // This stands still for someone who has asked for less motion.
  seconds: F64 = 0.0,
  lamp: Point = vec2(0.0, 0.0),
  fish: Point = vec2(0.0, 0.0),
  // The fish keeps to one side of its lamp: 1 has it facing right, and -1 facing left.
  side: F64 = 1.0,
  facing: F64 = 1.0,
  squid: Point = vec2(0.0, 0.0),
  squid_heading: F64 = -0.5,
  // How far each letter has brightened, from 0 to 1, by its id.
  brightness: Map<Int, F64> = Map(),
  meal: Meal? = none,
  meal_age: F64 = 0.0,
  search: Search? = none,
  search_age: F64 = 0.0,
  has_begun: Bool = false,
}

pub fn Motion.advance(edit self, scene: Scene, camera: Camera, elapsed: F64, is_calm: Bool) {
  if not is_calm { @seconds += elapsed }
  step = if is_calm or not @has_begun { at_once } else { elapsed }
  @has_begun = true
  if scene.lamp is some(lamp) { @follow_lamp(camera.place(lamp), camera.size().x, step) }
  @jet_squid(camera.place(scene.squid), step)
  @brighten(scene, step)
  if @meal != scene.latest_meal { (@meal, @meal_age) = (scene.latest_meal, 0.0) }
  @meal_age += step
  if @search != scene.search { (@search, @search_age) = (scene.search, 0.0) }
  @search_age += step
}

fn Motion.follow_lamp(edit self, goal: Point, width: F64, step: F64) {
  @lamp = @lamp.mix(goal, share(step, 18.0))

  // The fish turns round only when it runs out of room.
  if goal.x < 320.0 { @side = -1.0 }
  if goal.x > width - 320.0 { @side = 1.0 }
  @fish = @fish.mix(goal + vec2(-@side * fish_distance, -12.0), share(step, 5.0))
  @facing += (@side - @facing) * share(step, 7.0)
}

// A squid jets with its mantle first.
fn Motion.jet_squid(edit self, goal: Point, step: F64) {
  way = goal - @squid
  if way.length() > 12.0 and step < at_once {
    turn = way.y.atan2(way.x) - @squid_heading
    @squid_heading += turn.sin().atan2(turn.cos()) * share(step, 9.0)
  }

  @squid = @squid.mix(goal, share(step, 4.0))
}

fn Motion.brighten(edit self, scene: Scene, step: F64) {
  lit = scene.marks.filter(mark => mark.is_legible())
  @brightness = Map.of(lit, mark => (mark.id, min(@brightness_of(mark.id) + 3.0 * step, 1.0)))
}

// The fish darts in to its meal, and back.
pub fn Motion.snout(self) -> Point {
  meal = @meal else return @fish
  if meal.hunter != :fish or meal.letters.is_empty() or @meal_age > lunge_seconds { return @fish }
  @fish.mix(@lamp, (pi * (@meal_age / lunge_seconds).sqrt()).sin())
}

pub fn Motion.brightness_of(self, id: Int) -> F64 { @brightness.get(id) else 0.0 }

// The share of the remaining way to go in this step, which gives the same path at any frame rate.
fn share(step: F64, rate: F64) -> F64 { 1.0 - (-rate * step).exp() }
