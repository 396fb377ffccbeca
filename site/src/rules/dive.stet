// One game. The fish and the squid take steps in turn, and the fish has both the first and the
// last.
import ./lexicon { Lexicon, longest_word, shortest_word }
import ./meal { Meal, due_for, word_of }
import ./sea { Fate, Hunter, Letter, Sea, are_alike_in_blue, is_searched, squid_sees_only_blue }
import ./search { Search, darkest_post }
import ./spot { Radius, Spot, sea_height, sea_width }
import ./squid { Rival }
import ./step {
  Step, account_for, earned_in, forecast_comes_true, gives_away, look_alike, old_lights,
  takes_just_its_meal, went_hungry,
}
import ./sweep { is_swept, left_for, searches_before }

pub const turn_count = 8
pub const step_count = 2 * turn_count - 1
pub const lamp_charges = 6
pub const beam_radius = 70
pub const fish_reach = 145
pub const squid_start = Spot { x: sea_width - 190, y: 120 }

pub type Refusal = out_of_turn | too_short | too_long | not_food | repeated | too_far | not_a_word

pub type Dive {
  pub readonly rival: Rival,
  pub readonly sea: Sea,
  pub readonly lamp: Spot,
  pub readonly charges: Int,
  pub readonly steps: List<Step>,
  // The search that the squid has just made, until it becomes part of its step.
  pub readonly search: Search?,
}
  claim 0 <= @charges <= lamp_charges and @steps.size <= step_count
  // The hunters take turns, and the fish begins.
  claim every index, step in @steps { (step.meal.hunter == :fish) == (index % 2 == 0) }
  // A step takes its meal out of the sea, and no letter goes in any other way.
  claim every step in @steps {
    takes_just_its_meal(step) and step.before.letters == @sea.letters
  }
  claim account_for(@steps, @sea)
  // The fish chooses from the sea that the squid left, with only that turn's sweep added. That's a
  // letter for each charge that it has spent.
  claim if @steps.size % 2 == 0 {
    is_swept(left_for(@steps.size, @steps, @sea), @sea.fates, 6 - @charges)
  }
  claim every index, step in @steps {
    if index % 2 == 0 {
      any count in 0..=6 {
        is_swept(left_for(index, @steps, @sea), step.before.fates, count)
      }
    }
  }
  // Nothing but one search changes the sea between the fish's meal and the squid's answer.
  claim every index in 1..@steps.size {
    if index % 2 == 1 {
      is_searched(@steps[index - 1].after, @steps[index].search, @steps[index].before)
    }
  }
  claim if @steps.size % 2 == 1 { is_searched(@steps[@steps.size - 1].after, @search, @sea) }
  // There's no search at any other time.
  claim @search is none or (@steps.size % 2 == 1 and @steps.size < step_count)
  claim if @steps.size % 2 == 0 { @sea.searches == searches_before(@steps.size, @steps) }
  claim every index, step in @steps {
    if index % 2 == 0 {
      step.search is none and step.before.searches == searches_before(index, @steps)
    }
  }
  // A hunter only ever eats letters that it knew, and they stay its own.
  claim every step in @steps {
    every letter in step.meal.letters {
      step.before.is_food_for(step.meal.hunter, letter.id)
        and @sea.has(letter.id)
        and @sea.fates[letter.id].eater == some(step.meal.hunter)
    }
  }
  // No letter is eaten twice, in one meal or in two.
  claim every step in @steps { are_distinct(step.meal.letters) }
  claim every later in 0..@steps.size {
    every earlier in 0..later { share_no_letter(@steps[earlier].meal, @steps[later].meal) }
  }
  // The past is never rewritten, and the rival stays the same.
  claim every method {
    @rival == old @rival
      and @steps.size >= old @steps.size
      and @steps[..old @steps.size] == old @steps
  }
  // Only shining lights a letter.
  claim every method except [shine] {
    every id, fate in old @sea.fates { @sea.fates[id].is_lamplit == fate.is_lamplit }
  }

spec fn are_distinct(letters: [Letter]) -> Bool {
  every later in 0..letters.size {
    every earlier in 0..later { letters[earlier].id != letters[later].id }
  }
}

spec fn share_no_letter(one: Meal, other: Meal) -> Bool {
  every a in one.letters {
    every b in other.letters { a.id != b.id }
  }
}

pub fn Dive.new(sea: Sea, rival: Rival) -> Dive {
  proved require sea.is_untouched()
  claim result.sea == sea and result.rival == rival
  claim result.steps.is_empty() and result.charges == 6

  lamp = Spot { x: sea_width / 2, y: sea_height / 2 }
  Dive { rival, sea, lamp, charges: lamp_charges, steps: [], search: none }
}

// The fish has eight steps, and the squid the seven between them.
pub fn Dive.is_over(self) -> Bool {
  claim result == (@steps.size == 8 + 7)

  @steps.size == step_count
}

pub fn Dive.is_turn_of(self, hunter: Hunter) -> Bool {
  claim if hunter == :fish { result == (@steps.size is 0 | 2 | 4 | 6 | 8 | 10 | 12 | 14) }
  claim if hunter == :squid { result == (@steps.size is 1 | 3 | 5 | 7 | 9 | 11 | 13) }

  not @is_over() and (hunter == :fish) == (@steps.size % 2 == 0)
}

pub fn Dive.turn(self) -> Int {
  claim 1 <= result <= 8 and 2 * (result - 1) <= @steps.size < 2 * result

  @steps.size / 2 + 1
}

pub fn Dive.score(self, hunter: Hunter) -> Int {
  claim result == earned_in(@steps, hunter)

  score_in(@steps, hunter)
}

pub fn score_in(steps: [Step], hunter: Hunter) -> Int {
  claim result == earned_in(steps, hunter)

  steps.sum(step => if step.meal.hunter == hunter { step.meal.points() } else { 0 })
}

// Moves the lamp without lighting anything.
pub fn Dive.swim(edit self, to: Spot) {
  claim identical(self, Dive { ..old self, lamp: @lamp })
  claim @lamp == (if @is_turn_of(:fish) { to } else { old @lamp })

  if @is_turn_of(:fish) { @lamp = to }
}

// Spends a charge on each dark letter in the beam, from the middle outward.
pub fn Dive.shine(edit self) {
  // The lamp is secret. It changes nothing that the squid could know.
  claim @sea.letters == old @sea.letters and identical(@steps, old @steps)
  claim @sea.searches == old @sea.searches and @search == old @search
  claim every id, fate in old @sea.fates {
    @sea.fates[id].is_flashed == fate.is_flashed and @sea.fates[id].eater == fate.eater
  }

  // Every letter that it lights costs a charge.
  claim is_swept(old @sea.fates, @sea.fates, old @charges - @charges)
  claim @charges <= old @charges and @lamp == old @lamp
  claim if not old @is_turn_of(:fish) { identical(self, old self) }

  // It lights only letters in its beam, and passes over none that's nearer.
  claim every id, fate in old @sea.fates {
    if @sea.fates[id] != fate { comes_first(@sea.letters[id], @sea, @lamp) }
  }

  // It leaves a letter in its beam dark only when it's spent.
  claim if @is_turn_of(:fish) and @charges > 0 {
    every id, letter in @sea.letters {
      if letter.spot.is_within(beam_radius, @lamp) { @sea.fates[id].is_known_to(:fish) }
    }
  }

  claim never panics
  claim terminates

  while @is_turn_of(:fish) and @charges > 0 {
    invariant every id, fate in old @sea.fates {
      if @sea.fates[id] != fate { comes_first(@sea.letters[id], @sea, @lamp) }
    }

    letter = @nearest_dark_letter() else return
    @sea.light(letter.id)
    @charges -= 1
  }
}

// The letter is in the beam, and none that's still dark is nearer. A saved dive doesn't say which
// letters were lit, so even the order of a tie has to stay as it is.
spec fn comes_first(letter: Letter, sea: Sea, lamp: Spot) -> Bool {
  near = letter.spot.distance_squared(lamp)
  near <= beam_radius * beam_radius
    and (every id, other in sea.letters {
      far = other.spot.distance_squared(lamp)
      if not sea.fates[id].is_known_to(:fish) { near < far or (near == far and letter.id <= id) }
    })
}

fn Dive.nearest_dark_letter(self) -> Letter? {
  claim if result is some(letter) {
    @sea.has(letter.id)
      and @sea.letters[letter.id] == letter
      and @sea.fates[letter.id] == Fate {}
      and comes_first(letter, @sea, @lamp)
  }

  dark = @sea.letters.filter(it => not @sea.fates[it.id].is_known_to(:fish))
  in_beam = dark.filter(it => it.spot.is_within(beam_radius, @lamp))
  in_beam.min_by(it => it.spot.distance_squared(@lamp))
}

fn Dive.reach(self, hunter: Hunter) -> Radius {
  if hunter == :fish { fish_reach } else { @rival.reach }
}

// Both hunters' meals are judged here.
pub fn Dive.objection(self, meal: Meal, lexicon: Lexicon) -> Refusal? {
  claim (result is none) == is_legal(self, meal, lexicon)

  letters = meal.letters
  if not @is_turn_of(meal.hunter) { return :out_of_turn }
  if letters.is_empty() { return none }
  if letters.size < shortest_word { return :too_short }
  if letters.size > longest_word { return :too_long }
  if not letters.all(it => @sea.is_food_for(meal.hunter, it.id) and @sea.letters[it.id] == it) {
    return :not_food
  }

  if has_repeat(letters) { return :repeated }
  if not letters.all(it => it.spot.is_within(@reach(meal.hunter), meal.spot)) { return :too_far }
  if not lexicon.has(word_of(letters)) { return :not_a_word }
  none
}

fn has_repeat(letters: [Letter]) -> Bool {
  claim result == not are_distinct(letters)

  for later, letter in letters {
    if letters[..later].any(it => it.id == letter.id) { return true }
  }

  false
}

pub spec fn is_legal(dive: Dive, meal: Meal, lexicon: Lexicon) -> Bool {
  reach = if meal.hunter == :fish { fish_reach } else { dive.rival.reach }
  is_word = 3 <= meal.letters.size <= 6 and lexicon.has(word_of(meal.letters))
  dive.is_turn_of(meal.hunter)
    and (meal.letters.is_empty() or is_word)
    and are_distinct(meal.letters)
    and (every letter in meal.letters {
      dive.sea.is_food_for(meal.hunter, letter.id)
        and dive.sea.letters[letter.id] == letter
        and letter.spot.distance_squared(meal.spot) <= reach * reach
    })
}

// All that a meal does to a dive. The record that the replay shows is the sea itself, and the lamp
// is recharged only as a new turn begins.
pub spec fn follows(earlier: Dive, meal: Meal, later: Dive) -> Bool {
  step = Step { meal, search: earlier.search, before: earlier.sea, after: later.sea }
  later.steps == earlier.steps + [step]
    and later.search is none
    and later.charges == (if meal.hunter == :squid { 6 } else { earlier.charges })
    and later.lamp == earlier.lamp
    and later.rival == earlier.rival
}

// The fish eats these letters where its lamp is. With no letters, it lets the turn go by.
pub fn Dive.feed_fish(edit self, letters: [Letter], lexicon: Lexicon) {
  spec meal = Meal { hunter: :fish, spot: old @lamp, letters }
  claim succeeds == is_legal(old self, meal, lexicon)
  claim if succeeds { follows(old self, meal, self) } else { identical(self, old self) }

  // The forecast comes true.
  claim if succeeds { gives_away(old @sea, @sea, (old @sea).exposed_by(letters)) }

  @take_step(Meal { hunter: :fish, spot: @lamp, letters }, lexicon)
  proof forecast_comes_true(@steps[@steps.size - 1])
}

// A squid that has no word searches, if the fish stayed dark this turn or it went hungry last turn.
pub fn Dive.due_search(self, lexicon: Lexicon) -> Search? {
  spec count = @steps.size
  claim (result is not none)
    == (@is_turn_of(:squid)
      and @search is none
      and @squid_choice(lexicon).letters.is_empty()
      and (@steps[count - 1].meal.letters.is_empty()
        or (count > 1 and @steps[count - 2].meal.letters.is_empty())))

  claim if result is some(search) {
    search.post == darkest_post(old_lights(@steps), squid_spot(@steps))
      and search.radius == match @rival {
        :bobtail => 130
        :glass => 155
        :giant => 180
      }
  }

  if not @may_search() or not @squid_choice(lexicon).letters.is_empty() { return none }
  next_search(@steps, [], @rival)
}

fn Dive.may_search(self) -> Bool {
  @is_turn_of(:squid)
    and @search is none
    and (@steps[@steps.size - 1].meal.letters.is_empty() or went_hungry(@steps))
}

// The search that the squid would make after these steps, once these letters were eaten too.
pub fn next_search(steps: [Step], eaten: [Letter], rival: Rival) -> Search {
  lights = old_lights(steps) + eaten.map(it => it.spot)
  Search { post: darkest_post(lights, squid_spot(steps)), radius: rival.search_radius }
}

// Whether and where the squid searches doesn't depend on the dark letters, their places or the
// lamp.
pub proof fn search_has_no_secret(one: Dive, other: Dive, lexicon: Lexicon) {
  require are_alike_in_blue(one.sea, other.sea) and look_alike(one.steps, other.steps)
  require one.rival == other.rival and one.search == other.search
  claim one.due_search(lexicon) == other.due_search(lexicon)

  squid_sees_only_blue(one.sea, other.sea)
  history_has_no_secret(one.steps, other.steps)
}

pub proof fn history_has_no_secret(one: [Step], other: [Step]) {
  require look_alike(one, other)
  claim old_lights(one) == old_lights(other) and squid_spot(one) == squid_spot(other)
  claim went_hungry(one) == went_hungry(other)

  if one.size > 0 {
    history_has_no_secret(one[..one.size - 1], other[..other.size - 1])
  }
}

// Returns false, and changes nothing, if no search is due.
pub fn Dive.let_squid_search(edit self, lexicon: Lexicon) -> Bool {
  spec due = (old self).due_search(lexicon)
  claim result == (due is not none)
  claim if due is some(search) {
    follows_search(old self, search, self)
  } else {
    identical(self, old self)
  }

  search = @due_search(lexicon) else return false
  @sea.search(search)
  @search = search
  true
}

// All that a search does to a dive.
pub spec fn follows_search(earlier: Dive, search: Search, later: Dive) -> Bool {
  is_searched(earlier.sea, search, later.sea)
    and later.search == search
    and later.steps == earlier.steps
    and later.charges == earlier.charges
    and later.lamp == earlier.lamp
    and later.rival == earlier.rival
}

pub fn Dive.feed_squid(edit self, lexicon: Lexicon) {
  // Its plan is always a legal meal, so on its turn it always answers, once it owes no search.
  claim succeeds == (old @is_turn_of(:squid) and (old self).due_search(lexicon) is none)
  claim if succeeds {
    follows(old self, (old self).squid_choice(lexicon), self)
  } else {
    identical(self, old self)
  }

  claim never panics except ["deep recursion"]
  claim terminates

  meal = @squid_choice(lexicon)
  if meal.letters.is_empty() and @may_search() { fail Refusal.out_of_turn }
  @take_step(meal, lexicon)
}

pub fn Dive.squid_choice(self, lexicon: Lexicon) -> Meal {
  spec planned = squid.plan(@sea.food_for(:squid), @rival, lexicon)
  claim result.hunter == :squid and result.letters.size <= @rival.longest_word
  claim is_legal(self, result, lexicon) == @is_turn_of(:squid)

  // The squid's meal is planned from what blue light has shown it, and from nothing else.
  claim if planned is some(meal) { result == meal }
  claim if planned is none {
    result.letters.is_empty() and result.spot == (@search?.post else squid_spot(@steps))
  }

  // No meal that it could have eaten from any spot scores more, so it never starves by choice.
  claim every other: Meal {
    if other.hunter == :squid
        and is_legal(self, other, lexicon)
        and other.letters.size <= @rival.longest_word {
      other.points() <= result.points()
    }
  }

  // The planner misses no meal that the rules would accept.
  prove every other: Meal {
    if other.hunter == :squid
        and is_legal(self, other, lexicon)
        and 0 < other.letters.size <= @rival.longest_word {
      squid.could_eat(other, @sea.food_for(:squid), @rival, lexicon)
    }
  }

  squid.plan(@sea.food_for(:squid), @rival, lexicon)
    else Meal { hunter: :squid, spot: @search?.post else squid_spot(@steps), letters: [] }
}

// Where the squid took its latest step. It begins in a corner.
pub fn squid_spot(steps: [Step]) -> Spot {
  claim result == (steps.last_where(step => step.meal.hunter == :squid)?.meal.spot else squid_start)

  for step in reverse steps {
    if step.meal.hunter == :squid { return step.meal.spot }
  }

  squid_start
}

fn Dive.take_step(edit self, meal: Meal, lexicon: Lexicon) {
  claim succeeds == is_legal(old self, meal, lexicon)
  claim if succeeds { follows(old self, meal, self) } else { identical(self, old self) }

  // A meal adds its due to its eater's score, and nothing to the other's.
  claim every hunter: Hunter {
    gain = if succeeds and hunter == meal.hunter { due_for(meal.letters) } else { 0 }
    earned_in(@steps, hunter) == earned_in(old @steps, hunter) + gain
  }

  if @objection(meal, lexicon) is some(refusal) { fail refusal }
  before = copy @sea
  @sea.eat(meal.hunter, meal.letters.map(it => it.id))
  @steps.push(Step { meal, search: @search, before, after: @sea })
  @search = none
  if meal.hunter == :squid { @charges = lamp_charges }
}
