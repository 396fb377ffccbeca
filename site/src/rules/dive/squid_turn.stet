// The squid's turn: whether it searches, and what it then eats.
part of dive

// A squid that has no word searches, if the fish stayed dark this turn or it went hungry last turn.
pub fn Dive.due_search(self, lexicon: Lexicon) -> Search? {
  spec count = @steps.size
  claim (result is not none)
    == (@is_turn_of(:squid)
      and @search is none
      and @squid_choice(lexicon).letters.is_empty()
      and (@steps[count - 1].meal.letters.is_empty()
        or (count > 1 and @steps[count - 2].meal.letters.is_empty())))

  claim if result is some(search) {
    search.post == darkest_post(old_lights(@steps), squid_spot(@steps))
      and search.radius == match @rival {
        :bobtail => 130
        :glass => 155
        :giant => 180
      }
  }

  if not @may_search() or not @squid_choice(lexicon).letters.is_empty() { return none }
  next_search(@steps, [], @rival)
}

fn Dive.may_search(self) -> Bool {
  @is_turn_of(:squid)
    and @search is none
    and (@steps[@steps.size - 1].meal.letters.is_empty() or went_hungry(@steps))
}

// The search that the squid would make after these steps, once these letters were eaten too.
pub fn next_search(steps: [Step], eaten: [Letter], rival: Rival) -> Search {
  lights = old_lights(steps) + eaten.map(it => it.spot)
  Search { post: darkest_post(lights, squid_spot(steps)), radius: rival.search_radius }
}

// Returns false, and changes nothing, if no search is due.
pub fn Dive.let_squid_search(edit self, lexicon: Lexicon) -> Bool {
  spec due = (old self).due_search(lexicon)
  claim result == (due is not none)
  claim if due is some(search) {
    follows_search(old self, search, self)
  } else {
    identical(self, old self)
  }

  search = @due_search(lexicon) else return false
  @sea.search(search)
  @search = search
  true
}

pub fn Dive.feed_squid(edit self, lexicon: Lexicon) {
  // Its plan is always a legal meal, so on its turn it always answers, once it owes no search.
  claim succeeds == (old @is_turn_of(:squid) and (old self).due_search(lexicon) is none)
  claim if succeeds {
    follows(old self, (old self).squid_choice(lexicon), self)
  } else {
    identical(self, old self)
  }

  claim never panics except ["deep recursion"]
  claim terminates

  meal = @squid_choice(lexicon)
  if meal.letters.is_empty() and @may_search() { fail Refusal.out_of_turn }
  @take_step(meal, lexicon)
}

pub fn Dive.squid_choice(self, lexicon: Lexicon) -> Meal {
  spec planned = squid.plan(@sea.food_for(:squid), @rival, lexicon)
  claim result.hunter == :squid and result.letters.size <= @rival.longest_word
  claim is_legal(self, result, lexicon) == @is_turn_of(:squid)

  // The squid's meal is planned from what blue light has shown it, and from nothing else.
  claim if planned is some(meal) { result == meal }
  claim if planned is none {
    result.letters.is_empty() and result.spot == (@search?.post else squid_spot(@steps))
  }

  // No meal that it could have eaten from any spot scores more, so it never starves by choice.
  claim every other: Meal {
    if other.hunter == :squid
        and is_legal(self, other, lexicon)
        and other.letters.size <= @rival.longest_word {
      other.points() <= result.points()
    }
  }

  // The planner misses no meal that the rules would accept.
  prove every other: Meal {
    if other.hunter == :squid
        and is_legal(self, other, lexicon)
        and 0 < other.letters.size <= @rival.longest_word {
      squid.could_eat(other, @sea.food_for(:squid), @rival, lexicon)
    }
  }

  squid.plan(@sea.food_for(:squid), @rival, lexicon)
    else Meal { hunter: :squid, spot: @search?.post else squid_spot(@steps), letters: [] }
}

// Where the squid took its latest step. It begins in a corner.
pub fn squid_spot(steps: [Step]) -> Spot {
  claim result == (steps.last_where(step => step.meal.hunter == :squid)?.meal.spot else squid_start)

  for step in reverse steps {
    if step.meal.hunter == :squid { return step.meal.spot }
  }

  squid_start
}

// Whether and where the squid searches doesn't depend on the dark letters, their places or the
// lamp.
pub proof fn search_has_no_secret(one: Dive, other: Dive, lexicon: Lexicon) {
  require are_alike_in_blue(one.sea, other.sea) and look_alike(one.steps, other.steps)
  require one.rival == other.rival and one.search == other.search
  claim one.due_search(lexicon) == other.due_search(lexicon)

  squid_sees_only_blue(one.sea, other.sea)
  history_has_no_secret(one.steps, other.steps)
}

// The rest says what the claims' terms mean. None of it runs.

// All that a search does to a dive.
pub spec fn follows_search(earlier: Dive, search: Search, later: Dive) -> Bool {
  is_searched(earlier.sea, search, later.sea)
    and later.search == search
    and later.steps == earlier.steps
    and later.charges == earlier.charges
    and later.lamp == earlier.lamp
    and later.rival == earlier.rival
}
