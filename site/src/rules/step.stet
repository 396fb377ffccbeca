// One hunter's move, with the sea on each side of it.
import ./meal { Meal, due_for }
import ./sea { Hunter, Letter, Sea, is_in_flash }
import ./search { Search }
import ./spot { Spot }

// A hunter that goes without has a meal of no letters. `before` is the sea as it was when the
// hunter chose, which for the fish is after its sweep, and for the squid after any search.
pub data Step { meal: Meal, search: Search?, before: Sea, after: Sea }

// The places of all eaten letters, and the posts of all searches.
pub fn old_lights(steps: [Step]) -> List<Spot> {
  claim every spot: Spot {
    result.has(spot) == (any step in steps {
      step.search?.post == spot or (any bite in step.meal.letters { bite.spot == spot })
    })
  }

  steps.filter_map(it => it.search?.post) + steps.flat_map(it => it.meal.letters).map(it => it.spot)
}

// Whether the squid went without at its latest step.
pub fn went_hungry(steps: [Step]) -> Bool {
  steps.last_where(it => it.meal.hunter == :squid) is some(step) and step.meal.letters.is_empty()
}

pub proof fn forecast_comes_true(step: Step) {
  require takes_just_its_meal(step)
  claim gives_away(step.before, step.after, step.before.exposed_by(step.meal.letters))

  prove every id, letter in step.before.letters {
    step.after.fates[id].is_flashed
      == (step.before.fates[id].is_flashed
        or (any bite in step.meal.letters { is_in_flash(letter, bite) }))
  }
}

// The rest says what the claims' terms mean. None of it runs.

// The squid saw the same things happen in both. They may differ in their seas, and in where the
// fish ate from.
pub spec fn look_alike(one: [Step], other: [Step]) -> Bool {
  one.size == other.size
    and (every index, step in one {
      twin = other[index]
      step.search == twin.search
        and step.meal.hunter == twin.meal.hunter
        and step.meal.letters == twin.meal.letters
        and (step.meal.hunter == :fish or step.meal.spot == twin.meal.spot)
    })
}

pub spec fn has_id(letters: [Letter], id: Int) -> Bool {
  any letter in letters { letter.id == id }
}

// The sea after is the sea before, with just the meal gone. What its flash shows follows from that,
// by the claim on Sea.
pub spec fn takes_just_its_meal(step: Step) -> Bool {
  step.after.letters == step.before.letters
    and step.after.searches == step.before.searches
    and (every letter in step.meal.letters {
      step.before.has(letter.id) and step.before.letters[letter.id] == letter
    })
    and (every id, fate in step.before.fates {
      step.after.fates[id].is_lamplit == fate.is_lamplit
        and step.after.fates[id].eater
          == (if has_id(step.meal.letters, id) { some(step.meal.hunter) } else { fate.eater })
    })
}

// Each letter that's gone from this sea was in one of these meals.
pub spec fn account_for(steps: [Step], sea: Sea) -> Bool {
  every id, fate in sea.fates {
    if fate.eater is not none {
      any step in steps { has_id(step.meal.letters, id) }
    }
  }
}

pub spec fn earned_in(steps: [Step], hunter: Hunter) -> Int {
  steps.filter(step => step.meal.hunter == hunter).sum(step => due_for(step.meal.letters))
}

// These are just the letters that the squid can eat in the later sea, and couldn't in the earlier.
pub spec fn gives_away(earlier: Sea, later: Sea, shown: [Letter]) -> Bool {
  every id, letter in earlier.letters {
    shown.has(letter) == (later.is_food_for(:squid, id) and not earlier.is_food_for(:squid, id))
  }
}
