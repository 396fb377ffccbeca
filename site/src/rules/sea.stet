// The field of letters, and what each kind of light has shown of it.
import ./search { Search }
import ./spot { Spot }

part proofs/sea

pub const flash_radius = 95
pub const lean_worth = 1
pub const rich_worth = 3

pub type Hunter = fish | squid
pub type Capital = u8 where 'A' <= it <= 'Z'
pub type Worth = Int where it == lean_worth or it == rich_worth

// A letter's id is its position in the sea's list.
pub data Letter { id: Int, spot: Spot, symbol: Capital, worth: Worth }

pub data Fate { is_lamplit: Bool = false, is_flashed: Bool = false, eater: Hunter? = none }

// Both hunters see blue light, but only the fish sees red.
pub fn Fate.is_known_to(self, hunter: Hunter) -> Bool {
  claim if hunter == :squid { result == @is_flashed }
  claim if hunter == :fish { result == (@is_flashed or @is_lamplit) }

  @is_flashed or (hunter == :fish and @is_lamplit)
}

pub type Sea {
  pub readonly letters: List<Letter>,
  pub readonly fates: List<Fate>,
  pub readonly searches: List<Search>,
}
  claim @fates.size == @letters.size
  claim every id, letter in @letters { letter.id == id }
  // Blue light has shown just the letters that are around an eaten one, or inside a search.
  claim every id, fate in @fates {
    fate.is_flashed
      == ((any other in 0..@letters.size {
        @fates[other].eater is not none and is_in_flash(@letters[id], @letters[other])
      }) or (any search in @searches { search.covers(@letters[id].spot) }))
  }

pub fn is_in_flash(letter: Letter, eaten: Letter) -> Bool {
  claim result == (letter.spot.distance_squared(eaten.spot) <= flash_radius * flash_radius)

  letter.spot.is_within(flash_radius, eaten.spot)
}

// The letters are given new ids, in order.
pub fn Sea.new(letters: [Letter]) -> Sea {
  claim result.is_untouched() and result.letters.size == letters.size
  claim every id, letter in letters { result.letters[id] == Letter { ..letter, id } }

  Sea {
    letters: List.filled_by(letters.size, id => Letter { ..letters[id], id }),
    fates: List.filled(letters.size, Fate {}),
    searches: [],
  }
}

pub fn Sea.has(self, id: Int) -> Bool { 0 <= id < @letters.size }

// Whether this hunter knows the letter, and it's still there to be eaten.
pub fn Sea.is_food_for(self, hunter: Hunter, id: Int) -> Bool {
  claim result
    == (0 <= id < @letters.size
      and @fates[id].eater is none
      and (@fates[id].is_flashed or (hunter == :fish and @fates[id].is_lamplit)))

  @has(id) and @fates[id].is_known_to(hunter) and @fates[id].eater is none
}

pub fn Sea.food_for(self, hunter: Hunter) -> List<Letter> {
  // The squid is told of every uneaten letter that a flash has reached, and of no other.
  claim if hunter == :squid {
    every id, letter in @letters {
      result.has(letter) == (@fates[id].is_flashed and @fates[id].eater is none)
    }
  }

  // The fish is told of those, and of the uneaten ones that its lamp has lit.
  claim if hunter == :fish {
    every id, letter in @letters {
      result.has(letter)
        == ((@fates[id].is_flashed or @fates[id].is_lamplit) and @fates[id].eater is none)
    }
  }

  claim @has_once_each(result)

  @letters.filter(letter => @is_food_for(hunter, letter.id))
}

// The letters that eating these would newly show to the squid, and leave for it.
pub fn Sea.exposed_by(self, eaten: [Letter]) -> List<Letter> {
  claim every id, letter in @letters {
    result.has(letter)
      == (not @fates[id].is_flashed
        and (every bite in eaten { bite.id != id })
        and (any bite in eaten { is_in_flash(letter, bite) }))
  }

  claim @has_once_each(result)

  exposed_among(@at_risk_from(eaten), eaten)
}

// The letters that the squid could eat after these were eaten, less any that the fish hasn't read.
pub fn Sea.left_open_by(self, eaten: [Letter]) -> List<Letter> {
  claim every id, letter in @letters {
    result.has(letter)
      == (@is_food_for(:fish, id)
        and (every bite in eaten { bite.id != id })
        and (@fates[id].is_flashed or (any bite in eaten { is_in_flash(letter, bite) })))
  }

  claim @has_once_each(result)

  @letters.filter(it => @is_left_open(it, eaten))
}

pub fn Sea.is_left_open(self, letter: Letter, eaten: [Letter]) -> Bool {
  @is_food_for(:fish, letter.id)
    and not eaten.any(it => it.id == letter.id)
    and (@fates[letter.id].is_flashed or eaten.any(it => is_in_flash(letter, it)))
}

// The letters that the squid hasn't seen, and that a flash from one of these would reach.
pub fn Sea.at_risk_from(self, pool: [Letter]) -> List<Letter> {
  @letters.filter(it => @is_at_risk(it, pool))
}

fn Sea.is_at_risk(self, letter: Letter, pool: [Letter]) -> Bool {
  not @fates[letter.id].is_flashed and pool.any(it => is_in_flash(letter, it))
}

pub fn exposed_among(at_risk: [Letter], eaten: [Letter]) -> List<Letter> {
  at_risk.filter(letter => {
    eaten.any(it => is_in_flash(letter, it)) and not eaten.any(it => it.id == letter.id)
  })
}

pub fn Sea.light(edit self, id: Int) {
  require @has(id)
  claim @letters == old @letters and @searches == old @searches
  claim every other, fate in old @fates {
    @fates[other] == Fate { ..fate, is_lamplit: fate.is_lamplit or other == id }
  }

  @fates[id].is_lamplit = true
}

// Eating sets off the blue flash.
pub fn Sea.eat(edit self, hunter: Hunter, ids: [Int]) {
  proved require every id in ids { @is_food_for(hunter, id) }
  claim @letters == old @letters and @searches == old @searches
  claim every id, fate in old @fates {
    @fates[id].eater == (if ids.has(id) { some(hunter) } else { fate.eater })
      and @fates[id].is_lamplit == fate.is_lamplit
  }

  claim every id, fate in old @fates {
    @fates[id].is_flashed
      == (fate.is_flashed or (any eaten in ids { is_in_flash(@letters[id], @letters[eaten]) }))
  }

  @fates = List.filled_by(@letters.size, id => {
    Fate {
      is_lamplit: @fates[id].is_lamplit,
      is_flashed: @fates[id].is_flashed or ids.any(it => is_in_flash(@letters[id], @letters[it])),
      eater: if ids.has(id) { some(hunter) } else { @fates[id].eater },
    }
  })
}

// The letters that this search would newly show to the squid.
pub fn Sea.found_by(self, search: Search) -> List<Letter> {
  claim every id, letter in @letters {
    result.has(letter) == (not @fates[id].is_flashed and search.covers(letter.spot))
  }

  claim @has_once_each(result)

  @letters.filter(it => not @fates[it.id].is_flashed and search.covers(it.spot))
}

pub fn Sea.search(edit self, search: Search) {
  claim is_searched(old self, search, self)

  @fates = List.filled_by(@letters.size, id => {
    Fate { ..@fates[id], is_flashed: @fates[id].is_flashed or search.covers(@letters[id].spot) }
  })

  @searches.push(search)
}

pub proof fn squid_sees_only_blue(one: Sea, other: Sea) {
  require are_alike_in_blue(one, other)
  claim one.food_for(:squid) == other.food_for(:squid)

  squid_sees_only_blue_among(one, other, one.letters.size)
}

// The rest says what the claims' terms mean. None of it runs.

pub spec fn Sea.is_untouched(self) -> Bool {
  @searches.is_empty() and (every fate in @fates { fate == Fate {} })
}

// These are letters of this sea, and none is listed twice, so counting them gives a true number.
pub spec fn Sea.has_once_each(self, listed: [Letter]) -> Bool {
  listed.all_distinct(it => it.id) and (every letter in listed { @letters.has(letter) })
}

// Blue light has shown the letters inside the search, if there was one, and that's the only change.
pub spec fn is_searched(earlier: Sea, search: Search?, later: Sea) -> Bool {
  made = search else return later == earlier
  later.letters == earlier.letters
    and later.searches == earlier.searches + [made]
    and (every id, fate in earlier.fates {
      later.fates[id]
        == Fate { ..fate, is_flashed: fate.is_flashed or made.covers(earlier.letters[id].spot) }
    })
}

// Blue light has shown the same things in both seas. They may differ in any other way: in what and
// where their dark letters are, and in what the lamp has lit.
pub spec fn are_alike_in_blue(one: Sea, other: Sea) -> Bool {
  one.letters.size == other.letters.size
    and (every id, fate in one.fates {
      fate.is_flashed == other.fates[id].is_flashed
        and (not fate.is_flashed
          or (one.letters[id] == other.letters[id] and fate.eater == other.fates[id].eater))
    })
}
