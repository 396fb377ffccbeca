// Where the fish's lamp is, and what it lights.
part of dive

// Moves the lamp without lighting anything.
pub fn Dive.swim(edit self, to: Spot) {
  claim identical(self, Dive { ..old self, lamp: @lamp })
  claim @lamp == (if @is_turn_of(:fish) { to } else { old @lamp })

  if @is_turn_of(:fish) { @lamp = to }
}

// Spends a charge on each dark letter in the beam, from the middle outward.
pub fn Dive.shine(edit self) {
  // The lamp is secret. It changes nothing that the squid could know.
  claim @sea.letters == old @sea.letters and identical(@steps, old @steps)
  claim @sea.searches == old @sea.searches and @search == old @search
  claim every id, fate in old @sea.fates {
    @sea.fates[id].is_flashed == fate.is_flashed and @sea.fates[id].eater == fate.eater
  }

  // Every letter that it lights costs a charge.
  claim is_swept(old @sea.fates, @sea.fates, old @charges - @charges)
  claim @charges <= old @charges and @lamp == old @lamp
  claim if not old @is_turn_of(:fish) { identical(self, old self) }

  // It lights only letters in its beam, and passes over none that's nearer.
  claim every id, fate in old @sea.fates {
    if @sea.fates[id] != fate { comes_first(@sea.letters[id], @sea, @lamp) }
  }

  // It leaves a letter in its beam dark only when it's spent.
  claim if @is_turn_of(:fish) and @charges > 0 {
    every id, letter in @sea.letters {
      if letter.spot.is_within(beam_radius, @lamp) { @sea.fates[id].is_known_to(:fish) }
    }
  }

  claim never panics
  claim terminates

  while @is_turn_of(:fish) and @charges > 0 {
    invariant every id, fate in old @sea.fates {
      if @sea.fates[id] != fate { comes_first(@sea.letters[id], @sea, @lamp) }
    }

    letter = @nearest_dark_letter() else return
    @sea.light(letter.id)
    @charges -= 1
  }
}

fn Dive.nearest_dark_letter(self) -> Letter? {
  claim if result is some(letter) {
    @sea.has(letter.id)
      and @sea.letters[letter.id] == letter
      and @sea.fates[letter.id] == Fate {}
      and comes_first(letter, @sea, @lamp)
  }

  dark = @sea.letters.filter(it => not @sea.fates[it.id].is_known_to(:fish))
  in_beam = dark.filter(it => it.spot.is_within(beam_radius, @lamp))
  in_beam.min_by(it => it.spot.distance_squared(@lamp))
}

// The rest says what the claims' terms mean. None of it runs.

// The letter is in the beam, and none that's still dark is nearer. A saved dive doesn't say which
// letters were lit, so even the order of a tie has to stay as it is.
spec fn comes_first(letter: Letter, sea: Sea, lamp: Spot) -> Bool {
  near = letter.spot.distance_squared(lamp)
  near <= beam_radius * beam_radius
    and (every id, other in sea.letters {
      far = other.spot.distance_squared(lamp)
      if not sea.fates[id].is_known_to(:fish) { near < far or (near == far and letter.id <= id) }
    })
}

// The lamp has lit `count` letters that were dark, and nothing else has changed.
pub spec fn is_swept(earlier: [Fate], later: [Fate], count: Int) -> Bool {
  later.size == earlier.size
    and (every id, fate in earlier {
      later[id] == fate or (fate == Fate {} and later[id] == Fate { is_lamplit: true })
    })
    and lamplit_count(later) == lamplit_count(earlier) + count
}

spec fn lamplit_count(fates: [Fate]) -> Int { fates.count(fate => fate.is_lamplit) }
