// A sea as one hunter sees it. The pictures are drawn from this, so they can't show a secret.
import ./meal { Meal, middle_of }
import ./sea { Capital, Fate, Hunter, Letter, Sea, are_alike_in_blue, rich_worth }
import ./spot { Spot }

part proofs/sight

pub type Look = speck | red(Capital) | blue(Capital) | eaten(by: Hunter)

pub data Mark { id: Int, spot: Spot, is_rich: Bool, look: Look }

pub fn Mark.is_legible(self) -> Bool { @look is :red(_) | :blue(_) }

// The fish can feel where the dark letters are, and which are rich. The squid can't.
pub fn marks(sea: Sea, viewer: Hunter) -> List<Mark> {
  claim every mark in result { sea.has(mark.id) and is_true_to(sea, viewer, mark) }
  claim every id, fate in sea.fates {
    (any mark in result { mark.id == id }) == (viewer == :fish or fate.is_flashed)
  }

  // Each is there once, and their order gives nothing away.
  claim every at in 1..result.size { result[at - 1].id < result[at].id }

  marks_among(sea.letters, sea, viewer)
}

fn marks_among(letters: [Letter], sea: Sea, viewer: Hunter) -> List<Mark> {
  require every letter in letters { sea.has(letter.id) }
  claim never panics

  letters.filter(it => viewer == :fish or sea.fates[it.id].is_flashed).map(it => {
    look = look_of(it, sea.fates[it.id])
    Mark { id: it.id, spot: it.spot, is_rich: it.worth == rich_worth, look }
  })
}

fn look_of(letter: Letter, fate: Fate) -> Look {
  if fate.eater is some(hunter) { return :eaten(hunter) }
  if fate.is_flashed { return :blue(letter.symbol) }
  if fate.is_lamplit { :red(letter.symbol) } else { :speck }
}

// The squid sees which letters the fish ate, and not where from, so it places the meal among them.
pub fn meal_seen_by(viewer: Hunter, meal: Meal) -> Meal? {
  if viewer == :fish or meal.hunter == :squid { return meal }
  if meal.letters.is_empty() { none } else { Meal { ..meal, spot: middle_of(meal.letters) } }
}

pub proof fn squid_marks_only_blue(one: Sea, other: Sea) {
  require are_alike_in_blue(one, other)
  claim marks(one, :squid) == marks(other, :squid)

  squid_marks_only_blue_among(one, other, one.letters.size)
}

// The rest says what the claims' terms mean. None of it runs.

spec fn is_true_to(sea: Sea, viewer: Hunter, mark: Mark) -> Bool {
  letter = sea.letters[mark.id]
  fate = sea.fates[mark.id]
  mark.is_rich == (letter.worth == 3) and mark.spot == letter.spot and match mark.look {
    :speck => viewer == :fish and not fate.is_known_to(:fish)
    :red(symbol) =>
      viewer == :fish and fate.is_lamplit and not fate.is_flashed and symbol == letter.symbol
    :blue(symbol) => fate.is_flashed and fate.eater is none and symbol == letter.symbol
    :eaten(hunter) => fate.eater == some(hunter)
  }
}
