// Whole dives in real seas, by simple players. They check that the game rewards what it says it
// does.
import ./dive { Dive, fish_reach, lamp_charges, turn_count }
import ./lexicon { Lexicon }
import ./menu { Dish }
import ./scatter { SeaNumber, sea_numbered }
import ./sea { Letter }
import ./spot { Spot }
import ./squid { Rival }

// A wary player counts what a meal gives away against it. A patient one also keeps its lamp to open
// water until the last two turns. A lurking one reads the shoals, and stays dark until the last.
type Player = greedy | wary | patient | lurking

fn play_turn(edit dive: Dive, player: Player, words: Lexicon) {
  sweep(edit dive, wants_rich: player != :patient or dive.turn() > turn_count - 2)
  if player == :lurking and dive.turn() < turn_count { return dive.feed_fish([], words) }
  is_wary = player != :greedy and dive.turn() < turn_count
  var offers = List<(Spot, Dish)>()
  for letter in dive.sea.food_for(:fish) {
    dive.swim(letter.spot)
    for dish in menu.dishes(menu.in_reach(dive), dive.sea, words) {
      offers.push((letter.spot, dish))
    }
  }

  if offers.max_by(((_, dish)) => appeal(dive, dish, is_wary)) is some((spot, dish)) {
    dive.swim(spot)
    dive.feed_fish(dish.letters, words)
  } else {
    dive.feed_fish([], words)
  }
}

fn appeal(dive: Dive, dish: Dish, is_wary: Bool) -> Int {
  2 * dish.points - (if is_wary { worth_of(dive.sea.exposed_by(dish.letters)) } else { 0 })
}

fn worth_of(letters: [Letter]) -> Int { letters.sum(it => Int(it.worth)) }

// The players see where the dark letters are and which are rich, as a person does.
fn sweep(edit dive: Dive, wants_rich: Bool) {
  dark = dive.sea.letters.filter(it => not dive.sea.fates[it.id].is_known_to(:fish))
  patches = dark.map(center => patch_around(center.spot, dark))
  best = patches.max_by(patch => {
    if wants_rich { return worth_of(patch) }
    5 * patch.size - worth_of(patch) - worth_of(dive.sea.exposed_by(patch))
  })

  for letter in best else [] {
    dive.swim(letter.spot)
    dive.shine()
  }
}

fn patch_around(center: Spot, dark: [Letter]) -> List<Letter> {
  var near = dark.filter(it => it.spot.is_within(fish_reach, center))
  near.sort_by(it => it.spot.distance_squared(center))
  near.truncate(min(near.size, lamp_charges))
  near
}

// How many of the first 30 seas the player wins.
fn wins(player: Player, rival: Rival) -> Int {
  words = lexicon.built_in()
  var count = 0
  for number in 1..=30 {
    var dive = Dive(sea_numbered(SeaNumber(number)), rival)
    while not dive.is_over() {
      if dive.is_turn_of(:fish) {
        play_turn(edit dive, player, words)
      } else {
        _ = dive.let_squid_search(words)
        dive.feed_squid(words)
      }
    }

    if dive.score(:fish) > dive.score(:squid) { count += 1 }
  }

  count
}

test "against the giant squid, giving away little pays, and saving the shoals pays more" {
  set_time_limit(60s)
  (greedy, wary, patient) = (wins(:greedy, :giant), wins(:wary, :giant), wins(:patient, :giant))
  expect (greedy, wary, patient) == (5, 16, 25)
}

test "each rival is harder than the one before" {
  set_time_limit(60s)
  expect wins(:greedy, :bobtail) > wins(:greedy, :glass) > wins(:greedy, :giant)
}

test "lurking until the last turn doesn't win" {
  set_time_limit(60s)
  expect Rival.all.map(rival => wins(:lurking, rival)) == [0, 0, 0]
}
