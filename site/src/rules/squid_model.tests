// A plain model of what the squid knows, where it searches and how much it can score. It's kept
// apart from the rules, so that one slip can't change both.
import ./account { best_post, is_shown }
import ./dive { Dive }
import ./journal { Journal }
import ./lexicon { Lexicon }
import ./scatter { SeaNumber }
import ./sea { Letter }
import ./spot { Spot }
import ./squid { Rival }
import ./turns { play_turn }

fn eaten_in(dive: Dive) -> List<Letter> { dive.steps.flat_map(step => step.meal.letters) }

fn posts_of(dive: Dive) -> List<Spot> { dive.sea.searches.map(it => it.post) }

pub fn shown_in_blue(dive: Dive) -> List<Letter> {
  (eaten, posts) = (eaten_in(dive), posts_of(dive))
  dive.sea.letters.filter(it => not eaten.has(it) and is_shown(it, eaten, posts, dive.rival))
}

// The sets of letters that are in reach from the sea's spots, leaving out any that's part of
// another. Going along a row, a set only grows where a letter comes into reach.
fn pools_of(known: [Letter], reach: Int) -> List<List<Letter>> {
  var pools = List<List<Letter>>()
  for y in 0..=700 {
    for letter in known {
      room = reach * reach - (letter.spot.y - y).pow(2)
      if room < 0 { continue }
      x = max(0, letter.spot.x - F64(room).sqrt().floor().to_int_clamped(0, reach))
      pool = known.filter(it => (it.spot.x - x).pow(2) + (it.spot.y - y).pow(2) <= reach * reach)
      if pools.any(other => is_part_of(pool, other)) { continue }
      pools.retain(other => not is_part_of(other, pool))
      pools.insert(0, pool)
    }
  }

  pools
}

fn is_part_of(part: [Letter], whole: [Letter]) -> Bool { part.all(letter => whole.has(letter)) }

// The squid's best score, found by trying each word that it could spell from each spot in the sea.
pub fn best_points(known: [Letter], rival: Rival, words: Lexicon) -> Int {
  var best = 0
  for pool in pools_of(known, rival.reach) {
    for word in words.spelled_from(pool.map(it => u8(it.symbol))) {
      if word.size <= rival.longest_word { best = max(best, points_for(word, pool)) }
    }
  }

  best
}

fn points_for(word: [u8], pool: [Letter]) -> Int {
  var points = [0, 1, 2, 4][word.size - 3]
  for at, symbol in word {
    rich_count = pool.count(it => it.symbol == symbol and it.worth == 3)
    points += if word[..at].count(it => it == symbol) < rich_count { 3 } else { 1 }
  }

  points
}

test "the squid searches when it should, knows just what blue light showed, and eats the best" (
  number: SeaNumber,
  rival: Rival,
  turns: [(Spot, u8); 4],
) {
  set_time_limit(120s)
  words = lexicon.built_in()
  var journal = Journal(number, rival)
  var posts = List<Spot>(), squid = Spot { x: 890, y: 120 }, was_hungry = false
  for (center, dish) in turns {
    eaten_before = eaten_in(journal.dive)
    var dive = play_turn(edit journal, center, dish, words)
    expect dive.sea.food_for(:squid) == shown_in_blue(dive)
    stayed_dark = eaten_in(dive) == eaten_before
    if (stayed_dark or was_hungry) and best_points(shown_in_blue(dive), rival, words) == 0 {
      squid = best_post(eaten_in(dive), posts, squid)
      posts.push(squid)
    }

    _ = dive.let_squid_search(words)
    known = shown_in_blue(dive)
    expect posts_of(dive) == posts and dive.sea.food_for(:squid) == known
    score_before = dive.score(:squid)
    dive.feed_squid(words)
    expect dive.score(:squid) - score_before == best_points(known, rival, words)
    was_hungry = dive.score(:squid) == score_before
    if not was_hungry { squid = dive.steps[dive.steps.size - 1].meal.spot }
  }
}
