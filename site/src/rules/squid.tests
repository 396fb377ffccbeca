import ./samples { row_of, sea_of }
import ./spot { Spot }

fn choice(rows: [Str], rival: Rival, words: Str) -> Text? {
  meal = try plan(sea_of(rows).letters, rival, Lexicon(words))
  "{meal.word()} {meal.points()}"
}

test "the squid takes the most points, and not the longest word" {
  expect choice(["stone", "CAB"], :glass, "stone cab ton") == "CAB 9"
}

test "of two letters that would do, it takes the rich one" {
  expect choice(["ecaE", "..T"], :glass, "ate") == "ATE 7"
}

test "a bobtail can't swallow six letters" {
  expect choice(["sto", "nes"], :bobtail, "stones stone") == "STONE 7"
  expect choice(["sto", "nes"], :glass, "stones stone") == "STONES 10"
}

test "a bigger squid reaches further" {
  expect choice(["c...a...t"], :bobtail, "cat") is none
  expect choice(["c...a...t"], :glass, "cat") == "CAT 3"
  expect choice(["c.....a.....t"], :glass, "cat") is none
  expect choice(["c.....a.....t"], :giant, "cat") == "CAT 3"
}

test "the rivals reach 160, 230 and 320 units each way, and no further" {
  (rival, reach) = each((Rival.bobtail, 160), (Rival.glass, 230), (Rival.giant, 320))
  words = Lexicon("cat")
  expect plan(row_of("CAT", [0, 50, 2 * reach]).letters, rival, words)?.spot.x == reach
  expect plan(row_of("CAT", [0, 50, 2 * reach + 1]).letters, rival, words) is none
}

test "it goes hungry when it knows no word" {
  expect choice([], :giant, "cat") is none
  expect choice(["ca"], :giant, "cat") is none
}

// The furthest that the squid reaches in this direction, or the sea's edge.
fn at_arms_length(from: Spot, reach: Radius, direction: u8) -> Spot {
  angle = F64(direction) / 40.0
  across = (F64(reach) * angle.cos()).to_int_clamped(-reach, reach)
  down = F64(reach * reach - across * across).sqrt().floor().to_int_clamped(0, reach)
  Spot.clamped(from.x + across, from.y + (if angle.sin() < 0.0 { -down } else { down }))
}

// With its letters all round the squid, a word may be in reach from just one spot.
test "a word that's barely in reach from some spot is eaten" (
  spot: Spot,
  rival: Rival,
  directions: [u8; 4],
) {
  known = List.filled_by(4, id => {
    place = at_arms_length(spot, rival.reach, directions[id] +% u8(64 * id))
    Letter { id, spot: place, symbol: "CATS"[id], worth: 1 }
  })

  meal = plan(known, rival, Lexicon("cat cats"))
  expect meal?.word() == "CATS"
  expect meal is some(eaten) and known.all(it => it.spot.is_within(rival.reach, eaten.spot))
}
