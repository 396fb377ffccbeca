import json
import ./meal { word_of }
import ./turns { dish_in_reach, sweep_across }

// The parts of a turn, in any order. A gulp is of any three letters, and is mostly refused.
type Deed = swim(Spot) | sweep(Spot) | eat(dish: u8) | gulp(ids: [u8; 3])

fn carry_out(edit journal: Journal, deed: Deed, words: Lexicon) {
  match deed {
    :swim(to) => journal.swim(to)
    :sweep(to) => sweep_across(edit journal, to)
    :eat(dish) =>
      _ = journal.end_turn(dish_in_reach(journal.dive, dish, words).map(it => it.id), words)
    :gulp(ids) => _ = journal.end_turn(ids.map(id => Int(id)), words)
  }
}

fn opened_from(text: Str, words: Lexicon) -> Journal {
  logbook = json.try_decode<Logbook>(text) else panic("the logbook can't be read")
  Journal.open(logbook, words) else panic("the dive isn't offered")
}

test "a dive that's saved as text at any moment comes back as it was left" (
  number: SeaNumber,
  rival: Rival,
  deeds: [Deed; 12],
) {
  set_time_limit(120s)
  words = lexicon.built_in()
  var journal = Journal(number, rival)
  for deed in deeds {
    carry_out(edit journal, deed, words)
    opened = opened_from(json.encode(journal.logbook), words).dive
    expect opened.sea == journal.dive.sea and opened.charges == journal.dive.charges
    expect opened.steps == journal.dive.steps and opened.rival == rival
  }
}

// Players have saves like this one. A change to the lamp or the format mustn't change them.
test "a save from an earlier build opens with the same letters lit, and the same charges" {
  moves = [
    `{"shine":{"x":530,"y":200}}`,
    `{"shine":{"x":570,"y":240}}`,
    `{"feed":[{"x":570,"y":240},[17,23,21,19,16]]}`,
    `{"answer":[{"x":536,"y":231},[15,13,22,20,12,14]]}`,
    `{"shine":{"x":1040,"y":680}}`,
  ]
  text = `{"sea":1,"rival":"glass","moves":[` + moves.join(",") + "]}"
  dive = opened_from(text, lexicon.built_in()).dive
  lit = dive.sea.letters.filter(it => dive.sea.fates[it.id].is_lamplit)
  expect word_of(lit.sorted_by(it => it.symbol)) == "BDEEMNT" and dive.charges == 5
}

test "a sweep that lights nothing isn't written down" {
  var journal = Journal(1, :glass)
  for _ in 0..3 { journal.sweep(Spot { x: 1040, y: 680 }) }
  expect journal.logbook.moves.size == 1
}
