import ./samples { sea_of }
import ./twins { all_choices, figures }

fn ids_for(word: Str, rows: [Str], pool_size: Int) -> List<Int>? {
  sea = sea_of(rows)
  respell(word, [], sea.letters[..pool_size], sea)?.map(it => it.letter.id)
}

test "of twins that give away as many letters, the one that shows less gold is used" {
  expect ids_for("E", ["e...e", "Z...z"], 2) == some([1])
  expect ids_for("E", ["e...e", "z...Z"], 2) == some([0])
  expect ids_for("E", ["e...e", "Z..zz"], 2) == some([0])
}

test "a word that needs more of a letter than are in reach can't be typed" {
  expect ids_for("EEE", ["eele"], 3) is none and ids_for("", ["eele"], 3) == some([])
}

// With so few symbols, most letters have twins.
type Cell = water | lean_e | gold_e | lean_t | gold_t

fn row_from(cells: [Cell]) -> Text { cells.map(it => "{Char(".eEtT"[Int(it)])}").join("") }

test "tapped letters keep their places, and the typed ones are the best that go with them" (
  rows: [[Cell; 6]; 3],
  wanted: [(u8, Bool); 4],
) {
  texts = rows.map(row_from)
  sea = sea_of([texts[0], texts[1], texts[2]])
  pool = sea.letters[..min(sea.letters.size, 10)]
  var picks = List<Pick>()
  for (which, is_tapped) in wanted {
    free = pool.filter(letter => not picks.any(it => it.letter == letter))
    if not free.is_empty() {
      picks.push(Pick { letter: free[which % free.size], is_tapped })
    }
  }

  word = picks.map(it => u8(it.letter.symbol))
  chosen = respell(word, picks, pool, sea) else panic("the pool spells that")
  choices = all_choices(word, pool).filter(letters => {
    picks.filter(it => it.is_tapped).all(it => letters.find(it.letter) == picks.find(it))
  })

  letters = chosen.map(it => it.letter)
  expect choices.has(letters) and figures(letters, sea) == choices.map(it => figures(it, sea)).min()
  expect chosen.map(it => it.is_tapped) == picks.map(it => it.is_tapped)
}
