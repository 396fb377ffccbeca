import ./samples { sea_of }

type Stroke = key(u8) | backspace | tap(u8)

// The A is out of the pool, as a dark one would be.
test "the slots hold what was typed, and a letter is missing once the pool has run out of it" (
  strokes: List<Stroke>,
) {
  sea = sea_of(["eEt", "Tea"])
  pool = sea.letters[..5]
  var draft = Draft(), typed = List<u8>()
  for stroke in strokes {
    match stroke {
      :backspace => {
        draft.erase(pool, sea)
        _ = typed.pop()
      }
      :tap(which) => {
        letter = pool[which % pool.size]
        if draft.picks.any(it => it.letter == letter) { continue }
        draft.tap(letter)
        typed = draft.picks.map(it => u8(it.letter.symbol))
      }
      :key(which) => {
        symbol = "ETAZ"[which % 4]
        draft.add(symbol, pool, sea)
        if typed.size < 6 { typed.push(symbol) }
      }
    }

    expect draft.slots.map(it => u8(it.symbol)) == typed
    for at, slot in draft.slots {
      needed = typed[..=at].count(it => it == slot.symbol)
      expect slot.is_missing == (needed > pool.count(it => it.symbol == slot.symbol))
    }
  }
}
