// The word that the fish is spelling.
import ./choice { Pick, respell }
import ./lexicon { longest_word }
import ./sea { Capital, Letter, Sea }

// A typed letter is missing if it has no lit match left in reach.
pub data Slot { symbol: Capital, is_missing: Bool }

// `picks` has the sea's letter for each slot that isn't missing one.
pub type Draft { pub readonly slots: List<Slot>, pub readonly picks: List<Pick> }
  claim @picks.map(it => u8(it.letter.symbol)) == matched(@slots)

fn matched(slots: [Slot]) -> List<u8> {
  slots.filter(it => not it.is_missing).map(it => u8(it.symbol))
}

pub fn Draft.new() -> Draft { Draft.without_missing([]) }

pub fn Draft.without_missing(picks: [Pick]) -> Draft {
  claim result.picks == picks and result.first_missing() is none

  Draft { slots: picks.map(it => Slot { symbol: it.letter.symbol, is_missing: false }), picks }
}

pub fn Draft.first_missing(self) -> Capital? { @slots.first_where(it => it.is_missing)?.symbol }

// The sea's letters that are in the slots, passing over any slot that's missing one.
pub fn Draft.letters(self) -> List<Letter> { @picks.map(it => it.letter) }

// The letters that Enter would eat, if they're a word. There are none while one is missing.
pub fn Draft.mouthful(self) -> List<Letter> {
  // They never read as anything but the slots do.
  claim if @slots.any(it => it.is_missing) {
    result.is_empty()
  } else {
    result.map(it => u8(it.symbol)) == @symbols()
  }

  if @first_missing() is none { @letters() } else { [] }
}

// `pool` has the lit letters in reach.
pub fn Draft.add(edit self, symbol: Capital, pool: [Letter], sea: Sea) {
  // Every typed letter takes a slot, unless all six are full.
  spec before = old @symbols()
  claim @symbols() == (if before.size < 6 { before + [u8(symbol)] } else { before })

  // It's marked just when the word already has each match in the pool, so no dark letter counts.
  spec used = old @picks.map(it => it.letter)
  spec has_match = any letter in pool { letter.symbol == symbol and not used.has(letter) }
  claim if before.size < 6 {
    @slots == old @slots + [Slot { symbol, is_missing: not has_match }]
  }

  if @slots.size >= longest_word { return }
  letters = @letters()
  is_missing = pool.filter(it => it.symbol == symbol).all(it => letters.has(it))
  self = respelled(@slots + [Slot { symbol, is_missing }], @picks, pool, sea)
}

pub fn Draft.erase(edit self, pool: [Letter], sea: Sea) {
  claim @slots == (old @slots)[..max(old @slots.size - 1, 0)]

  if not @slots.is_empty() {
    self = respelled(@slots[..@slots.size - 1], @picks, pool, sea)
  }
}

// Only typing and erasing leave a missing letter in its slot. The next three drop them all.
pub fn Draft.tap(edit self, letter: Letter) {
  claim @first_missing() is none
  claim @picks == old @picks + [Pick { letter, is_tapped: true }]

  self = Draft.without_missing(@picks + [Pick { letter, is_tapped: true }])
}

pub fn Draft.put_back(edit self, letter: Letter) {
  claim @first_missing() is none
  claim @picks == (old @picks).filter(it => it.letter != letter)

  self = Draft.without_missing(@picks.filter(it => it.letter != letter))
}

pub fn Draft.keep_within(edit self, pool: [Letter]) {
  claim @first_missing() is none
  claim @picks == (old @picks).filter(it => pool.has(it.letter))

  self = Draft.without_missing(@picks.filter(it => pool.has(it.letter)))
}

fn respelled(slots: [Slot], picks: [Pick], pool: [Letter], sea: Sea) -> Draft {
  chosen = respell(matched(slots), picks, pool, sea) else panic("its letters are in reach")
  Draft { slots, picks: chosen }
}

// The rest says what the claims' terms mean. None of it runs.

// What the player sees in the slots.
spec fn Draft.symbols(self) -> [u8] { @slots.map(it => u8(it.symbol)) }
