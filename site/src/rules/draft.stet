// The word that the fish is spelling.
import ./choice { Pick, respell }
import ./lexicon { longest_word }
import ./sea { Capital, Letter, Sea }

pub type Draft { pub readonly picks: List<Pick> }

pub fn Draft.new(picks: [Pick]) -> Draft { Draft { picks } }

// What the player sees in the slots.
pub fn Draft.symbols(self) -> List<u8> { @picks.map(it => u8(it.letter.symbol)) }

// `pool` has the lit letters in reach.
pub fn Draft.add(edit self, symbol: Capital, pool: [Letter], sea: Sea) {
  // Every typed letter takes a slot, unless all six are full.
  spec before = old @symbols()
  claim @symbols() == (if before.size < 6 { before + [u8(symbol)] } else { before })

  if @picks.size >= longest_word { return }
  @picks = respell(@symbols() + [u8(symbol)], @picks, pool, sea) else return
}

pub fn Draft.erase(edit self, pool: [Letter], sea: Sea) {
  spec before = old @symbols()
  claim @symbols() == before[..max(before.size - 1, 0)]

  _ = @picks.pop()
  @picks = respell(@symbols(), @picks, pool, sea) else panic("its letters are in reach")
}
