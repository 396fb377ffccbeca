// A plain account of a dive, worked out from its logbook and the README. It shares none of the
// rules' code or numbers, so it would catch a slip that's in both a function and its claim.
import ./logbook { Logbook }
import ./scatter { sea_numbered }
import ./sea { Letter }
import ./spot { Spot }

// What each hunter could eat and had scored, and where it was, in one frame of the replay.
pub data Glimpse {
  fish_knows: List<Letter>,
  squid_knows: List<Letter>,
  scores: (Int, Int),
  lamp: Spot,
  squid: Spot,
}

data Account {
  letters: List<Letter>,
  lit: List<Letter> = [],
  eaten: List<Letter> = [],
  charges: Int = 6,
  scores: (Int, Int) = (0, 0),
  lamp: Spot = Spot { x: 540, y: 350 },
  squid: Spot = Spot { x: 890, y: 120 },
}

pub fn glimpses(logbook: Logbook) -> List<Glimpse> {
  var account = Account { letters: sea_numbered(logbook.sea).letters }
  var found = List<Glimpse>()
  for move in logbook.moves {
    match move {
      :shine(at) => account.shine(at)
      :feed(at, ids) => {
        account.lamp = at
        found.push(account.glimpse())
        account.scores.0 += account.eat(ids)
        found.push(account.glimpse())
      }
      :answer(at, ids) => {
        (account.squid, account.charges) = (at, 6)
        account.scores.1 += account.eat(ids)
        found.push(account.glimpse())
      }
    }
  }

  found
}

fn apart(a: Spot, b: Spot) -> F64 { F64((a.x - b.x).pow(2) + (a.y - b.y).pow(2)).sqrt() }

fn Account.is_blue(self, letter: Letter) -> Bool {
  @eaten.any(it => apart(it.spot, letter.spot) <= 95.0)
}

fn Account.shine(edit self, at: Spot) {
  for letter in @letters.sorted_by(it => apart(it.spot, at)) {
    if @charges == 0 or apart(letter.spot, at) > 70.0 { return }
    if @lit.has(letter) or @is_blue(letter) { continue }
    @lit.push(letter)
    @charges -= 1
  }
}

// Returns the meal's score.
fn Account.eat(edit self, ids: [Int]) -> Int {
  for id in ids { @eaten.push(@letters[id]) }
  ids.sum(id => Int(@letters[id].worth)) + [0, 0, 0, 0, 1, 2, 4][ids.size]
}

fn Account.glimpse(self) -> Glimpse {
  left = @letters.filter(it => not @eaten.has(it))
  Glimpse {
    fish_knows: left.filter(it => @is_blue(it) or @lit.has(it)),
    squid_knows: left.filter(it => @is_blue(it)),
    scores: @scores,
    lamp: @lamp,
    squid: @squid,
  }
}
