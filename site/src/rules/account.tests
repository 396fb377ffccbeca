// A plain account of a dive, worked out from its logbook and the README. It shares none of the
// rules' code or numbers, so it would catch a slip that's in both a function and its claim.
import ./logbook { Logbook }
import ./scatter { sea_numbered }
import ./sea { Letter }
import ./spot { Spot }
import ./squid { Rival }

// What each hunter could eat and had scored, and where it was, in one frame of the replay.
pub data Glimpse {
  fish_knows: List<Letter>,
  squid_knows: List<Letter>,
  scores: (Int, Int),
  lamp: Spot,
  squid: Spot,
}

data Account {
  letters: List<Letter>,
  rival: Rival,
  lit: List<Letter> = [],
  eaten: List<Letter> = [],
  posts: List<Spot> = [],
  charges: Int = 6,
  scores: (Int, Int) = (0, 0),
  lamp: Spot = Spot { x: 540, y: 350 },
  squid: Spot = Spot { x: 890, y: 120 },
}

pub fn glimpses(logbook: Logbook) -> List<Glimpse> {
  var account = Account { letters: sea_numbered(logbook.sea).letters, rival: logbook.rival }
  var found = List<Glimpse>()
  for move in logbook.moves {
    match move {
      :shine(at) => account.shine(at)
      :feed(at, ids) => {
        account.lamp = at
        found.push(account.glimpse())
        account.scores.0 += account.eat(ids)
        found.push(account.glimpse())
      }
      :search(_) => {
        account.squid = best_post(account.eaten, account.posts, account.squid)
        account.posts.push(account.squid)
        found.push(account.glimpse())
      }
      :answer(at, ids) => {
        if not ids.is_empty() { account.squid = at }
        account.charges = 6
        account.scores.1 += account.eat(ids)
        found.push(account.glimpse())
      }
    }
  }

  found
}

fn apart(a: Spot, b: Spot) -> F64 { F64((a.x - b.x).pow(2) + (a.y - b.y).pow(2)).sqrt() }

// The posts are tried from the top left, and a tie leaves the earlier.
pub fn best_post(eaten: [Letter], searched: [Spot], squid: Spot) -> Spot {
  var best = squid, best_gap = -1.0
  for y in 150..=550 by 200 {
    for x in 140..=940 by 200 {
      post = Spot { x, y }
      var gap = 9999.0
      for letter in eaten { gap = min(gap, apart(post, letter.spot)) }
      for earlier in searched { gap = min(gap, apart(post, earlier)) }
      if gap > best_gap or (gap == best_gap and apart(post, squid) < apart(best, squid)) {
        (best, best_gap) = (post, gap)
      }
    }
  }

  best
}

pub fn is_shown(letter: Letter, eaten: [Letter], searched: [Spot], rival: Rival) -> Bool {
  eaten.any(it => apart(it.spot, letter.spot) <= 95.0)
    or searched.any(post => apart(post, letter.spot) <= [130.0, 155.0, 180.0][Int(rival)])
}

fn Account.is_blue(self, letter: Letter) -> Bool { is_shown(letter, @eaten, @posts, @rival) }

fn Account.shine(edit self, at: Spot) {
  for letter in @letters.sorted_by(it => apart(it.spot, at)) {
    if @charges == 0 or apart(letter.spot, at) > 70.0 { return }
    if @lit.has(letter) or @is_blue(letter) { continue }
    @lit.push(letter)
    @charges -= 1
  }
}

// Returns the meal's score.
fn Account.eat(edit self, ids: [Int]) -> Int {
  for id in ids { @eaten.push(@letters[id]) }
  ids.sum(id => Int(@letters[id].worth)) + [0, 0, 0, 0, 1, 2, 4][ids.size]
}

fn Account.glimpse(self) -> Glimpse {
  left = @letters.filter(it => not @eaten.has(it))
  Glimpse {
    fish_knows: left.filter(it => @is_blue(it) or @lit.has(it)),
    squid_knows: left.filter(it => @is_blue(it)),
    scores: @scores,
    lamp: @lamp,
    squid: @squid,
  }
}
