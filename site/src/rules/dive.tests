import ./meal { spell }
import ./menu
import ./samples { place, row_of, sea_of }
import ./scatter { SeaNumber, sea_numbered }

fn words() -> Lexicon { Lexicon("cat act dog god eel tot") }

fn Dive.sweep(edit self, column: Int, row: Int) {
  @swim(place(column, row))
  @shine()
}

fn Dive.known(self, hunter: Hunter) -> Text { word_of(@sea.food_for(hunter)) }

fn Dive.eat_word(edit self, word: Str) {
  @feed_fish(spell(word, @sea.letters) else panic("the sea can't spell that"), words())
}

test "the lamp lights the nearest letters first, and six at most in a turn" {
  var dive = Dive(sea_of(["abc.j", "defkl", "ghi.m"]), :glass)
  dive.sweep(1, 1)
  expect dive.known(:fish) == "BDEFH" and dive.charges == 1
  dive.sweep(1, 1)
  expect dive.charges == 1
  dive.sweep(4, 1)
  expect dive.known(:fish) == "BDEFLH" and dive.charges == 0
  dive.sweep(0, 0)
  expect dive.known(:fish) == "BDEFLH" and dive.known(:squid) == ""

  _ = dive.play("")
  expect dive.charges == 6 and dive.turn() == 2
}

test "the beam reaches 70 units, and no further" {
  var dive = Dive(row_of("AB", [30, 171]), :glass)
  dive.sweep(0, 0)
  expect dive.known(:fish) == "A"
}

test "the fish reaches 145 units, and no further" {
  var dive = Dive(row_of("CAT", [100, 150, 245]), :glass)
  for column in [0, 3] { dive.sweep(column, 0) }
  dive.swim(Spot { x: 99, y: 100 })
  expect dive.eat_word("CAT") fails Refusal.too_far
  dive.swim(Spot { x: 100, y: 100 })
  expect dive.eat_word("CAT") succeeds
}

test "the squid eats what the fish's flash shows it, and its own flash shows more" {
  var dive = Dive(sea_of(["cat", "DOG", "eel", "zzz"]), :glass)
  dive.sweep(1, 0)
  dive.eat_word("CAT")
  expect dive.known(:squid) == "DOG"
  dive.feed_squid(words())
  expect (dive.score(:fish), dive.score(:squid)) == (3, 9)
  expect dive.known(:fish) == "EEL" and dive.known(:squid) == "EEL"
}

test "the squid can't eat a word that only the lamp has lit" {
  var dive = Dive(sea_of(["cat", "...", "DOG"]), :giant)
  dive.sweep(1, 2)
  dive.sweep(1, 0)
  dive.eat_word("CAT")
  dive.feed_squid(words())
  expect dive.score(:squid) == 0 and dive.known(:fish) == "DOG"
}

test "a meal is refused for each way of breaking the rules" {
  var dive = Dive(sea_of(["cato....dog"]), :glass)
  expect dive.eat_word("CAT") fails Refusal.not_food
  dive.sweep(1, 0)
  dive.sweep(3, 0)
  expect dive.eat_word("AT") fails Refusal.too_short
  expect dive.eat_word("CATODOG") fails Refusal.too_long
  expect dive.eat_word("CAT") fails Refusal.too_far
  (t, o) = (copy dive.sea.letters[2], copy dive.sea.letters[3])
  expect dive.feed_fish([t, o, t], words()) fails Refusal.repeated
  dive.swim(place(2, 0))
  expect dive.eat_word("TAC") fails Refusal.not_a_word
  expect dive.feed_squid(words()) fails Refusal.out_of_turn

  dive.eat_word("CAT")
  expect dive.eat_word("ACT") fails Refusal.out_of_turn
  dive.feed_squid(words())
  expect dive.eat_word("ACT") fails Refusal.not_food
}

test "the fish's eighth step ends the dive, and the squid gets no reply" {
  var dive = Dive(sea_of(["cat", "DOG"]), :glass)
  for _ in 0..7 {
    dive.feed_fish([], words())
    _ = dive.let_squid_search(Lexicon("eel"))
    dive.feed_squid(Lexicon("eel"))
  }

  expect dive.turn() == 8 and not dive.is_over()
  dive.sweep(1, 0)
  dive.eat_word("CAT")
  expect dive.is_over() and dive.turn() == 8
  expect dive.feed_squid(words()) fails Refusal.out_of_turn
}

// The fish presses at these places and eats a word, or stays dark if that's empty. This returns
// what the squid then does: where any search is, the letters that are new in it, and the meal.
fn Dive.play(edit self, word: Str, presses: [(Int, Int)] = []) -> Text {
  list = lexicon.built_in()
  for (x, y) in presses {
    @swim(Spot { x, y })
    @shine()
  }

  @feed_fish(spell(word, menu.in_reach(self)) else panic("that word isn't in reach"), list)
  var deeds = ""
  if @due_search(list) is some(search) {
    found = word_of(@sea.found_by(search).sorted_by(it => it.symbol))
    deeds.add("({search.post.x}, {search.post.y}) {found}, ")
    expect @feed_squid(list) fails Refusal.out_of_turn
  }

  _ = @let_squid_search(list)
  expect not @let_squid_search(list)
  @feed_squid(list)
  meal = @steps[@steps.size - 1].meal
  deeds + (if meal.letters.is_empty() { "hungry" } else { meal.word() })
}

// The squid's answer in a real sea, once the fish has pressed at these places and eaten a word.
fn answer_to(word: Str, number: SeaNumber, rival: Rival, presses: [(Int, Int)]) -> Text {
  var dive = Dive(sea_numbered(number), rival)
  deeds = dive.play(word, presses: presses)
  "{deeds} {dive.score(:fish)}:{dive.score(:squid)}"
}

test "the squid eats a word that it can only reach from between the letters" {
  expect answer_to("EAT", 2, :bobtail, [(450, 250)]) == "FLIP 3:5"
  expect answer_to("RAY", 24, :glass, [(300, 200)]) == "LICE 3:5"
}

test "each rival takes the best word that isn't too long for it" {
  expect answer_to("BID", 2, :bobtail, [(800, 300)]) == "FARCE 7:15"
  expect answer_to("BID", 2, :glass, [(800, 300)]) is "LOAFER 7:16" | "ORACLE 7:16"
}

test "the squid doesn't lengthen its word with a letter that only the lamp has shown" {
  expect answer_to("EAT", 2, :bobtail, [(680, 200), (450, 250)]) == "FLIP 3:5"
}

test "a word in the list that's too short to eat doesn't trip the squid up" {
  list = Lexicon("cat go")
  var dive = Dive(sea_of(["cat", "GO."]), :glass)
  dive.sweep(1, 0)
  dive.eat_word("CAT")
  dive.feed_squid(list)
  expect dive.known(:squid) == "GO" and dive.turn() == 2
}

test "a squid with no word searches when the fish stays dark, and a bigger one sees more" {
  expect answer_to("", 1, :bobtail, []) == "(940, 150) ABEESS, BASES 0:7"
  expect answer_to("", 1, :glass, []) == "(940, 150) ABEENRSSS, BASSES 0:10"
  expect answer_to("", 1, :giant, []) == "(940, 150) ABEENORSSS, BARONS 0:10"
}

test "the rivals' searches show 130, 155 and 180 units, and no further" {
  (rival, radius) = each((Rival.bobtail, 130), (Rival.glass, 155), (Rival.giant, 180))
  var dive = Dive(
    Sea([0, 1].map(id => {
      Letter { id, spot: Spot.clamped(940 - radius - id, 150), symbol: "AB"[id], worth: 1 }
    })),
    rival,
  )
  expect dive.play("") == "(940, 150) A, hungry"
}

test "it doesn't search while it has a word, and the lamp makes no difference" {
  var dive = Dive(sea_numbered(1), :glass)
  expect dive.play("", presses: each([], [(940, 150)])) == "(940, 150) ABEENRSSS, BASSES"
  expect dive.play("") == "IRON"
  expect dive.play("").starts_with("(140, 550) ") and dive.steps[5].meal.word() == "ABATED"
  for word in ["GINGER", "COPS", "ACE", "PIES"] { expect dive.play("") == word }
  dive.feed_fish([], words())
  expect dive.score(:squid) == 78 and not dive.let_squid_search(words())
}

test "after a meal it searches only if it went hungry last turn, and still has no word" {
  var dive = Dive(sea_numbered(1), :glass)
  expect dive.play("IRE", presses: [(220, 260)]) == "hungry"
  var other = copy dive
  expect dive.play("POT", presses: [(680, 580)]) == "(940, 150) ABEENRSSS, BASSES"
  expect other.play("ACE", presses: [(380, 440)]) == "BRIO" and other.score(:squid) == 7
}

test "a squid that's still hungry stays at its post, and searches far from it next" {
  var dive = Dive(sea_numbered(539), :bobtail)
  expect dive.play("") == "(940, 150) BEIM, hungry"
  expect squid_spot(dive.steps) == Spot { x: 940, y: 150 }
  expect dive.play("").starts_with("(140, 550) ") and dive.steps[3].meal.word() == "AIDES"
  expect dive.score(:squid) == 17
}
