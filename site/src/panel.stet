// The controls beside the sea.
import icons { Icon }
import ./keys
import ./notebook { Notebook }
import ./rules/dive { lamp_charges, turn_count }
import ./rules/lexicon { longest_word }
import ./rules/meal { points_of }
import ./rules/sea { Letter, rich_worth }
import ./session
import ./spelling
import ./wording

pub view Panel() {
  <section class="panel" aria-label="Your turn">
    <Score/>
    <Prompt/>
    <Lamp/>
    <Rack/>
    <Mouthful/>
    <Notebook/>
  </section>
}

view Score() {
  <div class="score">
    <p class="fish"><span class="label">"You"</span><b>"{session.dive.score(:fish)}"</b></p>
    <p class="turn">"Turn {session.dive.turn()} of {turn_count}"</p>
    <p class="squid">
      <span class="label">{session.dive.rival.title}</span>
      <b>"{session.dive.score(:squid)}"</b>
    </p>
  </div>
}

view Prompt() {
  <p class="prompt" role="status">
    if session.dive.steps.last() is some(step) {
      if session.dive.search is some(search) {
        <strong class="by-squid">"{wording.of_search(step.after.found_by(search))} "</strong>
      } else {
        <strong class="by-{step.meal.hunter.name}">"{wording.of_meal(step.meal)} "</strong>
      }
    }
    {wording.advice(session.dive)}
  </p>
}

view Lamp() {
  live charges = session.dive.charges

  <div class="lamp">
    <h2>"Lamp"</h2>
    <span class="charges" aria-hidden="true">
      for charge in 0..lamp_charges { <i class.lit={charge < @charges}></i> }
    </span>
    <span class="charges-left">"{@charges} left"</span>
  </div>
}

view Rack() {
  <div class="rack" role="group" aria-label="Letters in reach">
    for letter in session.in_reach.sorted_by(it => it.symbol) key letter.id {
      <button
        class="plain tile"
        class.rich={letter.worth == rich_worth}
        class.flashed={session.sea.fates[letter.id].is_flashed}
        aria-label={description(letter)}
        aria-pressed={spelling.picked.has(letter)}
        disabled={not session.is_my_turn}
        on.click={
          spelling.tap(letter)
          keys.leave_button(event)
        }
      >
        "{Char(letter.symbol)}"
      </button>
    }
    if session.in_reach.is_empty() { <p class="muted">"No lit letters in reach"</p> }
  </div>
}

fn description(letter: Letter) -> Text {
  gold = if letter.worth == rich_worth { ", gold" } else { "" }
  seen = if session.sea.fates[letter.id].is_flashed { ", seen by the squid" } else { "" }
  "{Char(letter.symbol)}{gold}{seen}"
}

view Mouthful() {
  <div class="mouthful">
    <div class="slots" class.edible={spelling.is_ready}>
      for at in 0..longest_word {
        match spelling.draft.slots.get(at) {
          none => <span></span>
          some(slot) if slot.is_missing => <span
            class="missing"
            role="img"
            aria-label="{Char(slot.symbol)}, missing"
          >
            "{Char(slot.symbol)}"
          </span>
          some(slot) => <span>"{Char(slot.symbol)}"</span>
        }
      }
      <button
        class="ghost icon"
        aria-label="Clear the word"
        disabled={spelling.draft.slots.is_empty()}
        on.click={
          spelling.clear()
          keys.focus_sea_in_place()
        }
      >
        <Icon name={icons.x}/>
      </button>
    </div>
    <Verdict/>
    <div class="choices">
      <button
        class="primary"
        disabled={not spelling.is_ready}
        on.click={
          session.eat()
          keys.focus_sea()
        }
      >
        if spelling.is_ready { "Eat for {points_of(spelling.ready)}" } else { "Eat" }
      </button>
      <button
        disabled={not session.is_my_turn}
        on.click={
          session.stay_dark()
          keys.focus_sea()
        }
      >
        "Stay dark"
      </button>
    </div>
  </div>
}

// The style sheet keeps room for the longest verdicts, so that a new word moves nothing below.
view Verdict() {
  live verdict = wording.verdict(
    spelling.draft,
    spelling.objection,
    spelling.exposed,
    spelling.forecast,
    session.dive.turn(),
  )

  <p
    class="verdict"
    class.edible={spelling.is_ready}
    aria-live="polite"
    data-longest-with-reply={wording.longest_verdict_with_reply}
    data-longest-with-search={wording.longest_verdict_with_search}
  >
    <span>
      {@verdict.on_word}
      if @verdict.on_squid is some(sentences) { " " <span class="by-squid">{sentences}</span> }
    </span>
  </p>
}
