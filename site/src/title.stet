// The first screen, where the player picks a sea and a rival.
import ./next_dive
import ./overture { last_beat }
import ./picture/tank { Tank }
import ./rules/offer { Offer }
import ./rules/scatter { SeaNumber }
import ./rules/squid { Rival }
import ./saves
import ./session

pub view Title() {
  live offer = saves.offer(session.words)

  <main class="stage title">
    <Overture/>
    <section class="panel" aria-label="Start a dive">
      <p class="lead">
        "You're a dragonfish, with a red lamp that nothing else down here can see."
      </p>
      <Primer/>
      <Setup offer={@offer}/>
      <Resume offer={@offer}/>
    </section>
  </main>
}

view Overture() {
  var beat = 0
  live sea = overture.dark_sea()

  task play {
    while @beat < last_beat {
      await sleep(190ms)
      @beat += 1
    }
  }

  <div class="water">
    <Tank
      scene={overture.scene_at(@beat, @sea, next_dive.rival)}
      role="img"
      aria-label="A dragonfish's lamp picks out the words The Secret Red Light in dark water."
    />
  </div>
}

view Primer() {
  <ol class="primer">
    <li><b class="by-fish">"Sweep"</b>" the lamp to read six letters a turn, in secret."</li>
    <li>
      <b class="by-squid">"Eat"</b>
      " a word. The blue flash shows the letters around it to a squid. Lurk, and it searches with its own light."
    </li>
    <li><b class="gold">"Save"</b>" the gold shoals for last, or the squid will feast on them."</li>
  </ol>
}

view Setup(offer: Offer) {
  var number: SeaNumber? = next_dive.sea

  <form on.submit={if @number is some(chosen) { session.start(chosen, next_dive.rival) }}>
    <fieldset class="rivals">
      <legend class="label">"Your rival"</legend>
      for rival in Rival.all {
        <label>
          <input
            type="radio"
            name="rival"
            aria-label={rival.title}
            checked={rival == next_dive.rival}
            on.change={next_dive.choose_rival(rival)}
          />
          <span><b>{rival.title}</b><small>{temperament(rival)}</small></span>
        </label>
      }
    </fieldset>
    // These go above the button, so that it can't scroll into view without them.
    if offer.has_unopened {
      <p class="save-note">"A saved dive couldn't be opened. The game may have changed since."</p>
    }
    if offer.has_unfinished() {
      <p class="save-note">"Only one dive is kept. A move in a new one replaces it."</p>
    }
    <div class="launch">
      <label>
        <span class="label">"Sea number"</span><input inputmode="numeric" value={edit @number}/>
      </label>
      <button class="primary" disabled={@number is none}>"Dive"</button>
    </div>
  </form>
}

view Resume(offer: Offer) {
  if offer.yours?.dive is some(saved) {
    <button on.click={session.resume()}>
      if saved.is_over() {
        "Watch your last dive"
      } else {
        "Go back to your dive, on turn {saved.turn()}"
      }
    </button>
  }
  if offer.another?.logbook is some(logbook) {
    <button on.click={session.open_another()}>
      "Open another tab's dive, in sea {logbook.sea}"
    </button>
  }
}

table temperament(rival: Rival) -> Str {
  :bobtail => "Short arms, and five letters at most"
  :glass   => "Longer arms, and knows every word"
  :giant   => "Its arms span half the sea"
}
