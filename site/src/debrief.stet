// The result, and the replay of what each side knew.
import icons { Icon }
import ./hindsight
import ./notebook { StepName }
import ./picture/tank { Tank }
import ./rules/dive { Dive, turn_count }
import ./rules/replay { Frame, first_frame_of }
import ./rules/sea { Hunter, rich_worth }
import ./wording

pub view Debrief(dive: Dive, children: view()) {
  var number = 0
  var is_playing = true
  live cues = replay.cues(dive)
  live last_frame = @cues.size - 1
  live frame = replay.frame(dive, @cues[@number])

  task play {
    run while @is_playing

    while @number < @last_frame {
      await sleep(1800ms)
      @number = min(@number + 1, @last_frame)
    }

    @is_playing = false
  }

  fn go_to(wanted: Int) {
    @is_playing = false
    @number = wanted.clamp(0, @last_frame)
  }

  fn toggle_play() {
    if @number == @last_frame and not @is_playing { @number = 0 }
    @is_playing = not @is_playing
  }

  <main class="debrief">
    <header>
      <h2 tabindex="-1" autofocus>{wording.of_result(dive)}</h2>
      children()
    </header>
    <div class="minds">
      for viewer in Hunter.all { <Mind dive={dive} frame={@frame} viewer={viewer}/> }
    </div>
    <div class="transport">
      <button class="icon" aria-label="Step back" on.click={go_to(@number - 1)}>
        <Icon name={icons.step_back}/>
      </button>
      <button
        class="icon"
        aria-label={if @is_playing { "Pause" } else { "Play" }}
        on.click={toggle_play()}
      >
        <Icon name={if @is_playing { icons.pause } else { icons.play }}/>
      </button>
      <button class="icon" aria-label="Step forward" on.click={go_to(@number + 1)}>
        <Icon name={icons.step_forward}/>
      </button>
      <input
        type="range"
        aria-label="Moment in the dive"
        aria-valuetext={wording.of_frame(@frame)}
        min="0"
        max={@last_frame}
        value={@number}
        on.input={go_to(value)}
      />
      <p class="caption">{wording.of_frame(@frame)}</p>
    </div>
    <Turns dive={dive} current={@frame.turn} on.choose={go_to(first_frame_of(value, dive))}/>
  </main>
}

// One hunter's picture of the sea, with the same letters in a list.
view Mind(dive: Dive, frame: Frame, viewer: Hunter) {
  live is_fish = viewer == :fish
  live known = frame.sea.food_for(viewer).sorted_by(it => it.symbol)
  live title = if @is_fish { "What you knew" } else { "What the squid knew" }
  live scene = hindsight.scene_of(frame, viewer, dive.rival)

  <section class="mind {viewer.name}" aria-label={@title}>
    <header>
      <h3>{@title}</h3>
      <span class="count">{wording.of_knowledge(frame.sea, viewer)}</span>
      <b>"{if @is_fish { frame.fish_score } else { frame.squid_score }}"</b>
    </header>
    <Tank scene={@scene} role="img" aria-label="{@title}, as a picture"/>
    <p class="known">
      for letter in @known key letter.id {
        <span
          class.secret={not frame.sea.fates[letter.id].is_flashed}
          class.rich={letter.worth == rich_worth}
        >
          "{Char(letter.symbol)}"
        </span>
      }
    </p>
  </section>
}

view Turns(dive: Dive, current: Int, on.choose: Int) {
  <ol class="turns">
    for turn in 1..=turn_count {
      <li>
        <button
          class="plain"
          aria-current={if turn == current { "step" }}
          on.click={on.choose(turn)}
        >
          <span class="label">"Turn {turn}"</span>
          for index, step in dive.steps key index {
            if index / 2 + 1 != turn { continue }
            <span class="by-{step.meal.hunter.name}"><StepName step={step}/></span>
          }
        </button>
      </li>
    }
  </ol>
}
