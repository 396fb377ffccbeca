import browser
import icons { Icon }
import widgets/toasts
import widgets/tooltips
import ./debrief { Debrief }
import ./help { Help }
import ./hunt { Hunt }
import ./keys
import ./session
import ./shield { Shield }
import ./sound
import ./title { Title }

view Page() {
  <div
    class="page dark"
    on.keydown={if session.screen == :hunt { keys.type_letter(event) }}
    on.pointerup={shield.note_release(event.client_x, event.client_y)}
  >
    <Bar/>
    match session.screen {
      :title => <Title/>
      :hunt => <Hunt/>
      :debrief => <Debrief dive={session.dive}><Encore/></Debrief>
    }
    <Shield/>
    <toasts.ToastList/>
    <tooltips.Tooltips/>
  </div>
}

view Bar() {
  var shows_help = false

  <header class="bar">
    <h1>"The Secret " <em>"Red"</em> " Light"</h1>
    if session.screen != :title {
      <span class="sea-number wide-only">"Sea {session.sea_number}"</span>
    }
    if session.screen == :hunt {
      <BarButton label="New dive" icon={icons.rotate_ccw} on.press={session.show_title()}/>
    }
    <BarButton
      label={if sound.is_muted { "Turn sound on" } else { "Turn sound off" }}
      icon={if sound.is_muted { icons.volume_x } else { icons.volume_2 }}
      on.press={sound.toggle()}
    />
    <BarButton label="How to play" icon={icons.circle_question_mark} on.press={@shows_help = true}/>
    if @shows_help { <Help on.close={@shows_help = false}/> }
  </header>
}

view BarButton(label: Str, icon: icons.Drawing, on.press) {
  <button class="ghost icon" aria-label={label} data-tip={label} on.click={on.press()}>
    <Icon name={icon}/>
  </button>
}

view Encore() {
  <button on.click={session.start(session.sea_number, session.dive.rival)}>"Same sea again"</button>
  <button on.click={share()}>"Challenge a friend"</button>
  <button class="primary" on.click={session.show_title()}>"Dive again"</button>
}

action share() {
  skip if running

  dive = copy session.dive
  here = window.location
  link = "{here.origin}{here.pathname}?sea={session.sea_number}&rival={dive.rival.name}"
  boast =
    "I scored {dive.score(:fish)} to the squid's {dive.score(:squid)} in The Secret Red Light."
  if await Clipboard.write("{boast} Try the same sea: {link}") {
    toasts.show("Copied your score, with a link to this sea.", kind: :success)
  } else {
    toasts.show("This browser wouldn't copy. The link is {link}", kind: :warning, duration: 0s)
  }
}
