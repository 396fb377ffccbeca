import browser
import widgets/toasts
import ./debrief { Debrief }
import ./hunt { Hunt }
import ./keys
import ./session
import ./title { Title }

view Page() {
  <div class="page dark" on.keydown={if session.screen == :hunt { keys.type_letter(event) }}>
    <header class="bar">
      <h1>"The Secret " <em>"Red"</em> " Light"</h1>
      if session.screen != :title { <span class="sea-number">"Sea {session.logbook.sea}"</span> }
      if session.screen == :hunt {
        <button class="ghost" on.click={session.show_title()}>"New dive"</button>
      }
    </header>
    match session.screen {
      :title => <Title/>
      :hunt => <Hunt/>
      :debrief => <Debrief dive={session.dive}><Encore/></Debrief>
    }
    <toasts.ToastList/>
  </div>
}

view Encore() {
  <button on.click={session.start(session.logbook.sea, session.dive.rival)}>
    "Same sea again"
  </button>
  <button on.click={share()}>"Challenge a friend"</button>
  <button class="primary" on.click={session.show_title()}>"Dive again"</button>
}

action share() {
  skip if running

  dive = copy session.dive
  here = window.location
  link = "{here.origin}{here.pathname}?sea={session.logbook.sea}&rival={dive.rival.name}"
  boast =
    "I scored {dive.score(:fish)} to the squid's {dive.score(:squid)} in The Secret Red Light."
  if await Clipboard.write("{boast} Try the same sea: {link}") {
    toasts.show("Copied your score, with a link to this sea.", kind: :success)
  } else {
    toasts.show("This browser wouldn't copy. The link is {link}", kind: :warning, duration: 0s)
  }
}
