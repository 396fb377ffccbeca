import ./debrief { Debrief }
import ./hunt { Hunt }
import ./keys
import ./session

view Page() {
  <div class="page dark" on.keydown={if session.screen == :hunt { keys.type_letter(event) }}>
    <header class="bar">
      <h1>"The Secret " <em>"Red"</em> " Light"</h1>
    </header>
    match session.screen {
      :hunt => <Hunt/>
      :debrief => <Debrief dive={session.dive}><Encore/></Debrief>
    }
  </div>
}

view Encore() {
  <button on.click={session.start(1, session.dive.rival)}>"Same sea again"</button>
}
