import ./hunt { Hunt }
import ./keys

view Page() {
  <div class="page dark" on.keydown={keys.type_letter(event)}>
    <header class="bar">
      <h1>"The Secret " <em>"Red"</em> " Light"</h1>
    </header>
    <Hunt/>
  </div>
}
