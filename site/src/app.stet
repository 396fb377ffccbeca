import ./hunt { Hunt }

view Page() {
  <div class="page dark">
    <header class="bar">
      <h1>"The Secret " <em>"Red"</em> " Light"</h1>
    </header>
    <Hunt/>
  </div>
}
