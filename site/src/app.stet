view Page() {
  <main class="flow narrow">
    <h1>"The Secret Red Light"</h1>
  </main>
}
