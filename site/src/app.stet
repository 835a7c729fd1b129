import ./views/spread { Spread }

view Page() {
  <main class="light">
    <header>
      <h1>"Which Kind of " <em>"Bat"</em> "?"</h1>
    </header>
    <Spread/>
  </main>
}
