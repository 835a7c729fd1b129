import ./views/cast_list { CastList }
import ./views/news { NewsStrip }
import ./views/spread { Spread }
import ./views/toolbar { Toolbar }

view Page() {
  <main class="light">
    <header>
      <h1>"Which Kind of " <em>"Bat"</em> "?"</h1>
      <Toolbar/>
    </header>
    <Spread/>
    <NewsStrip/>
    <CastList/>
  </main>
}
