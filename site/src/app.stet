import widgets/dialog
import ./reader
import ./views/cast_list { CastList }
import ./views/flip_notice { RealSight, Sight }
import ./views/news { NewsStrip }
import ./views/spread { Spread }
import ./views/toolbar { Toolbar }

with Sight = RealSight {}

// No handler, on any screen, can change the saved book except by one of the proved moves.
claim never uses Storage.set except [reader.make]

// No book is replaced until the reader has said yes.
claim before reader.make(move) { move is not :start_new(_) or dialog.confirm returned true }

view Page() {
  <main class="light">
    <header>
      <h1>"Which Kind of " <em>"Bat"</em> "?"</h1>
      <Toolbar/>
    </header>
    <Spread/>
    <NewsStrip/>
    <CastList/>
  </main>
}
