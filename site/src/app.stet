import widgets/dialog
import ./reader
import ./rules/book { Book }
import ./views/cast_list { CastList }
import ./views/news { NewsStrip }
import ./views/spread { Spread }
import ./views/toolbar { Toolbar }

// No handler, on any screen, can change the saved book except by one of the proved moves.
claim never uses Storage.set except [reader.make]

// A book is only thrown away if it's finished, or the reader has said that they're sure.
claim before reader.make(move) {
  move is not :start_new(_) or Book.is_finished returned true or dialog.confirm returned true
}

view Page() {
  <main class="light">
    <header>
      <h1>"Which Kind of " <em>"Bat"</em> "?"</h1>
      <Toolbar/>
    </header>
    <Spread/>
    <NewsStrip/>
    <CastList/>
  </main>
}
