import widgets/dialog
import ./questions
import ./reader
import ./views/bookcase { FullShelf }
import ./views/cast_list { CastList }
import ./views/flip_notice { RealSight, Sight }
import ./views/news { NewsStrip }
import ./views/question_dialog { QuestionDialog }
import ./views/save_warning { SaveWarning }
import ./views/spread { Spread }
import ./views/toolbar { Toolbar }

with Sight = RealSight {}

// No handler, on any screen, can change the saved books except by one of the proved moves.
claim never uses Storage.set except [reader.make, reader.rearrange]

// No book is begun or given away until the reader has said yes to that very move.
claim before reader.rearrange(move) {
  move is :take_down(_)
    or (any questions.agrees_to(question) returned true { question.move() == move }
      and dialog.confirm returned true)
}

view Page() {
  <main class="light">
    <SaveWarning/>
    <header>
      <h1>"Which Kind of " <em>"Bat"</em> "?"</h1>
      <Toolbar/>
    </header>
    <FullShelf/>
    <QuestionDialog/>
    <Spread/>
    <NewsStrip/>
    <CastList/>
  </main>
}
