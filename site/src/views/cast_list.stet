// A card for each word, which shows what it means now and lets the reader choose or pin that.
import icons { Icon }
import ../art/figure { Thumbnail }
import ../reader
import ../rules/words { Word }

pub view CastList() {
  live met = reader.book.words()

  <ul aria-label="Your cast">
    for word in Word.all {
      if @met.has(word) {
        <Card word={word}/>
      } else {
        <li class="stranger" aria-label="Someone you haven’t met yet">"?"</li>
      }
    }
  </ul>
}

view Card(word: Word) {
  live current = reader.book.cast.sense(word)
  live is_pinned = reader.book.pins.has(word)

  <li class="member of-{word.name}" class.changed={reader.changed.has(word)}>
    <b>{word.name}</b>
    <button
      class="plain pin"
      aria-label="Pin the {word.name}"
      aria-pressed={@is_pinned}
      on.click={reader.toggle_pin(word)}
    >
      <Icon name={icons.pin}/>
    </button>
    <div class="senses">
      for sense in word.senses() {
        <button
          id="card-{sense.name}"
          class="plain sense"
          aria-label="Make the {word.name} {sense.label}"
          aria-pressed={sense == @current}
          on.click={reader.choose(sense, "#card-{sense.name}")}
        >
          <Thumbnail sense={sense}/>
        </button>
      }
    </div>
    <span class="meaning">{@current.label}</span>
  </li>
}
