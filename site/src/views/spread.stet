// The open book, with the picture on one side and the words on the other.
import icons { Icon }
import ../questions
import ../reader
import ../rules/sentences { Sentence }
import ../rules/story { Chapter }
import ../rules/words { Word }
import ../scenes/picture { Picture }

pub view Spread() {
  <div class="spread">
    <div class="picture-side">
      <Picture
        page={reader.page}
        cast={reader.book.cast}
        changed={reader.changed}
        on.tap={reader.tap(value, ".spread [data-word={value.name}]")}
      />
    </div>
    <div class="text-side">
      <RunningHead/>
      <article key={(reader.number, reader.page)}>
        <h2>{reader.page.title}</h2>
        for line, sentence in reader.page.sentences() key sentence.text {
          <Line sentence={sentence} line={line}/>
        }
        if reader.is_at_end { <p class="the-end">"The End"</p> }
      </article>
      <PageTurner/>
    </div>
  </div>
}

view RunningHead() {
  <div class="running-head">
    <span id="book-number" tabindex="-1">"Book {reader.number}"</span>
    if reader.is_at_end {
      <button on.click={questions.try_another_ending()}>
        <Icon name={icons.sparkles}/>"Try another ending"
      </button>
    } else if reader.open_at < reader.book.pages.size - 1 {
      <button on.click={questions.tell_again_from_here()}>
        <Icon name={icons.sparkles}/>"Tell it again from here"
      </button>
    }
  </div>
}

view Line(sentence: Sentence, line: Int) {
  live is_obstacle = reader.refusal?.sentence == sentence

  <p
    id={if @is_obstacle { "obstacle" } else { none }}
    class="sentence"
    class.obstacle={@is_obstacle}
  >
    for i, piece in sentence.pieces() key i {
      match piece {
        :plain(text) => "{text}"
        :word(word, punctuation) => <span class="unbroken">
          <WordButton word={word} id="word-{line}-{i}"/>{punctuation}
        </span>
      }
    }
  </p>
}

view WordButton(word: Word, id: HtmlName) {
  live sense = reader.book.cast.sense(word)
  live is_pinned = reader.book.pins.has(word)
  live turn = reader.changed.find(word)

  <button
    id={id}
    class="plain word of-{word.name}"
    class.pinned={@is_pinned}
    aria-label={"{word.name}: {@sense.label}" + (if @is_pinned { ", pinned" } else { "" })}
    on.click={reader.tap(word, "#{id}")}
  >
    <span key={@sense} class.rippling={@turn is not none} style.--turn={@turn else 0}>
      {word.name}
    </span>
  </button>
}

view PageTurner() {
  <nav aria-label="Pages">
    <button
      class="icon"
      aria-label="Previous page"
      disabled={reader.open_at == 0}
      on.click={reader.turn_back()}
    >
      <Icon name={icons.arrow_left}/>
    </button>
    <div class="numbers">
      for index in 0..Chapter.all.size {
        <button
          class="plain page-number"
          aria-label="Page {index + 1}"
          aria-current={if index == reader.open_at { "page" } else { "false" }}
          disabled={index >= reader.book.pages.size}
          on.click={reader.turn_to(index)}
        >
          "{index + 1}"
        </button>
      }
    </div>
    <button
      class="primary"
      aria-label="Next page"
      disabled={reader.is_at_end}
      on.click={reader.turn_forward()}
    >
      "Next" <Icon name={icons.arrow_right}/>
    </button>
  </nav>
}
