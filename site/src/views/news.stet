// The strip under the book, which says what a tap did and why.
import ../art/figure { Thumbnail }
import ../questions
import ../reader
import ../rules/reasons { Flip, Refusal }
import ../rules/story { Chapter }
import ../rules/words { Sense, Word }
import ./flip_notice { FlipNotice }

pub view NewsStrip() {
  <div id="news" role="status" tabindex="-1">
    <div class="report" class.crowded={reader.changed.size > 5} key={reader.news}>
      match reader.news {
        :quiet => <p class="hint">{hint(reader.page.chapter)}</p>
        :pinned(word) => <p class="hint">
          "The {word.name} is pinned. Now it only changes if you switch it yourself."
        </p>
        :switched(wanted, flips) => <Dominoes wanted={wanted} flips={flips}/>
        :refused(refusal) => <Objection refusal={refusal}/>
        :another_ending(senses) => <ol>
          for i, sense in senses key i {
            <Domino sense={sense} turn={i}>"for a different ending"</Domino>
          }
        </ol>
        :no_other_ending(pins) => <NoOtherEnding pins={pins}/>
      }
    </div>
  </div>
  if reader.news is :switched(_, flips) and not flips.is_empty() {
    <FlipNotice key={reader.news} words={flips.map(flip => flip.sense.word)}/>
  } else if reader.news is :another_ending(_) {
    <FlipNotice key={reader.news} words={reader.changed}/>
  }
}

table hint(chapter: Chapter) -> Str {
  :barn          => "Which kind of bat? Tap a colored word to switch what it means."
  :yard          => "This page was picked to suit your cast. Which kind of seal is it?"
  :river         => "Like someone just as they are? Pin them, and then try to trick them into changing."
  :wood          => "Turn back a page or two. The words are the same, but are the pictures?"
  :lake or :hall => "How many words can you flip with just one tap?"
  :photograph    => "Everyone’s here! Your cast decides how the story ends."
  :garden        => "A different cast gets a different ending."
}

view Dominoes(wanted: Sense, flips: [Flip]) {
  <ol>
    <Domino sense={wanted} turn={0} is_asked={true}>
      if flips.is_empty() { "and nothing else had to change" } else { "because you said so!" }
    </Domino>
    for i, flip in flips key i {
      <Domino sense={flip.sense} turn={i + 1}>
        "so that {flip.need.clause()} (page {flip.page + 1})"
      </Domino>
    }
  </ol>
}

view Domino(sense: Sense, turn: Int, is_asked: Bool = false, children: view()) {
  <li class="domino of-{sense.word.name}" class.asked={is_asked} style.--turn={turn}>
    <span class="thumbnail"><Thumbnail sense={sense}/></span>
    <p><b>"The {sense.word.name} is {sense.label}"</b> " " <small>children()</small></p>
  </li>
}

view Objection(refusal: Refusal) {
  live wanted = refusal.wanted
  live needs = refusal.sentence.needs.map(need => need.clause()).join(" and ")

  <div class="objection">
    <span class="thumbnail crossed-out"><Thumbnail sense={@wanted}/></span>
    <div class="why">
      <b>"The {@wanted.word.name} can’t be {@wanted.label}! Page {refusal.page + 1} says:"</b>
      <blockquote>{refusal.sentence.plain_text()}</blockquote>
      <small>"That only works if {@needs}." <PinsInTheWay pins={refusal.pins}/></small>
    </div>
    if refusal.page != reader.open_at {
      <button on.click={reader.show_obstacle()}>"Show me"</button>
    }
    if refusal.pins.is_empty() {
      <button class="primary" on.click={questions.tell_my_way(refusal)}>"Tell it my way"</button>
    } else {
      <button class="primary" on.click={reader.unpin_and_retry()}>"Unpin and try again"</button>
    }
  </div>
}

view NoOtherEnding(pins: [Word]) {
  <div class="objection">
    <p class="why">
      <b>"No other ending can be had!"</b>
      <PinsInTheWay pins={pins}/>
      if pins.size == 1 { " Pull it out on its card, and try again." }
      if pins.size > 1 { " Pull them out on their cards, and try again." }
    </p>
  </div>
}

view PinsInTheWay(pins: [Word]) {
  live names = pins.map(pin => "the {pin.name}").join(" and ")

  if pins.size == 1 { " The pin on {@names} is in the way." }
  if pins.size > 1 { " The pins on {@names} are in the way." }
}
