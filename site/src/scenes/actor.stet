// A member of the cast, in its place in a picture.
import ../art/figure { Figure }
import ../art/props { Noise, Point }
import ../rules/words { Ability, Sense, Word }
import ./stage { stage }

// Where a figure's feet are. The size is a percentage, and the tilt is in degrees, leaning forward.
pub data Spot { x: Int, y: Int, size: Int = 100, faces_left: Bool = false, tilt: Int = 0 }

// Where an upright figure holds things: its hand, beak or hook, or the tip of its trunk.
pub fn Spot.grip(self, sense: Sense) -> Point {
  (across, up) = grip_of(sense)
  (@x + (if @faces_left { -across } else { across }) * @size / 100, @y - up * @size / 100)
}

table grip_of(sense: Sense) -> (Int, Int) {
  :ballplayer or :sports_fan or :queen => (68, 118)
  :elephant                            => (147, 231)
  :bird_crane                          => (86, 192)
  :tower_crane                         => (145, 204)
  else                                 => (0, 0)
}

table noise(ability: Ability) -> Str? {
  :snore       => "Zzz…"
  :sneeze      => "Atishoo!"
  :squeal      => "Eeeek!"
  :eat         => "Yum!"
  :drink       => "Slurp!"
  :clap        => "Clap clap!"
  :shake_hands => "Er…"
  :whiskers    => "Twitch, twitch"
  :wooden      => "Knock knock!"
  else         => none
}

// A scene says what an actor tries to do, and it's only drawn doing that if its sense is able to.
// Tapping it is a shortcut for the pointer, since the keyboard has the words and the cards.
pub view Actor(stage: stage, word: Word, at: Spot, tries: Ability? = none) {
  live sense = stage.cast.sense(word)
  live doing = if tries is some(ability) and @sense.can(ability) { tries } else { none }
  live turn = stage.turn_of(word)

  // A measuring stick is never mirrored, since its numbers would be too.
  live facing = if at.faces_left and @sense != :measuring_stick { -1 } else { 1 }

  <g
    key={@sense}
    class="actor"
    role="presentation"
    data-word={word.name}
    data-sense={@sense.name}
    data-doing={@doing?.name}
    transform="translate({at.x} {at.y}) scale({F64(at.size) / 100.0})"
    stroke-width={min(3.0, 380.0 / F64(at.size))}
    style.--turn={@turn else 0}
    on.click={stage.tap(word)}
  >
    <g class="arrival">
      <g class="motion">
        <g transform="scale({@facing} 1) rotate({at.tilt})">
          if @sense is :wooden_bat | :tower_crane { <TapMargin height={@sense.height}/> }
          <Figure sense={@sense} doing={@doing} is_mirrored={@facing < 0}/>
        </g>
      </g>
      if @doing is some(ability) and noise(ability) is some(text) {
        <Noise at={if at.tilt == 180 { (125, 45) } else { (0, -@sense.height - 14) }} text={text}/>
      }
    </g>
    if @turn is not none {
      <g transform="rotate({at.tilt * @facing}) translate(0 {-@sense.height / 2})"><Puff/></g>
    }
  </g>
}

// More room for a finger, round a figure that's too thin to tap. It would take the taps of anyone
// behind it too, so the other figures go without, and no scene puts anyone there.
view TapMargin(height: Int) {
  <rect x="-45" y={-height} width="90" height={height} fill="transparent" stroke="none"/>
}

view Puff() {
  <path
    class="puff"
    d="M-50 26 a28 28 0 0 1 -6 -52 a32 32 0 0 1 54 -24 a30 30 0 0 1 52 18 a30 30 0 0 1 4 58 a30 30 0 0 1 -50 22 a32 32 0 0 1 -54 -22 Z"
    fill="white"
  />
}

// A row of the cast who have nothing to do on this page, so that their flips can still be seen.
pub view Bystanders(stage: stage, words: [Word], from: Spot, gap: Int) {
  for i, word in words key word {
    <Actor stage={stage} word={word} at={Spot { ..from, x: from.x + i * gap }}/>
  }
}
