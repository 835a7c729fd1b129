import ../art/props { Noise, Point }
import ../art/scenery { Castle, Cloud, Hills, Sky, Sun, Waves }
import ../art/strokes { Tube }
import ../rules/words { Word }
import ./actor { Actor, Spot }
import ./stage { stage }

pub view Oars(stage: stage) {
  crew = [
    (Word.pitcher, Spot { x: 225, y: 452, size: 120 }),
    (Word.fan, Spot { x: 460, y: 452, size: 120 }),
  ]

  <Boat>
    for (word, seat) in crew key word {
      <Actor stage={stage} word={word} at={seat} tries={:row}/>
    }
    <Actor stage={stage} word={:mouse} at={Spot { x: 645, y: 440, size: 90 }}/>
  </Boat>
  for (word, seat) in crew key word {
    if not stage.cast.can(word, :row) { continue }
    (x, y) = seat.grip(stage.cast.sense(word))
    <g transform="translate({x} {y})">
      <g class="oar">
        <Tube d="M0 -26 V170" color="#f1cf98" width={6}/>
        <path d="M-6 160 Q-26 228 0 232 Q26 228 6 160 Z" fill="#f1cf98"/>
      </g>
    </g>
  }
}

pub view Socket(stage: stage) {
  <Boat>
    <Sail is_full={stage.cast.can(:fan, :plug)}/>
    <Actor stage={stage} word={:mouse} at={Spot { x: 190, y: 440, size: 125 }} tries={:plug}/>
    <Actor stage={stage} word={:fan} at={Spot { x: 385, y: 444, size: 125 }} tries={:plug}/>
  </Boat>
  <rect x="250" y="462" width="42" height="36" rx="7" fill="white"/>
  if stage.cast.can(:fan, :plug) {
    <path d="M344 436 C300 430 330 484 271 480" stroke-width="4"/>
    <Gust from={(465, 320)}/>
  } else {
    <path d="M141 428 C100 450 190 494 271 480" stroke-width="4"/>

    // A computer mouse moves a boat the way it moves anything, by dragging it.
    <path d="M690 432 v92 l22 -20 l16 36 l18 -8 l-16 -35 h30 Z" fill="white" stroke-width="5"/>
  }
  <circle cx="271" cy="480" r="9" fill="#565064"/>
  <Noise at={(180, 265)} text="Click!" size={34}/>
}

pub view Gale(stage: stage) {
  trunk = Spot { x: 220, y: 444 }

  <Boat>
    <Sail is_full={true}/>
    <Actor stage={stage} word={:trunk} at={trunk} tries={:blow}/>
    <Actor stage={stage} word={:fan} at={Spot { x: 440, y: 444 }} tries={:blow}/>
  </Boat>
  if stage.cast.can(:trunk, :blow) { <Gust from={(392, 180)}/> }
  if stage.cast.can(:fan, :blow) { <Gust from={(502, 340)}/> }
  <Noise at={(400, 100)} text="WHOOSH!" size={38}/>
}

view Gust(from: Point) {
  <path
    class="gust"
    transform="translate({from.0} {from.1})"
    d="M0 -22 h70 a13 13 0 1 0 -13 -13 M0 0 h125 M0 22 h86 a13 13 0 1 1 -13 13"
    stroke="#3b8fd0"
    stroke-width="5"
    stroke-dasharray="60 14"
  />
}

view Sail(is_full: Bool) {
  <Tube d="M565 445 V70" color="#bd7b4a" width={8}/>
  <path
    class="sail"
    class.full={is_full}
    d={
      if is_full {
        "M572 90 C720 150 730 320 672 400 H572 Q630 250 572 90 Z"
      } else {
        "M572 90 Q590 290 662 400 H572 Z"
      }
    }
    fill="#fffaf0"
  />
  <path d="M568 48 l48 14 l-48 14 Z" fill="#ef6a6a"/>
}

// The lake, and a boat on it with its passengers.
view Boat(children: view()) {
  <Sky color="#ffe0b8"/>
  <Sun x={100} y={120} color="#ffb562"/>
  <Cloud x={210} y={90}/>
  <Castle x={735} y={285} scale={0.62}/>
  <Hills y={318} color="#bcd6a0"/>
  <rect y="350" width="800" height="210" fill="#8ed3ea" stroke="none"/>
  children()
  <path d="M90 440 H715 Q680 530 600 540 H180 Q105 520 90 440 Z" fill="#dd6a58"/>
  <rect x="80" y="438" width="645" height="16" rx="8" fill="#fff4dc"/>
  <Waves y={520} color="#5db7e0"/>
}
