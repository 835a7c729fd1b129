import ../art/props { Noise }
import ../rules/words { Ability, Word }
import ./actor { Actor, Spot }
import ./stage { stage }

pub view Wishes(stage: stage) {
  <ThroneRoom stage={stage} ruler_tries={:wooden}/>
  <Actor stage={stage} word={:pitcher} at={Spot { x: 520, y: 520, size: 120, faces_left: true }}/>
  <Actor stage={stage} word={:bat} at={Spot { x: 118, y: 530, size: 110 }} tries={:wooden}/>
}

pub view Handshake(stage: stage) {
  <ThroneRoom stage={stage} ruler_tries={:shake_hands}/>
  <Actor
    stage={stage}
    word={:fan}
    at={Spot { x: 500, y: 524, size: 120, faces_left: true }}
    tries={:shake_hands}
  />
  <Actor stage={stage} word={:mouse} at={Spot { x: 125, y: 530 }}/>
}

pub view Dance(stage: stage) {
  <ThroneRoom stage={stage} ruler_tries={:dance}/>
  <Actor
    stage={stage}
    word={:fan}
    at={Spot { x: 510, y: 524, size: 120, faces_left: true }}
    tries={:dance}
  />
  <Actor stage={stage} word={:seal} at={Spot { x: 120, y: 530, size: 90 }}/>
  for (x, y) in [(195, 190), (450, 160), (540, 185)] key x {
    <g transform="translate({x} {y})" fill="#3b2b3d">
      <path d="M0 0 v-34 l26 -7 v34 v-28 l-26 7"/>
      <circle cx="-6" r="6"/>
      <circle cx="20" cy="-7" r="6"/>
    </g>
  }
  if not stage.cast.can(:ruler, :dance) { <Noise at={(530, 270)} text="(not one step)"/> }
}

view ThroneRoom(stage: stage, ruler_tries: Ability) {
  <Hall/>
  <path d="M255 490 V270 Q255 200 330 178 Q405 200 405 270 V490 Z" fill="#f5c04a"/>
  <path d="M273 420 V272 Q273 218 330 200 Q387 218 387 272 V420 Z" fill="#4a9c9a"/>
  <rect x="243" y="408" width="174" height="36" rx="16" fill="#62b8b5"/>
  <Cake/>
  <Actor
    stage={stage}
    word={:ruler}
    at={Spot { x: 330, y: if stage.cast.has(:queen) { 515 } else { 416 }, size: 120 }}
    tries={ruler_tries}
  />
}

view Cake() {
  <path d="M650 420 h124 l10 72 h-144 Z" fill="#fffaf0"/>
  <path d="M664 420 v-40 h96 v40 Z M682 380 v-34 h60 v34 Z" fill="#f9a8c4"/>
  <path
    d="M670 394 q10 14 21 0 q10 14 21 0 q10 14 21 0 q10 14 21 0"
    stroke="white"
    stroke-width="5"
  />
  for x in [695, 712, 729] {
    <path d="M{x} 344 v-16" stroke="#2f6fc4" stroke-width="5"/>
    <path d="M{x} 308 q9 14 0 16 q-9 -2 0 -16" fill="#ff9f2e" stroke="none"/>
  }
}

// Everyone's place in the photograph, from the back row to the front.
const places = [
  (Word.trunk, Spot { x: 150, y: 432, size: 85 }),
  (Word.crane, Spot { x: 672, y: 432, size: 92, faces_left: true }),
  (Word.pitcher, Spot { x: 305, y: 490, size: 85 }),
  (Word.fan, Spot { x: 555, y: 490, size: 85, faces_left: true }),
  (Word.ruler, Spot { x: 430, y: 505, size: 90 }),
  (Word.seal, Spot { x: 170, y: 520, size: 80 }),
  (Word.mouse, Spot { x: 670, y: 520, faces_left: true }),
]

pub view Portrait(stage: stage) {
  // The bat has found itself another rafter.
  perch = if stage.cast.has(:furry_bat) {
    Spot { x: 385, y: 156, tilt: 180 }
  } else {
    Spot { x: 315, y: 130, tilt: 85 }
  }

  <Hall/>
  <rect x="-5" y="136" width="810" height="20" fill="#bd7b4a"/>
  <Actor stage={stage} word={:bat} at={perch}/>
  for (word, place) in places key word { <Actor stage={stage} word={word} at={place}/> }
  <rect x="10" y="10" width="780" height="540" stroke="white" stroke-width="30"/>
  <path
    d="M0 0 h64 l-64 64 Z M800 0 h-64 l64 64 Z M0 560 h64 l-64 -64 Z M800 560 h-64 l64 -64 Z"
    fill="#f5c04a"
    stroke="none"
  />
}

view Hall() {
  <g stroke="none">
    <rect width="800" height="560" fill="#e3d7f3"/>
    for x in 10..800 by 53 {
      <rect x={x} y={90 + x * x % 283} width="52" height="22" rx="5" fill="#d5c6ec"/>
    }
    <rect y="410" width="800" height="150" fill="#f6e2bd"/>
    <path d="M240 410 h180 l90 150 H150 Z" fill="#e98a85"/>
  </g>
  for x in [60, 650] {
    <path
      d="M{x} 280 v-100 a45 45 0 0 1 90 0 v100 Z m45 0 v-145 m-45 75 h90"
      fill="#ffc99a"
      stroke="#b3a2dc"
      stroke-width="7"
    />
  }
  <path d="M0 36 H800" stroke-width="2"/>
  for i in 0..13 {
    <path d="M{10 + i * 61} 36 h48 l-24 48 Z" fill="hsl({i * 67} 80% 72%)" stroke-width="2"/>
  }
}
