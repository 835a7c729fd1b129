import ../art/props { Noise }
import ../art/scenery { Castle, Cloud, Flowers, Hills, Sky, Sun }
import ./actor { Actor, Bystanders, Spot }
import ./stage { stage }

pub view Pancakes(stage: stage) {
  <Yard/>
  <Bystanders
    stage={stage}
    words={[:pitcher, :trunk]}
    from={Spot { x: 345, y: 325, size: 50 }}
    gap={120}
  />
  <path d="M90 500 v65 h26 v-65 M684 500 v65 h26 v-65" fill="#bd7b4a"/>
  <path d="M80 395 H720 L760 460 V525 H40 V460 Z" fill="#ef7d74"/>
  <path
    d="M42 492 H758"
    stroke="#f9b9ae"
    stroke-width="62"
    stroke-dasharray="34"
    stroke-linecap="butt"
  />
  <path d="M40 460 H760"/>
  <Invitation x={165} y={428}/>
  <Actor stage={stage} word={:seal} at={Spot { x: 165, y: 434, size: 120 }} tries={:eat}/>
  <Actor
    stage={stage}
    word={:bat}
    at={Spot { x: 655, y: 434, size: 120, faces_left: true }}
    tries={:eat}
  />
  <Plate x={335} is_eaten={stage.cast.can(:seal, :eat)}/>
  <Plate x={490} is_eaten={stage.cast.can(:bat, :eat)}/>
}

view Plate(x: Int, is_eaten: Bool) {
  <ellipse cx={x} cy="432" rx="64" ry="16" fill="white"/>
  if is_eaten {
    <path d="M{x - 28} 430 h1 m18 6 h2 m14 -9 h1 m20 7 h2" stroke="#c98a3c" stroke-width="6"/>
  } else {
    for layer in 0..5 {
      <rect
        class="pancake"
        x={x - 48 + layer % 2 * 4}
        y={418 - layer * 14}
        width="92"
        height="15"
        rx="7.5"
        fill="#f2bf6b"
      />
    }
    <path
      d="M{x - 32} 362 h64 q0 12 -14 10 q-4 26 -14 2 q-30 6 -36 -12 Z"
      fill="#a5591f"
      stroke-width="2"
    />
    <rect x={x - 11} y="352" width="22" height="10" rx="3" fill="#fff09a" stroke-width="2"/>
  }
  <g class="score">
    <Noise at={(x, 502)} text={if is_eaten { "5 eaten" } else { "0 eaten" }}/>
  </g>
}

pub view Delivery(stage: stage) {
  trunk = Spot { x: 265, y: 520, size: 112 }
  (x, y) = trunk.grip(stage.cast.sense(:trunk))

  <Yard/>
  <Actor stage={stage} word={:bat} at={barn_roof}/>
  <Invitation x={460} y={500}/>
  <Actor stage={stage} word={:trunk} at={trunk} tries={:hold}/>
  <Actor stage={stage} word={:seal} at={Spot { x, y: y - 4, size: 112 }} tries={:clap}/>
  <Actor
    stage={stage}
    word={:pitcher}
    at={Spot { x: 665, y: 520, size: 112, faces_left: true }}
    tries={:clap}
  />
}

pub view Runaway(stage: stage) {
  <Yard/>
  <Actor stage={stage} word={:bat} at={barn_roof}/>
  <Actor stage={stage} word={:trunk} at={Spot { x: 310, y: 385, size: 68 }}/>
  <Invitation x={140} y={480}/>
  <path
    d="M145 475 Q220 360 300 490 Q360 410 415 500 Q450 455 485 505"
    stroke="white"
    stroke-width="5"
    stroke-dasharray="2 14"
  />
  <Actor stage={stage} word={:seal} at={Spot { x: 590, y: 498, size: 145, tilt: 14 }}/>
  <Actor
    stage={stage}
    word={:pitcher}
    at={Spot { x: 535, y: 520, size: 145, faces_left: stage.cast.has(:ballplayer) }}
  />
}

view Invitation(x: Int, y: Int) {
  <path d="M{x - 72} {y - 30} h144 l18 56 h-180 Z" fill="#fffaf0"/>
  <path d="M{x - 72} {y - 30} l72 36 l72 -36" stroke-width="2"/>
}

const barn_roof = Spot { x: 105, y: 152, size: 75 }

view Yard() {
  <Sky color="#c4e9fb"/>
  <Sun x={705} y={85}/>
  <Cloud x={230} y={100}/>
  <Cloud x={500} y={75}/>
  <Castle x={745} y={270} scale={0.3}/>
  <Hills y={290} color="#b9e2a2"/>
  <g stroke="none">
    <path d="M0 340 Q400 300 800 350 V560 H0 Z" fill="#96d17f"/>
    <path d="M20 350 V225 L105 155 L190 225 V350 Z" fill="#dd6a58"/>
  </g>
  <path d="M10 232 L105 155 L200 232" stroke="#874733" stroke-width="12"/>
  <path d="M68 346 v-80 h74 v80 Z l74 -80 m-74 0 l74 80" stroke="#fff4dc" stroke-width="6"/>
  <Flowers/>
}
