import ../art/props { Noise }
import ../art/scenery { Hills, Sky }
import ../art/strokes { Tube }
import ./actor { Actor, Bystanders, Spot }
import ./stage { stage }

pub view Whiskers(stage: stage) {
  leader = Spot { x: 585, y: 515, size: 170 }
  follower = Spot { x: 270, y: 515, size: 170 }
  mouse_leads = stage.cast.can(:mouse, :whiskers)

  <Wood/>
  <Bystanders
    stage={stage}
    words={[:crane, :trunk, :pitcher, :bat]}
    from={Spot { x: 70, y: 372, size: 52 }}
    gap={115}
  />
  <rect width="800" height="560" fill="#120d33" opacity="0.4" stroke="none"/>
  <Actor
    stage={stage}
    word={:seal}
    at={if mouse_leads { follower } else { leader }}
    tries={:whiskers}
  />
  <Actor
    stage={stage}
    word={:mouse}
    at={if mouse_leads { leader } else { follower }}
    tries={:whiskers}
  />
}

pub view Umbrella(stage: stage) {
  crane = Spot { x: 170, y: 510, size: 135 }
  (x, y) = crane.grip(stage.cast.sense(:crane))

  <Wood/>
  <Bystanders
    stage={stage}
    words={[:bat, :trunk]}
    from={Spot { x: 50, y: 372, size: 48 }}
    gap={490}
  />
  <g transform="translate({x + 26} {y + 96}) rotate(-15)">
    <Tube d="M0 -98 V46 a11 11 0 0 1 -22 0" color="#f1cf98" width={3}/>
    <path
      d="M-108 0 C-100 -104 100 -104 108 0 q-27 -22 -54 0 q-27 -22 -54 0 q-27 -22 -54 0 q-27 -22 -54 0 Z"
      fill="#ef6a6a"
    />
    <path d="M0 -78 Q-48 -62 -54 0 q27 -22 54 0 q27 -22 54 0 Q48 -62 0 -78 Z" fill="#ffe9a8"/>
  </g>
  <Actor stage={stage} word={:crane} at={crane} tries={:hold}/>
  <Actor stage={stage} word={:mouse} at={Spot { x: x + 60, y: 535, size: 120 }} tries={:sneeze}/>
  <Actor
    stage={stage}
    word={:pitcher}
    at={Spot { x: 670, y: 525, size: 115, faces_left: true }}
    tries={:sneeze}
  />
}

pub view Thunder(stage: stage) {
  <Wood/>
  <path d="M370 -5 L318 110 H372 L336 226 L460 80 H400 L452 -5 Z" fill="#ffe14d"/>
  <Noise at={(610, 120)} text="BOOM!" size={64}/>
  <Bystanders
    stage={stage}
    words={[:bat, :pitcher]}
    from={Spot { x: 360, y: 375, size: 48 }}
    gap={85}
  />
  <Actor stage={stage} word={:mouse} at={Spot { x: 200, y: 515, size: 170 }} tries={:squeal}/>
  <Actor
    stage={stage}
    word={:seal}
    at={Spot { x: 610, y: 515, size: 170, faces_left: true }}
    tries={:squeal}
  />
  if not stage.cast.can(:mouse, :squeal) { <Noise at={(410, 480)} text="(not a peep)"/> }
}

view Wood() {
  <Sky color="#3f4a7d"/>
  <g stroke="none">
    for x in 20..840 by 97 {
      <path
        d="M{x} {70 + x * 7 % 90} l52 100 h-24 l44 90 h-28 l44 150 h-176 l44 -150 h-28 l44 -90 h-24 Z"
        fill={if x % 2 == 0 { "#2c5a68" } else { "#34696e" }}
      />
    }
    <Hills y={368} color="#467d69"/>
    <path d="M0 470 Q400 425 800 455 V545 Q400 535 0 560 Z" fill="#99906f"/>
    <ellipse cx="430" cy="525" rx="60" ry="9" fill="#8fb2d6"/>
  </g>
  for (x, y) in [(40, 460), (84, 446), (762, 440)] key x {
    <g transform="translate({x} {y})" stroke="none">
      <rect x="-6" y="-22" width="12" height="24" rx="4" fill="#f1e6cf"/>
      <path d="M-22 -18 a22 22 0 0 1 44 0 Z" fill="#d95d5d"/>
      <path d="M-11 -25 h0 M1 -33 h0 M11 -24 h0" stroke="white" stroke-width="6"/>
    </g>
  }
  for x in 20..920 by 43 {
    <path
      class="rain"
      d="M{x} {-(x * 7 % 90)} l-120 660"
      stroke="#cfe4ff"
      stroke-width="2"
      stroke-dasharray="18 72"
      opacity="0.55"
    />
  }
}
