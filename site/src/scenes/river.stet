import ../art/props { Noise }
import ../art/scenery { Castle, Cloud, Hills, Sky, Sun, Waves }
import ../art/strokes { Tube }
import ../rules/words { Sense, Word }
import ./actor { Actor, Bystanders, Spot }
import ./stage { stage }

const rope: Literal = "#f1cf98"

pub view Airlift(stage: stage) {
  crane = if stage.cast.has(:tower_crane) {
    Spot { x: 255, y: 420, size: 122 }
  } else {
    Spot { x: 262, y: 420, size: 150 }
  }

  (x, y) = crane.grip(stage.cast.sense(:crane))
  pitcher = stage.cast.sense(:pitcher)

  <River/>
  <ellipse cx={x + 20} cy="480" rx="56" ry="10" fill="#4fa9e0" stroke="none"/>
  <Tube d="M{x} {y} v44" color={rope} width={2}/>
  <Actor stage={stage} word={:crane} at={crane} tries={:hold}/>
  <Actor stage={stage} word={:pitcher} at={Spot { x, y: y + 34 + pitcher.height }}/>
  <Bystanders
    stage={stage}
    words={[:trunk, :seal, :bat]}
    from={Spot { x: 72, y: 525, size: 55 }}
    gap={88}
  />
  <Noise at={(570, 165)} text="Heave-ho!" size={30}/>
}

pub view Ferry(stage: stage) {
  (flyer, rider) = if stage.cast.can(:crane, :fly) {
    (Word.crane, Word.bat)
  } else {
    (Word.bat, Word.crane)
  }

  <River/>
  <Bystanders
    stage={stage}
    words={[:trunk, :pitcher]}
    from={Spot { x: 80, y: 410, size: 60 }}
    gap={125}
  />
  <Tube d="M552 440 Q600 380 606 246" color={rope} width={2}/>
  <Tube d="M552 490 v-56 M290 505 H570 M284 488 H564" color="#bd7b4a" width={14}/>
  <Actor stage={stage} word={rider} at={Spot { x: 350, y: 480, size: 90 }}/>
  <Actor stage={stage} word={:seal} at={Spot { x: 478, y: 480, size: 80 }}/>
  if flyer == :crane {
    <Actor stage={stage} word={flyer} at={Spot { x: 596, y: 248, tilt: 38 }} tries={:fly}/>
  } else {
    <Actor
      stage={stage}
      word={flyer}
      at={Spot { x: 612, y: 250, size: 140, tilt: 12 }}
      tries={:fly}
    />
  }
}

pub view Ride(stage: stage) {
  (afloat, seat) = riding(stage.cast.sense(:trunk))

  <Sky color="#bfe7fa"/>
  <Sun x={690} y={85}/>
  <Cloud x={90} y={120}/>
  <Hills y={300} color="#b9e2a2"/>
  <Waves y={365} color="#7fcdf4"/>
  <Actor stage={stage} word={:trunk} at={afloat}/>
  <Actor stage={stage} word={:crane} at={seat}/>
  <Bystanders
    stage={stage}
    words={[:pitcher, :seal]}
    from={Spot { x: 95, y: 515, size: 85, tilt: 10 }}
    gap={600}
  />
  <Waves y={488} color="#56b4ebcc"/>
}

// How each trunk lies in the water, and where the crane stands on it.
table riding(trunk: Sense) -> (Spot, Spot) {
  :elephant => (Spot { x: 400, y: 540, size: 125 }, Spot { x: 335, y: 336, size: 125 })
  :tree     => (Spot { x: 570, y: 465, size: 125, tilt: -90 }, Spot { x: 450, y: 406, size: 125 })
  else      => (Spot { x: 400, y: 520, size: 160 }, Spot { x: 400, y: 328, size: 160 })
}

view River() {
  <Sky color="#bfe7fa"/>
  <Sun x={75} y={75}/>
  <Cloud x={560} y={80}/>
  <Castle x={725} y={275} scale={0.42}/>
  <Hills y={300} color="#b9e2a2"/>
  <g stroke="none">
    <rect y="335" width="800" height="225" fill="#96d17f"/>
    <path
      d="M400 335 C300 370 350 440 270 480 Q290 520 300 560 H720 C740 470 560 420 540 335 Z"
      fill="#74c6f2"
    />
  </g>
  for (x, y) in [(430, 365), (370, 430), (510, 420), (580, 490), (380, 535), (540, 540)] key x {
    <path d="M{x} {y} q10 8 20 0 q10 8 20 0" stroke="white" opacity="0.8"/>
  }
  for x in [722, 744, 768] {
    <path d="M{x} 545 v{-50 - x % 5 * 8}" stroke="#4c9a4a" stroke-width="4"/>
    <path d="M{x} {495 - x % 5 * 8} v-20" stroke="#95592f" stroke-width="10"/>
  }
}
