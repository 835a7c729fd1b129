// The five endings.
import ../art/props { Noise, Stream }
import ../art/scenery { Castle, Flowers, Hills, Sky, Sun }
import ./actor { Actor, Bystanders, Spot }
import ./stage { stage }

pub view HomeRun(stage: stage) {
  ruler = Spot { x: 630, y: 525, size: 115, faces_left: true }
  (x, y) = ruler.grip(stage.cast.sense(:ruler))

  <Garden/>
  <Trail d="M270 350 Q350 300 440 290 Q440 160 540 95"/>
  <path d="M530 84 a30 28 0 0 1 60 0 q-30 16 -60 0 Z" fill="#f2bf6b"/>
  <circle cx="560" cy="53" r="7" fill="#e5484d"/>
  <Actor
    stage={stage}
    word={:pitcher}
    at={Spot { x: 165, y: 525, size: 115, tilt: 6 }}
    tries={:throw}
  />
  <Actor stage={stage} word={:bat} at={Spot { x: x + 20, y: y + 22, size: 115, tilt: -42 }}/>
  <Actor stage={stage} word={:ruler} at={ruler} tries={:hold}/>
  <Noise at={(380, 250)} text="CRACK!" size={40}/>
}

pub view Seesaw(stage: stage) {
  <Garden/>
  <Bystanders
    stage={stage}
    words={[:pitcher, :fan]}
    from={Spot { x: 70, y: 420, size: 60 }}
    gap={665}
  />
  <Actor stage={stage} word={:bat} at={Spot { x: 190, y: 535, size: 160, tilt: 80 }}/>
  <g class="seesaw">
    <Actor stage={stage} word={:ruler} at={Spot { x: 225, y: 425, size: 250, tilt: 90 }}/>
    <Actor stage={stage} word={:mouse} at={Spot { x: 270, y: 376 }}/>
    <Actor stage={stage} word={:seal} at={Spot { x: 520, y: 376, faces_left: true }}/>
  </g>
}

pub view Cocoa(stage: stage) {
  <Garden/>
  <Trail d="M40 110 C150 150 290 130 280 70 C270 10 180 50 240 120 C290 170 380 150 420 115"/>
  <Actor stage={stage} word={:bat} at={Spot { x: 490, y: 150, size: 110, tilt: -12 }} tries={:fly}/>
  <path d="M300 392 v125 h-36 v10 h92 v-10 h-36 v-125 Z M220 378 h180 v16 h-180 Z" fill="#fffaf0"/>
  <Stream from={(408, 312)} over={(455, 300)} to={(470, 366)} color="#a5692f"/>
  <Actor
    stage={stage}
    word={:pitcher}
    at={Spot { x: 290, y: 362, size: 110, tilt: 44 }}
    tries={:pour}
  />
  <path d="M444 364 h54 q0 44 -27 44 t-27 -44 Z" fill="white"/>
  <Actor
    stage={stage}
    word={:ruler}
    at={Spot { x: 578, y: 525, size: 115, faces_left: true }}
    tries={:drink}
  />
}

pub view Hiding(stage: stage) {
  <Garden/>
  <Actor stage={stage} word={:ruler} at={Spot { x: 170, y: 520, faces_left: true }}/>
  if stage.cast.has(:tree) {
    <Actor stage={stage} word={:trunk} at={Spot { x: 490, y: 530, size: 170 }}/>
    <Actor stage={stage} word={:mouse} at={Spot { x: 495, y: 360, size: 78 }}/>
  } else {
    // The side of the chest is cut away, to show who's inside.
    <Actor stage={stage} word={:trunk} at={Spot { x: 490, y: 525, size: 220 }}/>
    <ellipse
      cx="490"
      cy="450"
      rx="84"
      ry="62"
      fill="#43291c"
      stroke="#fff6c9"
      stroke-dasharray="8 8"
    />
    <Actor stage={stage} word={:mouse} at={Spot { x: 496, y: 485, size: 95 }}/>
  }
  <Noise at={(320, 250)} text="Shhh!" size={34}/>
}

pub view Fountain(stage: stage) {
  trunk = Spot { x: 200, y: 520, size: 120 }
  seal = stage.cast.sense(:seal)

  <Garden/>
  <ellipse cx="600" cy="518" rx="150" ry="22" fill="#ffa8cd" stroke="none"/>
  <Actor stage={stage} word={:seal} at={Spot { x: 610, y: 520, size: 120, faces_left: true }}/>
  <Stream
    from={trunk.grip(stage.cast.sense(:trunk))}
    over={(520, -10)}
    to={(596, 520 - seal.height * 6 / 5)}
    color="#ffa8cd"
  />
  <Actor stage={stage} word={:trunk} at={trunk} tries={:pour}/>
}

view Trail(d: Str) {
  <path d={d} stroke="#fff6c9" stroke-width="4" stroke-dasharray="1 13"/>
}

view Garden() {
  <Sky color="#4b4796"/>
  for x in 15..800 by 37 {
    <circle cx={x} cy={15 + x * x % 271} r={2 + x % 2} fill="#fff6c9" opacity="0.7" stroke="none"/>
  }
  <Sun x={695} y={95} color="#fff6c9"/>
  <path d="M680 82 h0 M712 104 h0 M686 116 h0" stroke="#eadfa6" stroke-width="13"/>
  <Castle x={115} y={335} scale={0.8} stone="#7b74bd"/>
  <Hills y={370} color="#4f8f86"/>
  <path d="M0 430 Q400 385 800 425 V560 H0 Z" fill="#67a98c" stroke="none"/>
  <Flowers/>
}
