import ../art/props { Noise, Stream }
import ../art/strokes { Tube }
import ./actor { Actor, Spot }
import ./stage { stage }

pub view Rafters(stage: stage) {
  trunk = Spot { x: 625, y: 512, size: 115, faces_left: true }

  <Barn/>
  if stage.cast.has(:furry_bat) {
    <Actor
      stage={stage}
      word={:bat}
      at={Spot { x: 300, y: 134, size: 135, tilt: 180 }}
      tries={:snore}
    />
  } else {
    <Actor stage={stage} word={:bat} at={Spot { x: 215, y: 99, size: 135, tilt: 85 }}/>
  }
  if stage.cast.has(:jug) {
    <Stream from={(362, 415)} over={(404, 420)} to={(412, 515)}/>
    <Actor
      stage={stage}
      word={:pitcher}
      at={Spot { x: 230, y: 494, size: 135, tilt: 36 }}
      tries={:pour}
    />
  } else {
    <Actor stage={stage} word={:pitcher} at={Spot { x: 270, y: 520, size: 120 }} tries={:snore}/>
  }
  if stage.cast.can(:trunk, :pour) {
    snorer = if stage.cast.can(:bat, :snore) { (335, 225) } else { (305, 258) }
    <Stream from={trunk.grip(:elephant)} over={(400, 160)} to={snorer}/>
  }
  <Actor stage={stage} word={:trunk} at={trunk} tries={:pour}/>
  <Noise at={(470, 548)} text="SPLOSH!" size={34}/>
}

view Barn() {
  <rect width="800" height="560" fill="#e9a479" stroke="none"/>
  for x in 40..800 by 72 {
    <path d="M{x} 0 v460 m30 {-80 - x * 7 % 260} v34" stroke="#d38a60"/>
  }
  <circle cx="105" cy="285" r="54" fill="#bfe7fa" stroke="#fff4dc" stroke-width="10"/>
  <circle cx="118" cy="300" r="24" fill="#ffd85e" stroke="none"/>
  <path d="M51 285 h108 M105 231 v108" stroke="#fff4dc" stroke-width="6"/>
  <path d="M-5 190 L190 -5 H-5 Z M805 190 L610 -5 H805 Z" fill="#874733"/>
  <Tube
    d="M-10 195 L195 -10 M810 195 L605 -10 M480 110 V-10 M490 110 L620 10"
    color="#a9683f"
    width={20}
  />
  <rect x="-5" y="106" width="810" height="28" fill="#bd7b4a"/>
  <path d="M60 120 h90 m190 3 h70 m140 -5 h110" stroke="#95592f" stroke-width="2"/>
  <path d="M-5 455 H805 V565 H-5 Z" fill="#f3d489"/>
  <rect x="-14" y="400" width="140" height="84" rx="14" fill="#f7c64f"/>
  <path d="M28 401 v82 m56 0 v-82" stroke="#b5722c"/>
  for x in 10..800 by 63 {
    <path d="M{x} {492 + x * 13 % 56} l24 -6 m-18 -4 l16 10" stroke="#d8a63f" stroke-width="2.5"/>
  }
  <ellipse cx="380" cy="522" rx="105" ry="16" fill="#a9e0fa" stroke="none"/>
}
