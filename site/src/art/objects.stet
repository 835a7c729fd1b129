// Objects have no faces, so that a child can see at once that they can't eat, snore or dance.
import ./strokes { Shine, Tube, ink }

pub view WoodenBat() {
  <path d="M-5 -8 C-4 -60 -16 -84 -16 -134 a16 16 0 0 1 32 0 C16 -84 4 -60 5 -8 Z" fill="#e8b06a"/>
  <path d="M-5 -8 L-6 -46 H6 L5 -8 Z" fill="#7458ad"/>
  <path d="M6 -134 q3 16 -1 32 M0 -96 q3 12 0 26" stroke="#b9793a" stroke-width="2"/>
  <ellipse cy="-5" rx="11" ry="5" fill="#e8b06a"/>
  <Shine d="M-8 -136 q0 14 2 26"/>
}

pub view Jug() {
  <Tube d="M-26 -88 C-68 -98 -68 -38 -34 -34" color="#5aa7e8" width={8}/>
  <path
    d="M-30 -108 Q4 -100 46 -110 Q26 -92 26 -78 C52 -52 44 -14 26 0 H-26 C-46 -14 -50 -52 -24 -78 Q-22 -94 -30 -108 Z"
    fill="#5aa7e8"
  />
  <path d="M-40 -50 Q0 -40 41 -50 L40 -28 Q0 -18 -40 -28 Z" fill="white" stroke-width="2"/>
  <path d="M-27 -37 Q0 -31 30 -37" stroke="#2f6fc4" stroke-width="8" stroke-dasharray="0 18"/>
  <Shine d="M-16 -74 q-8 6 -12 16"/>
}

pub view Chest() {
  <path d="M-80 0 V-72 Q-80 -120 -44 -120 H44 Q80 -120 80 -72 V0 Z" fill="#b06f3a"/>
  <path d="M-80 -24 h160 M-80 -46 h160 M-74 -98 h148" stroke-width="2" opacity="0.4"/>
  <path
    d="M-58 0 V-117 l16 -3 V0 Z M58 0 V-117 l-16 -3 V0 Z M-82 -78 h164 v13 h-164 Z"
    fill="#f5c04a"
  />
  <path d="M-50 -12 v-100 M50 -12 v-100" stroke-width="4" stroke-dasharray="0 24"/>
  <rect x="-15" y="-84" width="30" height="38" rx="8" fill="#ffdf7e"/>
  <circle cy="-68" r="3" fill={ink}/>
  <path d="M0 -66 v9" stroke-width="4"/>
}

pub view Tree() {
  <Tube d="M36 -164 Q72 -172 82 -206" color="#a06a3e" width={15}/>
  <path
    d="M84 -210 q-26 -18 -10 -42 q24 14 10 42 Z M86 -208 q8 -30 36 -26 q-4 28 -36 26 Z"
    fill="#6cbf5a"
  />
  <path
    d="M-80 0 Q-48 -20 -48 -70 L-46 -246 H46 L48 -70 Q48 -20 82 0 Q46 4 26 -10 Q4 8 -22 -10 Q-44 4 -80 0 Z"
    fill="#a06a3e"
  />
  <ellipse cy="-246" rx="46" ry="14" fill="#f1cf98"/>
  <ellipse cy="-246" rx="26" ry="6" stroke="#b9793a" stroke-width="2"/>
  <path
    d="M-30 -218 q5 22 0 46 M4 -216 q-4 16 0 34 M30 -206 v26 M-30 -66 q0 22 -10 38 M2 -58 v28 M30 -68 q0 20 8 36"
    stroke="#70451f"
  />
  <ellipse cy="-120" rx="31" ry="42" fill="#43291c"/>
}

pub view WaxSeal() {
  <path
    d="M-16 -26 L-32 0 L-18 -3 L-11 4 L0 -22 L11 4 L18 -3 L32 0 L16 -26 Z"
    fill="#ffd23f"
    stroke-width="2.5"
  />
  <path
    d="M0 -69 Q12 -74 19 -64 Q33 -61 30 -47 Q38 -35 27 -26 Q25 -11 10 -13 Q-1 -5 -11 -14 Q-27 -12 -27 -27 Q-38 -37 -30 -48 Q-31 -63 -17 -64 Q-11 -73 0 -69 Z"
    fill="#d9363e"
  />
  <circle cy="-40" r="19" fill="#bb2530" stroke="#8d1822" stroke-width="2"/>
  <path d="M-9 -33 l-2 -13 l7 5 l4 -9 l4 9 l7 -5 l-2 13 Z" fill="#ff9a9a" stroke="none"/>
}

pub view TowerCrane() {
  <path d="M-88 -272 L-20 -320 L140 -272" stroke-width="2.5"/>
  <path d="M-38 -24 V-272 L-20 -320 L-2 -272 V-24 Z" fill="#ffc531"/>
  <path d="M-38 -24 l36 -30 l-36 -30 l36 -30 l-36 -30 l36 -30 l-36 -30" stroke-width="2.5"/>
  <path d="M-96 -274 H152 l14 22 H-96 Z" fill="#ffc531"/>
  <path
    d="M8 -252 l16 -22 l16 22 l16 -22 l16 22 l16 -22 l16 22 l16 -22 l16 22 l16 -22"
    stroke-width="2"
  />
  <rect x="-98" y="-256" width="38" height="32" rx="3" fill="#8f8aa0"/>
  <path d="M-42 -252 H14 l8 22 v24 H-42 Z" fill="#ff8a3d"/>
  <path d="M-14 -244 H8 l6 20 H-14 Z" fill="#d4f1ff" stroke-width="2"/>
  <path d="M145 -252 v22 m0 10 v4 a8 8 0 1 1 -8 9"/>
  <circle cx="145" cy="-226" r="6" fill="#e5484d"/>
  <rect x="-76" y="-28" width="112" height="28" rx="14" fill="#565064"/>
  <path d="M-60 -14 h84" stroke="#cfcadb" stroke-width="13" stroke-dasharray="0 20"/>
}

pub view PaperCrane() {
  <g stroke-width="2.5">
    <path d="M-6 -24 L20 -74 L22 -16 Z" fill="#2fa89c"/>
    <path d="M-16 0 L-60 -58 L-4 -22 Z" fill="#8fe3d6"/>
    <path d="M14 0 L46 -64 L4 -22 Z M46 -64 L64 -46 L41 -54 Z" fill="#8fe3d6"/>
    <path d="M-16 0 L0 -34 L22 -16 L14 0 Z" fill="#4fc7b8"/>
    <path d="M-18 -8 L-28 -80 L12 -20 Z" fill="#c6f5ec"/>
    <path d="M-28 -80 L-4 -15" stroke-width="1.2"/>
  </g>
}

view Plug(x: Int, y: Int) {
  <path d="M{x - 3} {y - 12} v-7 m6 0 v7" stroke-width="2.5"/>
  <path d="M{x - 7} {y - 12} h14 v6 a7 7 0 0 1 -14 0 Z" fill="white" stroke-width="2.5"/>
}

pub view ComputerMouse(is_plugged_in: Bool) {
  if not is_plugged_in {
    <path d="M-38 -10 C-66 0 -52 -24 -60 -32"/>
    <Plug x={-60} y={-32}/>
  }
  <path
    d="M-40 -10 C-40 -34 -14 -50 10 -48 C34 -46 44 -26 42 -10 Q42 0 30 0 H-30 Q-40 0 -40 -10 Z"
    fill="#f4f1fa"
  />
  <path d="M-40 -11 H42 Q42 0 30 0 H-30 Q-40 0 -40 -11 Z" fill="#e87ab8"/>
  <path d="M0 -47 Q10 -32 4 -12 M-37 -20 Q-20 -34 5 -34" stroke-width="2"/>
  <Tube d="M-21 -30 l9 -4" color="#e87ab8" width={4}/>
}

pub view ElectricFan(is_plugged_in: Bool) {
  if not is_plugged_in {
    <path d="M-32 -6 C-66 4 -52 -18 -60 -24"/>
    <Plug x={-60} y={-24}/>
  }
  <Tube d="M0 -14 V-60" color="#6cbf5a" width={11}/>
  <path d="M-36 0 Q-34 -20 0 -20 Q34 -20 36 0 Z" fill="#6cbf5a"/>
  <g transform="translate(0 -98)">
    <circle r="52" fill="#f0fbff"/>
    <g class="blades">
      for angle in [0, 90, 180, 270] {
        <path
          transform="rotate({angle})"
          d="M0 0 C-30 -24 -12 -48 8 -44 C26 -38 16 -14 0 0 Z"
          fill="#9adb7f"
          stroke-width="2"
        />
      }
    </g>
    <path
      d="M-52 0 h104 M0 -52 v104 M-37 -37 l74 74 M37 -37 l-74 74"
      stroke-width="1.2"
      opacity="0.5"
    />
    <circle r="9" fill="#ffd23f"/>
  </g>
}

pub view MeasuringStick() {
  <rect x="-19" y="-140" width="38" height="140" rx="3" fill="#f7d577"/>
  for number in 1..=5 {
    <path d="M-19 {number * -24} h15 m-15 12 h8" stroke-width="2"/>
    <text x="2" y={number * -24 + 5} font-size="15" font-weight="bold" fill={ink} stroke="none">
      "{number}"
    </text>
  }
}
