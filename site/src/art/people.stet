import ./strokes { Cheek, Eye, Tube, ink }

const brown_skin: Literal = "#b97a50"
const pale_skin: Literal = "#fbd0ae"
const dark_skin: Literal = "#96603f"

// `y` is the middle of the face.
view Head(y: Int, skin: Literal, eyes_shut: Bool) {
  <circle cx="-33" cy={y + 3} r="7" fill={skin}/>
  <circle cy={y} r="34" fill={skin}/>
  <Eye x={-6} y={y} is_shut={eyes_shut}/>
  <Eye x={18} y={y} is_shut={eyes_shut}/>
  <Cheek x={-15} y={y + 12}/>
  <Cheek x={24} y={y + 11}/>
  if eyes_shut {
    <ellipse cx="6" cy={y + 18} rx="4" ry="5" fill={ink}/>
  } else {
    <path d="M-3 {y + 13} h18 a9 9 0 0 1 -18 0 Z" fill="white" stroke-width="2.5"/>
  }
}

view Legs(trousers: Literal, shoes: Literal) {
  <path d="M-28 -88 L-30 -12 H-7 L0 -60 L7 -12 H30 L28 -88 Z" fill={trousers}/>
  <path d="M-32 0 v-14 h22 q12 3 12 14 Z M7 0 v-14 h22 q16 3 16 14 Z" fill={shoes}/>
}

pub view Ballplayer(eyes_shut: Bool) {
  <Legs trousers="#eef1f7" shoes="#2f6fc4"/>
  <Tube d="M-26 -142 L-56 -128 L-66 -158" color={brown_skin} width={13}/>
  <circle cx="-68" cy="-171" r="12" fill="white"/>
  <path d="M-75 -179 q6 8 0 16 M-61 -179 q-6 8 0 16" stroke="#e5484d" stroke-width="1.8"/>
  <Tube d="M26 -140 L46 -114 L64 -122" color={brown_skin} width={13}/>
  <path
    d="M-29 -84 V-124 L-42 -122 L-46 -142 Q-24 -158 0 -156 Q28 -158 44 -132 L29 -120 V-84 Z"
    fill="white"
  />
  <path
    d="M-18 -150 v62 M-6 -150 v62 M6 -150 v62 M18 -150 v62"
    stroke="#2f6fc4"
    stroke-width="1.8"
  />
  <rect x="-29" y="-90" width="58" height="9" fill="#e5484d"/>
  <path
    d="M56 -110 Q44 -128 54 -136 L61 -129 Q60 -152 76 -150 Q96 -144 88 -118 Q78 -100 56 -110 Z"
    fill="#d98a36"
  />
  <path d="M71 -144 l-1 14 M80 -141 l-3 13" stroke-width="2"/>
  <Head y={-182} skin={brown_skin} eyes_shut={eyes_shut}/>
  <path
    d="M-34 -192 C-36 -240 30 -240 33 -202 Q54 -204 62 -192 Q10 -200 -34 -192 Z"
    fill="#2f6fc4"
  />
  <circle cx="6" cy="-212" r="6" fill="white" stroke="none"/>
}

pub view SportsFan(eyes_shut: Bool, is_mirrored: Bool) {
  <Legs trousers="#4d6a9e" shoes="#ffd23f"/>
  <Tube d="M-26 -128 L-54 -138 L-60 -166" color="#4aa653" width={15}/>
  <path
    d="M-72 -160 Q-88 -180 -80 -196 H-66 V-222 a8 8 0 0 1 16 0 V-190 Q-36 -186 -48 -160 Z"
    fill="#ff8a3d"
  />
  <g transform="translate(-64 -188) scale({if is_mirrored { -1 } else { 1 }} 1)">
    <path class="lettering" d="M-3 4 l5 -4 v20" stroke="white" stroke-width="4"/>
  </g>
  <Tube d="M26 -128 L44 -108 L60 -114" color="#4aa653" width={15}/>
  <circle cx="68" cy="-117" r="10" fill={pale_skin}/>
  <path d="M-33 -72 Q-42 -144 0 -144 Q42 -144 33 -72 Z" fill="#4aa653"/>
  <Tube d="M-22 -136 Q0 -122 22 -136 M-14 -128 L-18 -84" color="#ffd23f" width={13}/>
  <path
    d="M-15 -120 L-18 -84"
    stroke="#2c7a38"
    stroke-width="13"
    stroke-dasharray="7 8"
    stroke-linecap="butt"
  />
  <Head y={-168} skin={pale_skin} eyes_shut={eyes_shut}/>
  <circle cy="-221" r="9" fill="#ffd23f"/>
  <path d="M-32 -186 C-30 -224 30 -224 32 -186 Z" fill="#4aa653"/>
  <rect x="-35" y="-192" width="70" height="13" rx="6" fill="#ffd23f"/>
}

pub view Queen(eyes_shut: Bool) {
  <path d="M-24 -144 Q-66 -80 -76 0 H66 Q58 -80 24 -144 Z" fill="#d23c50"/>
  <path d="M-20 -142 L-18 -100 Q-50 -60 -50 0 H54 Q52 -60 20 -100 L22 -142 Z" fill="#8a5fd0"/>
  <path d="M1 -100 Q-16 -50 -16 0 H24 Q22 -50 1 -100 Z" fill="#ffe9a8"/>
  <path d="M-18 -101 h38" stroke="#ffd23f" stroke-width="6"/>
  <Tube d="M22 -130 L42 -110 L60 -115 M-22 -130 L-40 -108 L-28 -96" color="#8a5fd0" width={12}/>
  <circle cx="67" cy="-117" r="9" fill={dark_skin}/>
  <circle cx="-23" cy="-93" r="8" fill={dark_skin}/>
  <path
    d="M-32 -144 a16 16 0 0 1 -12 -26 a18 18 0 0 1 12 -28 Q0 -222 32 -198 a18 18 0 0 1 12 28 a16 16 0 0 1 -12 26 Z"
    fill="#e4def0"
  />
  <Tube d="M-26 -138 Q0 -122 26 -138" color="white" width={11}/>
  <Head y={-170} skin={dark_skin} eyes_shut={eyes_shut}/>
  <path
    d="M-26 -194 L-32 -232 L-14 -216 L0 -240 L14 -216 L32 -232 L26 -194 Q0 -200 -26 -194 Z"
    fill="#ffd23f"
  />
  <circle cy="-210" r="4.5" fill="#e5484d" stroke-width="2"/>
}
