// Like every figure, each animal stands on the origin and faces right.
import ./strokes { Cheek, Eye, Shine, Tube, ink }

pub view FurryBat(eyes_shut: Bool) {
  for side in [-1, 1] {
    <g transform="scale({side} 1)">
      <g class="wing">
        <path
          d="M18 -44 Q46 -84 88 -58 Q76 -46 78 -28 Q62 -38 54 -18 Q38 -30 20 -16 Z"
          fill="#7458ad"
        />
        <path d="M48 -66 Q66 -52 76 -31 M48 -66 Q54 -44 54 -21" stroke-width="2" opacity="0.5"/>
      </g>
      <path d="M6 -64 L24 -86 Q31 -68 24 -50 Z" fill="#f5a9c0"/>
      <path d="M9 -8 v8 m-4 0 h8"/>
    </g>
  }
  <ellipse cy="-37" rx="28" ry="32" fill="#a58bd6"/>
  <ellipse cy="-16" rx="14" ry="8" fill="#dccdf5" stroke="none"/>
  <Eye x={-10} y={-46} is_shut={eyes_shut}/>
  <Eye x={12} y={-46} is_shut={eyes_shut}/>
  <Cheek x={-17} y={-36}/>
  <Cheek x={19} y={-36}/>
  <path d="M-6 -34 l2 7 l3 -6 M8 -34 l-2 7 l-3 -6" fill="white" stroke-width="1.2"/>
  <path d="M-8 -36 q9 6 18 0" stroke-width="2.5"/>
}

pub view Elephant(eyes_shut: Bool) {
  <path d="M-104 -112 q-18 14 -14 48 l-5 8 m5 -8 l4 9"/>
  <path d="M-62 -50 v48 h34 v-48 M22 -70 v68 h34 v-90" fill="#8e9bbd"/>
  <path
    d="M-100 0 V-60 C-122 -130 -80 -172 -20 -170 C40 -170 56 -110 32 -56 V0 H-8 V-42 Q-36 -36 -60 -44 V0 Z"
    fill="#aab6d4"
  />
  <path
    d="M-90 0 a6 7 0 0 1 12 0 a6 7 0 0 1 12 0 Z M2 0 a6 7 0 0 1 12 0 a6 7 0 0 1 12 0 Z"
    fill="#fff4dc"
    stroke-width="2"
  />
  <path
    d="M-8 -150 C-8 -216 88 -218 96 -156 C100 -132 122 -140 118 -172 C114 -204 118 -226 140 -240 L154 -222 C136 -208 144 -192 146 -170 C150 -114 110 -92 78 -106 C40 -84 -8 -100 -8 -150 Z"
    fill="#aab6d4"
  />
  <path
    d="M120 -168 h11 M118 -186 h11 M119 -204 l10 2 M116 -150 l10 5"
    stroke-width="2"
    opacity="0.5"
  />
  <path d="M22 -184 C-14 -216 -62 -186 -50 -136 C-42 -96 4 -84 20 -124" fill="#aab6d4"/>
  <path
    d="M10 -174 C-14 -194 -44 -174 -36 -140 C-30 -112 0 -106 10 -130 Z"
    fill="#f3bfce"
    stroke="none"
  />
  <path d="M70 -116 Q84 -88 110 -88 Q92 -100 84 -122 Z" fill="#fff4dc" stroke-width="2.5"/>
  <path d="M48 -122 q8 9 20 7" stroke-width="2.5"/>
  <Eye x={64} y={-158} is_shut={eyes_shut}/>
  <Cheek x={50} y={-140}/>
}

pub view SeaSeal(eyes_shut: Bool) {
  <path
    d="M-58 -14 Q-92 -22 -96 -50 Q-78 -50 -70 -38 Q-70 -58 -56 -66 Q-46 -44 -48 -24 Z"
    fill="#6d94aa"
  />
  <path
    d="M-66 -24 C-34 -40 -8 -56 -6 -108 C-4 -162 66 -162 68 -114 C68 -98 60 -92 60 -80 C72 -30 50 -2 10 -2 H-30 Q-62 -4 -66 -24 Z"
    fill="#8fb4c8"
  />
  <path d="M46 -82 C62 -40 48 -10 18 -8 C34 -34 26 -64 46 -82 Z" fill="#d5e7ef" stroke="none"/>
  <path d="M8 -50 Q4 -18 -18 0 Q22 6 28 -40" fill="#6d94aa"/>
  <Shine d="M4 -118 q2 -14 14 -20"/>
  <ellipse cx="42" cy="-104" rx="17" ry="11" fill="#eef6f9" stroke="none"/>
  <path d="M37 -112 h10 l-5 6 Z" fill={ink}/>
  <path
    d="M33 -101 q5 5 9 -3 q4 8 9 3 M56 -107 l26 -7 M57 -103 l27 2 M55 -99 l23 10 M27 -106 l-22 -4 M28 -101 l-21 6"
    stroke-width="1.8"
  />
  <Eye x={26} y={-122} is_shut={eyes_shut}/>
  <Eye x={54} y={-123} is_shut={eyes_shut}/>
}

pub view BirdCrane(eyes_shut: Bool) {
  <path d="M-14 -84 l-5 42 l4 42 m-10 0 h26 M6 -84 l6 40 l-2 44 m-6 0 h24" stroke-width="4"/>
  <path
    d="M-36 -124 Q-82 -118 -84 -72 Q-70 -88 -62 -86 L-62 -70 Q-48 -88 -30 -90 Z"
    fill="#565064"
  />
  <Tube d="M22 -114 C56 -134 18 -166 34 -194" color="#565064" width={12}/>
  <path d="M-52 -108 C-36 -146 30 -142 38 -114 C42 -76 -30 -66 -52 -108 Z" fill="white"/>
  <path
    class="bird-wing"
    d="M16 -118 C6 -84 -30 -86 -60 -104 L-46 -108 L-58 -118 C-30 -122 -10 -136 16 -118 Z"
    fill="#e6ecf5"
    stroke-width="2.5"
  />
  <path d="M50 -204 L94 -192 L50 -188 Z" fill="#f7b733" stroke-width="2.5"/>
  <circle cx="38" cy="-197" r="17" fill="white"/>
  <path d="M24 -207 a17 17 0 0 1 28 0 q-14 -3 -28 0 Z" fill="#e5484d" stroke-width="2"/>
  <Eye x={42} y={-197} is_shut={eyes_shut}/>
}

pub view FurryMouse(eyes_shut: Bool) {
  <Tube d="M-20 -10 C-56 0 -36 -40 -60 -40" color="#f5a9c0" width={2}/>
  <ellipse cx="-2" cy="-22" rx="22" ry="21" fill="#c4a58e"/>
  <ellipse cx="5" cy="-18" rx="11" ry="13" fill="#f6e7d7" stroke="none"/>
  <path d="M-16 0 a8 5 0 0 1 16 0 Z M6 0 a8 5 0 0 1 16 0 Z" fill="#f5a9c0" stroke-width="2"/>
  <circle cx="17" cy="-68" r="11" fill="#f5a9c0"/>
  <path d="M-14 -48 C-12 -72 22 -70 40 -46 C28 -30 -12 -26 -14 -48 Z" fill="#c4a58e"/>
  <circle cx="-11" cy="-65" r="15" fill="#c4a58e"/>
  <circle cx="-10" cy="-64" r="8.5" fill="#f5a9c0" stroke="none"/>
  <circle cx="40" cy="-47" r="3.5" fill="#f0708f" stroke-width="2"/>
  <path d="M30 -43 l20 10 M27 -41 l10 16 M32 -51 l16 -13" stroke-width="1.5"/>
  <Eye x={18} y={-51} is_shut={eyes_shut}/>
  <Cheek x={9} y={-41}/>
}
