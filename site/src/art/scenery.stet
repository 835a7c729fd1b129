// The parts that the outdoor backdrops share. They have no outlines, so that the cast stands out.

pub view Sky(color: Literal) {
  <rect width="800" height="560" fill={color} stroke="none"/>
}

pub view Sun(x: Int, y: Int, color: Literal = "#ffd85e") {
  <circle cx={x} cy={y} r="64" fill={color} opacity="0.25" stroke="none"/>
  <circle cx={x} cy={y} r="44" fill={color} stroke="none"/>
}

pub view Cloud(x: Int, y: Int) {
  <path
    d="M{x} {y} a18 18 0 0 1 6 -35 a30 30 0 0 1 56 -10 a22 22 0 0 1 36 14 a16 16 0 0 1 2 31 Z"
    fill="white"
    opacity="0.9"
    stroke="none"
  />
}

pub view Hills(y: Int, color: Literal) {
  <path d="M0 {y} q130 -70 270 -10 t270 -14 t260 -4 V560 H0 Z" fill={color} stroke="none"/>
}

pub view Castle(x: Int, y: Int, scale: F64, stone: Literal = "#b3a2dc") {
  <g transform="translate({x} {y}) scale({scale})" stroke="none">
    <rect x="-70" y="-70" width="140" height="110" fill={stone}/>
    for (across, height) in [(-70, 105), (0, 150), (70, 105)] key across {
      <rect x={across - 22} y={-height} width="44" height={height + 40} fill={stone}/>
      <path d="M{across - 30} {-height} l29 -52 v-26 l28 9 l-26 9 v8 l29 52 Z" fill="#d9738b"/>
      <rect x={across - 6} y={18 - height} width="12" height="22" rx="6" fill="#ffe38a"/>
    }
    <path d="M-18 40 v-68 a18 18 0 0 1 36 0 v68 Z" fill="#7d6aa8"/>
  </g>
}

// A scatter of flowers along the bottom of the picture.
pub view Flowers() {
  for x in 18..800 by 59 {
    <g transform="translate({x} {512 + x * 11 % 38})" stroke="none">
      <path
        d="M-4 -4 a4.5 4.5 0 1 1 8 0 a4.5 4.5 0 1 1 0 8 a4.5 4.5 0 1 1 -8 0 a4.5 4.5 0 1 1 0 -8"
        fill={if x % 2 == 0 { "white" } else { "#ffc2d4" }}
      />
      <circle r="3.5" fill="#f7b733"/>
    </g>
  }
}

// Water in front of the cast, from `y` down.
pub view Waves(y: Int, color: Literal) {
  <path
    class="waves"
    d={"M-100 {y}" + " q25 -14 50 0 t50 0".repeat(10) + " V560 H-100 Z"}
    fill={color}
    stroke="none"
  />
}
