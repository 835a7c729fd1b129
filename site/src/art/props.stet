// Things that several pictures use.
import ./strokes { Tube }

pub type Point = (Int, Int)

pub view Noise(at: Point, text: Str, size: Int = 26) {
  <text
    class="noise"
    transform="translate({at.0} {at.1}) rotate(-5)"
    text-anchor="middle"
    font-size={size}
    font-weight="900"
    fill="#fff6c9"
    stroke-width="6"
    paint-order="stroke"
  >
    {text}
  </text>
}

// Liquid that arcs from a spout toward `over`, and splashes where it lands.
pub view Stream(from: Point, over: Point, to: Point, color: Literal = "#7fd0f7") {
  curve = "M{from.0} {from.1} Q{over.0} {over.1} {to.0} {to.1}"

  <g class="stream">
    <Tube d={curve} color={color} width={11}/>
    <path class="flowing" d={curve} stroke="white" stroke-dasharray="10 22" opacity="0.8"/>
    for angle in [-85, -45, 45, 85] {
      <path
        transform="translate({to.0} {to.1}) rotate({angle})"
        d="M0 -16 L-6 -36 a6.5 6.5 0 1 1 12 0 Z"
        fill={color}
        stroke-width="2"
      />
    }
  </g>
}
