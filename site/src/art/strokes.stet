// The marks that all the drawings are made with.

pub const ink: Literal = "#3b2b3d"

// Gives everything inside it the book's outline.
pub view Inked(children: view()) {
  <g fill="none" stroke={ink} stroke-width="3" stroke-linecap="round" stroke-linejoin="round">
    children()
  </g>
}

// A thick line with an outline, such as an arm, a neck or a handle.
pub view Tube(d: Str, color: Literal, width: Int) {
  <path d={d} fill="none" stroke-width={width + 6}/>
  <path d={d} fill="none" stroke={color} stroke-width={width}/>
}

pub view Eye(x: Int, y: Int, is_shut: Bool) {
  if is_shut {
    <path d="M{x - 5} {y} q5 6 10 0" stroke-width="2.5"/>
  } else {
    <circle cx={x} cy={y} r="4.5" fill={ink} stroke="none"/>
    <circle cx={x + 1} cy={y - 2} r="1.5" fill="white" stroke="none"/>
  }
}

pub view Cheek(x: Int, y: Int) {
  <ellipse cx={x} cy={y} rx="6" ry="4" fill="#ff7d8a" opacity="0.55" stroke="none"/>
}

pub view Shine(d: Str) {
  <path d={d} stroke="white" stroke-width="4" opacity="0.6"/>
}
