// The tomato plant on the windowsill.

const flowering = 0.45
const fruiting = 0.7

// Each branch leaves the stem this far up, to the left or the right.
const branches = [
  (26.0, -1.0), (38.0, 1.0), (66.0, -1.0), (88.0, 1.0), (114.0, -1.0), (138.0, 1.0), (162.0, -1.0),
  (180.0, 1.0),
]

const trusses = [
  (-27.0, 58.0), (-44.0, 49.0), (29.0, 74.0), (45.0, 66.0), (-30.0, 104.0), (27.0, 124.0),
  (-22.0, 148.0),
]

// `growth` goes from 0 for a seedling, to 1 when the fruit is ripe.
pub view Tomato(growth: F64) {
  height = 42.0 + 146.0 * growth

  <svg class="tomato" viewBox="-90 -215 180 280" role="img" aria-label={describe(growth)}>
    <path d="M6 0V-205" stroke="#c9a66b" stroke-width="3" stroke-linecap="round"/>
    <path
      d="M0 2Q-6 {-height / 2.0} 1 {-height}"
      fill="none"
      stroke="#5c9a43"
      stroke-width={3.0 + 2.5 * growth}
      stroke-linecap="round"
    />
    for index, (up, side) in branches key index {
      if up < height {
        <Branch up={up} side={side} size={min(1.0, 0.5 + (height - up) / 110.0)}/>
      }
    }
    for index, (x, up) in trusses key index {
      if growth >= flowering and up + 20.0 < height { <Fruit x={x} y={-up} growth={growth}/> }
    }
    <path d="M-38 12H38L29 65H-29Z" fill="#b85c38"/>
    <path d="M-38 12H38L37 20H-37Z" fill="#96462a"/>
    <rect x="-43" y="0" width="86" height="15" rx="3" fill="#cf7048"/>
  </svg>
}

fn describe(growth: F64) -> Str {
  if growth >= 1.0 { return "A tomato plant with ripe fruit" }
  if growth >= fruiting { return "A tomato plant with green fruit" }
  if growth >= flowering { "A tomato plant in flower" } else { "A young tomato plant" }
}

view Branch(up: F64, side: F64, size: F64) {
  <g transform="translate(-2 {-up}) scale({side * size} {size}) rotate(-20)" fill="#63a84a">
    <path d="M0 0Q30 -8 58 0" fill="none" stroke="#5c9a43" stroke-width="2.5"/>
    <path d="M50 -2Q66 -14 84 6Q60 14 50 -2Z"/>
    <path d="M22 -4Q20 -24 42 -27Q42 -8 22 -4Z" fill="#78bd5a"/>
    <path d="M32 -4Q30 14 50 20Q52 2 32 -4Z" fill="#4f9140"/>
  </g>
}

view Fruit(x: F64, y: F64, growth: F64) {
  <g transform="translate({x} {y})">
    <path d="M0 -6Q0 -18 {-x} -18" fill="none" stroke="#5c9a43" stroke-width="1.6"/>
    if growth < fruiting {
      <path d="M0 -12L2 -7L7 -7L3 -3L5 2L0 -1L-5 2L-3 -3L-7 -7L-2 -7Z" fill="#f7d038"/>
    } else {
      <circle
        r={if growth < 1.0 { 8 } else { 11 }}
        fill={if growth < 1.0 { "#a5c95a" } else { "#e5432e" }}
      />
      <circle cx="-3.5" cy="-2.5" r="2.2" fill="#ffffff66"/>
      <path d="M-6 -8L0 -11L6 -8L1 -7L0 -4L-1 -7Z" fill="#3f7d35"/>
    }
  </g>
}
