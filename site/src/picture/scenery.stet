// The valley behind the cliff. It runs well past the picture's edges, to fill a frame of any shape.
import random
import ../rules/sheet { Sheet }

const far_towers = towers(seed: 5, tallest: 1150, widest: 720)
const middle_towers = towers(seed: 12, tallest: 700, widest: 560)
const near_towers = towers(seed: 3, tallest: 210, widest: 620)

// A row of karst towers, with steep sides and round tops.
fn towers(seed: Int, tallest: Int, widest: Int) -> Text {
  var rng = random.new(seed), x = -2000, path = "M{x},0"
  while x < 4000 {
    width = widest / 2 + rng.below(widest / 2)
    peak = tallest * (45 + rng.below(55)) / 100
    saddle = peak * (35 + rng.below(25)) / 100
    middle = x + width * (40 + rng.below(20)) / 100
    path.add(" C{x + width / 5},{-saddle} {x + width / 12},{-peak} {middle},{-peak}")
    path.add(" C{x + width * 9 / 10},{-peak} {x + width * 3 / 4},{-saddle} {x + width},{-saddle}")
    x += width
  }

  "{path} V0 Z"
}

pub view Valley() {
  <defs>
    <linearGradient id="sky" gradientUnits="userSpaceOnUse" x1="0" y1="-1900" x2="0" y2="0">
      <stop offset="0" class="sky-high"/>
      <stop offset="1" class="sky-low"/>
    </linearGradient>
    <linearGradient id="mist" gradientUnits="userSpaceOnUse" x1="0" y1="-800" x2="0" y2="0">
      <stop offset="0" class="sky-low" stop-opacity="0"/>
      <stop offset="1" class="sky-low" stop-opacity="0.7"/>
    </linearGradient>
  </defs>
  <rect x="-3000" y="-4000" width="7000" height="4000" fill="url(#sky)"/>
  <circle class="sun" cx="1330" cy="-1510" r="66"/>
  <path class="far" d={far_towers}/>
  <rect x="-3000" y="-800" width="7000" height="800" fill="url(#mist)"/>
  <path class="middle" d={middle_towers}/>
  <rect x="-3000" y="-800" width="7000" height="800" fill="url(#mist)"/>
  <path class="near" d={near_towers}/>
}

pub view Ground() {
  <rect class="earth" x="-3000" y="0" width="7000" height="2000"/>
  <rect class="grass" x="-3000" y="0" width="7000" height="16"/>
}

// Heights in meters, up the right-hand edge. There are fewer where they'd be crowded.
pub view Ruler(sheet: Sheet, pixel: F64) {
  (step, edge) = (if pixel <= 85.0 { 2 } else { 5 }, sheet.right() / 10)

  for mark in 1..=(sheet.top() - 100 * sheet.size) / (1000 * step) {
    meters = mark * step
    <line
      class="level"
      x1={edge - 450 * sheet.size}
      x2={edge + 250 * sheet.size}
      y1={-100 * meters}
      y2={-100 * meters}
    />
    <text
      class="height"
      x={edge - 3 * sheet.size / 2}
      y={-100 * meters - 10}
      font-size={1.1 * pixel}
    >
      "{meters} m"
    </text>
  }
}
