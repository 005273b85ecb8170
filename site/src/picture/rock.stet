// The cliff: streaked limestone, with jungle on top.
import random
import ./paper
import ../rules/cliff { Cliff }
import ../rules/sheet { Sheet }
import ../rules/vector { Vector }

data Blot { x: Int, y: Int, width: Int, height: Int, shade: Int }

const streaks = scatter(seed: 8, count: 190, widest: 26, tallest: 330)
const pockets = scatter(seed: 2, count: 150, widest: 13, tallest: 10)

fn scatter(seed: Int, count: Int, widest: Int, tallest: Int) -> List<Blot> {
  var rng = random.new(seed), blots = List<Blot>()
  for _ in 0..count {
    blots.push(Blot {
      x: rng.below(2000) - 700,
      y: -rng.below(1750),
      width: widest / 4 + rng.below(widest),
      height: tallest / 3 + rng.below(tallest),
      shade: rng.below(3),
    })
  }

  blots
}

pub view Rock(cliff: Cliff, sheet: Sheet) {
  // The outline's first and last points are far out on the ground and on the top.
  live profile = cliff.outline()[1..=cliff.corners.size + 1].map(Vector.of)
  live summit = @profile[@profile.size - 1]
  live back = sheet.left / 10 - 300 * sheet.size
  live shape = "{@back},0 {paper.line(@profile)} {@back},{paper.y(@summit)}"

  <clipPath id="rock"><polygon points={@shape}/></clipPath>
  <polygon class="limestone" points={@shape}/>
  <g clip-path="url(#rock)">
    <g transform={paper.fill(sheet)}><Texture/></g>
    for width in [260, 150, 60] {
      <polyline class="weathering" points={paper.line(@profile)} stroke-width={width}/>
    }
  </g>
  <polyline class="face" points={paper.line(@profile)}/>
  <g transform="{paper.move_to(@summit)} scale({sheet.scale()})"><Jungle/></g>
}

view Texture() {
  for i, streak in streaks key i {
    <ellipse
      class="streak shade-{streak.shade}"
      cx={streak.x}
      cy={streak.y}
      rx={streak.width}
      ry={streak.height}
    />
  }
  for i, pocket in pockets key i {
    <ellipse class="pocket" cx={pocket.x} cy={pocket.y} rx={pocket.width} ry={pocket.height}/>
  }
}

// Bushes and vines, leading back from the top of the cliff.
view Jungle() {
  for i in 0..60 {
    (x, size) = (-30 - i * 46, 30 + i * 37 % 29)
    <path class="vine" d="M{x - 14},0 q-12,{size} 0,{size * 2} t0,{i * 53 % 70}"/>
    <circle class="bush shade-{i % 3}" cx={x} cy={-size / 3 - i * 13 % 17} r={size}/>
  }
}
