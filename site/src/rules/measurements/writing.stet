// Writes a route as measurements.
import ./decimals { write_millimeters }
import ./tape
import ../cliff { Cliff, stations_per_side }
import ../face { Face }
import ../plan { Bolt, Plan }

pub fn write(plan: Plan) -> Text {
  foot = plan.cliff.corners[0].at.x
  var lines = List<Text>()
  for index, corner in plan.cliff.corners {
    place = "{write_millimeters(corner.at.y)} {write_millimeters(corner.at.x - foot)}"
    lines.push("corner {place}{if corner.is_sharp { " sharp" } else { "" }}")
    for bolt in plan.bolts {
      if bolt.station / stations_per_side != index { continue }
      lines.push("bolt {decimals.write(distance_of(bolt, plan.cliff))} {bolt.sling.centimeters}")
    }
  }

  lines.push("belayer {write_millimeters(Face(plan.cliff).belay_point(plan.belay_x).x - foot)}")
  lines.push("kit {plan.kit.counts.map(count => "{count}").join(" ")}")
  lines.join("\n")
}

// How far the bolt is from the corner before it. The anchor has no side to measure along.
fn distance_of(bolt: Bolt, cliff: Cliff) -> Int {
  (side, count) = (bolt.station / stations_per_side, bolt.station % stations_per_side)
  if count == 0 { 0 } else { tape.distance_for(count, cliff.squared_side_length(side)) }
}
