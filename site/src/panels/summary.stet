// The figure that matters most, and the warning about sharp edges.
import icons { Icon }
import ../leader
import ../picture/lead_rope { drag_color }
import ../rules/climb { Climb }
import ../words

pub view Summary(climb: Climb) {
  stage = climb.worst_stage()
  drag = climb.poses[climb.stages[stage].pose].drag

  <section class="summary" aria-labelledby="summary-title">
    <h2 id="summary-title">"Worst drag at a clip"</h2>
    <p class="figure">
      <strong style.border-color="{drag_color(F64(drag.grams))}">
        {words.kilograms(drag.grams)}
      </strong>
      <span>
        "to pull up rope at {words.the_goal(climb.plan, stage)}. With no friction it would be {words.kilograms(drag.frictionless_grams)}."
      </span>
    </p>
    <div role="status"><SharpEdges climb={climb}/></div>
  </section>
}

view SharpEdges(climb: Climb) {
  if not climb.sharp_edges.is_empty() {
    <div class="sharp-report">
      <p>
        <Icon name={icons.triangle_alert}/>
        "Contact with {climb.sharp_edges.size.with_noun("sharp edge", "sharp edges")}"
      </p>
      <ul>
        for edge in climb.sharp_edges.reversed() { <SharpEdge climb={climb} edge={edge}/> }
      </ul>
    </div>
  } else if climb.plan.cliff.corners.any(corner => corner.is_sharp) {
    <p class="all-clear">
      <Icon name={icons.check}/>"Nothing touches an edge that's marked sharp."
    </p>
  } else {
    <p class="hint">"No edge is marked sharp."</p>
  }
}

view SharpEdge(climb: Climb, edge: Size) {
  name = words.edge_name(climb.plan.cliff, edge)
  first_pose = climb.poses.find_where(pose => pose.sharp_edges.has(edge)) else return
  stage = climb.stage_of(first_pose)

  <li>
    <span>"At {name}, first on the way to {words.the_goal(climb.plan, stage)}"</span>
    <button
      type="button"
      class="link"
      aria-label="Show the contact at {name}"
      on.click={leader.go_to(first_pose)}
    >
      "Show"
    </button>
  </li>
}
