// The bolts from the top down, as in the picture, each with its choice of sling.
import icons { Icon }
import ../editing
import ../rules/kit { Sling }
import ../rules/plan { Bolt, Plan }
import ../session

pub view BoltList(plan: Plan) {
  if plan.bolts.is_empty() {
    <p class="muted">"There are no bolts yet."</p>
  } else {
    <p class="caption" aria-hidden="true"><span>"Bolt"</span>"Sling, in cm"</p>
  }
  <ul class="bolts" tabindex="-1">
    for from_top, bolt in plan.bolts.reversed() {
      <BoltRow plan={plan} bolt={bolt} position={plan.bolts.size - 1 - from_top}/>
    }
  </ul>
}

view BoltRow(plan: Plan, bolt: Bolt, position: Size) {
  <li
    class.selected={editing.selected == :bolt(bolt.id)}
    on.focusin={editing.select(:bolt(bolt.id))}
  >
    <span class="number-disc">{position + 1}</span>
    <div class="slings" role="group" aria-label="Sling on bolt {position + 1}">
      for sling in Sling.all {
        <button
          type="button"
          class="plain {sling.name}"
          class.none-spare={plan.spare(sling) == 0}
          aria-label="{sling.label()} on bolt {position + 1}"
          aria-pressed={bolt.sling == sling}
          on.click={session.change(it => it.set_sling(position, sling))}
        >
          {sling.centimeters}
        </button>
      }
    </div>
    <button
      type="button"
      class="icon ghost small"
      aria-label="Remove bolt {position + 1}"
      on.click={session.change(it => it.remove_bolt(bolt.id))}
    >
      <Icon name={icons.x}/>
    </button>
  </li>
}
