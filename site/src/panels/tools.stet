// The choice between placing bolts and shaping the rock, and the controls for each.
import icons { Icon }
import widgets/tabs
import ./bolt_list { BoltList }
import ../editing
import ../rules/cliff { Cliff }
import ../rules/plan { Plan }
import ../session
import ../targets { Tool }
import ../words

pub view Tools(plan: Plan) {
  <section class="tools">
    <tabs.Tabs
      id="tools"
      aria-label="Tools"
      items={Tool.all}
      selected={editing.tool}
      on.select={editing.use_tool(value)}
    >
      view label(tool) { {tool.title} }
    </tabs.Tabs>
    <tabs.Panel id="tools" class="stack">
      match editing.tool {
        :bolts => {
          <p class="hint">
            "Drag a bolt along the rock, or click the rock's face to add one. You can move the belayer too."
          </p>
          <BoltList plan={plan}/>
          <button
            type="button"
            class="small"
            on.click={editing.add(:new_bolt(targets.widest_gap(session.crag)))}
          >
            <Icon name={icons.plus}/>"Add a bolt"
          </button>
        }
        :rock => {
          <p class="hint">
            "Drag a corner to make ledges, roofs and hanging rock, or pull a new one from a + between two."
          </p>
          if editing.selected is some(:corner(index)) {
            <CornerCard cliff={plan.cliff} index={index}/>
          } else {
            <p class="hint">"Select a corner to mark its edge as sharp, or to remove it."</p>
          }
        }
      }
    </tabs.Panel>
  </section>
}

view CornerCard(cliff: Cliff, index: Size) {
  corner = cliff.corners.get(index) else return
  is_anchor = index == cliff.corners.size - 1

  <div class="card stack corner-card">
    <h2>
      if index == 0 { "The foot" } else if is_anchor { "The anchor" } else { "Corner {index + 1}" }
      <small class="muted">" · {words.corner_height(cliff, index)} up"</small>
    </h2>
    <label>
      <input
        type="checkbox"
        role="switch"
        checked={corner.is_sharp}
        on.change={editing.toggle_sharp()}
      />
      "Sharp edge"
    </label>
    <div class="row">
      <button
        type="button"
        class="small"
        disabled={is_anchor}
        on.click={editing.add(:new_corner(index))}
      >
        "Add one after"
      </button>
      <button
        type="button"
        class="small"
        disabled={not cliff.can_lose(index)}
        on.click={editing.remove_selected()}
      >
        "Remove"
      </button>
    </div>
  </div>
}
