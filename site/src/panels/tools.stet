// The choice between placing bolts and shaping the rock, and the controls for each.
import widgets/tabs
import ./bolt_list { BoltList }
import ../editing
import ../rules/plan { Plan }
import ../targets { Tool }

pub view Tools(plan: Plan) {
  <section>
    <tabs.Tabs
      id="tools"
      aria-label="Tools"
      items={Tool.all}
      selected={editing.tool}
      on.select={editing.use_tool(value)}
    >
      view label(tool) { {tool.title} }
    </tabs.Tabs>
    <tabs.Panel id="tools" class="stack">
      match editing.tool {
        :bolts => {
          <p class="hint">
            "Drag a bolt along the rock, or click the rock's face to add one. You can move the belayer too."
          </p>
          <BoltList plan={plan}/>
        }
        :rock => {
          <p class="hint">
            "Drag a corner to make ledges, roofs and hanging rock, or pull a new one from a + between two."
          </p>
        }
      }
    </tabs.Panel>
  </section>
}
