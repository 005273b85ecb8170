// The drag at each stage, and the bends in the rope that's shown. Both read from the top down, as
// the picture does.
import fields
import icons { Icon }
import extra/data_table { column }
import widgets/tabs
import ../leader
import ../picture/lead_rope { drag_color }
import ../rules/climb { Climb, Pose, Surface }
import ../rules/face { Face }
import ../session
import ../words

table Listing | title: Str {
  stages      | "Drag by stage"
  bends       | "Bends in the rope"
}

pub view Tables(climb: Climb, pose: Pose) {
  var listing = Listing.stages

  <section>
    <tabs.Tabs
      id="listings"
      aria-label="Figures"
      items={Listing.all}
      selected={@listing}
      on.select={@listing = value}
    >
      view label(item) { {item.title} }
    </tabs.Tabs>
    <tabs.Panel id="listings">
      match @listing {
        :stages => <Stages climb={climb}/>
        :bends => <Bends climb={climb} pose={pose}/>
      }
    </tabs.Panel>
  </section>
}

pub data StageRow { stage: Int, height: F64, degrees: F64, grams: Int, pose: Int, is_sharp: Bool }
pub StageRow is fields.Fields

fn stage_rows(climb: Climb, face: Face) -> List<StageRow> {
  List.filled_by(climb.stages.size, i => {
    stage = climb.stages[i]
    pose = climb.poses[stage.pose]
    StageRow {
      stage: i,
      height: face.point_at(pose.station).y,
      degrees: pose.drag.total_degrees(),
      grams: stage.grams,
      pose: stage.pose,
      is_sharp: not stage.sharp_edges.is_empty(),
    }
  })
}

view Stages(climb: Climb) {
  live rows = stage_rows(climb, session.crag.face)
  live columns = [
    column("stage", "Up to", width: 92, cell_class: "words"),
    column("height", "Height", sortable: false, width: 62),
    column("degrees", "Bent", sortable: false, width: 56),
    column("grams", "Drag", width: 114),
  ]
  live table =
    data_table.table(@rows, row => "{row.stage}", @columns, default_sort: "-stage", is_paged: false)

  <data_table.Table table={@table} label="Drag by stage" class="figures stages" cards={false}>
    view cell(row, field) {
      match field {
        "stage" => <StageName climb={climb} row={row}/>
        "height" => "{words.meters(row.height)}"
        "degrees" => "{words.degrees(row.degrees)}"
        else => <DragBar grams={row.grams} most={climb.worst_grams()}/>
      }
    }
  </data_table.Table>
}

view StageName(climb: Climb, row: StageRow) {
  <button
    type="button"
    class="plain row-link"
    aria-current={leader.stage == row.stage}
    on.click={leader.go_to(row.pose)}
  >
    {words.goal(climb.plan, row.stage)}
  </button>
  if row.is_sharp {
    <span
      class="sharp"
      role="img"
      aria-label="Contact with a sharp edge"
      data-tip="Contact with a sharp edge"
    >
      <Icon name={icons.triangle_alert}/>
    </span>
  }
}

view DragBar(grams: Int, most: Int) {
  <span class="drag">
    <span class="track">
      <span
        class="bar"
        style.width="{100 * grams / max(most, 1)}%"
        style.background-color="{drag_color(F64(grams))}"
      ></span>
    </span>
    <b>{words.kilograms(grams)}</b>
  </span>
}

pub data BendRow { order: Int, place: Text, surface: Surface, degrees: F64, factor: F64 }
pub BendRow is fields.Fields

fn bend_rows(climb: Climb, pose: Pose) -> List<BendRow> {
  List.filled_by(pose.drag.bends.size, i => {
    bend = pose.drag.bends[i]
    surface = pose.surface(bend)
    place = match bend.cause {
      :clip(position) => "Clip {position + 1}"
      :edge(index) => "{if surface == :sharp_rock { "Sharp edge" } else { "Edge" }} at {words.edge_name(climb.plan.cliff, index)}"
    }

    BendRow { order: i, place, surface, degrees: bend.degrees, factor: bend.factor }
  })
}

view Bends(climb: Climb, pose: Pose) {
  live rows = bend_rows(climb, pose)
  live columns = [
    column("order", "Over", width: 164, cell_class: "words"),
    column("degrees", "Bend", width: 80),
    column("factor", "Adds", width: 80),
  ]
  live table =
    data_table.table(@rows, row => "{row.order}", @columns, default_sort: "-order", is_paged: false)

  <data_table.Table
    table={@table}
    label="Bends in the rope"
    class="figures bends"
    empty="The rope runs straight to the leader."
    cards={false}
  >
    view cell(row, field) {
      match field {
        "order" => <span class={row.surface.name}>{row.place}</span>
        "degrees" => "{words.degrees(row.degrees)}"
        else => "{words.increase(row.factor)}"
      }
    }
  </data_table.Table>
}
