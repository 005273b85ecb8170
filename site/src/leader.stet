// How far up the route the leader is shown.
import ./rules/cliff { Station }
import ./session

// While this is none, the leader is at the anchor, wherever that's moved to. They're also there if
// the route has become too short for it.
var wanted: Station? = none

pub live pose_index =
  session.climb?.pose_index_at_or_above(@wanted else session.plan.cliff.anchor()) else 0

pub live pose = session.climb?.poses.get(@pose_index)
live is_at_top = session.climb?.poses.get(@pose_index + 1) is none

pub live stage = session.climb?.stage_of(@pose_index) else 0

pub fn go_to(index: Int) {
  play.stop()
  show(index)
}

fn show(index: Int) {
  poses = session.climb?.poses else return
  @wanted = if index >= poses.size - 1 { none } else { poses[max(index, 0)].station }
}

// Climbs on from here, or from the ground if the leader is at the top, and pauses at each clip.
pub action play() {
  skip if running

  if @is_at_top { show(0) }
  while not @is_at_top {
    is_clipping = session.climb?.stages.any(stage => stage.pose == @pose_index) else return
    await sleep(if is_clipping { 450ms } else { 55ms })
    show(@pose_index + 1)
  }
}
