// The controls under the picture, which move the leader up and down the route.
import icons { Icon }
import ../leader
import ../rules/climb { Climb, Pose }
import ../words

pub view Scrubber(climb: Climb, pose: Pose) {
  live is_at_goal = climb.stages.get(leader.stage)?.pose == leader.pose_index
  live place =
    "{if @is_at_goal { "At" } else { "Climbing to" }} {words.the_goal(climb.plan, leader.stage)}"

  <div class="scrubber">
    <button
      type="button"
      on.click={if leader.play.running { leader.play.stop() } else { leader.play() }}
    >
      if leader.play.running {
        <Icon name={icons.pause}/>"Pause"
      } else {
        <Icon name={icons.play}/>"Climb"
      }
    </button>
    <input
      type="range"
      aria-label="Leader's progress"
      aria-valuetext={@place}
      min="0"
      max={climb.poses.size - 1}
      value={Int(leader.pose_index)}
      on.input={leader.go_to(value)}
    />
    <p class="now"><span>{@place}</span><strong>{words.kilograms(pose.drag.grams)}</strong></p>
  </div>
}
