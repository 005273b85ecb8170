// Works out the advice whenever the plan comes to rest.
import ./leader
import ./rules/advice { Advice }
import ./rules/climb { Pose }
import ./rules/folding { Folding }
import ./rules/search { Search }
import ./session

// The last advice stays, faded, until there's new, so that the panel doesn't jump during a drag.
pub var advice: Advice? = none
pub live is_current = @advice?.start.plan == session.plan

// How many of the suggestions are being tried out in the picture.
var previewed: Size = 0
pub live preview = preview_pose()

task advise {
  run while not session.is_drafting
  restart on session.plan

  @previewed = 0
  await sleep(100ms)
  var search = Search(session.climb else return)

  // Each pause lets the page answer the person, and start over if they've changed something.
  while search.advance() { await sleep(1ms) }
  var folding = Folding(search.advice)
  while folding.advance() { await sleep(1ms) }
  @advice = folding.advice
}

fn preview_pose() -> Pose? {
  if @previewed == 0 or not @is_current { return none }
  after = (try @advice?.suggestions.get(@previewed - 1)).after
  after.pose_exactly_at(try leader.pose?.station)
}

pub fn show_preview(count: Size) { @previewed = count }

// Follows this many of the suggestions, from the first.
pub fn follow(count: Size) {
  if @is_current and @advice is some(advice) and count <= advice.suggestions.size {
    session.replace_plan(advice.climb_after(count).plan)
  }
}
