import widgets/dialog
import widgets/toasts
import widgets/tooltips
import ./keys
import ./leader
import ./panels/kit_list { KitList }
import ./panels/legend { Legend }
import ./panels/scrubber { Scrubber }
import ./panels/suggestions { Suggestions }
import ./panels/summary { Summary }
import ./panels/tables { Tables }
import ./panels/tools { Tools }
import ./panels/top_bar { TopBar }
import ./picture/sketch { Sketch }
import ./session

view Page() {
  <div class="app" on.keydown={keys.press(event)}>
    <TopBar/>
    <main>
      <div class="picture">
        <Sketch/>
        if session.climb is some(climb) and leader.pose is some(pose) {
          <Scrubber climb={climb} pose={pose}/>
        }
      </div>
      <div class="panels">
        <div class="panel inputs">
          <Tools plan={session.plan}/>
          <KitList plan={session.plan}/>
          <Legend/>
        </div>
        <div class="panel results"><Results/></div>
      </div>
    </main>
    <dialog.ConfirmDialog/>
    <toasts.ToastList/>
    <tooltips.Tooltips/>
  </div>
}

view Results() {
  if session.climb is some(climb) and leader.pose is some(pose) {
    <Summary climb={climb}/>
    <Suggestions/>
    <Tables climb={climb} pose={pose}/>
    <p class="hint small-print">
      "These are estimates of friction. They don't say whether a bolt, a sling or a fall is safe."
    </p>
  } else {
    <p class="alert danger" role="alert">
      "The page couldn't work out how the rope lies here, so it can't give the drag or check the sharp edges. Move a bolt or a corner a little, or undo the last change."
    </p>
  }
}
