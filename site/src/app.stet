import ./leader
import ./panels/scrubber { Scrubber }
import ./picture/sketch { Sketch }
import ./session

view Page() {
  <div class="app">
    <header><h1>"Climbing Rope Drag"</h1></header>
    <main>
      <Sketch/>
      if session.climb is some(climb) and leader.pose is some(pose) {
        <Scrubber climb={climb} pose={pose}/>
      }
    </main>
  </div>
}
