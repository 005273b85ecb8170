import ./picture/sketch { Sketch }

view Page() {
  <div class="app">
    <header><h1>"Climbing Rope Drag"</h1></header>
    <main><Sketch/></main>
  </div>
}
