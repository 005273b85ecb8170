// What the picture's colors and marks mean.
pub view Legend() {
  <ul class="legend" aria-label="Key to the picture">
    <li><span class="pull"></span>"The rope's pull, from 1 kg to 8 kg"</li>
    <li><span class="bend">"+20%"</span>"What a bend adds to the pull"</li>
    <li><span class="mark rubbing"></span>"An edge that the rope rubs"</li>
    <li><span class="mark sharp"></span>"A sharp edge that's touched"</li>
  </ul>
}
