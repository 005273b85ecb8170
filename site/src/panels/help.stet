// Explains the picture, the model behind its figures, and the keys.
import widgets/dialog
import widgets/shortcuts
import ../keys
import ../rules/friction { carabiner_friction, grams_at_belay, grams_per_meter, rock_friction }
import ../rules/sharp { contact_distance }

pub view Help(on.close) {
  <dialog.Dialog class="help" aria-labelledby="help-title" on.close={on.close()}>
    <h2 id="help-title" tabindex="-1" autofocus>"How it works"</h2>
    <p>
      "The rope is pulled taut from the belayer to the leader. Each carabiner can swing as far from its bolt as its sling is long, so a longer sling lets the rope run straighter. A dotted sling is hanging slack."
    </p>
    <p>
      "The pull starts at {grams_at_belay.to_fixed(0)} g and gains {grams_per_meter.to_fixed(0)} g for each meter of rope that's lifted. Every bend multiplies it by e"
      <sup>"μθ"</sup>
      ", where θ is the angle and μ is {carabiner_friction} for a carabiner or {rock_friction} for rock. So a bend low down makes all the bends above it cost more."
    </p>
    <p>
      "The leader is followed up the whole face in small steps, which get smaller near a sharp edge. If the rope or a sling comes within {contact_distance} mm of an edge that's marked sharp at any of them, that's reported."
    </p>
    <p>
      "It's a flat side view with round figures, for comparing one layout with another. It knows nothing of traverses, rock quality or falls, which a longer sling lengthens."
    </p>
    <h3>"Keys"</h3>
    <p>"Tab reaches each bolt or corner. The arrows move it 10 cm, or 50 cm with Shift."</p>
    <shortcuts.Sheet commands={keys.commands}/>
    <footer><button type="button" class="primary" on.click={on.close()}>"Close"</button></footer>
  </dialog.Dialog>
}
