// The route as text, to edit, copy or paste over.
import browser
import extra/code_view { CodeField, Mark }
import widgets/dialog
import ../mistake_words { explanation }
import ../rules/measurements/mistake { Mistake }
import ../rules/measurements/writing
import ../session

// The text that was last refused, and why.
data Rejection { text: Text, mistake: Mistake }

pub view Measurements(on.close) {
  // Another tab may change the route meanwhile, so this is what tells whether there was an edit.
  var unedited = writing.write(session.plan)
  var text = copy @unedited
  var rejection: Rejection? = none
  var was_kept_open = false
  live is_edited = @text != @unedited
  live marks = if @rejection is some(it) and it.text == @text { marks_for(it) } else { [] }

  fn use_text() {
    @was_kept_open = false
    if @is_edited {
      session.use_measurements(@text) catch mistake {
        @rejection = Rejection { text: @text, mistake }
        return
      }
    }

    on.close()
  }

  fn escape() {
    if @is_edited { @was_kept_open = true } else { on.close() }
  }

  // A stray click outside doesn't close it, since that would lose what has been typed.
  <dialog.AlertDialog
    class="measurements"
    role="dialog"
    aria-labelledby="measurements-title"
    on.close={escape()}
  >
    <h2 id="measurements-title" tabindex="-1" autofocus>"Measurements"</h2>
    <div class="beside">
      <div class="entry" on.mount={element.on_keydown(event => leave_by_tab(event), capture: true)}>
        <CodeField
          aria-label="The route, as text"
          aria-describedby="measurements-mistake"
          aria-invalid={not @marks.is_empty()}
          value={edit @text}
          marks={@marks}
          indent=""
        />
      </div>
      <Guide/>
    </div>
    <footer>
      <div id="measurements-mistake" role="alert">
        if @rejection is some(it) { <p class="alert danger">{explanation(it.mistake)}</p> }
        if @was_kept_open and @is_edited {
          <p class="alert warning">
            "Press Use these to keep your changes, or Close to drop them."
          </p>
        }
      </div>
      <button type="button" id="measurements-close" on.click={on.close()}>"Close"</button>
      <button type="button" id="measurements-use" class="primary" on.click={use_text()}>
        "Use these"
      </button>
    </footer>
  </dialog.AlertDialog>
}

// A CodeField keeps Tab to itself until Escape is pressed, but here that's the dialog's key.
// The field mustn't hear Tab at all, since with no indent to add it deletes a character.
fn leave_by_tab(event: KeyboardEvent) {
  if event.key != "Tab" { return }
  event.prevent_default()
  event.stop_propagation()
  Window.focus(if event.shift_key { "measurements-use" } else { "measurements-close" })
}

fn marks_for(rejection: Rejection) -> List<Mark> {
  line = rejection.mistake.line else return []
  [Mark { line, start: 0, end: rejection.text.lines()[line - 1].size }]
}

view Guide() {
  <div class="guide">
    <p>"Write a line for each thing, in climbing order and in meters."</p>
    <dl>
      <dt><code>"corner HEIGHT OUT"</code></dt>
      <dd>
        "Add " <code>"sharp"</code>
        " if it is. OUT is from the foot, and negative behind it. The first is "
        <code>"corner 0 0"</code> ", and the last is the anchor."
      </dd>
      <dt><code>"bolt DISTANCE SLING"</code></dt>
      <dd>
        "DISTANCE is along the rock from the last corner. SLING is in cm, and 18 if left out."
      </dd>
      <dt><code>"belayer OUT"</code></dt>
      <dd>"It's 1.5 if left out."</dd>
      <dt><code>"kit 12 2 3 2 1"</code></dt>
      <dd>"How many slings of 18, 30, 60, 120 and 180 cm. If it's left out, your kit stays."</dd>
    </dl>
  </div>
}
