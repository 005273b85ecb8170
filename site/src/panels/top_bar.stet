// The page's title, and the buttons that act on the whole plan.
import icons { Icon }
import widgets/menus
import widgets/toasts
import ./help { Help }
import ./measurements { Measurements }
import ../examples { Example }
import ../session
import ../sharing

action start_from(example: Example) {
  restart if running

  if await session.open_route(example.plan(), "Start from “{example.title}”?") {
    toasts.show("Opened “{example.title}”. Undo brings back what you had.")
  }
}

pub view TopBar() {
  var shows_help = false
  var shows_measurements = false

  <header>
    <hgroup>
      <h1><Icon name={icons.mountain}/>"Climbing Rope Drag"</h1>
      <p>"See where the rope fights you, before anyone drills."</p>
    </hgroup>
    <div class="row">
      <button
        type="button"
        class="icon ghost"
        aria-label="Undo"
        data-tip="Undo"
        disabled={not session.can_undo}
        on.click={session.undo()}
      >
        <Icon name={icons.undo_2}/>
      </button>
      <button
        type="button"
        class="icon ghost"
        aria-label="Redo"
        data-tip="Redo"
        disabled={not session.can_redo}
        on.click={session.redo()}
      >
        <Icon name={icons.redo_2}/>
      </button>
      <menus.Menu class="ghost">
        view label() { "Start from" <Icon name={icons.chevron_down}/> }
        for example in Example.all {
          <menus.MenuItem on.click={start_from(example)}>{example.title}</menus.MenuItem>
        }
      </menus.Menu>
      <button
        type="button"
        class="ghost"
        aria-label="Measurements"
        on.click={@shows_measurements = true}
      >
        <Icon name={icons.ruler}/><span class="wide-only">"Measurements"</span>
      </button>
      <button type="button" class="ghost" aria-label="Copy link" on.click={sharing.copy_link()}>
        <Icon name={icons.link}/><span class="wide-only">"Copy link"</span>
      </button>
      <button type="button" class="ghost" aria-label="How it works" on.click={@shows_help = true}>
        <Icon name={icons.info}/><span class="wide-only">"How it works"</span>
      </button>
    </div>
    if session.shows_unreadable_notice {
      <div class="alert warning" role="alert">
        <p>"The route saved in this browser couldn't be read, so this is an example."</p>
        <button type="button" class="small" on.click={session.dismiss_notice()}>"Dismiss"</button>
      </div>
    }
    if @shows_measurements { <Measurements on.close={@shows_measurements = false}/> }
    if @shows_help { <Help on.close={@shows_help = false}/> }
  </header>
}
