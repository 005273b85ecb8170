// The slings that the climber carries, and how many of each are spare.
import icons { Icon }
import ../rules/kit { Count, Sling, max_count }
import ../rules/plan { Plan }
import ../session

fn add_to_kit(sling: Sling, extra: Int) {
  session.change(it => it.set_kit_count(sling, Count.of(it.kit.count(sling) + extra) else return))
}

pub view KitList(plan: Plan) {
  <section class="kit-list" aria-labelledby="kit-title">
    <h2 id="kit-title">"Climber's kit"</h2>
    <ul class="kit">
      for sling in Sling.all {
        count = plan.kit.count(sling)
        <li class={sling.name}>
          <span class="swatch"></span>
          <span class="length">{sling.label()}</span>
          <small class="muted">"{plan.spare(sling)} spare"</small>
          <button
            type="button"
            class="icon ghost small"
            aria-label="One fewer {sling.label()} sling"
            disabled={count == 0}
            on.click={add_to_kit(sling, -1)}
          >
            <Icon name={icons.minus}/>
          </button>
          <span class="count">{count}</span>
          <button
            type="button"
            class="icon ghost small"
            aria-label="One more {sling.label()} sling"
            disabled={count == max_count}
            on.click={add_to_kit(sling, 1)}
          >
            <Icon name={icons.plus}/>
          </button>
        </li>
      }
    </ul>
  </section>
}
