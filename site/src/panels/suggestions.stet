// The suggested changes of sling, in the order in which they build on each other.
import ../rules/advice { Advice }
import ../rules/kit { Sling }
import ../suggesting
import ../words

pub view Suggestions() {
  <section
    class="suggestions"
    aria-labelledby="suggestions-title"
    aria-busy={not suggesting.is_current}
    tabindex="-1"
  >
    <header>
      <h2 id="suggestions-title">"Where a longer sling helps"</h2>
      if suggesting.advice is some(advice) and advice.suggestions.size > 1 {
        <FollowButton
          count={advice.suggestions.size}
          class="primary small"
          on.pointerenter={suggesting.show_preview(advice.suggestions.size)}
          on.pointerleave={suggesting.show_preview(0)}
        >
          "Apply all"
        </FollowButton>
      }
    </header>
    if suggesting.advice is some(advice) {
      <Steps advice={advice}/>
    } else {
      <p class="hint">"Trying the slings in the kit…"</p>
    }
  </section>
}

view Steps(advice: Advice) {
  if advice.suggestions.is_empty() {
    <p class="hint">
      "There's no bolt where a longer sling from this kit would lower the worst drag by 0.1 kg without bringing a sharp edge into a stage that's now clear of it. Try moving a bolt or the belayer."
    </p>
  } else {
    <ol>
      for index in 0..advice.suggestions.size { <Step advice={advice} index={index}/> }
    </ol>
  }
}

view Step(advice: Advice, index: Size) {
  suggestion = advice.suggestions.get(index) else return
  (change, before, after) = (suggestion.change, advice.climb_after(index), suggestion.after)
  was = before.plan.bolts[change.position].sling

  <li
    on.pointerenter={suggesting.show_preview(index + 1)}
    on.pointerleave={suggesting.show_preview(0)}
  >
    <div>
      <p class="change">
        <b>"{if index == 0 { "Bolt" } else { "Then bolt" }} {change.position + 1}: "</b>
        "{was.centimeters} → " <Length sling={change.sling}/>
        if change.donor is some(donor) { ", swapped with bolt {donor + 1}" }
      </p>
      for edge in before.sharp_edges {
        if after.sharp_edges.has(edge) { continue }
        <p class="clears">"Clears the sharp edge at {words.edge_name(before.plan.cliff, edge)}"</p>
      }
    </div>
    <span class="result">{words.kilograms(after.worst_grams())}</span>
    <FollowButton count={index + 1} class="small">
      if index == 0 { "Apply" } else { "Apply first {index + 1}" }
    </FollowButton>
    if advice.warning(index) is some(rise) {
      <p class="heavier">
        "Heavier at {words.the_goal(before.plan, rise.stage)}: {words.kilograms(rise.from_grams)} → {words.kilograms(rise.to_grams)}"
      </p>
    }
  </li>
}

view Length(sling: Sling) {
  <b class="length {sling.name}">{sling.label()}</b>
}

view FollowButton(count: Size, children: view(), ...button) {
  <button
    type="button"
    disabled={not suggesting.is_current}
    on.click={suggesting.follow(count)}
    on.focus={suggesting.show_preview(count)}
    on.blur={suggesting.show_preview(0)}
    ...
  >
    children()
  </button>
}
