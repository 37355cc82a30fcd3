// The field where the trainee copies a light's real lengths.
import ../rules/station { Charted }
import ../rules/timing { lengths_text }
import ../state
import ./light_name { labeled }
import ./unbroken { Unbroken }

const title = "Lengths from the list of lights"

pub view LengthsField(charted: Charted) {
  <label class="lengths">
    {title}
    <input
      class="figures"
      aria-label={labeled(charted, title)}
      autocomplete="off"
      spellcheck="false"
      placeholder="Optional, as in {lengths_text(charted.light().rhythm)}"
      aria-invalid={if charted.lengths_refusal is not none { "true" }}
      aria-describedby="lengths-refusal-{charted.number}"
      value={state.lengths[charted.number - 1]}
      on.input={state.change_lengths(charted.number, value)}
    />
  </label>
  <p id="lengths-refusal-{charted.number}" class="lengths-refusal" role="status">
    if charted.lengths_refusal is some(reason) { <Unbroken text={reason}/> }
  </p>
}
