// The field where the trainee copies a light's real lengths.
import ../rules/station { ShownLight }
import ../rules/timing { lengths_text }
import ../state
import ./light_name { labeled }
import ./unbroken { Unbroken }

const title = "Lengths from the list of lights"

pub view LengthsField(shown: ShownLight) {
  <label class="lengths">
    {title}
    <input
      class="figures"
      aria-label={labeled(shown, title)}
      autocomplete="off"
      spellcheck="false"
      placeholder="Optional, as in {lengths_text(shown.light().rhythm)}"
      aria-invalid={if shown.lengths_refusal is not none { "true" }}
      aria-describedby="lengths-refusal-{shown.number}"
      value={state.lengths[shown.number - 1]}
      on.input={state.change_lengths(shown.number, value)}
    />
  </label>
  <p id="lengths-refusal-{shown.number}" class="lengths-refusal" role="status">
    if shown.lengths_refusal is some(reason) { <Unbroken text={reason}/> }
  </p>
}
