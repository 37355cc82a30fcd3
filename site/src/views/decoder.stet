// The field for a light's description, and what each part of it means.
import ../rules/description { Description }
import ../rules/explain { explain }
import ../state
import ./light_name { LightName }
import ./unbroken { Unbroken }

pub view Decoder() {
  live is_stale = state.complaint is not none

  <section class="decoder" aria-label="The description">
    <div class="entry">
      <label for="description">"Light description"</label>
      <input
        id="description"
        class.long={state.typed.size > 40}
        maxlength={state.longest_description}
        autocomplete="off"
        autocapitalize="off"
        spellcheck="false"
        placeholder="Copy it from the chart"
        aria-invalid={if @is_stale { "true" }}
        aria-describedby="complaint"
        value={state.typed}
        on.input={state.set_description(value)}
      />
    </div>
    <p id="complaint" role="status">
      if state.complaint is some(complaint) {
        <Unbroken text="{complaint} "/>
        <span class="muted"><Unbroken text="Still showing {state.readable}."/></span>
      }
    </p>
    for shown in state.lights {
      <div class="explained" class.stale={@is_stale}>
        <LightName shown={shown}/>
        <Parts description={shown.description}/>
      </div>
    }
  </section>
}

view Parts(description: Description) {
  <ol class="parts">
    for index, part in explain(description) key index {
      <li class.omitted={part.written is none} class.long={(part.written else "").size > 14}>
        <span class="written"><Unbroken text={part.written else "not given"}/></span>
        <strong>{part.title}</strong>
        <small>{part.detail}</small>
      </li>
    }
  </ol>
}
