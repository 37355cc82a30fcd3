// Says which light a part of the page is about. A light that stands alone needs no name.
import ../rules/station { Charted }
import ../state
import ./unbroken { Unbroken }

pub view LightName(charted: Charted) {
  if state.has_several {
    <p class="light-name">
      <span class="light-number">"Light {charted.number}"</span>
      " "
      <span class="light-notation"><Unbroken text={charted.description.written}/></span>
    </p>
  }
}
