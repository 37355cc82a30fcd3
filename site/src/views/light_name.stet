// Says which light a part of the page is about. A light that stands alone needs no name.
import ../rules/station { Charted }
import ../state
import ./unbroken { Unbroken }

pub view LightName(charted: Charted) {
  if state.has_several {
    <p class="light-name">
      <span class="light-number">"Light {charted.number}"</span>
      " "
      <span class="light-notation"><Unbroken text={charted.description.written}/></span>
    </p>
  }
}

// With several lights, each control's label says whose it is.
pub fn labeled(charted: Charted, label: Str) -> Text {
  if state.has_several { "{label}, light {charted.number}" } else { label }
}
