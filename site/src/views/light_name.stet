// Says which light a part of the page is about. A light that stands alone needs no name.
import ../rules/station { ShownLight }
import ../state
import ./unbroken { Unbroken }

pub view LightName(shown: ShownLight) {
  if state.has_several {
    <p class="light-name">
      <span class="light-number">"Light {shown.number}"</span>
      " "
      <span class="light-notation"><Unbroken text={shown.description.written}/></span>
    </p>
  }
}

// With several lights, each control's label says whose it is.
pub fn labeled(shown: ShownLight, label: Str) -> Text {
  if state.has_several { "{label}, light {shown.number}" } else { label }
}
