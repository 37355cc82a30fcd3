// Says which light a part of the page is about. A light that stands alone needs no name.
import ../rules/notation { Description }
import ../state
import ./unbroken { Unbroken }

pub view LightName(number: Int, description: Description) {
  if state.has_several {
    <h3 class="light-name">
      <span class="light-number">"Light {number}"</span>
      " "
      <span class="light-notation"><Unbroken text={description.written}/></span>
    </h3>
  }
}
