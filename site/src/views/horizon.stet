// Why each light reaches as far as it does: the curve of the sea, and each color's two limits.
import ../rules/color { Color }
import ../rules/explain { range_text }
import ../rules/light { Light }
import ../rules/numbers { meters_text, miles_text, scaled_text }
import ../rules/reach { Reach }
import ../rules/station { ShownLight }
import ../state
import ../voyage
import ./light_name { LightName }
import ./side_view { SideView }

pub view Horizon() {
  <section class="panel" aria-label="Reach">
    <header><h2>"Reach"</h2></header>
    <div class="lights">
      for shown in state.lights { <LightReach shown={shown}/> }
    </div>
    <small class="key">
      "On each bar, the ring is your ship and the blue dashes are the horizon."
    </small>
  </section>
}

view LightReach(shown: ShownLight) {
  live eye = voyage.ship.eye

  light = shown.light()

  <div class="light-{shown.number}" class.one-of-several={state.has_several}>
    if state.has_several { <header><LightName shown={shown}/></header> }
    if light.height is some(height) and light.horizon(@eye) is some(horizon) {
      <SideView lamp={height}/>
      <p>
        <span class="formula figures">
          "Horizon range: 2.08 × (√{scaled_text(height, 2)} + √{scaled_text(@eye, 2)}) = {miles_text(horizon)}"
        </span>
        <small>
          "It's rounded down, for a lamp at {meters_text(height)} and an eye at {meters_text(@eye)}. The picture stretches heights, and its black part is what the sea hides."
        </small>
      </p>
    } else {
      <p class="formula">
        "The description gives no height, so there's no horizon range to work out."
      </p>
    }
    <ul>
      for color in light.palette() { <ColorReach light={light} color={color}/> }
    </ul>
  </div>
}

fn percent(distance: Int) -> F64 {
  (100.0 * F64(min(distance, voyage.radius)) / F64(voyage.radius)).round_to(2)
}

view ColorReach(light: Light, color: Color) {
  live reach = light.reach(color, voyage.ship.eye)
  live stated = light.range_of(color)

  <li>
    <span class="reach">
      <strong style.color={color.paint}>{color.title}</strong>
      " {outcome(@reach)}"
    </span>
    if @stated is some(range) {
      <small class="stated-range">"stated {range_text(range)}"</small>
    }
    <span class="track" aria-hidden="true" style.color={color.paint}>
      if @stated is some(range) {
        <span class="stated" style.width="{percent(range.most)}%"></span>
      }
      if @reach.limit() is some(limit) {
        <span class="seen" style.width="{percent(limit)}%"></span>
      }
      if @reach.horizon is some(horizon) and horizon <= voyage.radius {
        <span class="dip" style.left="{percent(horizon)}%"></span>
      }
      <span class="you" style.left="{percent(voyage.ship.distance)}%"></span>
    </span>
  </li>
}

fn outcome(reach: Reach) -> Text {
  limit = reach.limit() else return "has no known limit"
  if reach.stated is none {
    return "may show to {miles_text(limit)}, but its range is unknown"
  }

  if reach.horizon is none {
    return "may show to {miles_text(limit)}, but its horizon is unknown"
  }

  cause = if reach.stated == limit { "its range" } else { "the horizon" }
  "shows to {miles_text(limit)}, limited by {cause}"
}
