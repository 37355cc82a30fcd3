// The chart, with the light in the middle and a ship to drag round it.
import ../playback
import ../rules/bearing { Arc, bearing_text, degree }
import ../rules/color { Color }
import ../rules/numbers { miles_text }
import ../rules/plot { Beam, Limit, beams, limits, obscured_arcs }
import ../rules/reach { mile }
import ../rules/ship { Offset }
import ../state
import ../voyage
import ./paths { arc_path, point_seeing, wedge_path }
import ./tall_ship { TallShip }

// The drawing is a square of this size, and the sea is a circle inside it.
const size = 680.0
const rim = 280.0

fn scaled(distance: Int) -> F64 { rim * F64(min(distance, voyage.radius)) / F64(voyage.radius) }

fn steer(event: PointerEvent) {
  miles_across = F64(voyage.radius) / F64(mile) * size / rim
  east = (event.x / event.width - 0.5) * miles_across
  north = (0.5 - event.y / event.height) * miles_across
  voyage.sail_to(Offset { east, north })
}

pub view Chart() {
  // The pointer that has hold of the ship. A second finger is ignored.
  var helmsman: Int? = none
  live lit = beams(state.light, state.sectors, voyage.ship.eye, playback.turn)
  live marks = limits(state.sectors)

  <section class="panel chart" aria-label="The chart">
    <svg
      id="chart"
      viewBox="{-size / 2.0} {-size / 2.0} {size} {size}"
      role="img"
      aria-label="A chart of the light's sectors, with a ship to drag"
      class.eclipsed={playback.interval.lamp != :bright}
      class.dragging={@helmsman is not none}
      on.pointerdown={
        if event.button != 0 or event.ctrl or (event.touch and @helmsman is not none) { return }
        @helmsman = event.id
        steer(event)
      }
      on.pointermove={if @helmsman == event.id { steer(event) }}
      on.pointerup={if @helmsman == event.id { @helmsman = none }}
      on.pointercancel={if @helmsman == event.id { @helmsman = none }}
    >
      <Sea/>
      for index, beam in @lit key index { <Wedge beam={beam}/> }
      for index, arc in obscured_arcs(state.light, state.sectors) key index {
        <Obscured arc={arc}/>
      }
      for limit in @marks key limit.bearing { <LimitLine limit={limit}/> }
      <Rings/>
      <Lighthouse/>
      <ShipMark/>
    </svg>
    <ul class="legend">
      <li>
        <i class="key-lit"></i>
        if state.light.has_known_reach() { "In sight" } else { "May be in sight" }
      </li>
      <li><i class="key-stated"></i>"Stated range"</li>
      <li><i class="key-horizon"></i>"Horizon range"</li>
      <li>"Bearings are from the ship to the light"</li>
    </ul>
  </section>
}

view Sea() {
  <defs>
    for color in Color.all {
      <radialGradient id="glow-{Int(color)}" gradientUnits="userSpaceOnUse" cx="0" cy="0" r={rim}>
        <stop offset="0" stop-color={color.paint} stop-opacity="1"/>
        <stop offset="0.3" stop-color={color.paint} stop-opacity="0.72"/>
        <stop offset="1" stop-color={color.paint} stop-opacity="0.2"/>
      </radialGradient>
    }
  </defs>
  <circle class="sea" r={rim}/>
  <circle class="ticks" r={rim - 4.0} pathLength="360"/>
  <g class="north" transform="translate(298 -290)">
    <path d="M0 -26L9 8L0 1L-9 8z"/>
    <text y="24">"N"</text>
  </g>
  <text class="hint" x="-324" y="-314">"Drag the ship"</text>
}

view Wedge(beam: Beam) {
  seen_to = scaled(beam.seen_to else voyage.radius)

  <g class="beam beam-{beam.color.name}" stroke={beam.color.paint}>
    <path class="glow" d={wedge_path(beam.arc, seen_to)} fill="url(#glow-{Int(beam.color)})"/>
    if beam.seen_to is not none { <path class="edge" d={arc_path(beam.arc, seen_to)}/> }
    if beam.stated is some(stated) {
      <path class="stated" d={arc_path(beam.arc, scaled(stated.most))}/>
      if stated.least < stated.most {
        <path class="stated" d={arc_path(beam.arc, scaled(stated.least))}/>
      }
    }
  </g>
}

view Obscured(arc: Arc) {
  place = point_seeing(arc.middle(), rim * 0.86)

  if arc.width() >= 25 * degree {
    <text class="obscured" x={place.x} y={place.y}>"obscured"</text>
  }
}

view LimitLine(limit: Limit) {
  end = point_seeing(limit.bearing, rim)
  leader = point_seeing(limit.label_at, rim + 9.0)
  label = point_seeing(limit.label_at, rim + 22.0)

  <path class="limit" d="M 0 0 L {end.text()} L {leader.text()}"/>

  // A label is wider than it's tall, so those at the sides stand further out.
  <text class="limit-label" x={label.x * 1.03} y={label.y}>{bearing_text(limit.bearing)}</text>
}

view Rings() {
  for quarter in 1..=3 {
    distance = voyage.radius * quarter / 4
    <circle class="ring" r={scaled(distance)}/>
    <text class="ring-label" y={-scaled(distance) + 12.0}>{miles_text(distance)}</text>
  }

  if state.light.horizon(voyage.ship.eye) is some(horizon) and horizon <= voyage.radius {
    <circle class="horizon" r={scaled(horizon)}/>
  }
}

// Charts mark a light with a star and a magenta flare.
view Lighthouse() {
  <path class="flare" d="M0 0L27 -17A7.5 7.5 0 1 0 17 -27z"/>
  <circle class="rock" r="10"/>
  <path
    class="star"
    d="M0 -8L1.9 -2.6L7.6 -2.5L3 1L4.7 6.5L0 3.2L-4.7 6.5L-3 1L-7.6 -2.5L-1.9 -2.6z"
  />
}

view ShipMark() {
  bearing = voyage.ship.bearing_to_light
  offing = scaled(voyage.ship.distance)
  place = point_seeing(bearing, offing)

  // The arrow is drawn pointing north from a ship that's due south, and then turned with her.
  if offing > 56.0 {
    <g class="sight-line" transform="rotate({F64(bearing) / F64(degree)})">
      <path d="M0 {offing - 28.0}V26"/>
      <path class="arrowhead" d="M0 14L6 29H-6z"/>
    </g>
  }

  <g class="ship" transform="translate({place.text()})">
    <circle class="halo" r="28"/>
    <g transform="translate(-2 13) scale(0.82)"><TallShip/></g>
    <text
      class="fix"
      y={if place.y < 0.0 and offing < 200.0 or place.y > 200.0 { -42 } else { 44 }}
    >
      "{bearing_text(bearing)} · {miles_text(voyage.ship.distance)}"
    </text>
  </g>
}
