// The chart, with the lights in the middle and a ship to drag round it.
import ../playback
import ../rules/bearing { Arc, bearing_text, degree }
import ../rules/color { Color }
import ../rules/numbers { miles_text }
import ../rules/plot { Beam, Limit, beams, limits, most_labels, obscured_arcs }
import ../rules/reach { mile }
import ../rules/ship { Offset }
import ../rules/station { ShownLight }
import ../state
import ../voyage
import ./paths { arc_path, point_seeing, wedge_path }
import ./tall_ship { TallShip }

// The drawing is a square of this size, and the sea is a circle inside it.
const size = 680.0
const rim = 280.0

fn scaled(distance: Int) -> F64 { rim * F64(min(distance, voyage.radius)) / F64(voyage.radius) }

fn steer(event: PointerEvent) {
  miles_across = F64(voyage.radius) / F64(mile) * size / rim
  east = (event.x / event.width - 0.5) * miles_across
  north = (0.5 - event.y / event.height) * miles_across
  voyage.sail_to(Offset { east, north })
}

pub view Chart() {
  // The pointer that has hold of the ship. A second finger is ignored.
  var helmsman: Int? = none
  live marks = limits(state.lights.flat_map(shown => shown.sectors().all))

  <section class="panel chart" aria-label="The chart">
    <svg
      id="chart"
      viewBox="{-size / 2.0} {-size / 2.0} {size} {size}"
      role="img"
      aria-label="A chart of the light's sectors, with a ship to drag"
      class.dragging={@helmsman is not none}
      on.pointerdown={
        if event.button != 0 or event.ctrl or (event.touch and @helmsman is not none) { return }
        @helmsman = event.id
        steer(event)
      }
      on.pointermove={if @helmsman == event.id { steer(event) }}
      on.pointerup={if @helmsman == event.id { @helmsman = none }}
      on.pointercancel={if @helmsman == event.id { @helmsman = none }}
    >
      <Sea/>
      for shown in state.lights { <Beams shown={shown}/> }
      for shown in state.lights {
        for index, arc in obscured_arcs(shown.light(), shown.sectors()) key index {
          <Obscured arc={arc} number={shown.number}/>
        }
      }
      for limit in @marks key limit.bearing {
        <LimitLine limit={limit} is_labeled={@marks.size <= most_labels}/>
      }
      <Rings/>
      <Lighthouse/>
      <ShipMark/>
    </svg>
    <ul class="legend">
      for shown in state.lights {
        <li>
          <i class="key-lit key-{shown.number}"></i>
          {key_text(shown)}
        </li>
      }
      <li><i class="key-stated"></i>"Stated range"</li>
      <li><i class="key-horizon"></i>"Horizon range"</li>
      <li>"Bearings are from the ship to the light"</li>
    </ul>
  </section>
}

fn key_text(shown: ShownLight) -> Text {
  is_sure = shown.light().has_known_reach()
  if not state.has_several {
    return if is_sure { "In sight" } else { "May be in sight" }
  }

  "Where light {shown.number} {if is_sure { "is" } else { "may be" }} in sight"
}

view Sea() {
  <defs>
    for color in Color.all {
      <radialGradient id="glow-{Int(color)}" gradientUnits="userSpaceOnUse" cx="0" cy="0" r={rim}>
        <stop offset="0" stop-color={color.paint} stop-opacity="1"/>
        <stop offset="0.3" stop-color={color.paint} stop-opacity="0.72"/>
        <stop offset="1" stop-color={color.paint} stop-opacity="0.2"/>
      </radialGradient>
    }
  </defs>
  <circle class="sea" r={rim}/>
  <circle class="ticks" r={rim - 4.0} pathLength="360"/>
  <g class="north" transform="translate(298 -290)">
    <path d="M0 -26L9 8L0 1L-9 8z"/>
    <text y="24">"N"</text>
  </g>
  <text class="hint" x="-324" y="-314">"Drag the ship"</text>
}

view Beams(shown: ShownLight) {
  live interval = playback.interval_of(shown)
  live turn = @interval.turn
  live lit = beams(shown.light(), shown.sectors(), voyage.ship.eye, @turn)

  <g class="beams light-{shown.number}" class.eclipsed={@interval.lamp != :bright}>
    if shown.number > 1 {
      for color in shown.light().palette() { <Texture number={shown.number} color={color}/> }
    }
    for index, beam in @lit key index { <Wedge beam={beam} number={shown.number}/> }
  </g>
}

// Light 2 is striped and light 3 is dotted, so the beams beneath show through. The dark edges keep
// them apart even where their colors are the same.
view Texture(number: Int, color: Color) {
  <pattern
    id="texture-{number}-{Int(color)}"
    width="16"
    height="16"
    patternUnits="userSpaceOnUse"
    patternTransform="rotate(45)"
  >
    if number == 2 {
      <rect class="texture" x="1" y="-2" width="5" height="20" fill={color.paint}/>
    } else {
      <circle class="texture" cx="11.5" cy="8" r="3.2" fill={color.paint}/>
    }
  </pattern>
}

view Wedge(beam: Beam, number: Int) {
  seen_to = scaled(beam.seen_to else voyage.radius)

  <g class="beam beam-{beam.color.name}" stroke={beam.color.paint}>
    <path
      class="glow"
      class.outlined={number > 1 and beam.arc.from != beam.arc.to}
      d={wedge_path(beam.arc, seen_to)}
      fill={
        if number == 1 {
          "url(#glow-{Int(beam.color)})"
        } else {
          "url(#texture-{number}-{Int(beam.color)})"
        }
      }
    />
    if beam.seen_to is not none { <path class="edge" d={arc_path(beam.arc, seen_to)}/> }
    if beam.stated is some(stated) {
      <path class="stated" d={arc_path(beam.arc, scaled(stated.most))}/>
      if stated.least < stated.most {
        <path class="stated" d={arc_path(beam.arc, scaled(stated.least))}/>
      }
    }
  </g>
}

view Obscured(arc: Arc, number: Int) {
  if arc.width() < 25 * degree { return }
  if state.has_several {
    // Each light's labels lie along a ring of their own, so they can't run into another's.
    place = point_seeing(arc.middle(), rim * (1.0 - 0.09 * F64(number)))
    slant = F64((arc.middle() + 90 * degree) % (180 * degree)) / F64(degree) - 90.0
    <text class="obscured" transform="translate({place.text()}) rotate({slant})">
      "light {number} obscured"
    </text>
  } else {
    place = point_seeing(arc.middle(), rim * 0.86)
    <text class="obscured" x={place.x} y={place.y}>"obscured"</text>
  }
}

view LimitLine(limit: Limit, is_labeled: Bool) {
  end = point_seeing(limit.bearing, rim)
  leader = point_seeing(limit.label_at, rim + 9.0)
  label = point_seeing(limit.label_at, rim + 22.0)

  if not is_labeled {
    <path class="limit" d="M 0 0 L {end.text()}"/>
    return
  }

  <path class="limit" d="M 0 0 L {end.text()} L {leader.text()}"/>

  // A label is wider than it's tall, so those at the sides stand further out.
  <text class="limit-label" x={label.x * 1.03} y={label.y}>{bearing_text(limit.bearing)}</text>
}

view Rings() {
  for quarter in 1..=3 {
    distance = voyage.radius * quarter / 4
    <circle class="ring" r={scaled(distance)}/>
    <text class="ring-label" y={-scaled(distance) + 12.0}>{miles_text(distance)}</text>
  }

  for shown in state.lights {
    if shown.light().horizon(voyage.ship.eye) is some(horizon) and horizon <= voyage.radius {
      <circle class="horizon" r={scaled(horizon)}/>
      if state.has_several {
        place = point_seeing((205 + 15 * shown.number) * degree, scaled(horizon))
        <text class="horizon-label" x={place.x} y={place.y}>"{shown.number}"</text>
      }
    }
  }
}

// Charts mark a light with a star and a magenta flare.
view Lighthouse() {
  <path class="flare" d="M0 0L27 -17A7.5 7.5 0 1 0 17 -27z"/>
  <circle class="rock" r="10"/>
  <path
    class="star"
    d="M0 -8L1.9 -2.6L7.6 -2.5L3 1L4.7 6.5L0 3.2L-4.7 6.5L-3 1L-7.6 -2.5L-1.9 -2.6z"
  />
}

view ShipMark() {
  bearing = voyage.ship.bearing_to_light
  offing = scaled(voyage.ship.distance)
  place = point_seeing(bearing, offing)

  // The arrow is drawn pointing north from a ship that's due south, and then turned with her.
  if offing > 56.0 {
    <g class="sight-line" transform="rotate({F64(bearing) / F64(degree)})">
      <path d="M0 {offing - 28.0}V26"/>
      <path class="arrowhead" d="M0 14L6 29H-6z"/>
    </g>
  }

  <g class="ship" transform="translate({place.text()})">
    // The disc is nearly clear and she floats just above its middle, so a narrow beam shows there.
    <circle class="halo" r="28" fill-opacity="0.15"/>
    <g class="afloat" transform="translate(-1.5 -4.5) scale(0.6)"><TallShip/></g>
    <text
      class="fix"
      y={if place.y < 0.0 and offing < 200.0 or place.y > 200.0 { -42 } else { 44 }}
    >
      "{bearing_text(bearing)} · {miles_text(voyage.ship.distance)}"
    </text>
  </g>
}
