// The view from the deck at night, looking toward the lights.
import random
import ../playback
import ../rules/bearing { bearing_text, degree, wrap }
import ../rules/color { Color }
import ../rules/deck { in_view, outlook }
import ../rules/rhythm { Interval }
import ../rules/station { ShownLight }
import ../rules/words { numbered_with_verb }
import ../state
import ../voyage

const width = 600.0
const middle = width / 2.0
const height = 250.0
const sea_level = 172.0

// The picture spans 75 degrees, so the compass and the stars slide by as the ship goes round.
const units_per_degree = 8.0

data Star { bearing: Int, y: F64, radius: F64 }

const stars = scatter_stars()

fn scatter_stars() -> List<Star> {
  var dice = random.new(1759), sky = List<Star>()
  for _ in 0..320 {
    sky.push(Star {
      bearing: dice.below(3600),
      y: 26.0 + 132.0 * dice.float(),
      radius: 0.35 + 0.55 * dice.float(),
    })
  }

  sky
}

// Where something on this bearing is in the picture, which may be outside it.
fn x_of(bearing: Int) -> F64 {
  to_right = wrap(bearing - voyage.ship.bearing_to_light + 180 * degree) - 180 * degree
  middle + F64(to_right) / F64(degree) * units_per_degree
}

live showing = in_view(state.lights, voyage.ship)

// The color of a light that reaches the ship during one of its intervals.
fn shining(shown: ShownLight, interval: Interval) -> Color? {
  :seen(colors) = shown.sight(voyage.ship) else return none
  if interval.lamp == :dark { return none }
  if not shown.light().is_alternating { return colors[0] }
  turn_color = shown.light().colors[interval.turn]
  if colors.has(turn_color) { turn_color } else { none }
}

// This runs from 1 alongside a light to 0 where it's lost. It only sets how big things look.
fn nearness_of(shown: ShownLight) -> F64 {
  :seen(colors) = shown.sight(voyage.ship) else return 0.0
  farthest = shown.light().reach(colors[0], voyage.ship.eye).limit() else voyage.radius
  1.0 - min(1.0, F64(voyage.ship.distance) / F64(farthest))
}

fn caption() -> Text? {
  match outlook(state.lights, voyage.ship) {
    :some_seen => none
    :none_to_count_on => "No light to count on"
    :none_in_sight => "No light in sight"
    :unknown(numbers) if state.has_several =>
      "What {numbered_with_verb("light", numbers, "shows", "show")} here isn't known yet"
    :unknown(_) if state.lights[0].sectors().need_mending() => "What shows here isn't known yet"
    :unknown(_) => "Its color here isn't known yet"
  }
}

pub view Night() {
  <svg viewBox="0 0 {width} {height}" role="img" aria-label="The view toward the light at night">
    <defs>
      <linearGradient id="sky" x2="0" y2="1">
        <stop offset="0" stop-color="#030814"/>
        <stop offset="1" stop-color="#182c4d"/>
      </linearGradient>
      <linearGradient id="water" x2="0" y2="1">
        <stop offset="0" stop-color="#071426"/>
        <stop offset="1" stop-color="#02060d"/>
      </linearGradient>
    </defs>
    <rect width={width} height={sea_level} fill="url(#sky)"/>
    for index, star in stars key index {
      x = x_of(star.bearing)
      if 0.0 < x < width {
        <circle class="star" cx={x} cy={star.y} r={star.radius}/>
      }
    }
    <rect y={sea_level} width={width} height={height - sea_level} fill="url(#water)"/>
    if not @showing.is_empty() { <Tower/> }
    for index, shown in @showing {
      <Glow
        shown={shown}
        top={sea_level - lantern * @tower_scale + drop_past(@showing[..index]) * @spacing}
      />
    }
    if caption() is some(text) { <Caption text={text}/> }
    <Rigging/>
    <Compass/>
  </svg>
}

// This tells an empty horizon from the dark between two flashes.
view Caption(text: Str) {
  <text class="caption" x={middle} y={sea_level + 40.0}>{text}</text>
}

// Two lights are this much farther apart than two lamps of one light.
const between_lights = 1.75

// How far below the top lamp the next light starts, in spaces between lamps.
fn drop_past(lights: [ShownLight]) -> F64 {
  F64(lights.sum(shown => shown.description.lamps.rows() - 1)) + F64(lights.size) * between_lights
}

// From the top lamp to the bottom one.
live stack = max(0.0, drop_past(@showing) - between_lights)
live nearest = @showing.map(nearness_of).max() else 0.0

// From one lamp to the next. Real ones would merge at a few miles, but these are kept apart, as far
// as the sky has room.
live spacing = min(12.0 + 10.0 * @nearest, 120.0 / (@stack + 1.0))

// The tower sinks and shrinks as the ship draws away, so long as every lamp stays above the sea.
live tower_scale =
  max(0.05 + @nearest * 1.6, if @stack > 0.0 { (@stack + 0.75) * @spacing / lantern } else { 0.0 })

// How far up the tower its lantern is.
const lantern = 52.0

view Tower() {
  <path
    class="tower"
    transform="translate({middle} {sea_level + 0.5}) scale({@tower_scale})"
    d="M-62 0L-38 -7L-20 -9L-9 -13L-5.5 -46H-8V-48H-4.5V-56L0 -61L4.5 -56V-48H8V-46H5.5L9 -13L24 -10L41 -4L58 0z"
  />
}

// `top` is where its first lamp goes.
view Glow(shown: ShownLight, top: F64) {
  live interval = playback.interval_of(shown)

  color = shining(shown, @interval) else return
  (lamps, nearness) = (shown.description.lamps, nearness_of(shown))

  // A glow is kept small beside another lamp, which it would hide.
  spread = if lamps.count > 1 { 0.4 } else if @showing.size > 1 { 0.55 } else { 1.0 }

  <g
    class="lamp lamp-{color.name} light-{shown.number}"
    class.dim={@interval.lamp == :dim}
    fill={color.paint}
  >
    <radialGradient id="halo-{shown.number}">
      <stop offset="0" stop-color={color.paint} stop-opacity="0.95"/>
      <stop offset="0.2" stop-color={color.paint} stop-opacity="0.4"/>
      <stop offset="1" stop-color={color.paint} stop-opacity="0"/>
    </radialGradient>
    for index in 0..lamps.count {
      x = middle + (F64(index % lamps.columns()) - F64(lamps.columns() - 1) / 2.0) * @spacing
      y = top + F64(index % lamps.rows()) * @spacing
      <g>
        <circle
          cx={x}
          cy={y}
          r={(28.0 + 70.0 * nearness) * spread}
          fill="url(#halo-{shown.number})"
        />
        <ellipse
          cx={x}
          cy={y}
          rx={(40.0 + 130.0 * nearness) * spread}
          ry="2.5"
          fill="url(#halo-{shown.number})"
        />
        <circle class="bulb" cx={x} cy={y} r={min(2.4 + 3.0 * nearness, @spacing / 3.0)}/>
      </g>
    }
    for ripple in 1..=9 {
      // Each light's reflection falls between the others'.
      depth = F64(ripple) + F64(shown.number - 1) / 3.0
      <ellipse
        cx={middle + 3.0 * (depth * 2.4).sin()}
        cy={sea_level + depth * depth * 0.55 + depth * 2.0}
        rx={3.0 + depth * (0.7 + 2.0 * nearness)}
        ry="0.7"
        opacity={(0.55 - depth * 0.05) * (0.4 + nearness)}
      />
    }
  </g>
}

// The ship's own shrouds and rail frame the view.
view Rigging() {
  <g class="rigging">
    <path d="M-6 250L26 0M22 250L38 0M50 250L50 0M78 250L62 0"/>
    <path class="ratlines" d="M0 204H75M4 172H73M8 140H71M12 108H69M16 76H67M20 44H65"/>
    <path class="rail" d="M-2 226Q130 238 250 254H-2z"/>
  </g>
}

view Compass() {
  <g class="compass">
    <rect width={width} height="24"/>
    for mark in 0..36 {
      bearing = mark * 10 * degree
      x = x_of(bearing)
      if 16.0 < x < width - 16.0 {
        <path d="M{x} 19v5"/>
        if (x - middle).abs() > 42.0 { <text x={x} y="14">{bearing_text(bearing)}</text> }
      }
    }
    <text class="ahead" x={middle} y="16">{bearing_text(voyage.ship.bearing_to_light)}</text>
    <path class="pointer" d="M{middle - 5.0} 24h10l-5 7z"/>
  </g>
}
