// The light, the ship and the bulge of the sea between them.
import ../rules/profile { Profile }
import ../rules/reach { Height, horizon_range, meter, mile }
import ../voyage
import ./paths { Point }
import ./tall_ship { TallShip }

const width = 600.0
const height = 190.0
const margin = 36.0

// The sea is this far down at the light, and everything else has to fit above that.
const base = 170.0
const headroom = 150.0

fn at(profile: Profile, miles: F64, meters: F64) -> Point {
  bulge = -profile.sea_at(0.0)

  // There's room for the ship on top of the bulge, however high the lookout climbs.
  aloft = max(F64(voyage.ship.eye) / F64(meter), max(15.0, bulge * 0.4))
  tallest = max(profile.lamp, bulge + aloft)
  Point {
    x: margin + (width - 2.0 * margin) * miles / profile.span,
    y: base - headroom * (meters + bulge) / tallest,
  }
}

// The margins count, so that the sea runs off both sides of the picture.
fn sea_path(profile: Profile) -> Text {
  points = List.filled_by(49, step => {
    miles = profile.span * F64(step - 4) / 40.0
    at(profile, miles, profile.sea_at(miles)).text()
  })

  "M {points.join(" L ")} V 999 H -99 Z"
}

pub view SideView(lamp: Height) {
  live profile = Profile { span: F64(voyage.radius) / F64(mile), lamp: F64(lamp) / F64(meter) }
  live offing = F64(voyage.ship.distance) / F64(mile)
  live lantern = at(@profile, 0.0, @profile.sea_at(0.0) + @profile.lamp)
  live waterline = at(@profile, @offing, @profile.sea_at(@offing))
  live eye = at(@profile, @offing, @profile.sea_at(@offing) + F64(voyage.ship.eye) / F64(meter))
  live is_hidden = voyage.ship.distance > horizon_range(lamp, voyage.ship.eye)

  <svg
    viewBox="0 0 {width} {height}"
    role="img"
    aria-label="A side view of the light, the curve of the sea and the ship"
  >
    <Shadow profile={@profile} lantern={@lantern}/>
    <path class="sea" d={sea_path(@profile)}/>
    <path
      class="tower"
      d="M{margin - 8.0} {base + 4.0}L{margin - 4.0} {@lantern.y + 3.0}h8L{margin + 8.0} {base + 4.0}z"
    />
    <path class="mast" d="M {@waterline.text()} L {@eye.text()}"/>
    <g transform="translate({@waterline.text()}) scale(-1 1)"><TallShip/></g>
    <path class="line-of-sight" class.blocked={@is_hidden} d="M {@lantern.text()} L {@eye.text()}"/>
    <circle class="lantern" cx={@lantern.x} cy={@lantern.y} r="5"/>
    <circle class="eye" cx={@eye.x} cy={@eye.y} r="4"/>
  </svg>
}

// The part of the air that the sea hides from the lamp.
view Shadow(profile: Profile, lantern: Point) {
  far = profile.span * 1.1
  end = at(profile, far, profile.lowest_ray_at(far))
  touch = at(profile, profile.touch(), profile.sea_at(profile.touch()))

  if profile.touch() < far {
    <path class="shadow" d="M {touch.text()} L {end.text()} V 999 H {touch.x} Z"/>
    <path class="ray" d="M {lantern.text()} L {end.text()}"/>
  }
}
