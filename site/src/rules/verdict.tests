import ./helpers { light_in }
import ./sector_rows { Row, survey }

fn all_round(text: Str, distance: Int) -> (Text, Text) {
  ship = Ship { bearing_to_light: 0, distance, eye: 400 }
  said = verdict(light_in(text), Sectors(), ship)
  (said.headline, said.distance)
}

test "nothing is promised about a limit that the chart leaves out" {
  expect all_round("Fl G", 30)
    == (
      "Green, if it reaches you",
      "The chart gives no range or height, so there's no telling how far it shows.",
    )
  expect all_round("Fl G 4M", 30)
    == (
      "Green, if it reaches you",
      "At 3\u{a0}M you're within green's stated range of 4\u{a0}M, but with no height the horizon is unknown.",
    )
  expect all_round("Fl G 9m", 30)
    == (
      "Green, if it reaches you",
      "At 3\u{a0}M you're within the horizon range of 10.4\u{a0}M, but the chart gives no range for the lamp.",
    )
  expect all_round("Fl G 4M", 41).0 == "Too faint"
  expect all_round("Fl G 9m", 105).0 == "Below the horizon"
}

// 2.08 × (√9 + √50) is 20.9.
expect all_round("Fl 9m 30M", 209).1.ends_with("Climb to 50\u{a0}m to raise it.")
expect all_round("Fl 9m 30M", 210).1.ends_with("Even the masthead isn't high enough from here.")

expect all_round("Al.WRWG 20s 50m 12/9/8M", 80).0 == "You see white, red and green in turn"
expect all_round("Al.WRWG 20s 50m 12/9/8M", 91).0 == "You see white"

expect all_round("Al.WRWG 20s 50m 12/9/8M", 91).1
  .ends_with("Its red and green can't be counted on this far out.")

expect all_round("Fl WR 9m 4M", 10).0 == "Sector bearings needed"

expect all_round("Al.WG 20s 50m 12/9M", 80).1
  == "At 8\u{a0}M you're within green's stated range of 9\u{a0}M, and the light is above the horizon."

fn direction_in(text: Str, from: Str, to: Str, degrees: Int) -> Text {
  light = light_in(text)
  sectors = survey([Row { id: 0, color: :white, from, to }], light).sectors
  verdict(light, sectors, Ship { bearing_to_light: degrees * 10, distance: 10, eye: 400 }).direction
}

expect direction_in("Al.RG", "350", "010", 0)
  == "You're south of the light, so it bears 000°: the lit sector, 350° to 010°."

test "she's warned on either limit of a sector, but a whole circle has none" {
  warned = [349, 350, 0, 10, 11].filter(
    degrees => direction_in("Fl", "350", "010", degrees).contains("on a limit")
  )
  expect warned == [350, 10]
  expect not direction_in("Fl", "000", "360", 0).contains("on a limit")
}

// What follows is a plain model of the whole way from what's typed to the headline. It's written
// from README.md, and calls none of the rules.

table Hue | letter: Str {
  white   | "W"
  red     | "R"
  green   | "G"
}

type Miles = Int where 1 <= it <= 25
type Meters = Int where 1 <= it <= 50
type Octant = Int where 0 <= it < 8
type Printed = no_range | from_to(Miles, Miles) | one_each(Miles, Miles, Miles)
type Copied = List<(Hue, Octant, Octant)> where it.size <= 4

// The row that she's still working on.
table LastRow | from: Str | to: Str {
  untouched   | ""        | " "
  begun       | "350"     | ""
  mistyped    | "350"     | "O10"
}

// `has_mistake` is true if a row that she has begun wasn't painted.
data Compass { eighths: List<Hue?>, has_mistake: Bool }

data Entry { hues: List<Hue>, is_alternating: Bool, lamp: Meters?, printed: Printed }

fn Entry.text(self) -> Text {
  ranges: Text = match @printed {
    :no_range => ""
    :from_to(first, second) => "{first}-{second}M"
    :one_each(a, b, c) => "{[a, b, c][..@hues.size].map(miles => "{miles}").join("/")}M"
  }

  letters = @hues.map(hue => hue.letter).join("")
  height = @lamp.map(meters => "{meters}m") else ""
  "{if @is_alternating { "Al." } else { "" }}Fl {letters} 12s {height} {ranges}"
}

// The miles that a hue is sure to carry, and the miles that it may.
fn Entry.carries(self, hue: Hue) -> (Int, Int) {
  match @printed {
    :no_range => (999, 999)
    :one_each(a, b, c) => {
      miles = [a, b, c][@hues.find(hue) else panic("the light has this hue")]
      (miles, miles)
    }
    :from_to(first, second) => {
      (least, most) = (min(first, second), max(first, second))
      ranked = Hue.all.filter(other => @hues.has(other))
      if ranked.size == 1 or not ranked.has(:white) { return (least, most) }
      if hue == :white { return (most, most) }
      if ranked.last() == hue { return (least, least) }
      (least, most)
    }
  }
}

// Paints each row on the eighths of the compass, unless one of them has been painted already.
fn Entry.painted(self, copied: Copied, last: LastRow?) -> Compass {
  var compass: List<Hue?> = List.filled(8, none), has_mistake = last is some(:begun | :mistyped)
  for (hue, from, to) in copied {
    eighths = List.filled_by((to - from + 8) % 8, step => (from + step) % 8)
    is_free = from != to and eighths.all(eighth => compass[eighth] is none)
    if (@is_alternating or @hues.has(hue)) and is_free {
      for eighth in eighths { compass[eighth] = hue }
    } else {
      has_mistake = true
    }
  }

  Compass { eighths: compass, has_mistake }
}

fn Entry.headline(self, compass: Compass, ship: Ship) -> Text {
  here = compass.eighths[ship.bearing_to_light / 450]
  if here is none and compass.has_mistake { return "Mend the sectors first" }
  var shining = @hues
  if compass.eighths.any(hue => hue is not none) {
    is_complete = @is_alternating or @hues.all(hue => compass.eighths.has(hue))
    hue = here else return if is_complete { "Obscured" } else { "Sector bearings needed" }
    if not @is_alternating { shining = [hue] }
  } else if @hues.size > 1 and not @is_alternating {
    return "Sector bearings needed"
  }

  miles = F64(ship.distance) / 10.0
  is_below = @lamp is some(lamp)
    and miles > 2.08 * (F64(lamp).sqrt() + (F64(ship.eye) / 100.0).sqrt()) + 1e-11
  seen = shining.filter(hue => miles <= F64(@carries(hue).0)).map(hue => Text(hue.name))
  may_carry = shining.any(hue => miles <= F64(@carries(hue).1))
  what: Text = match seen {
    [] if is_below and may_carry => return "Below the horizon, and may be too faint"
    [] if is_below => return "Too faint, and below the horizon"
    [] => return if may_carry { "Too faint to count on" } else { "Too faint" }
    _ if is_below => return "Below the horizon"
    [only] => only
    [first, second] => "{first} and {second} in turn"
    else => "{seen[0]}, {seen[1]} and {seen[2]} in turn"
  }

  if @lamp is not none and @printed != :no_range { return "You see {what}" }
  "{what[..1].upper_ascii()}{what[1..]}, if it reaches you"
}

fn color_of(hue: Hue) -> Color { Color.from_name(hue.name) else panic("each hue is a color") }

test "the headline agrees with a plain model, from all round and at every distance" (
  named: (Hue, Hue, Hue),
  may_alternate: Bool,
  lamp: Meters?,
  printed: Printed,
  copied: Copied,
  last: LastRow?,
  eye: Meters,
) {
  var hues = List<Hue>()
  for hue in [named.0, named.1, named.2] {
    if not hues.has(hue) { hues.push(hue) }
  }

  entry = Entry { hues, is_alternating: may_alternate and hues.size > 1, lamp, printed }
  light = light_in(entry.text())
  var rows = copied.map(((hue, from, to)) => Row {
    id: 0,
    color: color_of(hue),
    from: "{from * 45}",
    to: "{to * 45}",
  })

  if last is some(row) {
    rows.push(Row { id: 0, color: :red, from: row.from, to: row.to })
  }

  (sectors, compass) = (survey(rows, light).sectors, entry.painted(copied, last))

  // She sails a spiral, which takes in both sides of each limit and each tenth of a mile.
  for distance in 1..=300 {
    bearing_to_light = (distance / 2 * 450 + 3600 - distance % 2) % 3600
    ship = Ship { bearing_to_light, distance, eye: eye * 100 }
    expect verdict(light, sectors, ship).headline == entry.headline(compass, ship)
  }
}
