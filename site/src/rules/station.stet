// The lights that stand at one spot, each with its own sectors and lengths.
import ./color { Color }
import ./description { Description }
import ./entry { Entry, most_lights }
import ./lengths { apply_lengths }
import ./light { Light }
import ./plot { chart_radius, has_room_beyond }
import ./reach { mile }
import ./sector_rows { Row, Survey, survey }
import ./sectors { Sectors }
import ./ship { EyeHeight, Offing, Ship }
import ./sight { Sight, look }
import ./verdict { verdict }

// There's a list for each number, whether or not a light has that number at present.
pub type Lists = List<List<Row>> where it.size == most_lights

// The same goes for the lengths that are typed from the list of lights.
pub type Lengths = List<Text> where it.size == most_lights

pub const no_lengths: Lengths = List.filled(most_lights, "")

// One of the lights, with all that has been copied for it.
pub data ShownLight {
  key number: Int,
  // Its light has the typed lengths, if they can be used.
  description: Description,
  lengths_refusal: Text?,
  rows: List<Row>,
  survey: Survey,
}

pub fn ShownLight.light(self) -> read Light { @description.light }

pub fn ShownLight.sectors(self) -> read Sectors { @survey.sectors }

pub fn ShownLight.sight(self, ship: Ship) -> Sight { look(@light(), @sectors(), ship) }

pub fn lights_to_show(entry: Entry, lists: Lists, lengths: Lengths) -> List<ShownLight> {
  claim result.size == entry.size
  claim every index, shown in result {
    applied = apply_lengths(entry[index].light, lengths[index])
    shown.number == index + 1
      and identical(shown.description, Description { ..entry[index], light: applied.light })
      and shown.lengths_refusal == applied.refusal
      and identical(shown.rows, lists[index])
      and identical(shown.survey, survey(lists[index], entry[index].light))
  }

  List.filled_by(entry.size, index => {
    applied = apply_lengths(entry[index].light, lengths[index])
    ShownLight {
      number: index + 1,
      description: Description { ..entry[index], light: applied.light },
      lengths_refusal: applied.refusal,
      rows: lists[index],
      survey: survey(lists[index], entry[index].light),
    }
  })
}

// Whatever stands beside a light, whatever is in the other lists and whatever lengths are typed,
// she sees of it just what she would if it stood alone with its own sectors.
pub proof fn each_light_stands_alone(
  entry: Entry,
  lists: Lists,
  lengths: Lengths,
  ship: Ship,
  index: Int,
) {
  require 0 <= index < entry.size

  spec light = entry[index].light
  claim lights_to_show(entry, lists, lengths)[index].sight(ship)
    == look(light, survey(lists[index], light).sectors, ship)
}

// Whatever is typed for its lengths, a light has the same headline, ranges and chart.
pub proof fn lengths_change_no_answer(
  light: Light,
  typed: Str,
  sectors: Sectors,
  ship: Ship,
  color: Color,
) {
  spec applied = apply_lengths(light, typed).light
  claim verdict(applied, sectors, ship).headline == verdict(light, sectors, ship).headline
  claim applied.range_of(color) == light.range_of(color)
  claim applied.horizon(ship.eye) == light.horizon(ship.eye)
  claim chart_radius(applied) == chart_radius(light)
}

// A light whose own field is empty is just as it was described, whatever is in the other fields.
pub proof fn lengths_reach_no_other_light(
  entry: Entry,
  lists: Lists,
  lengths: Lengths,
  index: Int,
) {
  require 0 <= index < entry.size and lengths[index].is_blank()
  claim identical(lights_to_show(entry, lists, lengths)[index].description, entry[index])
}

pub fn radius_for_all(lights: [ShownLight]) -> Offing {
  require not lights.is_empty()
  claim never panics
  claim every shown in lights { result >= chart_radius(shown.light()) }
  claim any shown in lights { result == chart_radius(shown.light()) }

  lights.map(shown => chart_radius(shown.light())).max() else panic("an entry has a light")
}

// She can sail out of sight of every light, unless it shows for 200 miles, and be on the chart.
pub proof fn has_room_beyond_all(
  lights: [ShownLight],
  shown: ShownLight,
  color: Color,
  eye: EyeHeight,
) {
  require any other in lights { identical(other, shown) }
  require shown.light().colors.has(color)
  claim if shown.light().reach(color, eye).limit() is some(limit) and limit < 200 * mile {
    limit < radius_for_all(lights)
  }

  has_room_beyond(shown.light(), color, eye)
}
