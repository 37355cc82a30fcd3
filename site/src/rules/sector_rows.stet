// Turns the rows that someone is typing into sectors. A row that has a mistake is left out, and the
// others still count.
import ./bearing { Arc, arc_text, full_circle, wrap }
import ./color { Color }
import ./light { Light }
import ./plot { beams, obscured_arcs }
import ./read_limit { Reading, read_limit }
import ./sectors { Sector, Sectors }
import ./ship { Ship }
import ./sight { look }

// This is as many as there's room to label round the chart.
pub const most_rows = 16

pub data Row { key id: Int, color: Color, from: Text = "", to: Text = "" }

fn Row.is_blank(self) -> Bool { @from.is_blank() and @to.is_blank() }

pub type Outcome = accepted(Arc) | unfinished | refused(Text)

// There's one outcome for each row.
pub data Survey { sectors: Sectors, outcomes: List<Outcome> }

// The arc that a row asks for, clockwise from its first limit to its second. It's none if the row
// has a mistake of its own. Limits that meet are a mistake, unless they're 000 and 360.
spec fn typed_arc(row: Row, light: Light) -> Arc? {
  if not (light.is_alternating or light.colors.has(row.color)) { return none }
  if row.from.is_blank() or row.to.is_blank() { return none }
  :tenths(from) = read_limit(row.from) else return none
  :tenths(to) = read_limit(row.to) else return none
  if from == to or (from == full_circle and to == 0) { return none }
  Arc { from: from % full_circle, to: to % full_circle }
}

// The sectors of a list of rows, in order. A row counts unless it has a mistake, or overlaps an
// earlier one that counts.
spec fn sectors_of(rows: [Row], light: Light) -> [Sector] {
  row = rows.last() else return []
  earlier = sectors_of(rows[..rows.size - 1], light)
  arc = typed_arc(row, light) else return earlier
  if any other in earlier { other.arc.overlaps(arc) } { return earlier }
  earlier + [Sector { color: row.color, arc }]
}

// Whether she has typed a limit in this row, and yet it adds no sector.
spec fn holds_back(rows: [Row], light: Light, index: Int) -> Bool {
  0 <= index < rows.size
    and not (rows[index].from.is_blank() and rows[index].to.is_blank())
    and sectors_of(rows[..index + 1], light) == sectors_of(rows[..index], light)
}

pub fn survey(rows: [Row], light: Light) -> Survey {
  claim result.outcomes.size == rows.size
  claim result.sectors.all == sectors_of(rows, light)

  // What she's told of each row is true, and as many are accepted as there are sectors.
  claim every index, row in rows {
    if result.outcomes[index] is :accepted(arc) {
      typed_arc(row, light) == arc and result.sectors.all.has(Sector { color: row.color, arc })
    } else {
      sectors_of(rows[..index + 1], light) == sectors_of(rows[..index], light)
    }
  }

  claim result.outcomes.count(outcome => outcome is :accepted(_)) == result.sectors.all.size

  // She's asked to mend just the rows that she has begun and that were left out.
  claim every number: Int {
    result.sectors.to_mend.has(number) == holds_back(rows, light, number - 1)
  }

  // None of them is listed twice, so she's told the right number.
  claim every later in 0..result.sectors.to_mend.size {
    every earlier in 0..later {
      result.sectors.to_mend[earlier] < result.sectors.to_mend[later]
    }
  }

  // No sector is made up, or has a color that the light can't show.
  claim every sector in result.sectors.all {
    (light.is_alternating or light.colors.has(sector.color)) and any row in rows {
      row.color == sector.color and typed_arc(row, light) == sector.arc
    }
  }

  var sectors = Sectors(), outcomes = List<Outcome>()
  for index, row in rows {
    outcome = survey_row(edit sectors, row, light)
    if not row.is_blank() and outcome is not :accepted(_) { sectors.leave_out(index + 1) }
    outcomes.push(outcome)
  }

  Survey { sectors, outcomes }
}

// Whatever is typed in the rows, the lookout is never shown a color that the description lacks.
pub proof fn no_color_is_made_up(rows: [Row], light: Light, ship: Ship, color: Color) {
  claim if look(light, survey(rows, light).sectors, ship).shows(color) { light.colors.has(color) }
}

// A row that she has begun could be meant for any bearing. So while it's left out, she's told of
// neither light nor dark outside the accepted sectors, and the chart draws neither.
pub proof fn no_gap_is_guessed_at(rows: [Row], light: Light, ship: Ship, index: Int, turn: Int) {
  require holds_back(rows, light, index) and 0 <= turn < light.colors.size

  spec sectors = survey(rows, light).sectors
  claim obscured_arcs(light, sectors).is_empty()
  claim if sectors.at(ship.bearing_to_light) is none {
    look(light, sectors, ship) is not :obscured | :seen(_) | :out_of_reach(_, _)
      and every beam in beams(light, sectors, ship.eye, turn) {
        not beam.arc.covers(ship.bearing_to_light)
      }
  }
}

// Adds the row's sector if it can be accepted, and says what became of it.
fn survey_row(edit sectors: Sectors, row: Row, light: Light) -> Outcome {
  claim (result is :accepted(_))
    == (typed_arc(row, light) is some(arc)
      and not any other in old sectors.all { other.arc.overlaps(arc) })
  claim if result is :accepted(arc) {
    typed_arc(row, light) == arc
      and sectors.all == old sectors.all + [Sector { color: row.color, arc }]
  } else {
    sectors.all == old sectors.all
  }

  claim sectors.to_mend == old sectors.to_mend

  if row.is_blank() { return :unfinished }
  if not light.is_alternating and not light.colors.has(row.color) {
    return :refused("The description has no {row.color.letters} for {row.color.name}.")
  }

  if row.from.is_blank() or row.to.is_blank() { return :unfinished }
  (first, second) = (read_limit(row.from), read_limit(row.to))
  :tenths(from) = first else return :refused(why_refused(row.from, first))
  :tenths(to) = second else return :refused(why_refused(row.to, second))
  if wrap(from) == wrap(to) and from >= to {
    return :refused("Both limits are the same. For all round, write 000 to 360.")
  }

  arc = Arc { from: wrap(from), to: wrap(to) }
  sectors.add(Sector { color: row.color, arc }) catch overlap {
    return :refused("It overlaps the sector from {arc_text(overlap.other.arc)}.")
  }

  :accepted(arc)
}

const not_a_bearing = "A bearing is from 0 to 360, such as 045, 347.5 or 347°30′."

fn why_refused(limit: Str, reading: Reading) -> Text {
  if reading == :needs_rounding {
    "Round {limit.trim()} to a tenth of a degree."
  } else {
    not_a_bearing
  }
}

// A new row carries on from the last one, in the first color that has no sector yet.
pub fn next_row(rows: [Row], light: Light, id: Int) -> Row {
  unused = light.colors.first_where(color => not rows.any(row => row.color == color))
  Row { id, color: unused else light.colors[0], from: rows.last()?.to else "" }
}
