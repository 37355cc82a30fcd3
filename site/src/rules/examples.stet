// Lights to start from. They're typical of their kinds, and their sectors are made up.
import ./color { Color }
import ./sector_rows { Row }
import ./station { Lists }

pub table Example | title: Str                | text: Str {
  sector_light    | "Sector light"            | "Fl(3) WRG 15s 21m 15-11M"
  landfall        | "Landfall light"          | "Fl(2) 10s 49m 24M"
  shoal           | "Two lights and a horn"   | "Fl(2)15s40m20M & F.R.24m12M Horn(2)60s"
  danger          | "Red over a reef"         | "Oc(2) WR 10s 28m 16/12M"
  direction       | "Harbor approach"         | "Dir Iso WRG 4s 14m 12/9/8M"
  pier            | "Pier head"               | "F.G.7m3M"
  jetty           | "Two lamps on a jetty"    | "2F.R(vert)8m4M"
  alternating     | "Alternating light"       | "Al.WR 8s 36m 18/14M"
  south_cardinal  | "South cardinal beacon"   | "Q(6)+LFl 15s 6m 5M"
  east_cardinal   | "East cardinal buoy"      | "VQ(3) 5s"
  junction        | "Where a channel divides" | "Fl(2+1) R 10s 5m 4M"
  safe_water      | "Safe water mark"         | "LFl 10s 8m 6M"
  platform        | "Offshore platform"       | "Mo(U) 15s 32m 10M"
  lovers          | "The “I love you” light"  | "Fl(1+4+3) 45s 85ft 10M"
}

// The sectors of its first light.
pub fn Example.rows(self) -> List<Row> {
  match self {
    :sector_light =>
      in_turn("270", [(:green, "340"), (:white, "020"), (:red, "095"), (:white, "165")])
    :landfall => in_turn("250", [(:white, "120")])
    :danger => in_turn("325", [(:red, "030"), (:white, "325")])
    :direction => in_turn("035", [(:green, "043"), (:white, "047"), (:red, "055")])
    else => []
  }
}

pub fn Example.lists(self) -> Lists {
  [@rows(), if self == :shoal { in_turn("028", [(:red, "064")]) } else { [] }, []]
}

// The numbers, counting from 1, of the rows that are still just as an example has them.
pub fn made_up(rows: [Row]) -> List<Int> {
  invented = Example.all.flat_map(example => example.lists()).flat_map(list => list)
  var numbers = List<Int>()
  for index, row in rows {
    if invented.any(other => Row { ..other, id: row.id } == row) { numbers.push(index + 1) }
  }

  numbers
}

// Each sector starts where the one before it ends.
fn in_turn(start: Str, ends: [(Color, Str)]) -> List<Row> {
  var rows = List<Row>()
  for id, (color, to) in ends {
    rows.push(Row { id, color, from: rows.last()?.to else start, to })
  }

  rows
}
