// Packs sector rows into a short piece of an address, such as "G-270-340_W-340-020".
import ./color { Color }
import ./sector_rows { Row, most_rows }

// A limit may be half typed, so anything in it but a plain number is escaped.
const plain = ascii_set("0123456789.")

pub fn pack_rows(rows: [Row]) -> Text {
  rows.map(row => "{row.color.letters}-{escape(row.from)}-{escape(row.to)}").join("_")
}

fn escape(limit: Str) -> Text { limit.percent_encode(keep: plain) }

// A piece that isn't a row is dropped, since anyone can edit an address.
pub fn unpack_rows(packed: Str) -> List<Row> {
  var rows = List<Row>()
  for piece in packed.split('_') {
    if rows.size < most_rows and unpack_row(piece, rows.size) is some(row) { rows.push(row) }
  }

  rows
}

fn unpack_row(piece: Str, id: Int) -> Row? {
  fields = piece.split_text("-")
  [letters, from, to] = fields else return none
  color = try Color.all.first_where(color => color.letters == letters)
  Row { id, color, from: try from.percent_decode(), to: try to.percent_decode() }
}

expect unpack_rows("X-1-2_G-270-340_W-3_R-%-1")
  == [Row { id: 0, color: :green, from: "270", to: "340" }]

test "rows come back as they were typed" (limits: List<(Color, Text, Text)>) {
  var rows = List<Row>()
  for id, (color, from, to) in limits { rows.push(Row { id, color, from, to }) }
  expect unpack_rows(pack_rows(rows)) == rows[..min(rows.size, most_rows)]
}
