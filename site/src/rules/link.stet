// Packs her lists and lengths into short pieces of an address. A list of sectors is written as in
// "G-270-340_W-340-020", and a "~" goes between one light's piece and the next.
import ./color { Color }
import ./entry { most_lights }
import ./examples { Example }
import ./sector_rows { Row, most_rows }
import ./station { Lengths, Lists }
import ./work { SectorList, SectorLists, Work }

// A limit may be half typed, so anything in it but a plain number is escaped.
const plain = ascii_set("0123456789.")

const between_lists = ascii_set("~")

pub fn pack_lists(lists: Lists) -> Text {
  lists.map(rows => pack_rows(rows)).join("~").trim_end_chars(between_lists)
}

pub fn unpack_lists(packed: Str) -> Lists {
  pieces = packed.split_text("~")
  List.filled_by(most_lights, index => unpack_rows(pieces.get(index) else ""))
}

fn pack_rows(rows: [Row]) -> Text {
  rows.map(row => "{row.color.letters}-{escape(row.from)}-{escape(row.to)}").join("_")
}

fn escape(limit: Str) -> Text { limit.percent_encode(keep: plain) }

// A piece that isn't a row is dropped, since anyone can edit an address.
fn unpack_rows(packed: Str) -> List<Row> {
  var rows = List<Row>()
  for piece in packed.split('_') {
    if rows.size < most_rows and unpack_row(piece, rows.size) is some(row) { rows.push(row) }
  }

  rows
}

fn unpack_row(piece: Str, id: Int) -> Row? {
  fields = piece.split_text("-")
  [letters, from, to] = fields else return none
  color = try Color.all.first_where(color => color.letters == letters)
  Row { id, color, from: try from.percent_decode(), to: try to.percent_decode() }
}

// The numbers of the lights whose lists are hers. Lights 1 and 3 are "13".
pub fn pack_own(lists: SectorLists) -> Text {
  var own = ""
  for index, list in lists {
    if list.is_hers { own.add("{index + 1}") }
  }

  own
}

// Says whose each list is, once `work` has the link's description. A link may have no `own`, so a
// list that it doesn't number is hers too, unless an example could be showing it for that light.
pub fn with_owners(lists: Lists, own: Str, work: Work) -> SectorLists {
  List.filled_by(most_lights, index => {
    (number, rows) = (index + 1, lists[index])
    is_hers = own.contains("{number}") or not could_be_an_example(rows, number, work)
    SectorList { rows, is_hers: is_hers and not rows.is_empty() }
  })
}

fn could_be_an_example(rows: [Row], number: Int, work: Work) -> Bool {
  Example.all.any(example => example.lists().has(rows)) and not work.would_step_aside(number, rows)
}

const plain_in_lengths = ascii_set("0123456789.,+() ")

pub fn pack_lengths(lengths: Lengths) -> Text {
  lengths
    .map(text => text.percent_encode(keep: plain_in_lengths))
    .join("~")
    .trim_end_chars(between_lists)
}

pub fn unpack_lengths(packed: Str) -> Lengths {
  pieces = packed.split_text("~")
  List.filled_by(most_lights, index => (pieces.get(index) else "").percent_decode() else "")
}
