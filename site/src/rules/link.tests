import ./station { no_lengths }

expect unpack_rows("X-1-2_G-270-340_W-3_R-%-1")
  == [Row { id: 0, color: :green, from: "270", to: "340" }]

test "rows come back as they were typed" (limits: List<(Color, Text, Text)>) {
  var rows = List<Row>()
  for id, (color, from, to) in limits { rows.push(Row { id, color, from, to }) }
  expect unpack_rows(pack_rows(rows)) == rows[..min(rows.size, most_rows)]
}

expect ["W-1-2", "~R-3-4", "W-1-2~~G-5-%7E"].all(
  packed => pack_lists(unpack_lists(packed)) == packed
)

test "each list comes back under its own number" (limits: (Text?, Text?, Text?)) {
  lists: Lists = [limits.0, limits.1, limits.2].map(limit => if limit is some(from) {
    [Row { id: 0, color: :red, from, to: "~" }]
  } else {
    List<Row>()
  })

  expect unpack_lists(pack_lists(lists)) == lists
}

test "whose each list is comes back, though an example has the same one" {
  (work, rows) = (Work(:landfall), Example.landfall.rows())
  lists: SectorLists = List.filled_by(3, _ => SectorList { rows, is_hers: each(false, true) })
  expect with_owners([rows, rows, rows], pack_own(lists), work) == lists
  expect not with_owners([rows, rows, rows], "x", work).any(list => list.is_hers)
}

expect unpack_lengths("") == no_lengths and pack_lengths(["", "(1.5)+2.5", ""]) == "~(1.5)+2.5"
expect unpack_lengths("%~1+(4)~~2") == ["", "1+(4)", ""]

test "lengths come back as they were typed" (first: Text, second: Text, third: Text) {
  lengths: Lengths = [first, "{second}~%41", third]
  expect unpack_lengths(pack_lengths(lengths)) == lengths
}
