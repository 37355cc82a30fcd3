const white = Sector { color: :white, arc: Arc { from: 3500, to: 100 } }
const red = Sector { color: :red, arc: Arc { from: 100, to: 600 } }

test "a shared limit belongs to the sector that starts there" {
  var sectors = Sectors()
  sectors.add(white)
  sectors.add(red)
  expect sectors.at(0) == white and sectors.at(99) == white
  expect sectors.at(100) == red
  expect sectors.at(600) is none and sectors.at(1800) is none
}

test "a sector that overlaps another across north is refused" {
  var sectors = Sectors()
  sectors.add(red)
  sectors.add(white)
  green = Sector { color: :green, arc: Arc { from: 3000, to: 3510 } }
  expect sectors.add(green) fails Overlap { other: Sector { color: :white, .. } }
  expect sectors.all == [red, white]
}
