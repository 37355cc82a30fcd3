import ./helpers { light_in }

fn outcomes(limits: [(Color, Str, Str)]) -> List<Outcome> {
  rows = limits.map(((color, from, to)) => Row { id: 0, color, from, to })
  survey(rows, light_in("Fl WR 5s")).outcomes
}

test "a row may cross north, or go all round" {
  expect outcomes([(:white, "350", "010")]) == [:accepted(Arc { from: 3500, to: 100 })]
  expect outcomes([(:white, "000", "360")]) == [:accepted(Arc { from: 0, to: 0 })]
  expect outcomes([(:white, "360", "090")]) == [:accepted(Arc { from: 0, to: 900 })]
}

test "a faulty row is left out, and doesn't spoil those after it" {
  found = outcomes([
    (:white, "350", "010"),
    (:red, "005", "020"),
    (:green, "020", "030"),
    (:red, "090", "90"),
    (:red, "400", "020"),
    (:red, "010", ""),
    (:red, "010", "030"),
  ])

  expect found == [
    :accepted(Arc { from: 3500, to: 100 }),
    :refused("It overlaps the sector from 350° to 010°."),
    :refused("The description has no G for green."),
    :refused("Both limits are the same. For all round, write 000 to 360."),
    :refused(not_a_bearing),
    :unfinished,
    :accepted(Arc { from: 100, to: 300 }),
  ]
}

test "a limit with too many decimals has to be rounded" {
  expect outcomes([
    (:white, "044.75", "090"), (:white, "010", " 44,125° "), (:white, "400.25", "9"),
  ])
    == [
      :refused("Round 044.75 to a tenth of a degree."),
      :refused("Round 44,125° to a tenth of a degree."),
      :refused(not_a_bearing),
    ]

  expect outcomes([(:white, "347.5", "044°45′")]) == [:accepted(Arc { from: 3475, to: 448 })]
}

type Thousandths = Int where 0 <= it < 400_000

test "a limit that's a number is accepted, or is out of range, or only needs rounding" (
  number: Thousandths,
) {
  limit = "{number / 1000}{each(".", ",")}{(number % 1000).zero_pad(3)}{each("", "°")}"
  outcome = outcomes([(:white, limit, if number % 360_000 == 0 { "1" } else { "0" })])[0]
  if number > 360_000 {
    expect outcome == :refused(not_a_bearing)
  } else if number % 100 == 0 {
    expect outcome is :accepted(_)
  } else {
    expect outcome == :refused("Round {limit} to a tenth of a degree.")
  }
}

test "a new row starts where the last one ends, in the next color" {
  light = light_in("Fl WR 5s")
  expect next_row([], light, 1) == Row { id: 1, color: :white }
  expect next_row([Row { id: 1, color: :white, from: "350", to: "010" }], light, 2)
    == Row { id: 2, color: :red, from: "010" }
}
