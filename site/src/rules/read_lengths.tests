import ./character { Groups }
import ./helpers { complaint, signed }
import ./rhythm { Period, Rhythm }
import ./timing { lengths_text }

fn lengths_in(text: Str) -> List<Int> { signed(read_lengths(text)) }

test lengths_in {
  "0.3+(2.2)+0.3+(7.2)"     => [300, -2200, 300, -7200]
  "2,5 + (7,5)"             => [2500, -7500]
  "0.25+(4.75)"             => [250, -4750]
  "(1.5)+2.5"               => [-1500, 2500]
  " 02.50\u{a0}+\t( 117 ) " => [2500, -117_000]
}

test "a length that can't be read is quoted" {
  term = each(
    "(x)",
    "()",
    "(2",
    "2)",
    "((2))",
    "0.3(2)",
    "1 0",
    "-1",
    "1e1",
    ".3",
    "0.255",
    "2,500",
    "1.2.3",
    "2s",
    "(4.5) = 5 s",
    "9999999999999999",
    "0.3 seconds of darkness",
  )
  expect complaint(read_lengths, "0.3 + {term}").starts_with("“{term}” can't be read.")
}

expect ["0.3+", "+0.3", "0.3+ +(2)"].all(
  text => complaint(read_lengths, text) == "A length is missing beside a +."
)

test "any text is refused, or read with no length left out" (text: Text) {
  intervals = read_lengths(text) catch _ { return }
  expect intervals.size == text.bytes.count(byte => byte == '+') + 1
}

test "the page's own line reads back" (groups: Groups, period: Period) {
  rhythm = Rhythm(:flashing(groups), period / 10 * 10) catch _ { return }
  expect read_lengths(lengths_text(rhythm)) == rhythm.intervals
}
