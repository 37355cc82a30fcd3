import ./entry { read_entry }
import ./sight { needs_sectors }
import ./station { lights_to_show, no_lengths }

test "every example can be read, and has the sectors that it needs" {
  for example in Example.all {
    for shown in lights_to_show(read_entry(example.text), example.lists(), no_lengths) {
      expect shown.survey.outcomes.all(outcome => outcome is :accepted(_))
      expect not needs_sectors(shown.light(), shown.sectors())
    }
  }
}

test "a row is made up until its color or a limit is changed, wherever it moves to" {
  example = each(Example.sector_light, Example.landfall, Example.danger, Example.direction)
  var rows = List<Row>(), untouched = List<Int>()
  for row in example.rows() {
    moved = Row { ..row, id: rows.size }
    match each("leave", "color", "from", "to", "remove") {
      "leave" => {
        rows.push(moved)
        untouched.push(rows.size)
      }
      "color" => rows.push(Row { ..moved, color: :blue })
      "from" => rows.push(Row { ..moved, from: "1" })
      "to" => rows.push(Row { ..moved, to: "1" })
      else => {}
    }
  }

  expect made_up(rows) == untouched
}
