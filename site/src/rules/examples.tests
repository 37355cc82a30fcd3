import ./notation { read_description }
import ./sector_rows { survey }
import ./sight { needs_sectors }

test "every example can be read, and has the sectors that it needs" {
  for example in Example.all {
    light = read_description(example.text).light
    found = survey(example.rows(), light)
    expect found.left_out() == 0 and not needs_sectors(light, found.sectors)
  }
}
