import ./helpers { light_in }
import ./read_lengths { read_lengths }
import ./rhythm { Rhythm }

fn flaw(description: Str, lengths: Str) -> Flaw? {
  light = light_in(description)
  flaw_in(read_lengths(lengths), light.character, light.rhythm.period)
}

test flaw {
  "Fl(3) 15s", "0.3+(2.2)+0.3+(2.2)+0.3+(9.7)"   => none
  "Fl(3) 15s", "0.3+(14.7)"                      => :wrong_count(2, 6)
  "Fl(3) 15s", "(9.7)+0.3+(2.2)+0.3+(2.2)+0.3"   => :wrong_lamp(0, :bright)
  "Fl(3) 15s", "0.3+(2.2)+0.3+(2.3)+0.3+(9.6)"   => none
  "Fl 5s", "0.5+(2)+0.5+(2)"                     => :wrong_count(4, 2)
  "Fl 5s", "0.5+4.5"                             => :wrong_lamp(1, :dark)
  "Fl 5s", "0+(5)"                               => :zero_length
  "Fl 5s", "0.01+(4.99)"                         => none
  "Fl 5s", "0.3+(4.69)"                          => :wrong_total(4990)
  "Fl 5s", "0.3+(4.71)"                          => :wrong_total(5010)
  "Fl 5s", "1.99+(3.01)"                         => none
  "Fl 5s", "2+(3)"                               => :flash_too_long
  "Fl 3s", "1.49+(1.51)"                         => none
  "Fl 3s", "1.5+(1.5)"                           => :marks_outlast_gaps
  "LFl 10s", "2+(8)"                             => none
  "LFl 10s", "1.99+(8.01)"                       => :long_flash_too_short
  "LFl 10s", "5+(5)"                             => :marks_outlast_gaps
  "Oc 4s", "(1.5)+2.5"                           => none
  "Oc 4s", "2.5+(1.5)"                           => :wrong_lamp(0, :dark)
  "Oc 4s", "(2)+2"                               => :marks_outlast_gaps
  "Oc(2) 20s", "(3)+3+(3)+11"                    => none
  "Fl(2) 7s", "0.5+(2)+0.5+(4)"                  => none
  "Fl(2) 7s", "0.5+(2.01)+0.5+(3.99)"            => none
  "Fl(2) 7s", "0.5+(2.99)+0.5+(3.01)"            => none
  "Fl(2) 7s", "0.5+(3)+0.5+(3)"                  => :pause_too_short
  "Fl(2) 7s", "0.5+(1)+2+(3.5)"                  => :flash_too_long
  "LFl(2) 20s", "2+(2)+1.99+(14.01)"             => :long_flash_too_short
  "LFl(2) 20s", "2+(1)+3+(14)"                   => none
  "Fl(2+2) 20s", "1+(1)+1+(3)+1+(3)+1+(9)"       => :pause_too_short
  "Fl(2) 7s", "0.4+(1)+0.6+(5)"                  => none
  "Fl(2+1) 10s", "0.5+(0.7)+0.5+(2.1)+0.5+(5.7)" => none
  "Fl(2+1) 10s", "0.5+(2.1)+0.5+(0.7)+0.5+(5.7)" => :pause_too_short
  "Fl(1+2) 10s", "0.5+(2.1)+0.5+(0.7)+0.5+(5.7)" => none
  "Fl(2+1) 10s", "0.5+(0.7)+0.5+(5.7)+0.5+(2.1)" => none
  "Fl(1+1) 10s", "0.5+(4)+0.5+(5)"               => none
  "Fl(1+1) 10s", "0.5+(4.5)+0.5+(4.5)"           => none
}

test "the page's own lengths have no flaw" (groups: Groups, period: Period) {
  for character in [Character.flashing(groups), :long_flashing(groups), :occulting(groups)] {
    rhythm = Rhythm(character, period) catch _ { continue }
    expect flaw_in(rhythm.intervals, character, period) is none
  }
}

// The groups that a lookout counts, if she takes any gap this long or longer for a pause.
fn counted_groups(gaps: [Int], pause: Int) -> List<Int> {
  var groups = List<Int>(), count = 0
  for gap in gaps {
    count += 1
    if gap >= pause { groups.push(replace(edit count, 0)) }
  }

  groups
}

test "lengths are used just when a lookout could count the chart's groups from them" {
  groups: Groups = each([1], [3], [1, 1], [2, 1], [1, 2], [2, 2], [1, 3, 1])
  for choice in 0..3.pow(groups.sum()) {
    gaps = List.filled_by(groups.sum(), index => 1000 + 10 * (choice / 3.pow(index) % 3))
    var cycle = List<Interval>()
    for index, gap in gaps {
      cycle.push(Interval { lamp: :bright, ms: 300 + 100 * index })
      cycle.push(Interval { lamp: :dark, ms: gap })
    }

    is_countable = gaps.any(pause => counted_groups(gaps, pause) == groups.map(count => Int(count)))
    expect (flaw_in(cycle, :flashing(groups), cycle.sum(it => it.ms)) is none) == is_countable
  }
}
