import ./character { Character, Groups }
import ./light { Light }
import ./notation { read_description }
import ./rhythm { Interval }
import ./scanner { Unreadable }

// The reason that `read` gives for refusing the text, or else "none".
pub fn complaint<T>(read: fn(Str) -> T fails Unreadable, text: Str) -> Text {
  _ = read(text) catch problem { return problem.message }
  "none"
}

pub fn light_in(text: Str) -> Light { read_description(text).light }

// Light is positive and dark is negative, which makes a rhythm short enough to write by hand.
pub fn signed(intervals: [Interval]) -> List<Int> {
  intervals.map(interval => if interval.lamp == :dark { -interval.ms } else { interval.ms })
}

pub type Tenths = Int where 1 <= it <= 990

fn bracketed(groups: Groups) -> Text { "({groups.map(count => "{count}").join("+")})" }

// Writes a character as a chart does.
pub fn written(character: Character) -> Text {
  match character {
    :fixed => "F"
    :isophase => "Iso"
    :flashing(groups) => "Fl{bracketed(groups)}"
    :long_flashing(groups) => "LFl{bracketed(groups)}"
    :fixed_and_flashing(groups) => "FFl{bracketed(groups)}"
    :occulting(groups) => "Oc{bracketed(groups)}"
    :morse(letters) => "Mo({letters})"
    :quick(pace, burst) => {
      quick = ["Q", "VQ", "UQ"][Int(pace)]
      match burst {
        :continuous => quick
        :interrupted => "I{quick}"
        :grouped(groups) => "{quick}{bracketed(groups)}"
        :then_long_flash(count) => "{quick}({count})+LFl"
      }
    }
  }
}
