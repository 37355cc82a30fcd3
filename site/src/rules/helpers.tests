import ./light { Light }
import ./notation { read_description }
import ./rhythm { Interval }
import ./scanner { Unreadable }

// The reason that `read` gives for refusing the text, or else "none".
pub fn complaint<T>(read: fn(Str) -> T fails Unreadable, text: Str) -> Text {
  _ = read(text) catch problem { return problem.message }
  "none"
}

pub fn light_in(text: Str) -> Light { read_description(text).light }

// Light is positive and dark is negative, which makes a rhythm short enough to write by hand.
pub fn signed(intervals: [Interval]) -> List<Int> {
  intervals.map(interval => if interval.lamp == :dark { -interval.ms } else { interval.ms })
}
