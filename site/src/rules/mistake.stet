// What can be wrong with the way that a description's parts go together, and the reason that she's
// given. A part that's wrong in itself, such as "Fl(0)", gets its reason from that part's reader.
import ./description { Stage }
import ./lamps { Arrangement, most_lamps }
import ./light { Mismatch }
import ./numbers { seconds_text }
import ./rhythm { Misfit, longest_period }
import ./scanner { Unreadable }

pub type Mistake =
  | marks_name(Text)
  | unknown_word(Text, Stage)
  | no_rhythm
  | signal_without_light
  | count_out_of_range
  | early_arrangement(Arrangement)
  | two_arrangements
  | late_colors
  | two_periods
  | two_heights
  | two_ranges
  | one_alternating_color
  | alternating_groups
  | too_many_colors
  | unclear_comma(Text)
  | misfit(Misfit)
  | mismatch(Mismatch)
  | arrangement_without_count(Arrangement)
  | count_with_colors

pub fn refusal(mistake: Mistake) -> Unreadable { Unreadable { message: reason(mistake) } }

const how_to_start = "A description starts with its rhythm: F, Fl, LFl, Oc, Iso, Q, VQ, Mo or Al."

const units = "A small m is meters of height, and a capital M is miles of range."

fn reason(mistake: Mistake) -> Text {
  match mistake {
    :marks_name(name) => "“{name}” is a mark's name, and no part of its light. Leave it out."
    :unknown_word(word, stage) => "“{word}” isn't understood here. {what_comes_next(stage)}"
    :no_rhythm => how_to_start
    :signal_without_light => "There's no light here for the signal to follow. A fog signal, a racon or AIS goes after a light, as in Fl 5s Horn(1)30s."
    :count_out_of_range => "A count of lamps is from 2 to {most_lamps}, as in 2F.R(vert)."
    :early_arrangement(it) => "{it.written} goes after the rhythm, as in 2F.R(vert)."
    :two_arrangements => "There are two arrangements here."
    :late_colors => "Colors come straight after the rhythm, as in Fl R 5s. If these are a buoy's paint, leave them out."
    :two_periods => "There are two periods here."
    :two_heights => "There are two heights here. {units}"
    :two_ranges => "There are two ranges here. {units}"
    :one_alternating_color => "An alternating light needs two colors or more, as in Al.WR."
    :alternating_groups => "The chart doesn't say which of these flashes has which color. Look this one up in the list of lights."
    :too_many_colors => "A light can alternate between up to eight colors."
    :unclear_comma(range) => "The comma in “{range}” could mean two things. Write one range as in 7.5M, or two as in 15/9M."
    :misfit(misfit) => misfit_reason(misfit)
    :mismatch(mismatch) => mismatch_reason(mismatch)
    :arrangement_without_count(it) =>
      "{it.written} needs a count of lamps before the rhythm, as in 2F.R{it.written}."
    :count_with_colors =>
      "A count of lamps takes just one color, since the chart wouldn't say which lamp has which."
  }
}

table what_comes_next(stage: Stage) -> Str {
  :before_rhythm => how_to_start
  :after_rhythm  => "After the rhythm come the colors, period, height and range."
  :after_signal  => "A light's own parts go before its signals, which are written as in Horn(2)60s, Horn Mo(U)30s or Racon(T)(3cm)."
}

table misfit_reason(misfit: Misfit) -> Text {
  :too_many_flashes      => "So many flashes don't fit in {seconds_text(longest_period)}, which is the longest period. Check the count."
  :period_too_short      => "That rhythm doesn't fit in so short a period. Check the count and the seconds."
  :period_too_long       => "That period is too slow for a light that never pauses. Is a count missing, as in Q(3) 10s?"
  :period_on_fixed_light => "A fixed light (F) is steady, so it has no period. Did you mean Fl, for flashing?"
}

fn mismatch_reason(mismatch: Mismatch) -> Text {
  colors = mismatch.color_count.with_noun("color", "colors")
  "There are {mismatch.range_count} ranges here for {colors}. Give one for each color, or just the longest and the shortest, as in 15-11M."
}
