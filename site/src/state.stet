// The trainee's work, and what the views need of it.
import ./rules/entry { most_lights }
import ./rules/examples { Example }
import ./rules/sector_rows { Row }
import ./rules/station { lights_to_show }
import ./rules/work { Work }

pub const longest_description = 80 * most_lights

pub const first_example = Example.sector_light

var kept = Work(first_example)

// Undo and the link hold this, so neither brings back a list that had stepped aside.
pub live work = @kept.as_shown()

// Each part has a live value of its own, so a change redraws only the views that use that part.
pub live typed = @kept.typed
pub live complaint = @kept.complaint
pub live readable = @kept.readable
pub live entry = @kept.entry
pub live lengths = @kept.lengths
live shown_rows = @work.rows()

pub live lights = lights_to_show(@entry, @shown_rows, @lengths)
pub live has_several = @lights.size > 1

pub fn replace_work(take replacement: Work) { @kept = replacement }

pub fn set_description(text: Str) { @kept.describe(text) }

// Below, `number` is the light's.
pub fn change_lengths(number: Int, text: Str) { @kept.lengths[number - 1] = text }

// Returns the new row.
pub fn add_row(number: Int) -> Row { @kept.add_row(number) }

pub fn change_row(number: Int, changed: Row) { @kept.change_row(number, changed) }

pub fn remove_row(number: Int, id: Int) { @kept.remove_row(number, id) }

pub fn clear_rows(number: Int) { @kept.clear_rows(number) }
