// What the trainee has copied from the chart.
import ./rules/notation { read_description }

const first_text = "Fl(3) WRG 15s 21m 15-11M"

pub var typed: Text = first_text

// While what's typed can't be read, the page goes on showing the last description that could.
pub var readable: Text = first_text

pub live complaint = complaint_about(@typed)
pub live description = read_description(@readable) catch _ { panic("only readable text is kept") }
pub live light = @description.light

fn complaint_about(text: Str) -> Text? {
  _ = read_description(text) catch problem { return problem.message }
  none
}

pub fn set_description(text: Str) {
  @typed = text
  if complaint_about(text) is none { @readable = text.trim() }
}
