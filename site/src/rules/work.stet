// All that the trainee has copied from the chart and the list of lights. The page keeps one of
// these, Undo holds on to an earlier one, and a link spells one out.
import ./entry { Entry, most_lights, read_entry }
import ./examples { Example }
import ./light { Light }
import ./sector_rows { Row, next_row }
import ./station { Lengths, Lists, no_lengths }

// An example's sectors are made up, so they step aside for a light of other colors. Once the
// trainee has changed them they're hers, and they stay whatever she types. An empty list is
// nobody's.
pub data SectorList { rows: List<Row>, is_hers: Bool } where not (is_hers and rows.is_empty())

pub type SectorLists = List<SectorList> where it.size == most_lights

pub type Work {
  pub readonly typed: Text,
  // Why `typed` can't be read, if it can't.
  pub readonly complaint: Text?,
  // The page shows the last description that could be read. `entry` is what was read from it,
  // and is frozen so that an edit to a list or a length doesn't copy it.
  pub readonly readable: Text,
  pub readonly entry: Frozen<Entry>,
  // A list and some lengths belong to each light's number, and wait while no light can use them.
  pub lists: SectorLists,
  pub lengths: Lengths,
}

pub fn Work.new(example: Example) -> Work {
  Work {
    typed: example.text,
    complaint: none,
    readable: example.text,
    entry: Frozen.of(read_entry(example.text)) catch _ { panic("every example can be read") },
    lists: example.lists().map(rows => SectorList { rows, is_hers: false }),
    lengths: no_lengths,
  }
}

pub fn Work.describe(edit self, text: Str) {
  @typed = text
  @entry = Frozen.of(read_entry(text)) catch problem {
    @complaint = problem.message
    return
  }

  @complaint = none
  @readable = text.trim()
}

// Whether it's just as an example has it, so that nothing of hers would be lost with it.
pub fn Work.is_an_example(self) -> Bool {
  @lengths == no_lengths
    and not @lists.any(list => list.is_hers)
    and Example.all.any(example => example.text == @typed and example.lists() == @rows())
}

// The same work, with any list that has stepped aside left empty.
pub fn Work.as_shown(self) -> Work {
  Work { ..self, lists: List.filled_by(most_lights, index => @shown_list(index + 1)) }
}

pub fn Work.rows(self) -> Lists { @lists.map(list => list.rows) }

// From here on, `number` is a light's, counting from 1.
fn Work.shown_list(self, number: Int) -> SectorList {
  list = @lists[number - 1]
  if list.is_hers or not @would_step_aside(number, list.rows) { return list }
  SectorList { rows: [], is_hers: false }
}

// Whether these rows would step aside for that light, if they were an example's.
pub fn Work.would_step_aside(self, number: Int, rows: [Row]) -> Bool {
  @entry.get(number - 1) is some(description) and not have_same_colors(rows, description.light)
}

// An alternating light's sectors have no colors, so no example's are for it.
fn have_same_colors(rows: [Row], light: Light) -> Bool {
  not light.is_alternating
    and rows.all(row => light.colors.has(row.color))
    and light.colors.all(color => rows.any(row => row.color == color))
}

// Returns the new row.
pub fn Work.add_row(edit self, number: Int) -> Row {
  rows = @shown_list(number).rows
  id = (rows.map(row => row.id).max() else 0) + 1
  row = next_row(rows, @entry[number - 1].light, id)
  @keep_as_hers(number, rows + [row])
  row
}

pub fn Work.change_row(edit self, number: Int, changed: Row) {
  rows = @shown_list(number).rows
  @keep_as_hers(number, rows.map(row => if row.id == changed.id { changed } else { row }))
}

pub fn Work.remove_row(edit self, number: Int, id: Int) {
  @keep_as_hers(number, @shown_list(number).rows.filter(row => row.id != id))
}

pub fn Work.clear_rows(edit self, number: Int) { @keep_as_hers(number, []) }

fn Work.keep_as_hers(edit self, number: Int, take rows: List<Row>) {
  @lists[number - 1] = SectorList { is_hers: not rows.is_empty(), rows }
}
