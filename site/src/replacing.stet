// The changes that throw away what the trainee has copied. Each offers to bring it back.
import widgets/toasts
import ./rules/examples { Example }
import ./rules/work { Work }
import ./state
import ./voyage

pub fn show_example(example: Example) {
  (before, distance) = (state.work, voyage.ship.distance)
  state.replace_work(Work(example))
  voyage.come_close()
  Window.scroll_to("top")
  if not before.is_an_example() {
    offer_undo("The example replaced your light.", before, distance)
  }
}

pub fn clear_sectors(number: Int) {
  before = state.work
  state.clear_rows(number)
  offer_undo("The sectors were cleared.", before, none)
}

pub fn remove_sector(number: Int, id: Int) {
  before = state.work
  state.remove_row(number, id)
  offer_undo("The sector was removed.", before, none)
}

// `distance` is where the ship was, if the change moved her.
action offer_undo(message: Text, before: Work, distance: Int?) {
  overlap if running

  after = state.work
  if not await toasts.show_with_button(message, "Undo") { return }
  (latest, latest_distance) = (state.work, voyage.ship.distance)

  // The work goes back before the ship, since its lights decide how far off she can be.
  state.replace_work(before)
  if distance is some(tenths) { voyage.set_distance(tenths) }
  if latest != after {
    offer_undo("That also undid your later changes.", latest, distance.map(_ => latest_distance))
  }
}
