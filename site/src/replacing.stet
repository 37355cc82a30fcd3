// The changes that throw away what the trainee has copied. Each offers to bring it back.
import widgets/toasts
import ./rules/examples { Example }
import ./rules/station { Lengths, Lists, no_lengths }
import ./state
import ./voyage

data Work { readable: Text, typed: Text, lists: Lists, own_lists: List<Int>, lengths: Lengths }

fn current_work() -> Work {
  Work {
    readable: state.readable,
    typed: state.typed,
    lists: state.lists,
    own_lists: state.own_lists,
    lengths: state.lengths,
  }
}

pub fn show_example(example: Example) {
  (before, distance) = (current_work(), voyage.ship.distance)
  state.set_description(example.text)
  state.set_lists(example.lists(), [])
  state.set_lengths(no_lengths)
  voyage.come_close()
  Window.scroll_to("top")

  // There's nothing to lose in going from one example to another.
  was_an_example =
    Example.all.any(other => other.text == before.typed and other.lists() == before.lists)
  if was_an_example and before.own_lists.is_empty() and before.lengths == no_lengths { return }

  offer_undo("The example replaced your light.", before, distance)
}

pub fn clear_sectors(number: Int) {
  before = current_work()
  state.clear_rows(number)
  offer_undo("The sectors were cleared.", before, none)
}

pub fn remove_sector(number: Int, id: Int) {
  before = current_work()
  state.remove_row(number, id)
  offer_undo("The sector was removed.", before, none)
}

// `distance` is where the ship was, if the change moved her.
action offer_undo(message: Text, before: Work, distance: Int?) {
  overlap if running

  after = current_work()
  if not await toasts.show_with_button(message, "Undo") { return }
  (latest, latest_distance) = (current_work(), voyage.ship.distance)
  state.set_description(before.readable)
  state.set_description(before.typed)
  state.set_lists(before.lists, before.own_lists)
  state.set_lengths(before.lengths)
  if distance is some(tenths) { voyage.set_distance(tenths) }
  if latest != after {
    offer_undo("That also undid your later changes.", latest, distance.map(_ => latest_distance))
  }
}
