// The changes that throw away what the trainee has copied. Each offers to bring it back.
import widgets/toasts
import ./rules/examples { Example }
import ./state
import ./voyage

pub action show_example(example: Example) {
  overlap if running

  (readable, typed, rows) = (state.readable, state.typed, state.rows)
  state.set_description(example.text)
  state.set_rows(example.rows())
  voyage.come_close()
  Window.scroll_to("top")

  // There's nothing to lose in going from one example to another.
  if Example.all.any(other => other.text == typed and other.rows() == rows) { return }
  if await toasts.show_with_button("The example replaced your light.", "Undo") {
    state.set_description(readable)
    state.set_description(typed)
    state.set_rows(rows)
  }
}

pub action clear_sectors() {
  overlap if running

  rows = state.rows
  state.set_rows([])
  if await toasts.show_with_button("The sectors were cleared.", "Undo") { state.set_rows(rows) }
}
