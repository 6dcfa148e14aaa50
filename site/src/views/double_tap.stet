// The rest of a double tap that closes a dialog mustn't press what was under it. Stet drops that
// too, but only if the page gets to it within half a second, which a busy phone may not.

import browser

var began_in_dialog = false

pub fn keep_double_taps_in_dialogs() {
  window.on_click(click => {
    is_in_dialog = click.target?.as<Element>()?.closest("dialog") is not none
    if click.detail == 1 { @began_in_dialog = is_in_dialog }
    if click.detail > 1 and @began_in_dialog and not is_in_dialog {
      click.prevent_default()
      click.stop_immediate_propagation()
    }
  }, capture: true)
}
