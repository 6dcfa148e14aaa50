// Tries one slice after another, until one looks like a win.

import widgets/toasts
import ../rules/hunt_order { next_to_try }
import ./lost_wins { announcing_lost_wins }
import ./saving
import ./shown

pub const hunting_pace = 450ms

pub live is_running = try_slices.running

pub fn stop() { try_slices.stop() }

pub fn toggle() {
  if @is_running { stop() } else { try_slices() }
}

action try_slices() {
  skip if running

  // Only a link that's opened from now on may refuse a step.
  saving.catch_up()
  links_opened = saving.notebook.links_opened

  while next_to_try(shown.ledger) is some(slice) {
    announcing_lost_wins(() => saving.save(:hunt(shown.run, slice, links_opened)))
    if shown.finding.evidence.looks_like_a_win() { return }
    await sleep(hunting_pace)
  }

  toasts.show("The hunt has tried every device, country and month, and every pair of them.")
}
