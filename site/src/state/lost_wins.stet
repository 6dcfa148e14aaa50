// A new slice may raise the bar past earlier wins, and the page says so when it does.

import widgets/toasts
import ../wording
import ./shown

pub fn announcing_lost_wins(examine: fn()) {
  var lost = shown.review.winners(), run = shown.run
  examine()

  // A hunt's step may have found that another tab has opened a link to a different run.
  if shown.run != run { return }

  standing = shown.review.winners()
  lost.retain(winner => not standing.has(winner))
  if not lost.is_empty() { toasts.show(wording.lost_wins(lost), kind: :warning) }
}
