// The bar that a list's p-values have to clear, or a retest's.

import ../rules/holm { Correction }
import ../wording

pub view BarPill(label: Str, correction: Correction) {
  <p class="bar">"{label}: " <b>"p ≤ {wording.bar(correction)}"</b></p>
}
