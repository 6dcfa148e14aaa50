// On a narrow screen the result is far below the charts, so this keeps its gist in view.

import ../state/shown
import ../wording

pub view SummaryStrip() {
  live verdict = shown.finding.verdict

  <button id="summary" class="plain" on.click={Window.scroll_to("result")}>
    <span class="words">
      <b>{wording.slice_name(shown.slice)}</b>
      <span class="note">
        "{shown.ledger.slices.size} examined · bar p ≤ {wording.bar(shown.review.correction)}"
      </span>
    </span>
    if shown.finding.evidence.estimate is some(estimate) {
      <b>{wording.points(estimate.difference)}</b>
    }
    <span class="tag {wording.tone(@verdict)}">{wording.verdict_name(@verdict)}</span>
  </button>
}
