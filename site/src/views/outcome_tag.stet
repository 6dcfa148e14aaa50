// A slice's outcome, to go beside its verdict. It's blank unless the run's retest had that slice.

import ../rules/slice { Slice }
import ../state/shown
import ../wording

pub view OutcomeTag(slice: Slice) {
  live found = shown.retested?.outcome_of(slice)

  if @found is some(outcome) {
    <span class="outcome">
      <span class="note">"Retest: "</span>
      <span class="tag {wording.outcome_tone(outcome)}">{wording.outcome_name(outcome)}</span>
    </span>
  }
}
