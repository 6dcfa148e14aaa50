// Reveals what was planted in the experiment, and how the verdicts on the list compare with it.

import icons { Icon }
import widgets/dialog
import ../rules/experiments
import ../rules/score { Score }
import ../state/shown

pub view TruthButton() {
  var is_open = false

  <button class="ghost" on.click={@is_open = true}>
    <Icon name={icons.eye}/>"Reveal the truth"
  </button>
  if @is_open { <Truth on.close={@is_open = false}/> }
}

view Truth(on.close) {
  live experiment = shown.run.experiment

  <dialog.Dialog aria-label="The truth" on.close={on.close()}>
    <div class="truth">
      <h2>"{@experiment.title}: the truth"</h2>
      <p class="answer">{experiments.truth(@experiment)}</p>
      <h3>"Wins declared in your {shown.ledger.slices.size.with_noun("slice", "slices")}"</h3>
      <dl>
        <Scorecard
          judge="By p ≤ 0.05 alone"
          score={score.without_checks(shown.review, @experiment)}
        />
        <Scorecard judge="By this page" score={score.with_checks(shown.review, @experiment)}/>
        if shown.retested is some(retest) {
          <Scorecard judge="By the retest" score={score.by_retest(retest, @experiment)}/>
        }
      </dl>
      <p class="note">
        "Holm's correction holds the risk of any false win to 5% for a list that's chosen in advance. Chasing a lucky slice, or stopping as soon as one wins, adds to that risk: where B does nothing, about one hunt in nine ends in a false win. So retest a finding on fresh visitors."
      </p>
      <button on.click={on.close()}>"Close"</button>
    </div>
  </dialog.Dialog>
}

view Scorecard(judge: Str, score: Score) {
  <div class={if score.mistaken > 0 { "tone-withheld" } else { "tone-win" }}>
    <dt>{judge}</dt>
    <dd class="mistaken">{score.mistaken.with_noun("false win", "false wins")}</dd>
    <dd>{score.real.with_noun("real win", "real wins")}</dd>
  </div>
}
