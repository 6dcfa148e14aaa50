// The run's one retest, or the way to plan it.

import icons { Icon }
import ../state/hunt
import ../state/shown
import ./bar_pill { BarPill }
import ./retest_plan { PlanDialog }
import ./retest_results { RetestResults }

pub view RetestPanel() {
  var is_planning = false

  fn open_plan() {
    hunt.stop()
    @is_planning = true
  }

  // A plan is for one run, and is over once any tab starts that run's retest.
  task close_plan {
    restart on shown.run, shown.plan

    if not @is_planning { return }
    @is_planning = false

    // The dialog would hand the focus back to a button that may now be disabled.
    await next_draw()
    Window.focus("retest")
  }

  <section id="retest" class="panel" aria-label="Retest" tabindex="-1">
    <header>
      <h2>"Retest"</h2>
      if shown.retested is some(retest) {
        <BarPill label="The retest's bar" correction={retest.correction}/>
      }
      <button
        aria-describedby="retest-state"
        disabled={shown.plan is not none or shown.candidates.is_empty()}
        on.click={open_plan()}
      >
        <Icon name={icons.repeat}/>"Plan a retest"
      </button>
    </header>
    <p id="retest-state" class="note">
      if shown.plan is not none {
        "This run has had its one retest, so no other can be planned."
      } else if shown.candidates.is_empty() {
        "There's nothing to retest, since no listed slice has a winner or is short of the bar."
      } else {
        "A slice that stood out may just have been lucky. Each run has one chance to try its findings on fresh visitors."
      }
    </p>
    if shown.retested is some(retest) { <RetestResults key={shown.run} retest={retest}/> }
    if @is_planning { <PlanDialog on.close={@is_planning = false}/> }
  </section>
}
