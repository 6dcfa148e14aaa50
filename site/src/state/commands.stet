// What the analyst asks for by hand: a slice, a run or a retest.

import widgets/toasts
import ../rules/experiments { Experiment }
import ../rules/notebook { Run }
import ../rules/retest
import ../rules/segments { Segment }
import ../rules/slice { Slice }
import ./hunt
import ./lost_wins { announcing_lost_wins }
import ./saving
import ./shown

pub fn examine(chosen: Slice) {
  hunt.stop()
  announcing_lost_wins(() => saving.save(:examine_slice(shown.run, chosen)))
}

pub fn pick(segment: Segment, is_adding: Bool = false) {
  examine(if is_adding { shown.slice.toggling(segment) } else { shown.slice.clicking(segment) })
}

pub fn clear_filters() { examine(Slice.everyone()) }

pub fn revisit(position: Int) { examine(shown.ledger.slices[position]) }

pub fn open_run(chosen: Run) {
  hunt.stop()
  saving.save(:open_run(chosen))
}

pub fn open_experiment(experiment: Experiment) {
  if experiment != shown.run.experiment { open_run(saving.notebook.latest_run(experiment)) }
}

pub fn rerun() {
  hunt.stop()
  saving.save(:rerun(shown.run.experiment))
}

pub fn start_retest(planned: [Slice]) {
  plan = retest.carry_out(planned, shown.run, shown.population).to_save()
  saving.save(:retest(shown.run, plan))
  if shown.plan is some(kept) and kept.slices != planned {
    toasts.show("Another tab had already started this run's retest.", kind: :warning)
  }
}
