// The page's state. The notebook is all that's stored, and the rest follows from it.

import storage
import ./rules/experiments { Experiment }
import ./rules/fading { Periods }
import ./rules/invent
import ./rules/notebook { Notebook, Run }
import ./rules/population { Population }
import ./rules/review { Review }
import ./rules/segments { Segment }
import ./rules/slice { Slice }

live saved = storage.slot("notebook", Notebook())

pub live run = @saved.value.run
pub live run_count = @saved.value.latest_run(@run.experiment).number
pub live ledger = @saved.value.ledger(@run)
pub live slice = @ledger.current()
pub live population = Population.of(invent.visitors(@run.experiment, @run.number))
pub live review = Review.of(@ledger, @population)
pub live finding = @review.findings[@ledger.position]
pub live days = @population.tally_by_day(@slice)
pub live periods = Periods.of(@days)
pub live is_fading = @periods?.is_fading() else false

pub fn examine(chosen: Slice) { @saved.change(notebook => notebook.examine(chosen)) }

pub fn pick(segment: Segment, is_adding: Bool = false) {
  examine(if is_adding { @slice.toggling(segment) } else { @slice.clicking(segment) })
}

pub fn clear_filters() { examine(Slice.everyone()) }

pub fn revisit(position: Int) { examine(@ledger.slices[position]) }

pub fn open(chosen: Run) { @saved.change(notebook => notebook.open(chosen)) }

pub fn open_experiment(experiment: Experiment) {
  if experiment != @run.experiment { open(@saved.value.latest_run(experiment)) }
}

pub fn rerun() { @saved.change(notebook => notebook.rerun()) }
