// What the page shows. None of it is stored, since it all follows from the saved notebook.

import ../rules/fading { Periods }
import ../rules/invent
import ../rules/population { Population }
import ../rules/retest
import ../rules/review { Review }
import ./saving

pub live run = saving.notebook.run
pub live run_count = saving.notebook.latest_run(@run.experiment).number
pub live ledger = saving.notebook.ledger(@run)
pub live slice = @ledger.current()
pub live population = Population.of(invent.visitors(@run.experiment, @run.number))

pub live review = Review.of(@ledger, @population)
pub live finding = @review.findings[@ledger.position]

pub live days = @population.tally_by_day(@slice)
pub live periods = Periods.of(@population.tally_by_period(@slice))
pub live faded_lead = fading.faded_lead(@slice, @population)

pub live candidates = retest.candidates(@review)
pub live plan = @ledger.plan
pub live retested = @plan.map(it => retest.carry_out(it.slices, @run, @population))
pub live experiment_plans = saving.notebook.plans(@run.experiment)
