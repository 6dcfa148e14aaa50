// All that the page remembers. Each run of an experiment has its own visitors, and so its own
// ledger.

import json { Json }
import ./experiments { Experiment }
import ./ledger { Ledger }
import ./slice { Slice }

pub data Run { experiment: Experiment, number: Int }
pub Run is Json

pub type Notebook { pub readonly run: Run, ledgers: Map<Run, Ledger> }
pub Notebook is Json

pub fn Notebook.new() -> Notebook {
  Notebook { run: Run { experiment: :button, number: 1 }, ledgers: Map() }
}

pub fn Notebook.ledger(self, run: Run) -> Ledger { @ledgers.get(run) else Ledger() }

pub fn Notebook.latest_run(self, experiment: Experiment) -> Run {
  numbers = @ledgers.keys().filter(run => run.experiment == experiment).map(run => run.number)
  Run { experiment, number: numbers.max() else 1 }
}

pub fn Notebook.open(edit self, run: Run) {
  claim @run == run
  claim every other, ledger in old @ledgers { @ledgers.get(other) == ledger }

  @run = run
  if not @ledgers.has(run) { @ledgers[run] = Ledger() }
}

pub fn Notebook.rerun(edit self) {
  claim every other, ledger in old @ledgers { @ledgers.get(other) == ledger }

  latest = @latest_run(@run.experiment)
  @open(Run { ..latest, number: latest.number + 1 })
}

pub fn Notebook.examine(edit self, slice: Slice) {
  claim @run == old @run and @ledger(@run).current() == slice
  claim every run, ledger in old @ledgers {
    every earlier in ledger.slices { @ledger(run).slices.has(earlier) }
  }

  @ledgers.get_or_insert(@run, Ledger()).examine(slice)
}
