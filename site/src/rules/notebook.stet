// All that the page remembers. Each run of an experiment has its own visitors, and so its own
// ledger.

import json { Json }
import ./experiments { Experiment }
import ./ledger { Ledger, starts_with }
import ./link { Link, a_link_reads_back }
import ./plan { Plan }
import ./slice { Slice }

pub const max_runs = 9999

pub type RunNumber = Int where 1 <= it <= max_runs

pub data Run { experiment: Experiment, number: RunNumber }
pub Run is Json

// state/saving.stet tells how tabs use `merge` and the count of links to settle on one notebook.
pub type Notebook {
  pub readonly run: Run,
  ledgers: Map<Run, Ledger>,
  pub readonly links_opened: Int = 0,
}
  claim every method { @links_opened >= old @links_opened }
  claim every method { @keeps_lists_of(old self) }
  claim every method { @keeps_retests_of(old self) }

pub Notebook is Json

// Each run's list still starts with all that it had, in the same order.
pub spec fn Notebook.keeps_lists_of(self, earlier: Notebook) -> Bool {
  every run, before in earlier.ledgers {
    @ledgers.get(run) is some(now)
      and now.slices.size >= before.slices.size
      and every position, slice in before.slices { now.slices[position] == slice }
  }
}

// Each run that had a retest still has that one.
pub spec fn Notebook.keeps_retests_of(self, earlier: Notebook) -> Bool {
  every run, before in earlier.ledgers {
    before.plan is none or (@ledgers.get(run) is some(now) and identical(now.plan, before.plan))
  }
}

pub fn Notebook.new() -> Notebook {
  Notebook { run: Run { experiment: :button, number: 1 }, ledgers: Map() }
}

pub fn Notebook.ledger(self, run: Run) -> Ledger { @ledgers.get(run) else Ledger() }

pub fn Notebook.latest_run(self, experiment: Experiment) -> Run {
  runs = @ledgers.keys() + [@run]
  numbers = runs.filter(run => run.experiment == experiment).map(run => run.number)
  Run { experiment, number: numbers.max() else 1 }
}

// The retests of all of an experiment's runs.
pub fn Notebook.plans(self, experiment: Experiment) -> List<Plan> {
  var plans = List<Plan>()
  for run, ledger in @ledgers {
    if run.experiment == experiment and ledger.plan is some(plan) { plans.push(plan) }
  }

  plans
}

// The run stays on whichever slice it had on show.
pub fn Notebook.open_run(edit self, run: Run) {
  claim @run == run
  claim every other, ledger in old @ledgers { @ledgers.get(other) == ledger }

  @run = run
  if not @ledgers.has(run) { @ledgers[run] = Ledger() }
}

// A tab that missed another's save may ask for a run after the last one, and is shown the last.
pub fn Notebook.rerun(edit self, experiment: Experiment) {
  claim never panics
  claim is_rerun_of(@run, experiment, old self)
  claim every other, ledger in old @ledgers { @ledgers.get(other) == ledger }

  latest = @latest_run(experiment)
  @open_run(
    if latest.number < max_runs { Run { ..latest, number: latest.number + 1 } } else { latest }
  )
}

// The run is a new one, unless the experiment has had its last.
pub spec fn is_rerun_of(run: Run, experiment: Experiment, earlier: Notebook) -> Bool {
  last = Run { experiment, number: 9999 }
  if earlier.run == last or earlier.ledgers.has(last) { return run == last }
  run.experiment == experiment and not earlier.ledgers.has(run)
}

// Opens the run at this slice, which joins that run's list if it's new.
pub fn Notebook.examine_slice(edit self, run: Run, slice: Slice) {
  spec was = (old self).ledger(run)
  claim @run == run and @ledger(run).current() == slice
  claim @ledger(run).slices == if was.slices.has(slice) { was.slices } else { was.slices + [slice] }
  claim identical(@ledger(run).plan, was.plan)
  claim every other: Run {
    other == run or identical(@ledgers.get(other), (old @ledgers).get(other))
  }

  @run = run
  @ledgers.get_or_insert(run, Ledger()).examine(slice)
}

// Takes in all that an earlier copy has and this notebook lacks. If that includes a link, it also
// goes to the run and slice that the copy had on show.
pub fn Notebook.merge(edit self, earlier: Notebook) {
  claim @has_merged(earlier, old self)
  claim @links_opened == max(old @links_opened, earlier.links_opened)
  claim @shows_same_as(if earlier.links_opened > old @links_opened { earlier } else { old self })

  @merge_ledgers(earlier)
  if earlier.links_opened > @links_opened {
    @links_opened = earlier.links_opened
    @examine_slice(earlier.run, earlier.ledger(earlier.run).current())
  }
}

// The part of `merge` that adds slices and retests, and moves nothing.
fn Notebook.merge_ledgers(edit self, earlier: Notebook) {
  claim @has_merged(earlier, old self)
  claim @shows_same_as(old self)

  for run, ledger in earlier.ledgers {
    invariant @shows_same_as(old self)
    invariant every other, had in earlier.ledgers {
      _rest.has(other) or every slice in had.slices { @ledger(other).slices.has(slice) }
    }

    invariant every other, had in earlier.ledgers {
      if (old self).ledger(other).plan is none {
        identical(@ledger(other).plan, if _rest.has(other) { none } else { had.plan })
      }
    }

    edit merged = @ledgers.get_or_insert(run, Ledger())
    merged.include(ledger.slices)
    if ledger.plan is some(plan) { merged.start_retest(plan) }
  }
}

// It has all of `earlier`'s slices, and each of its retests unless that run had another `before`.
spec fn Notebook.has_merged(self, earlier: Notebook, before: Notebook) -> Bool {
  every run, ledger in earlier.ledgers {
    (every slice in ledger.slices { @ledger(run).slices.has(slice) })
      and (if before.ledger(run).plan is none { identical(@ledger(run).plan, ledger.plan) })
  }
}

spec fn Notebook.shows_same_as(self, other: Notebook) -> Bool {
  @run == other.run and @ledger(@run).current() == other.ledger(@run).current()
}

// Shows a link's run and slice. What the run already had comes first, and keeps its place.
pub fn Notebook.receive(edit self, link: Link, plan: Plan?) {
  claim @has_received(link, plan, old self)

  @links_opened += 1
  @open_run(link.run)
  edit ledger = @ledgers[link.run]
  spec was = (old self).ledger(link.run)
  prove identical(ledger, was)
  ledger.include(link.slices)
  prove ledger.slices.has(link.slices[link.position])
  ledger.examine(link.slices[link.position])
  prove identical(ledger.plan, was.plan)
  prove if starts_with(link.slices, was.slices) { ledger.slices == link.slices }
  prove every slice in link.planned { ledger.slices.has(slice) }
  if plan is some(sent) {
    prove if sent.slices == link.planned {
      every slice in sent.slices { ledger.slices.has(slice) }
    }

    ledger.start_retest(sent)
  }
}

pub spec fn Notebook.has_received(self, link: Link, plan: Plan?, earlier: Notebook) -> Bool {
  (was, now) = (earlier.ledger(link.run), @ledger(link.run))
  is_whole = plan is none or (plan is some(sent) and sent.slices == link.planned)

  // The list has all that the reader or the sender had, and nothing else.
  (every slice: Slice {
    now.slices.has(slice) == (was.slices.has(slice) or link.slices.has(slice))
  })
    // It's in the sender's order if the reader had only the start of it, as a new reader does.
    and (if starts_with(link.slices, was.slices) { now.slices == link.slices })
    and (if was.plan is none and is_whole { identical(now.plan, plan) })
}

// All that the page's handlers can ask for. Each names what it's about, since another tab may have
// left the saved notebook open at a different run.
pub type Change =
  | examine_slice(Run, Slice)
  | open_run(Run)
  | rerun(Experiment)
  | retest(Run, Plan)
  | receive(Link, Plan?)
  | hunt(Run, Slice, links_opened: Int)

pub fn Notebook.apply(edit self, change: Change) {
  // Whichever run was open, a change shows what it names, and adds to no other run's list. But a
  // hunt does nothing once a link has been opened since it began.
  claim match change {
    :hunt(run, slice, links_opened) => if links_opened == old @links_opened {
      @run == run and @ledger(run).current() == slice
    } else {
      identical(self, old self)
    }
    :examine_slice(run, slice) => @run == run and @ledger(run).current() == slice
    :open_run(run) | :retest(run, _) => @run == run
    :rerun(experiment) => is_rerun_of(@run, experiment, old self)
    :receive(link, _) => @run == link.run and @ledger(@run).current() == link.slices[link.position]
  }

  claim every other: Run {
    other == @run or @ledgers.get(other) == (old @ledgers).get(other)
  }

  claim @links_opened == old @links_opened + if change is :receive(_, _) { 1 } else { 0 }

  // Only a link or starting a retest gives a run one. Starting leaves its list and its filters
  // alone.
  claim if change is :retest(run, plan) {
    (was, now) = ((old self).ledger(run), @ledger(run))
    is_allowed = was.plan is none and every slice in plan.slices { was.slices.has(slice) }
    identical(now.plan, if is_allowed { some(plan) } else { was.plan })
      and identical(now.slices, was.slices)
      and now.position == was.position
  } else if change is not :receive(_, some(_)) {
    identical(@ledger(@run).plan, (old self).ledger(@run).plan)
  }

  claim if change is :receive(link, plan) { @has_received(link, plan, old self) }

  match change {
    :examine_slice(run, slice) => @examine_slice(run, slice)
    :open_run(run) => @open_run(run)
    :rerun(experiment) => @rerun(experiment)
    :retest(run, plan) => {
      @open_run(run)
      @ledgers[run].start_retest(plan)
    }
    :receive(link, plan) => @receive(link, plan)
    :hunt(run, slice, links_opened) => if links_opened == @links_opened {
      @examine_slice(run, slice)
    }
  }
}

// From the sender's ledger, through the link's text, to any notebook at all.
pub proof fn a_link_hides_no_slice(
  run: Run,
  sender: Ledger,
  before: Notebook,
  after: Notebook,
  plan: Plan?,
) {
  claim if Link.to(run, sender) returns sent
      and sent.write() returns text
      and Link.read(text) returns some(link)
      and after.has_received(link, plan, before) {
    every slice in sender.slices { after.ledger(run).slices.has(slice) }
  }

  if Link.to(run, sender) returns sent { a_link_reads_back(sent) }
}
