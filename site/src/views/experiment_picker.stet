// The choice of experiment, and of which run of it to look at.

import icons { Icon }
import widgets/tabs
import ../rules/experiments { Experiment }
import ../rules/notebook { Run, max_runs }
import ../session

pub view ExperimentTabs() {
  <tabs.Tabs
    id="experiments"
    aria-label="Experiments"
    items={Experiment.all}
    selected={session.run.experiment}
    on.select={session.open_experiment(value)}
  >
    view label(experiment) { {experiment.title} }
  </tabs.Tabs>
}

pub view RunPicker() {
  live is_full = session.run_count == max_runs

  if session.run_count > 1 {
    <select
      aria-label="Run"
      value={session.run.number}
      on.change={session.open(Run { ..session.run, number: value })}
    >
      for number in 1..=session.run_count { <option value={number}>"Run {number}"</option> }
    </select>
  }
  <button
    class="ghost"
    data-tip="Run this experiment again. New visitors get their own list, and this one is kept."
    disabled={@is_full}
    on.click={session.rerun()}
  >
    <Icon name={icons.dices}/>"New visitors"
  </button>
  if @is_full {
    <span id="run-limit" class="note" role="status">
      "This experiment has reached its limit of {max_runs.with_commas()} runs."
    </span>
  }
}
