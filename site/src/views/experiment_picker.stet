// The choice of experiment, and of which run of it to look at.

import icons { Icon }
import widgets/tabs
import ../rules/experiments { Experiment }
import ../rules/notebook { Run, max_runs }
import ../state/commands
import ../state/shown

pub view ExperimentTabs() {
  <tabs.Tabs
    id="experiments"
    aria-label="Experiments"
    items={Experiment.all}
    selected={shown.run.experiment}
    on.select={commands.open_experiment(value)}
  >
    view label(experiment) { {experiment.title} }
  </tabs.Tabs>
}

pub view RunPicker() {
  live is_full = shown.run_count == max_runs

  if shown.run_count > 1 {
    <select
      aria-label="Run"
      value={shown.run.number}
      on.change={commands.open_run(Run { ..shown.run, number: value })}
    >
      for number in 1..=shown.run_count { <option value={number}>"Run {number}"</option> }
    </select>
  }
  <button
    class="ghost"
    data-tip="Run this experiment again. New visitors get their own list, and this one is kept."
    disabled={@is_full}
    on.click={commands.rerun()}
  >
    <Icon name={icons.dices}/>"New visitors"
  </button>
  if @is_full {
    <span id="run-limit" class="note" role="status">
      "This experiment has reached its limit of {max_runs.with_commas()} runs."
    </span>
  }
}
