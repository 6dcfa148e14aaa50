import widgets/tabs
import widgets/toasts
import widgets/tooltips
import ./rules/experiments
import ./session
import ./views/balance_check { BalanceCheck }
import ./views/experiment_picker { ExperimentTabs, RunPicker }
import ./views/fade_check { FadeCheck }
import ./views/filters { Filters }
import ./views/hunt_button { HuntButton }
import ./views/ledger_panel { LedgerPanel }
import ./views/result { ResultPanel }
import ./views/truth { TruthButton }

view Page() {
  <main>
    <header class="masthead">
      <div>
        <h1>"Experiment Results by Segment"</h1>
        <p>
          "Slice as freely as you like. Every slice is counted, and the bar for a finding rises."
        </p>
      </div>
      <ExperimentTabs/>
    </header>
    <tabs.Panel id="experiments" class="dashboard">
      <div class="brief">
        <p>{experiments.pitch(session.run.experiment)}</p>
        <RunPicker/>
        <TruthButton/>
        <HuntButton/>
      </div>
      <Filters/>
      <div class="results">
        <ResultPanel/>
        <div class="checks">
          <BalanceCheck/>
          <FadeCheck/>
        </div>
        <LedgerPanel/>
      </div>
    </tabs.Panel>
    <toasts.ToastList/>
    <tooltips.Tooltips/>
  </main>
}
