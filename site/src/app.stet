import widgets/tabs
import widgets/toasts
import widgets/tooltips
import ./rules/experiments
import ./state/links
import ./state/saving
import ./state/shown
import ./views/balance_check { BalanceCheck }
import ./views/copy_link { BrowserCopier, Copier }
import ./views/double_tap { keep_double_taps_in_dialogs }
import ./views/experiment_picker { ExperimentTabs, RunPicker }
import ./views/fade_check { FadeCheck }
import ./views/filters { Filters }
import ./views/hunt_button { HuntButton }
import ./views/ledger_panel { LedgerPanel }
import ./views/result { ResultPanel }
import ./views/retest_panel { RetestPanel }
import ./views/summary_strip { SummaryStrip }
import ./views/truth { TruthButton }

// No handler can replace or erase the notebook. It can only ask for a `Change`, and each of those
// is proved to keep every list and every retest.
claim never uses Storage.set except [saving.merge_and_save]

with Copier = BrowserCopier {}

view Page() {
  <main on.mount={keep_double_taps_in_dialogs()}>
    <header class="masthead">
      <div>
        <h1>"Experiment Results by Segment"</h1>
        <p>"Checkout A or checkout B? Slice freely, and watch the bar for a finding rise."</p>
      </div>
      <ExperimentTabs/>
    </header>
    if saving.has_lost_lists {
      <p id="lost-lists" class="alert warning" role="alert">
        "The lists saved in this browser couldn't be read. Slices that you examined before may be missing, which makes the bar too easy, and so may retests."
      </p>
    }
    if links.warning is some(warning) {
      <p id="link-warning" class="alert warning" role="alert">{warning}</p>
    }
    <tabs.Panel id="experiments" class="dashboard">
      <div class="brief">
        <p>{experiments.pitch(shown.run.experiment)}</p>
        <RunPicker/>
        <TruthButton/>
        <HuntButton/>
      </div>
      <Filters/>
      <div class="results">
        <ResultPanel/>
        <div class="checks">
          <BalanceCheck/>
          <FadeCheck/>
        </div>
        <LedgerPanel/>
      </div>
      <RetestPanel/>
    </tabs.Panel>
    <SummaryStrip/>
    <toasts.ToastList/>
    <tooltips.Tooltips/>
  </main>
}
