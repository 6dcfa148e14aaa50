import widgets/tooltips
import ./views/filters { Filters }
import ./views/ledger_panel { LedgerPanel }
import ./views/result { ResultPanel }

view Page() {
  <main>
    <header class="masthead">
      <h1>"Experiment Results by Segment"</h1>
      <p>"Slice as freely as you like. Every slice is counted, and the bar for a finding rises."</p>
    </header>
    <Filters/>
    <div class="results">
      <ResultPanel/>
      <LedgerPanel/>
    </div>
    <tooltips.Tooltips/>
  </main>
}
