// What the fresh visitors showed in each planned slice, and what the outcomes mean.

import extra/data_table
import ../listing { TrialRow, trial_rows }
import ../rules/evidence { Evidence }
import ../rules/plan { TrackRecord }
import ../rules/retest { Retest }
import ../state/shown
import ../wording

const columns = [
  data_table.column("name", "Slice", sortable: false, cell_class: "wrap card-top"),
  figure("first", "First B − A", 88),
  figure("tally.a.buyers", "Bought with A", 124),
  figure("tally.b.buyers", "Bought with B", 124),
  figure("fresh.difference", "Fresh B − A", 92),
  figure("fresh.standard_error", "95% interval", 132),
  figure("p_value", "p", 80),
  data_table.column("outcome", "Outcome", sortable: false, width: 176, cell_class: "wrap card-top"),
]

// A column has to name one of the row's plain fields, though its cells may be drawn from several.
fn figure(field: Str, label: Str, width: data_table.Width) -> data_table.Column {
  data_table.column(field, label, sortable: false, width: width, cell_class: "wrap")
}

fn written(row: TrialRow, field: Str, retest: Retest) -> Text? {
  match field {
    "first" => wording.points(try row.first)
    "tally.a.buyers" => wording.buyers(row.tally.a)
    "tally.b.buyers" => wording.buyers(row.tally.b)
    "fresh.difference" => wording.points(try row.fresh?.difference)
    "fresh.standard_error" => wording.range(try row.fresh?.interval())
    else => wording.own_chance(try row.p_value, retest.correction)
  }
}

pub view RetestResults(retest: Retest) {
  live table = data_table.table(trial_rows(retest), row => row.name, columns, is_paged: false)

  <data_table.Table table={@table} label="Slices retested" class="trials in-pane">
    view cell(row, field) {
      match field {
        "name" => {
          <b class="name">{row.name}</b>
          if retest.trials.get(row.position) is some(trial) { <OtherRuns first={trial.first}/> }
        }
        "outcome" => <span class="tag {wording.outcome_tone(row.outcome)}">
          {wording.outcome_name(row.outcome)}
        </span>
        else => <span class="amount">{written(row, field, retest) else "–"}</span>
      }
    }
  </data_table.Table>
  <p class="note sharing">
    "All but the first difference come from the fresh visitors alone. Holm's correction covers just the {retest.trials.size.with_noun("planned slice", "planned slices")}. Any that clear the bar hand their shares on, which leaves 0.05 ÷ {retest.correction.shares}. A slice's p is 1 unless the version that first led leads again."
  </p>
  <dl class="meanings note">
    <div>
      <dt>"Confirmed"</dt>
      <dd>
        "The same version won again, by the retest's bar. It “fades” if that version's lead in the slice fades in the run or the retest, and otherwise “may fade” if its lead in Everyone does."
      </dd>
    </div>
    <div>
      <dt>"Overstated"</dt>
      <dd>
        "It wasn't confirmed, and the first difference favors its leader by more than the whole fresh interval does."
      </dd>
    </div>
    <div>
      <dt>"Inconclusive"</dt>
      <dd>"It wasn't confirmed, but the effect may still be as large as it first seemed."</dd>
    </div>
    <div>
      <dt>"Lopsided or Too few"</dt>
      <dd>
        "The fresh visitors were split unfairly, in the slice or elsewhere in the experiment, or were too few to judge. The slice still takes its share."
      </dd>
    </div>
  </dl>
}

// Trying again in run after run will confirm anything in the end, so the misses are shown too.
view OtherRuns(first: Evidence) {
  live record = TrackRecord.of(first.slice, first.tally.leader(), shown.experiment_plans)

  if @record.retests > 1 {
    <span class="record note">
      "Confirmed in {@record.confirmations.with_commas()} of {@record.retests.with_commas()} retests"
    </span>
  }
}
