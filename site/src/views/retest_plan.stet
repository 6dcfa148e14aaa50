// Picks the slices for a retest. Nothing here is saved, or looks at a fresh visitor.

import fields
import extra/data_table
import widgets/dialog
import ../rules/estimate { Estimate }
import ../rules/evidence { Evidence }
import ../state/commands
import ../state/shown
import ../wording

data Offer { name: Text, estimate: Estimate }
Offer is fields.Fields

fn Offer.of(evidence: Evidence) -> Offer {
  Offer {
    name: wording.slice_name(evidence.slice),
    estimate: evidence.estimate else panic("a slice that was tested has an estimate"),
  }
}

const columns = [
  data_table.column("name", "Slice", sortable: false, cell_class: "wrap card-top"),
  data_table.column("difference", "B − A", width: 60, numeric: true, has_data: false),
  data_table.column("smallest", "Would find", width: 84, numeric: true, has_data: false),
]

pub view PlanDialog(on.close) {
  live offers = shown.candidates.map(Offer.of)
  live table =
    data_table.table(@offers, offer => offer.name, columns, is_paged: false, selectable: true)
  live ticked = shown.candidates
    .map(evidence => evidence.slice)
    .filter(slice => @table.selected.has(wording.slice_name(slice)))

  <dialog.Dialog aria-label="The retest's plan" on.close={on.close()}>
    <div class="plan">
      <h2>"Plan this run's retest"</h2>
      <p>"Tick the findings to try again on fresh visitors."</p>
      <data_table.Table table={@table} label="Slices to retest" cards={false} class="offers">
        view cell(offer, field) {
          match field {
            "difference" => <span class="first">{wording.points(offer.estimate.difference)}</span>
            "smallest" => <span class="smallest">
              {wording.size_in_points(offer.estimate.smallest_found(max(@ticked.size, 1)))}
            </span>
            else => <span class="name">{offer.name}</span>
          }
        }
      </data_table.Table>
      <p class="note">
        "“Would find” is the smallest difference, in points, that a retest would find four times in five. It grows as you tick more, since the slices share one 5% risk."
      </p>
      <p id="plan-warning" class="alert warning">
        "Starting is final. This run gets one retest, and its plan can't be changed or added to."
      </p>
      <footer>
        <button on.click={on.close()}>"Close"</button>
        <button
          class="primary"
          aria-describedby="plan-warning"
          disabled={@ticked.is_empty()}
          on.click={commands.start_retest(@ticked)}
        >
          "Start the retest"
        </button>
      </footer>
    </div>
  </dialog.Dialog>
}
