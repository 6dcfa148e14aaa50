// The list of every slice that has been examined.

import viewport
import extra/data_table
import ../listing { Entry, entries }
import ../state/commands
import ../state/shown
import ../wording
import ./outcome_tag { OutcomeTag }

const leading_columns = [
  data_table.column("position", "#", width: 48, cell_class: "wide-only"),
  data_table.column("name", "Slice", cell_class: "wrap card-top"),
  data_table.column("difference", "B − A", width: 68),
  data_table.column("p_value", "p", width: 80),
  data_table.column("adjusted", "Holm p", width: 84),
]

pub view SliceList() {
  // Where the names can spare it, there's room for "Retest:" and the longest outcome on one line.
  live is_roomy = shown.plan is not none and viewport.width >= 1360
  live verdicts = data_table.column(
    "rank",
    "Verdict",
    width: if @is_roomy { 224 } else { 136 },
    cell_class: "card-top",
  )
  live table = data_table.table(
    entries(shown.review),
    entry => "{entry.position}",
    leading_columns + [@verdicts],
    default_sort: "-position",
    is_paged: false,
  )

  task show_newest {
    restart on shown.ledger.slices.size

    Window.scroll("slices", 0, 0)
  }

  <data_table.Table id="slices" table={@table} label="Slices examined" class="slices">
    view cell(entry, field) {
      match field {
        "name" => <Revisit entry={entry}/>
        "difference" => <span class="difference">
          {entry.difference.map(it => wording.points(it)) else "–"}
        </span>
        "p_value" => <span class="p-value">
          {entry.p_value.map(it => wording.own_chance(it, shown.review.correction)) else "–"}
        </span>
        "adjusted" => <span class="adjusted">
          {entry.adjusted.map(wording.adjusted_chance) else "–"}
        </span>
        "rank" => <span class="tags">
          <span class="tag {wording.tone(entry.verdict)}">
            {wording.verdict_name(entry.verdict)}
          </span>
          if shown.ledger.slices.get(entry.position) is some(slice) {
            <OutcomeTag slice={slice}/>
          }
        </span>
        else => <span class="note">{entry.position + 1}</span>
      }
    }
  </data_table.Table>
}

view Revisit(entry: Entry) {
  <button
    class="plain row-link"
    aria-label="Revisit {entry.name}"
    aria-current={if entry.position == shown.ledger.position { "true" } else { none }}
    on.click={commands.revisit(entry.position)}
  >
    {entry.name}
  </button>
}
