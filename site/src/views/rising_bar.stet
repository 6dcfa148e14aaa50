// A chart with a dot for each slice, in the order they were examined. Stronger evidence is higher,
// so the bar is seen to climb past the lucky ones. The list below it has the same facts in words.

import ../rules/holm { PValue }
import ../rules/review { Finding }
import ../state/commands
import ../state/shown
import ../wording

// Places are percentages. The height covers this many powers of ten, from a p-value of 1.
data Frame { columns: Int, decades: Int }

fn Frame.fitting(slices: Int) -> Frame {
  Frame { columns: max(slices, 12), decades: if slices <= 30 { 3 } else { 4 + slices / 300 } }
}

fn Frame.across(self, column: F64) -> F64 { (100.0 * column / F64(@columns)).round_to(3) }

fn Frame.height(self, p_value: PValue) -> F64 {
  strength = (F64(holm.certain) / F64(max(p_value, 1))).log10()
  min(100.0 * strength / F64(@decades), 100.0).round_to(1)
}

fn Frame.bar_height(self, shares: Int) -> F64 { @height(holm.five_percent / shares) }

pub view RisingBar() {
  live frame = Frame.fitting(shown.review.findings.size)
  live history = shown.review.history()
  live floor = @frame.bar_height(1)

  <figure>
    <div
      class="chart"
      role="img"
      aria-label="Each slice's p-value, against the bar as it has risen"
    >
      for decade in 0..=@frame.decades {
        <span class="level note" style.bottom="{100.0 * F64(decade) / F64(@frame.decades)}%">
          <span>
            if decade == @frame.decades { "≤" } {0.1.powi(decade).to_fixed(decade)}
          </span>
        </span>
      }
      for column, shares in @history key column {
        <i
          class="step"
          style.left="{@frame.across(F64(column))}%"
          style.bottom="{@floor}%"
          style.top="{100.0 - @frame.bar_height(shares)}%"
        ></i>
      }
      <i class="line uncorrected" style.bottom="{@floor}%"></i>
      <i
        class="line corrected"
        style.bottom="{@frame.bar_height(shown.review.correction.shares)}%"
      ></i>
      for column, finding in shown.review.findings key column {
        <Dot frame={@frame} column={column} finding={finding}/>
      }
    </div>
    <figcaption class="legend note">
      <span>"Dots are slices' p-values"</span>
      <span><i class="corrected"></i>"The bar now"</span>
      <span><i class="step"></i>"How it rose"</span>
      <span><i class="uncorrected"></i>"A plain 0.05"</span>
    </figcaption>
  </figure>
}

view Dot(frame: Frame, column: Int, finding: Finding) {
  <button
    class="plain dot {wording.tone(finding.verdict)}"
    class.untested={finding.evidence.obstacle is not none}
    class.current={column == shown.ledger.position}
    tabindex="-1"
    aria-label="Slice {column + 1}"
    data-tip="{wording.slice_name(finding.evidence.slice)}: {wording.verdict_name(finding.verdict)}"
    style.left="{frame.across(F64(column) + 0.5)}%"
    style.bottom="{frame.height(finding.evidence.p_value())}%"
    on.click={commands.revisit(column)}
  ></button>
}
