// The verdict on the slice that's on show, with its difference and uncertainty.

import icons { Icon }
import ../rules/estimate { Estimate, Interval }
import ../rules/slice { Slice }
import ../rules/tally { Group, Version }
import ../state/commands
import ../state/shown
import ../wording
import ./axis { Axis }
import ./copy_link { CopyLinkButton }
import ./outcome_tag { OutcomeTag }

pub view ResultPanel() {
  live evidence = shown.finding.evidence
  live is_withheld = shown.finding.verdict is :withheld(_)

  <section id="result" class="panel {wording.tone(shown.finding.verdict)}" aria-label="Result">
    <header>
      <h2>{wording.slice_name(@evidence.slice)}</h2>
      <div class="buttons">
        <CopyLinkButton/>
        <button
          class="small"
          disabled={@evidence.slice == Slice.everyone()}
          on.click={commands.clear_filters()}
        >
          <Icon name={icons.x}/>"Clear filters"
        </button>
      </div>
    </header>
    <div class="verdict" role="status">
      <strong>{wording.headline(shown.finding.verdict)}</strong>
      <OutcomeTag slice={@evidence.slice}/>
      <p>{wording.reason(shown.finding, shown.review.correction)}</p>
    </div>
    <dl class="rates">
      <Rate version={:a} group={@evidence.tally.a}/>
      <Rate version={:b} group={@evidence.tally.b}/>
      <div>
        <dt>"B minus A"</dt>
        <dd class="figure">
          {@evidence.estimate.map(it => wording.points(it.difference)) else "–"}
        </dd>
        <dd class="note">"percentage points"</dd>
      </div>
    </dl>
    if @evidence.estimate is some(estimate) {
      // A slice with no verdict can't clear the bar, though a widened interval might seem to.
      widened = if @is_withheld {
        none
      } else {
        some(estimate.interval(shares: shown.review.correction.shares))
      }
      <Uncertainty estimate={estimate} widened={widened}/>
    } else {
      <p class="no-chart note">"Remove a filter, or pick more bars, to get an estimate."</p>
    }
  </section>
}

view Rate(version: Version, group: Group) {
  <div>
    <dt class="swatch version-{version.name}">"Bought with {version.label()}"</dt>
    <dd class="figure">{group.rate().map(it => wording.percent(it)) else "–"}</dd>
    <dd class="note">{wording.buyers(group)}</dd>
  </div>
}

// The bell is drawn this many standard errors to each side.
const bell_reach = 3.2
const bell_points = List.filled_by(65, bell_point).join(" ")

fn bell_point(step: Int) -> Text {
  errors = (F64(step) / 32.0 - 1.0) * bell_reach
  "{step},{(100.0 - 98.0 * (-errors * errors / 2.0).exp()).to_fixed(1)}"
}

view Uncertainty(estimate: Estimate, widened: Interval?) {
  live alone = estimate.interval()
  live bell = estimate.within(bell_reach)
  live axis = Axis.covering(max((widened else @alone).reach(), @bell.reach()))

  <figure>
    <div class="plot" aria-hidden="true">
      <span class="side note">"← A sells more"</span>
      <span class="side note">"B sells more →"</span>
      for step, tick in @axis.ticks() key step {
        <span class="tick note" class.zero={tick == 0.0} style.left="{@axis.place(tick)}%">
          <span>{wording.points(tick, places: 0)}</span>
        </span>
      }
      <div class="bell" style.left="{@axis.place(@bell.low)}%" style.width="{@axis.length(@bell)}%">
        <svg viewBox="0 0 64 100" preserveAspectRatio="none"><polyline points={bell_points}/></svg>
      </div>
      if widened is some(at_bar) {
        <div
          class="at-bar"
          style.left="{@axis.place(at_bar.low)}%"
          style.width="{@axis.length(at_bar)}%"
        ></div>
      }
      <div
        class="alone"
        style.left="{@axis.place(@alone.low)}%"
        style.width="{@axis.length(@alone)}%"
      ></div>
      <div class="best" style.left="{@axis.place(estimate.difference)}%"></div>
    </div>
    <figcaption class="legend note">
      <span><i class="alone"></i>"95% interval: {wording.range(@alone)}"</span>
      if widened is some(at_bar) {
        <span><i class="at-bar"></i>"Widened to the bar: {wording.range(at_bar)}"</span>
      }
    </figcaption>
  </figure>
}
