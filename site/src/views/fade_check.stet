// Shows the slice's difference day by day, and compares its first days with the rest.

import ../rules/estimate { Estimate }
import ../rules/experiments { days_run, early_days }
import ../rules/fading { Periods }
import ../state/shown
import ../wording
import ./axis { Axis }

pub view FadeCheck() {
  live is_fading = shown.faded_lead is not none

  <section
    id="fading"
    class="panel {if @is_fading { "tone-short" } else { "tone-plain" }}"
    aria-label="Fading check"
  >
    <header>
      <h3>"Does it wear off?"</h3>
      <span class="tag">
        if shown.periods is none {
          "Too few"
        } else if @is_fading {
          "Fades"
        } else {
          "No clear fading"
        }
      </span>
    </header>
    if shown.periods is some(periods) {
      <DailyChart periods={periods}/>
    } else {
      <p class="note">
        "There are too few visitors to compare the first {early_days} days with the rest."
      </p>
    }
    if shown.finding.verdict.mark() == :may_fade {
      <p class="note shared">
        "The whole experiment fades, which a slice may share without showing it."
      </p>
    }
  </section>
}

fn across(days: F64) -> F64 { (100.0 * days / F64(days_run)).round_to(2) }

fn day_label(day: Int, difference: F64) -> Text { "Day {day + 1}: {wording.points(difference)}" }

view DailyChart(periods: Periods) {
  live differences = shown.days.map(tally => tally.difference())
  live widest_day = @differences.filter_map(it => it?.abs()).max() else 0.0
  live widest_period = max(periods.early.interval().reach(), periods.late.interval().reach())
  live axis = Axis.covering(max(@widest_day, @widest_period))

  <div class="chart" aria-hidden="true">
    for step, tick in [-@axis.reach, 0.0, @axis.reach] key step {
      <span class="level note" class.zero={tick == 0.0} style.bottom="{@axis.place(tick)}%">
        <span>{wording.points(tick, places: 0)}</span>
      </span>
    }
    <Band axis={@axis} estimate={periods.early} from={0} to={early_days}/>
    <Band axis={@axis} estimate={periods.late} from={early_days} to={days_run}/>
    for day, found in @differences key day {
      difference = found else continue
      <i
        class="day"
        data-tip={day_label(day, difference)}
        style.left="{across(F64(day) + 0.5)}%"
        style.bottom="{@axis.place(difference)}%"
      ></i>
    }
  </div>
  <p class="note">
    "B minus A by day. Days 1–{early_days}: "
    <b>{wording.points(periods.early.difference)}</b>
    ", then "
    <b>{wording.points(periods.late.difference)}</b>
    if shown.faded_lead is some(version) { ". It's {version.label()}'s early lead that faded" }
    ". The bands are 95% intervals."
  </p>
  <details class="note">
    <summary>"Each day's difference"</summary>
    <ul>
      for day, found in @differences key day {
        if found is some(difference) { <li>{day_label(day, difference)}</li> }
      }
    </ul>
  </details>
}

view Band(axis: Axis, estimate: Estimate, from: Int, to: Int) {
  <div
    class="band"
    style.left="{across(F64(from))}%"
    style.width="{across(F64(to - from))}%"
    style.bottom="{axis.place(estimate.interval().low)}%"
    style.height="{axis.length(estimate.interval())}%"
  ></div>
}
