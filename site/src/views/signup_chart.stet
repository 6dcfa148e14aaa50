// A chart of signup months, where a drag picks a range, and so do the arrow keys while Shift is
// held.

import ../rules/breakdown { Bar }
import ../rules/segments { Facet }
import ../state/shown
import ../wording
import ./month_gestures { month_gestures }

pub view SignupChart() {
  live bars = breakdown.bars(:signup, shown.slice, shown.population, shown.review)
  live gestures = month_gestures()

  <section id="chart-signup" class="panel" aria-label={Facet.signup.label}>
    <header>
      <h3>{Facet.signup.label}</h3>
      <span class="note">"drag, or Shift+arrows"</span>
    </header>
    <div class="months" on.mount={@gestures.watch_whole_page()}>
      for column, bar in @bars key column {
        <button
          class="plain"
          class.lit={@gestures.preview?.has(bar.segment) else bar.is_picked}
          aria-label={bar.segment.label}
          aria-pressed={bar.is_picked}
          data-tip="{bar.visitors.with_commas()} signed up in {bar.segment.label}"
          on.pointerdown={@gestures.pointer_down(column, event)}
          on.pointermove={@gestures.pointer_move(event)}
          on.pointerup={@gestures.pointer_up(event)}
          on.pointercancel={@gestures.pointer_cancel(event)}
          on.keydown={@gestures.key_down(column, event)}
          on.keyup={@gestures.key_up(event)}
          on.blur={@gestures.blur()}
          on.click={@gestures.click(column, event)}
        >
          <Column bar={bar}/>
        </button>
      }
    </div>
  </section>
}

view Column(bar: Bar) {
  <span class="pair">
    <i class="version-a" style.height="{bar.length_a}%"></i>
    <i class="version-b" style.height="{bar.length_b}%"></i>
  </span>
  <span class="month">{bar.segment.label}</span>
  if bar.verdict is some(verdict) { <i class="seen {wording.tone(verdict)}"></i> }
}
