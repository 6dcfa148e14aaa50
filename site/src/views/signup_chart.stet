// A chart of signup months, where a drag picks a range. The slice is only examined when the drag
// ends, so the ranges on the way aren't shown or counted.

import ../rules/breakdown { Bar }
import ../rules/segments { Facet }
import ../session
import ../wording

const months = Facet.signup.segments()

// The columns where a drag began, and where it is now.
data Drag { pointer: Int, from: Int, to: Int }

fn Drag.first(self) -> Int { min(@from, @to) }

fn Drag.last(self) -> Int { max(@from, @to) }

pub view SignupChart() {
  var drag: Drag? = none
  live bars = breakdown.bars(:signup, session.slice, session.population, session.review)

  // A second finger is ignored. A pointer whose release was missed can start again.
  fn begin(column: Int, event: PointerEvent) {
    if event.button != 0 or (@drag is some(drag) and drag.pointer != event.id) { return }
    @drag = Drag { pointer: event.id, from: column, to: column }
  }

  // The pointer's events keep going to the column where it went down.
  fn follow(event: PointerEvent) {
    held = @drag else return
    if held.pointer != event.id { return }
    reached = F64(held.from) + (event.x / max(event.width, 1.0)).floor()
    @drag = Drag { ..held, to: reached.to_int_clamped(0, months.size - 1) }
  }

  fn finish(is_adding: Bool) {
    ended = @drag.take() else return
    if ended.from == ended.to {
      return session.pick(months[ended.from], is_adding: is_adding)
    }

    session.examine(session.slice.picking(:signup, months[ended.first()..=ended.last()]))
  }

  task cancel_on_escape {
    run while @drag is not none

    await Window.wait_for_key("Escape")
    @drag = none
  }

  <section id="chart-signup" class="panel" aria-label={Facet.signup.label}>
    <header>
      <h3>{Facet.signup.label}</h3>
      <span class="note">"drag for a range"</span>
    </header>
    <div class="months">
      for column, bar in @bars key column {
        is_lit = if @drag is some(drag) {
          drag.first() <= column <= drag.last()
        } else {
          bar.is_picked
        }
        <button
          class="plain"
          class.lit={is_lit}
          aria-label={bar.segment.label}
          aria-pressed={bar.is_picked}
          data-tip="{bar.visitors.with_commas()} signed up in {bar.segment.label}"
          on.pointerdown={begin(column, event)}
          on.pointermove={follow(event)}
          on.pointerup={if @drag?.pointer == event.id { finish(event.shift) }}
          on.pointercancel={if @drag?.pointer == event.id { @drag = none }}
          on.click={
            if is_from_keyboard(event) { session.pick(bar.segment, is_adding: event.shift) }
          }
        >
          <Column bar={bar}/>
        </button>
      }
    </div>
  </section>
}

fn is_from_keyboard(click: PointerEvent) -> Bool { click.click_count == 0 }

view Column(bar: Bar) {
  <span class="pair">
    <i class="version-a" style.height="{bar.length_a}%"></i>
    <i class="version-b" style.height="{bar.length_b}%"></i>
  </span>
  <span class="month">{bar.segment.label}</span>
  if bar.verdict is some(verdict) { <i class="seen {wording.tone(verdict)}"></i> }
}
