// A chart of signup months, where a drag picks a range, and so do the arrow keys while Shift is
// held. The slice is only examined at the end, so the ranges on the way aren't shown or counted.

import ../rules/breakdown { Bar }
import ../rules/segments { Facet, Segment }
import ../rules/slice { Slice }
import ../session
import ../wording

const months = Facet.signup.segments()

type Holder = pointer(id: Int) | keyboard

// The columns where a drag began, and where it is now.
data Drag { holder: Holder, from: Int, to: Int }

// Shift adds a pointer's range to the months that are picked. The arrow keys always have it held.
fn Drag.picks(self, slice: Slice, has_shift: Bool) -> List<Segment> {
  range = months[min(@from, @to)..=max(@from, @to)]
  if has_shift and @holder != :keyboard { slice.picked(:signup) + range } else { range }
}

pub view SignupChart() {
  var drag: Drag? = none
  var has_shift = false
  live bars = breakdown.bars(:signup, session.slice, session.population, session.review)

  fn is_held_by(holder: Holder) -> Bool { @drag?.holder == holder }

  // A second finger is ignored. A pointer whose release was missed can start again.
  fn begin(column: Int, event: PointerEvent) {
    if event.button != 0 or (@drag is not none and not is_held_by(:pointer(event.id))) { return }
    @drag = Drag { holder: :pointer(event.id), from: column, to: column }
    @has_shift = event.shift
  }

  // The pointer's events keep going to the column where it went down.
  fn follow(event: PointerEvent) {
    held = @drag else return
    if not is_held_by(:pointer(event.id)) { return }
    reached = F64(held.from) + (event.x / max(event.width, 1.0)).floor()
    @drag = Drag { ..held, to: reached.to_int_clamped(0, months.size - 1) }
    @has_shift = event.shift
  }

  fn extend(column: Int, event: KeyEvent) {
    @has_shift = event.shift
    if not event.shift { return }
    step = match event.key {
      "ArrowLeft" => -1
      "ArrowRight" => 1
      else => return
    }

    event.prevent_default()
    held = @drag else Drag { holder: :keyboard, from: column, to: column }
    @drag = Drag { ..held, to: (held.to + step).clamp(0, months.size - 1) }
  }

  fn release_key(event: KeyEvent) {
    @has_shift = event.shift
    if not event.shift and is_held_by(:keyboard) { finish() }
  }

  fn finish(is_adding: Bool = false) {
    ended = @drag.take() else return
    if ended.from != ended.to {
      session.examine(session.slice.picking(:signup, ended.picks(session.slice, is_adding)))
    } else if ended.holder != :keyboard {
      session.pick(months[ended.from], is_adding: is_adding)
    }
  }

  task cancel_on_escape {
    run while @drag is not none

    await Window.wait_for_key("Escape")
    @drag = none
  }

  <section id="chart-signup" class="panel" aria-label={Facet.signup.label}>
    <header>
      <h3>{Facet.signup.label}</h3>
      <span class="note">"drag, or Shift+arrows"</span>
    </header>
    <div class="months">
      for column, bar in @bars key column {
        is_lit = if @drag is some(drag) {
          drag.picks(session.slice, @has_shift).has(bar.segment)
        } else {
          bar.is_picked
        }
        <button
          class="plain"
          class.lit={is_lit}
          aria-label={bar.segment.label}
          aria-pressed={bar.is_picked}
          data-tip="{bar.visitors.with_commas()} signed up in {bar.segment.label}"
          on.pointerdown={begin(column, event)}
          on.pointermove={follow(event)}
          on.pointerup={if is_held_by(:pointer(event.id)) { finish(is_adding: event.shift) }}
          on.pointercancel={if is_held_by(:pointer(event.id)) { @drag = none }}
          on.keydown={extend(column, event)}
          on.keyup={release_key(event)}
          on.blur={if is_held_by(:keyboard) { @drag = none }}
          on.click={
            if is_from_keyboard(event) and not is_held_by(:keyboard) {
              session.pick(bar.segment, is_adding: event.shift)
            }
          }
        >
          <Column bar={bar}/>
        </button>
      }
    </div>
  </section>
}

fn is_from_keyboard(click: PointerEvent) -> Bool { click.click_count == 0 }

view Column(bar: Bar) {
  <span class="pair">
    <i class="version-a" style.height="{bar.length_a}%"></i>
    <i class="version-b" style.height="{bar.length_b}%"></i>
  </span>
  <span class="month">{bar.segment.label}</span>
  if bar.verdict is some(verdict) { <i class="seen {wording.tone(verdict)}"></i> }
}
