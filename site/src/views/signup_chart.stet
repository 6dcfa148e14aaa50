// A chart of signup months, where a drag picks a range, and so do the arrow keys while Shift is
// held. The slice is only examined at the end, so the ranges on the way aren't shown or counted.

import browser
import ../rules/breakdown { Bar }
import ../rules/segments { Facet, Segment }
import ../rules/slice { Slice }
import ../state/commands
import ../state/shown
import ../wording

const months = Facet.signup.segments()

type Holder = pointer(id: Int) | keyboard

// A browser may take a touch that moves this many pixels for a tap.
const tap_reach = 15.0

// The columns where a drag began, and where it is now. A finger or a pen has the point where it
// landed, until it has slid far enough sideways to be surely dragging.
data Drag { holder: Holder, from: Int, to: Int, landing: (F64, F64)? = none }

fn has_slid(landing: (F64, F64), event: PointerEvent) -> Bool {
  (event.client_x - landing.0).abs() > max(tap_reach, (event.client_y - landing.1).abs())
}

// Shift adds a pointer's range to the months that are picked. The arrow keys always have it held.
fn Drag.picks(self, slice: Slice, has_shift: Bool) -> List<Segment> {
  range = months[min(@from, @to)..=max(@from, @to)]
  if has_shift and @holder != :keyboard { slice.picked(:signup) + range } else { range }
}

fn Drag.finish(self, is_adding: Bool = false) {
  if @from != @to {
    commands.examine(shown.slice.picking(:signup, @picks(shown.slice, is_adding)))
  } else if @holder != :keyboard {
    commands.pick(months[@from], is_adding: is_adding)
  }
}

pub view SignupChart() {
  var drag: Drag? = none
  var has_shift = false

  // A touch that lifted without sliding. It may only have stopped the page, or ended a double tap
  // on something else, so it picks nothing unless the browser follows it with a click.
  var lifted: Drag? = none
  live bars = breakdown.bars(:signup, shown.slice, shown.population, shown.review)

  fn is_held_by(holder: Holder) -> Bool { @drag?.holder == holder }

  // A second finger may land anywhere. The window hears it after `begin` has, so it ends any drag
  // of its own too.
  fn watch_for_second_finger() {
    window.on_pointerdown(press => {
      @lifted = none
      if press.pointer_type == "touch" and not press.is_primary { @drag = none }
    })
  }

  // A pointer whose release was missed can start again.
  fn begin(column: Int, event: PointerEvent) {
    if event.button != 0 or (@drag is not none and not is_held_by(:pointer(event.id))) { return }
    landing = if event.touch or event.pen { some((event.client_x, event.client_y)) } else { none }
    @drag = Drag { holder: :pointer(event.id), from: column, to: column, landing }
    @has_shift = event.shift
  }

  // The pointer's events keep going to the column where it went down.
  fn follow(event: PointerEvent) {
    held = @drag else return
    if not is_held_by(:pointer(event.id)) { return }
    reached = F64(held.from) + (event.x / max(event.width, 1.0)).floor()
    landing = if held.landing is some(point) and has_slid(point, event) {
      none
    } else {
      held.landing
    }

    @drag = Drag { ..held, to: reached.to_int_clamped(0, months.size - 1), landing }
    @has_shift = event.shift
  }

  fn release(event: PointerEvent) {
    if not is_held_by(:pointer(event.id)) { return }
    ended = @drag.take() else return
    if ended.landing is none { ended.finish(is_adding: event.shift) } else { @lifted = ended }
  }

  fn click(segment: Segment, event: PointerEvent) {
    if is_from_keyboard(event) {
      if not is_held_by(:keyboard) { commands.pick(segment, is_adding: event.shift) }
    } else if @lifted.take() is some(tap) {
      tap.finish(is_adding: event.shift)
    }
  }

  fn extend(column: Int, event: KeyEvent) {
    @has_shift = event.shift
    if not event.shift { return }
    step = match event.key {
      "ArrowLeft" => -1
      "ArrowRight" => 1
      else => return
    }

    event.prevent_default()
    held = @drag else Drag { holder: :keyboard, from: column, to: column }
    @drag = Drag { ..held, to: (held.to + step).clamp(0, months.size - 1) }
  }

  fn release_key(event: KeyEvent) {
    @has_shift = event.shift
    if not event.shift and is_held_by(:keyboard) and @drag.take() is some(ended) { ended.finish() }
  }

  task cancel_on_escape {
    run while @drag is not none

    await Window.wait_for_key("Escape")
    @drag = none
  }

  <section id="chart-signup" class="panel" aria-label={Facet.signup.label}>
    <header>
      <h3>{Facet.signup.label}</h3>
      <span class="note">"drag, or Shift+arrows"</span>
    </header>
    <div class="months" on.mount={watch_for_second_finger()}>
      for column, bar in @bars key column {
        is_lit = if @drag is some(drag) {
          drag.picks(shown.slice, @has_shift).has(bar.segment)
        } else {
          bar.is_picked
        }
        <button
          class="plain"
          class.lit={is_lit}
          aria-label={bar.segment.label}
          aria-pressed={bar.is_picked}
          data-tip="{bar.visitors.with_commas()} signed up in {bar.segment.label}"
          on.pointerdown={begin(column, event)}
          on.pointermove={follow(event)}
          on.pointerup={release(event)}
          on.pointercancel={if is_held_by(:pointer(event.id)) { @drag = none }}
          on.keydown={extend(column, event)}
          on.keyup={release_key(event)}
          on.blur={if is_held_by(:keyboard) { @drag = none }}
          on.click={click(bar.segment, event)}
        >
          <Column bar={bar}/>
        </button>
      }
    </div>
  </section>
}

fn is_from_keyboard(click: PointerEvent) -> Bool { click.click_count == 0 }

view Column(bar: Bar) {
  <span class="pair">
    <i class="version-a" style.height="{bar.length_a}%"></i>
    <i class="version-b" style.height="{bar.length_b}%"></i>
  </span>
  <span class="month">{bar.segment.label}</span>
  if bar.verdict is some(verdict) { <i class="seen {wording.tone(verdict)}"></i> }
}
