// How a mouse, a finger, a pen or the keys pick months. A slice is only examined when a gesture
// ends, so the ranges on the way aren't shown or counted.

import browser
import ../rules/segments { Facet, Segment }
import ../state/commands
import ../state/shown

const months = Facet.signup.segments()

// A browser may take a touch that moves this many pixels for a tap.
const tap_reach = 15.0

// A second finger abandons a gesture in any phase, and so does Escape unless it's `lifted`.
type Phase =
  // A mouse's button is down, or a touch has slid. Letting go picks.
  | dragging(pointer: Int)
  // A finger or a pen is down, and can't pick yet. It slides into `dragging`, or is `lifted`.
  | touching(pointer: Int, landing: (F64, F64))
  // The touch may only have stopped the page, or ended a double tap on something else. So it picks
  // only if the browser follows it with a click.
  | lifted
  // The arrow keys are moving with Shift held. Letting go of Shift picks, if they left their month.
  | stepping

// It began at the column `from`, and has reached `to`.
data Gesture { phase: Phase, from: Int, to: Int }

// Shift adds a pointer's range to the months that are picked. The arrow keys always have it held.
fn Gesture.would_pick(self, has_shift: Bool) -> List<Segment> {
  range = months[min(@from, @to)..=max(@from, @to)]
  if has_shift and @phase is not :stepping { shown.slice.picked(:signup) + range } else { range }
}

fn Gesture.pick(self, has_shift: Bool) {
  if @from != @to {
    commands.examine(shown.slice.picking(:signup, @would_pick(has_shift)))
  } else if @phase is not :stepping {
    commands.pick(months[@from], is_adding: has_shift)
  }
}

fn has_slid(landing: (F64, F64), event: PointerEvent) -> Bool {
  (event.client_x - landing.0).abs() > max(tap_reach, (event.client_y - landing.1).abs())
}

fn is_from_keyboard(click: PointerEvent) -> Bool { click.click_count == 0 }

pub helper month_gestures() {
  var gesture: Gesture? = none
  var has_shift = false

  live phase = @gesture?.phase
  live held = if @phase is some(:lifted) { none } else { @gesture }

  // The months that the gesture would pick, while a pointer or Shift still holds it.
  pub live preview = @held.map(it => it.would_pick(@has_shift))

  fn is_held_by(event: PointerEvent) -> Bool {
    @phase is some(:dragging(pointer) | :touching(pointer, _)) and pointer == event.id
  }

  fn finish(has_shift: Bool) {
    if @gesture.take() is some(ended) { ended.pick(has_shift) }
  }

  // A press anywhere means that a lifted touch got no click. The window hears it after
  // `pointer_down` has, so a second finger abandons any gesture of its own too.
  pub fn watch_whole_page() {
    window.on_pointerdown(press => {
      is_second_finger = press.pointer_type == "touch" and not press.is_primary
      if is_second_finger or @phase is some(:lifted) { @gesture = none }
    })
  }

  // A pointer whose release was missed can start again.
  pub fn pointer_down(column: Int, event: PointerEvent) {
    if event.button != 0 or (@held is not none and not is_held_by(event)) { return }
    first: Phase = if event.touch or event.pen {
      :touching(event.id, (event.client_x, event.client_y))
    } else {
      :dragging(event.id)
    }

    @gesture = Gesture { phase: first, from: column, to: column }
    @has_shift = event.shift
  }

  // The pointer's events keep going to the column where it went down.
  pub fn pointer_move(event: PointerEvent) {
    if not is_held_by(event) { return }
    @has_shift = event.shift
    edit moving = @gesture else return
    reached = F64(moving.from) + (event.x / max(event.width, 1.0)).floor()
    moving.to = reached.to_int_clamped(0, months.size - 1)
    if moving.phase is :touching(_, landing) and has_slid(landing, event) {
      moving.phase = :dragging(event.id)
    }
  }

  pub fn pointer_up(event: PointerEvent) {
    if not is_held_by(event) { return }
    if @phase is some(:dragging(_)) {
      finish(event.shift)
    } else if edit @gesture is some(touch) {
      touch.phase = :lifted
    }
  }

  pub fn pointer_cancel(event: PointerEvent) {
    if is_held_by(event) { @gesture = none }
  }

  // Enter and Space click too, and pick their month with no gesture.
  pub fn click(column: Int, event: PointerEvent) {
    if is_from_keyboard(event) {
      if @phase is not some(:stepping) { commands.pick(months[column], is_adding: event.shift) }
    } else if @phase is some(:lifted) {
      finish(event.shift)
    }
  }

  pub fn key_down(column: Int, event: KeyEvent) {
    @has_shift = event.shift
    if not event.shift { return }
    step = match event.key {
      "ArrowLeft" => -1
      "ArrowRight" => 1
      else => return
    }

    event.prevent_default()
    moving = @held else Gesture { phase: :stepping, from: column, to: column }
    @gesture = Gesture { ..moving, to: (moving.to + step).clamp(0, months.size - 1) }
  }

  pub fn key_up(event: KeyEvent) {
    @has_shift = event.shift
    if not event.shift and @phase is some(:stepping) { finish(false) }
  }

  pub fn blur() {
    if @phase is some(:stepping) { @gesture = none }
  }

  task abandon_on_escape {
    run while @held is not none

    await Window.wait_for_key("Escape")
    @gesture = none
  }
}
