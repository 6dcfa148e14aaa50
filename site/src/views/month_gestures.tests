import random
import test_tabs { BrowserTab, css, open_tab }
import ../helpers { listed, texts }

with test_tabs

fn begin_drag(tab: BrowserTab, from: Str, to: Str) {
  tab.point_at(from, 5.0, 20.0)
  tab.pointer_down()
  tab.point_at(to, 5.0, 20.0)
}

test "a drag in either direction picks a range, and only its end counts" {
  tab = open_tab("/")
  begin_drag(tab, "Mar", "Aug")
  tab.point_at("May", 5.0, 20.0)
  expect texts(tab, ".lit .month") == ["Mar", "Apr", "May"]
  expect texts(tab, "#result h2") == ["Everyone"]
  tab.pointer_up()
  expect tab.is_visible("1,721 of 4,265")

  tab.click("Clear filters")
  begin_drag(tab, "May", "Mar")
  tab.pointer_up()
  expect texts(tab, "#result h2") == ["Signed up Mar–May"]
  expect tab.is_visible("Widened to the bar: −3.3 to +1.5")
}

test "a drag with Shift adds its months to those that are picked, as one slice" {
  tab = open_tab("/")
  tab.click("Jan")
  tab.key_down("shift")
  tab.drag("Jun", "Aug")
  expect texts(tab, "#result h2, #ledger h2") == ["Signed up Jan, Jun–Aug", "3 slices examined"]
  expect tab.is_visible("2,094 of 5,476") and tab.is_visible("2,201 of 5,653")
  tab.drag("Aug", "Jul")
  expect texts(tab, "#result h2, #ledger h2") == ["Signed up Jan, Jun–Aug", "3 slices examined"]
  tab.drag("Feb", "Dec")
  expect texts(tab, "#result h2, #ledger h2") == ["Everyone", "3 slices examined"]
}

test "a drag lights the months that it would pick, as Shift comes and goes" {
  tab = open_tab("/")
  tab.click("Jan")
  tab.key_down("shift")
  begin_drag(tab, "Jun", "Jul")
  expect texts(tab, ".lit .month") == ["Jan", "Jun", "Jul"]
  tab.key_up("shift")
  expect texts(tab, ".lit .month") == ["Jun", "Jul"]
  tab.key_down("shift")
  expect texts(tab, ".lit .month") == ["Jan", "Jun", "Jul"]
  tab.pointer_up()
  expect listed(tab) == ["Signed up Jan, Jun–Jul", "Signed up Jan", "Everyone"]
}

test "Escape abandons a drag" {
  tab = open_tab("/")
  begin_drag(tab, "Mar", "May")
  tab.press("escape")
  tab.pointer_up()
  expect texts(tab, "#result h2, .lit") == ["Everyone"]
}

test "a touch that turns into a scroll picks nothing" {
  tab = open_tab("/")
  tab.finger_down("Mar", 5.0, 20.0)
  tab.cancel_touch()
  expect texts(tab, "#result h2, .lit") == ["Everyone"]
  tab.tap("Mar")
  expect texts(tab, "#result h2") == ["Signed up Mar"]
}

test "a drag that a second finger joins picks nothing" {
  tab = open_tab("/")
  tab.finger_down("Mar", 5.0, 20.0)
  tab.finger_down("Oct", 5.0, 20.0, finger: 2)
  expect tab.count(css(".lit")) == 0
  tab.finger_move("Jan", 5.0, 20.0)
  tab.finger_up()
  tab.finger_up(finger: 2)
  expect listed(tab) == ["Everyone"]
}

test "a finger that drags back to its month, or only across it, picks that month" {
  tab = open_tab("/")
  tab.finger_down("Mar", 5.0, 20.0)
  tab.finger_move("Jun", 5.0, 20.0)
  tab.finger_move("Mar", 5.0, 20.0)
  tab.finger_up()
  tab.finger_down("Oct", 2.0, 20.0)
  tab.finger_move("Oct", 22.0, 20.0)
  tab.finger_up()
  expect listed(tab) == ["Signed up Oct", "Signed up Mar", "Everyone"]
}

// Two different columns, and the name of the range between them.
fn any_range(edit rng: random.Rng) -> (Int, Int, Text) {
  from = rng.below(12)
  to = (from + 2 + rng.below(9)) % 12
  (from, to, "Signed up {months[min(from, to)].label}–{months[max(from, to)].label}")
}

// Half of the time it's a month, and otherwise somewhere else on the page.
fn any_target(edit rng: random.Rng) -> Text {
  if rng.below(2) == 0 { return months[rng.below(12)].label }
  ["Phone", "Japan", "Hurried", css("h1")][rng.below(4)]
}

test "two fingers pick nothing, wherever and whenever they land, and one alone picks its range" {
  set_time_limit(2m)
  lifts_first = each(true, false)
  var rng = random.new(if lifts_first { 1 } else { 2 }), expected: List<Text> = ["Everyone"]
  tab = open_tab("/")
  for round in 0..8 {
    (from, to, name) = any_range(edit rng)
    (on_month, other) = if round % 2 == 0 { (1, 2) } else { (2, 1) }
    if other == 1 {
      tab.finger_down(any_target(edit rng), 8.0, 8.0, finger: other)
    }

    tab.finger_down(months[from].label, 5.0, 60.0, finger: on_month)
    if round % 4 == 0 {
      tab.finger_move(months[to].label, 5.0, 60.0, finger: on_month)
    }

    if other == 2 {
      tab.finger_down(any_target(edit rng), 8.0, 8.0, finger: other)
    }

    // One finger may be left on the screen, and go on moving.
    (first, last) = if lifts_first { (other, on_month) } else { (on_month, other) }
    tab.finger_up(finger: first)
    if rng.below(2) == 0 { tab.finger_move(months[to].label, 9.0, 60.0, finger: last) }
    tab.finger_up(finger: last)
    expect listed(tab) == expected

    tab.finger_down(months[from].label, 5.0, 20.0)
    tab.finger_move(months[to].label, 5.0, 20.0)
    tab.finger_up()
    if not expected.has(name) { expected.insert(0, name) }
    expect listed(tab) == expected and texts(tab, "#result h2") == [name]
  }
}

test "a click or a key picks one month" {
  tab = open_tab("/")
  tab.click("Nov")
  expect texts(tab, "#result h2") == ["Signed up Nov"]
  tab.press_in("Feb", "enter")
  expect texts(tab, "#result h2") == ["Signed up Feb"]
}

test "Shift and the arrow keys pick a range, and only its end counts" {
  tab = open_tab("/")
  tab.focus("Mar")
  tab.key_down("shift")
  for key in ["right", "right", "right", "left"] { tab.press(key) }
  expect texts(tab, ".lit .month") == ["Mar", "Apr", "May"] and listed(tab) == ["Everyone"]
  tab.key_up("shift")
  expect listed(tab) == ["Signed up Mar–May", "Everyone"]
}

test "the keys pick nothing after Escape, Tab or a step back to the start" {
  set_time_limit(2m)
  tab = open_tab("/")
  tab.focus("Feb")
  tab.key_down("shift")
  for key in ["left", "left", each("escape", "tab", "right")] { tab.press(key) }
  tab.key_up("shift")
  expect listed(tab) == ["Everyone"] and tab.count(css(".lit")) == 0
}

test "any range costs a keyboard the same slices as it costs a mouse" {
  set_time_limit(2m)
  var rng = random.new(2)
  (mouse, keyboard) = (open_tab("/"), open_tab("/", browser: "other"))
  for _ in 0..5 {
    (from, to, name) = any_range(edit rng)
    mouse.drag(months[from].label, months[to].label)

    keyboard.focus(months[from].label)
    keyboard.key_down("shift")
    for _ in 0..(to - from).abs() {
      keyboard.press(if to > from { "right" } else { "left" })
    }

    keyboard.key_up("shift")
    expect listed(keyboard) == listed(mouse) and texts(keyboard, "#result h2") == [name]
  }
}

type Way = click | shift_click | drag | shift_drag | shift_arrows

fn perform(tab: BrowserTab, way: Way, from: Int, to: Int) {
  has_shift = way is not :click | :drag
  if has_shift { tab.key_down("shift") }
  match way {
    :click | :shift_click => tab.click(months[from].label)
    :drag | :shift_drag => tab.drag(months[from].label, months[to].label)
    :shift_arrows => {
      tab.focus(months[from].label)
      for _ in 0..(to - from).abs() {
        tab.press(if to > from { "right" } else { "left" })
      }
    }
  }

  if has_shift { tab.key_up("shift") }
}

// A plain model of the columns that are picked after a gesture. All twelve are the same as none.
fn picked_after(before: [Int], way: Way, from: Int, to: Int) -> List<Int> {
  after = List.filled_by(12, it => it).filter(column => {
    is_in_range = min(from, to) <= column <= max(from, to)
    match way {
      :click => column == from and before != [from]
      :shift_click => before.has(column) != (column == from)
      :drag | :shift_arrows => is_in_range
      :shift_drag => before.has(column) or is_in_range
    }
  })

  if after.size == 12 { [] } else { after }
}

test "any gesture on the months picks what a plain model does, and counts no other slice" {
  set_time_limit(3m)
  var rng = random.new(each(1, 2)), picked = List<Int>(), seen = Set.of([List<Int>()])
  tab = open_tab("/")
  tab.click("Phone")
  for step in 0..20 {
    way: Way = if step % 2 == 0 { :shift_drag } else { Way.all[step / 2 % 5] }
    (from, to, _) = any_range(edit rng)
    perform(tab, way, from, to)
    picked = picked_after(picked, way, from, to)
    seen.add(picked)

    expect texts(tab, "[aria-pressed=true] .month") == picked.map(it => "{months[it].label}")
    expect texts(tab, "#ledger h2") == ["{seen.size + 1} slices examined"]
    expect tab.is_checked("Include Phone")
  }
}
