import json
import random
import test_tabs { BrowserTab, css, open_tab, wait }
import ../helpers {
  click_all, listed, saved_notebook, saved_text, store_notebook, store_text, texts,
}
import ../rules/helpers as rules { notebook_with }
import ../rules/notebook { Run }
import ../rules/segments { Segment }
import ../rules/slice { Slice }

with test_tabs

test "the page starts afresh if what's saved can't be read" {
  tab = open_tab("/")
  store_text(tab, "[nonsense")
  tab.reload()
  tab.click("Phone")
  expect texts(tab, "#ledger h2") == ["2 slices examined"]
}

test "the page says so if it has lost count" {
  tab = open_tab("/")
  click_all(tab, ["Desktop", "Tablet"])
  expect tab.count(css("#lost-lists")) == 0
  store_text(tab, "[nonsense", is_heard: false)
  tab.reload()
  expect tab.has_text(css("#lost-lists"), "couldn't be read")
}

test "however the saved text is damaged, a slice only regains its win beside a warning" {
  set_time_limit(3m)
  var rng = random.new(1)
  whole = json.encode(notebook_with(devices.map(Slice.only)))

  tab = open_tab("/")
  for round in 0..6 {
    store_text(tab, whole, is_heard: false)
    tab.reload()
    cut = rng.below(whole.size)
    store_text(tab, whole[..cut] + whole[cut + 1..])
    if round % 2 == 0 { tab.reload() }

    tab.click("Phone")
    expect texts(tab, ".verdict strong") != ["B wins"] or tab.is_visible(css("#lost-lists"))
  }
}

test "slices that couldn't be saved are saved once there's room" {
  tab = open_tab("/")
  tab.click("Phone")
  tab.set_storage_full(true)
  tab.click("Tablet")
  tab.set_storage_full(false)
  tab.click("Clear filters")
  tab.reload()
  expect listed(tab) == ["Tablet", "Phone", "Everyone"]
}

test "a tab that missed another's slices doesn't erase them" {
  tab = open_tab("/")
  tab.click("Phone")
  newer = notebook_with([Slice.only(:phone), Slice.only(:japan)])
  store_notebook(tab, newer, is_heard: false)
  tab.click("Clear filters")
  expect listed(tab) == ["Japan", "Phone", "Everyone"]
}

test "a slice is put back if another tab saves over it" {
  tab = open_tab("/")
  tab.click("Desktop")

  // The other tab read the notebook just before that click, and saves just after it.
  store_notebook(tab, notebook_with([Slice.only(:phone)]))
  tab.reload()
  expect listed(tab) == ["Desktop", "Phone", "Everyone"]
  expect texts(tab, ".slices .tag") == ["Unclear", "Short of the bar", "Unclear"]
}

test "two tabs that both put slices back settle on one list" {
  set_time_limit(2m)
  (first, second) = (open_tab("/"), open_tab("/"))
  first.click("Phone")
  second.click("Tablet")
  store_notebook(first, Notebook())
  wait(1s)
  expect listed(first) == ["Tablet", "Phone", "Everyone"] and listed(second) == listed(first)
}

test "a tab doesn't answer a save that it can't read with one of its own" {
  tab = open_tab("/")
  tab.click("Phone")
  store_text(tab, "from a newer version")
  expect saved_text(tab) == "from a newer version"
  tab.click("Tablet")
  expect listed(tab) == ["Tablet", "Phone", "Everyone"]
}

const devices = [Segment.phone, :desktop, :tablet]

fn any_run(edit rng: random.Rng) -> Run {
  Run { experiment: Experiment.all[rng.below(2)], number: 1 }
}

test "whatever is saved over them, a tab's slices are all there after its next click" {
  set_time_limit(3m)
  is_heard = each(true, false)
  var rng = random.new(1), examined = List<(Run, Slice)>()
  tab = open_tab("/")
  for _ in 0..8 {
    var other = Notebook()
    for _ in 0..rng.below(3) {
      other.apply(:examine_slice(any_run(edit rng), Slice.of([devices[rng.below(3)]])))
    }

    store_notebook(tab, other, is_heard: is_heard)
    click_all(tab, [any_run(edit rng).experiment.title, devices[rng.below(3)].label])

    now = saved_notebook(tab)
    examined.push((now.run, now.ledger(now.run).current()))
    examined.push((other.run, other.ledger(other.run).current()))
    expect examined.all(it => now.ledger(it.0).slices.has(it.1))
  }
}

fn open_behind_another_tab() -> BrowserTab {
  tab = open_tab("/")
  tab.click("Phone")
  var newer = saved_notebook(tab)
  newer.open_run(Run { experiment: :promo_box, number: 1 })
  store_notebook(tab, newer, is_heard: false)
  tab
}

test "a click counts in the experiment on show, though another tab has moved on" {
  tab = open_behind_another_tab()
  tab.click("Japan")
  expect listed(tab) == ["Phone · Japan", "Phone", "Everyone"]
  tab.click("Promo box")
  expect listed(tab) == ["Everyone"]
}

test "new visitors come to the experiment on show, though another tab has moved on" {
  tab = open_behind_another_tab()
  tab.click("New visitors")
  expect texts(tab, "[aria-selected=true]") == ["Green button"] and tab.value("Run") == "2"
}
