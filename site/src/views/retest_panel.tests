import random
import test_tabs { BrowserTab, becomes_true, css, open_tab, wait }
import ../helpers {
  click_all, listed, open_with, outcomes, saved_notebook, start_retest, store_notebook, texts,
  with_long_list,
}
import ../rules/notebook { Notebook }
import ../rules/plan { Plan }
import ../rules/slice { Slice }

with test_tabs

const three_findings: List<Text> = ["Roomy layout", "Tablet", "USA", "Tablet"]

fn retested(tab: BrowserTab) -> List<Text> { texts(tab, ".trials .name") }

// What a tab would save if it had read this notebook, and then retested USA.
fn with_usa_retested(take notebook: Notebook) -> Notebook {
  notebook.apply(:retest(copy notebook.run, Plan { slices: [Slice.only(:usa)], confirmed: [none] }))
  notebook
}

test "an open plan closes when another tab starts the retest, and both show that one" {
  set_time_limit(2m)
  (first, second) = (open_tab("/"), open_tab("/"))
  click_all(first, three_findings + ["Plan a retest", "Select USA"])
  start_retest(second, ["Tablet"])
  expect first.count(css(".plan")) == 0 and first.is_focused(css("#retest"))
  for tab in [first, second] {
    expect retested(tab) == ["Tablet"]
    tab.reload()
    expect retested(tab) == ["Tablet"] and tab.is_disabled("Plan a retest")
  }
}

test "a tab that hasn't heard of a retest can't start another, and is told so" {
  tab = open_tab("/")
  click_all(tab, three_findings + ["Plan a retest", "Select Tablet"])
  store_notebook(tab, with_usa_retested(saved_notebook(tab)), is_heard: false)
  tab.click("Start the retest")
  expect retested(tab) == ["USA"] and tab.count(css(".plan")) == 0
  expect tab.is_visible("Another tab had already started this run's retest.")
}

test "a retest is put back if another tab saves over it, even after a reload" {
  set_time_limit(2m)
  tab = open_tab("/")
  tab.click("Phone")
  older = each(saved_notebook(tab), Notebook())
  start_retest(tab, ["Phone"])
  if each(false, true) { tab.reload() }
  store_notebook(tab, older)
  tab.reload()
  expect outcomes(tab) == ["Overstated"] and listed(tab) == ["Phone", "Everyone"]
}

test "two plans that start in the same instant settle on one, and the other never comes back" {
  set_time_limit(2m)
  (first, second) = (open_tab("/"), open_tab("/"))
  click_all(first, three_findings)
  unplanned = saved_notebook(first)
  start_retest(first, ["Tablet"])
  store_notebook(first, with_usa_retested(unplanned))
  wait(1s)
  expect retested(first) == ["USA"] and retested(second) == ["USA"]

  second.close()
  store_notebook(first, unplanned)
  first.reload()
  expect retested(first) == ["USA"]
}

test "a retest that couldn't be saved is still final, and is saved once there's room" {
  tab = open_tab("/")
  tab.click("Phone")
  tab.set_storage_full(true)
  start_retest(tab, ["Phone"])
  expect outcomes(tab) == ["Overstated"] and tab.is_disabled("Plan a retest")
  tab.set_storage_full(false)
  tab.click("Clear filters")
  tab.reload()
  expect outcomes(tab) == ["Overstated"]
}

test "whatever two tabs do afterward, a retest stays as it was" {
  set_time_limit(4m)
  var rng = random.new(1)
  tabs = [open_tab("/"), open_tab("/")]
  click_all(tabs[0], three_findings)
  unplanned = saved_notebook(tabs[0])
  start_retest(tabs[1], ["Tablet · USA", "USA"])
  panel = texts(tabs[0], "#retest")

  targets: List<Text> = ["Tablet", "Phone", "Japan", "Dec", "Hurried"]
  for _ in 0..24 {
    tab = tabs[rng.below(2)]
    match rng.below(6) {
      0 => tab.reload()
      1 => store_notebook(tab, unplanned)
      2 => click_all(tab, ["Countdown timer", "Roomy layout"])
      else => tab.click(targets[rng.below(targets.size)])
    }

    expect tabs.all(it => texts(it, "#retest") == panel and it.is_disabled("Plan a retest"))
  }
}

test "a long plan can be ticked all at once, and its last row reached by keyboard" {
  set_time_limit(2m)
  tab = open_with(with_long_list(150))
  tab.resize(390, 800)
  last = listed(tab)[0]
  click_all(tab, ["Plan a retest", "Select all rows shown", "Start the retest"])
  expect tab.has_text(css(".sharing"), "146 planned slices") and not retested(tab).has(last)
  tab.press("tab")
  tab.press("end")
  expect becomes_true(2s, () => retested(tab).last() == last)
}
