import test_tabs { css, open_tab, wait }
import ../helpers { click_all, listed, saved_text, texts }

with test_tabs

test "nothing can be planned without a finding, and the page says why" {
  set_time_limit(2m)
  tab = open_tab("/")
  clicks: List<Text> = each([], ["One-page checkout"], ["Promo box", "Used a code"])
  click_all(tab, clicks)
  expect tab.is_disabled("Plan a retest")
  expect tab.has_text(css("#retest-state"), "no listed slice has a winner or is short of the bar")
}

test "a plan that's closed uses nothing up, and one that's started is the run's last" {
  tab = open_tab("/")
  tab.click("Phone")
  saved = saved_text(tab)
  tab.click("Plan a retest")
  expect texts(tab, ".offers :is(.name, .first, .smallest)") == ["Phone", "+1.6", "1.9"]
  expect tab.is_disabled("Start the retest") and tab.has_text(css("#plan-warning"), "is final")

  click_all(tab, ["Select Phone", "Close", "Plan a retest"])
  expect saved_text(tab) == saved and not tab.is_checked("Select Phone")

  click_all(tab, ["Select Phone", "Start the retest"])
  expect tab.count(css(".plan")) == 0 and tab.is_disabled("Plan a retest")
  click_all(tab, ["Desktop", "Clear filters"])
  tab.reload()
  expect tab.is_disabled("Plan a retest") and tab.has_text(css("#retest-state"), "has had its one")
}

test "the plan offers wins and near misses, and each tick makes them harder to find" {
  tab = open_tab("/")
  click_all(tab, ["Roomy layout", "Tablet", "USA", "Tablet", "Plan a retest"])
  expect texts(tab, ".offers .name") == ["Tablet", "Tablet · USA", "USA"]
  expect texts(tab, ".offers .first") == ["+8.0", "+10.8", "+2.0"]
  expect texts(tab, ".smallest")[0] == "3.7"
  for (name, smallest) in [
    ("USA", "3.7"), ("Tablet", "4.0"), ("Tablet · USA", "4.2"), ("USA", "4.0"),
  ] {
    tab.click("Select {name}")
    expect texts(tab, ".smallest")[0] == smallest
  }
}

test "planning stops a hunt" {
  tab = open_tab("/")
  click_all(tab, ["Phone", "Hunt for a win"])
  expect tab.is_visible("Stop hunting")
  click_all(tab, ["Plan a retest", "Close"])
  before = listed(tab)
  wait(5s)
  expect listed(tab) == before and tab.is_visible("Hunt for a win")
}

test "a retest is planned and started by keyboard, at 390 wide" {
  tab = open_tab("/")
  tab.resize(390, 800)
  click_all(tab, ["Roomy layout", "Tablet", "Dec"])
  tab.press_in("Plan a retest", "enter")
  expect not tab.overflows_horizontally(css(".offers"))
  tab.press("escape")
  expect tab.is_focused("Plan a retest")

  tab.press("enter")
  for _ in 0..4 {
    if not tab.is_focused("Select Tablet") { tab.press("tab") }
  }

  for key in ["space", "tab", "tab", "tab"] { tab.press(key) }
  expect tab.is_checked("Select Tablet") and tab.is_focused("Start the retest")
  tab.press("enter")
  expect tab.is_disabled("Plan a retest") and tab.is_focused(css("#retest"))
}

test "an open plan closes if another tab changes the run, and keeps no ticks" {
  set_time_limit(2m)
  (first, second) = (open_tab("/"), open_tab("/"))
  click_all(first, ["Roomy layout", "Tablet", "Plan a retest", "Select Tablet"])
  second.click("USA")
  expect texts(first, ".offers .name") == ["Tablet", "Tablet · USA"]
  expect first.is_checked("Select Tablet") and not first.is_checked("Select Tablet · USA")

  leaving = each("New visitors", "Green button")
  second.click(leaving)
  expect first.count(css(".plan")) == 0
  if leaving == "New visitors" { second.type("Run", "Run 1") } else { second.click("Roomy layout") }

  expect first.count(css(".plan")) == 0
  first.click("Plan a retest")
  expect not first.is_checked("Select Tablet")
}
