import test_tabs { BrowserTab, css, open_tab }
import ../helpers { click_all, listed, saved_text, store_text, texts }

with test_tabs

test "each experiment and each run keeps its own list" {
  tab = open_tab("/")
  click_all(tab, ["Phone", "Roomy layout"])
  expect listed(tab) == ["Everyone"] and tab.is_visible("7,651 of 19,961")
  click_all(tab, ["Green button", "New visitors"])
  expect listed(tab) == ["Everyone"] and not tab.is_visible("7,526 of 19,924")
  expect tab.value("Run") == "2"

  tab.type("Run", "Run 1")
  expect listed(tab) == ["Phone", "Everyone"] and tab.is_visible("3,111 of 9,574")
}

test "coming back to an experiment shows its latest run, with its list" {
  tab = open_tab("/")
  click_all(tab, ["New visitors", "Brazil", "Roomy layout", "Green button"])
  expect tab.value("Run") == "2" and listed(tab) == ["Brazil", "Everyone"]
}

// Makes run 2, and then changes its number wherever it's saved.
fn open_with_run_number(number: Str) -> BrowserTab {
  tab = open_tab("/")
  tab.click("New visitors")
  saved = saved_text(tab)
  store_text(tab, saved.replace(`"number":2`, `"number":` + number), is_heard: false)
  tab.reload()
  tab
}

test "a saved run number outside 1 to 9,999 is unreadable, and New visitors still works" {
  set_time_limit(2m)
  tab = open_with_run_number(each("9223372036854775807", "10000", "0", "-1"))
  expect tab.has_text(css("#lost-lists"), "couldn't be read")
  expect tab.is_visible("7,526 of 19,924") and tab.count(css("select[aria-label=Run]")) == 0
  tab.click("New visitors")
  expect tab.value("Run") == "2"
}

test "run 9,999 is an experiment's last, whichever run is open, and the page says so" {
  set_time_limit(2m)
  tab = open_with_run_number("9999")
  expect tab.value("Run") == "9999" and tab.count(css("#lost-lists")) == 0
  expect tab.is_disabled("New visitors")
  expect texts(tab, "#run-limit") == ["This experiment has reached its limit of 9,999 runs."]
  tab.type("Run", "Run 1")
  expect tab.is_visible("7,526 of 19,924") and tab.is_disabled("New visitors")

  click_all(tab, ["Roomy layout", "New visitors"])
  expect tab.value("Run") == "2" and tab.count(css("#run-limit")) == 0
}

test "the last run is made once, though two tabs ask for it" {
  set_time_limit(2m)
  tab = open_with_run_number("9998")
  if each(false, true) {
    // The other tab got there first, and this one hasn't heard.
    saved = saved_text(tab)
    store_text(tab, saved.replace("9998", "9999"), is_heard: false)
  }

  tab.click("New visitors")
  expect tab.value("Run") == "9999" and tab.is_disabled("New visitors")
}
