import test_tabs { becomes_true, css, open_tab, wait }
import ../helpers { click_all, listed, open_with, texts }
import ../rules/helpers as rules { hunted_ledger, notebook_with }

with test_tabs

test "a hunt ends at something that looks like a win, and counts every slice on the way" {
  tab = open_tab("/")
  tab.click("Hunt for a win")
  expect tab.is_visible("Stop hunting")
  expect becomes_true(1m, () => tab.is_visible("Hunt for a win"))
  expect texts(tab, ".verdict strong") == ["Looks like a win, but it's short of the bar"]
  expect texts(tab, "#result h2, #ledger h2") == ["Phone · USA", "6 slices examined"]
}

test "a hunt also ends at a lopsided slice that looks like a win, which the page doesn't count" {
  tab = open_tab("/")
  click_all(tab, ["One-page checkout", "Hunt for a win"])
  expect becomes_true(1m, () => tab.is_visible("Hunt for a win"))
  expect texts(tab, "#result h2, #ledger h2") == ["Germany · Signed up Dec", "5 slices examined"]
  expect tab.is_visible("95% interval: +2.6 to +15.7")
  expect texts(tab, ".slices .tag") == List<Text>.filled(5, "Lopsided")
  tab.click("Reveal the truth")
  expect texts(tab, ".truth :is(dt, .mistaken)")
    == ["By p ≤ 0.05 alone", "2 false wins", "By this page", "0 false wins"]
}

test "a hunt is stopped by its button, a filter or another experiment" {
  set_time_limit(2m)
  tab = open_tab("/")
  tab.click("Hunt for a win")
  tab.click(each("Stop hunting", "Clear filters", "Hurried", "Promo box", "New visitors"))
  before = listed(tab)
  wait(5s)
  expect listed(tab) == before and tab.is_visible("Hunt for a win")
}

test "a hunt doesn't follow another tab into a different experiment" {
  (hunter, other) = (open_tab("/"), open_tab("/"))
  hunter.click("Hunt for a win")
  other.click("Promo box")
  wait(5s)
  expect listed(other) == ["Everyone"]
}

test "a long list is all counted, and a hunt with nothing left to try says so" {
  set_time_limit(2m)
  tab = open_with(notebook_with(hunted_ledger().slices))
  click_all(tab, ["Clear filters", "Phone", "USA", "Hunt for a win"])
  expect texts(tab, "#ledger h2, .bar b") == ["148 slices examined", "p ≤ 0.00034"]
  expect tab.count(css(".dot")) == 148
  expect tab.has_text(css(".toast"), "The hunt has tried every")
}

test "two tabs that hunt at once count each slice once" {
  set_time_limit(2m)
  (first, second) = (open_tab("/"), open_tab("/"))
  first.click("Hunt for a win")
  second.click("Hunt for a win")
  wait(5s)
  names = listed(first)
  expect names == listed(second) and names.size == 6 and Set.of(names).size == 6
}
