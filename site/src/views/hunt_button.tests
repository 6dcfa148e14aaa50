import test_tabs { becomes_true, open_tab, wait }
import ../helpers { listed, texts }

with test_tabs

test "a hunt ends at something that looks like a win, and counts every slice on the way" {
  tab = open_tab("/")
  tab.click("Hunt for a win")
  expect tab.is_visible("Stop hunting")
  expect becomes_true(1m, () => tab.is_visible("Hunt for a win"))
  expect texts(tab, ".verdict strong") == ["Looks like a win, but it's short of the bar"]
  expect texts(tab, "#result h2, #ledger h2") == ["Phone · USA", "6 slices examined"]
}

test "a hunt is stopped by its button, a filter or another experiment" {
  set_time_limit(2m)
  tab = open_tab("/")
  tab.click("Hunt for a win")
  tab.click(each("Stop hunting", "Clear filters", "Hurried", "Promo box", "New visitors"))
  before = listed(tab)
  wait(5s)
  expect listed(tab) == before and tab.is_visible("Hunt for a win")
}

test "a hunt doesn't follow another tab into a different experiment" {
  (hunter, other) = (open_tab("/"), open_tab("/"))
  hunter.click("Hunt for a win")
  other.click("Promo box")
  wait(5s)
  expect listed(other) == ["Everyone"]
}
