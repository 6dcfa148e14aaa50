import test_tabs { open_tab }
import ../helpers { click_all, percent_of, texts }

with test_tabs

test "clicking a bar redraws the result, and clicking it again goes back" {
  tab = open_tab("/")
  tab.click("Tablet")
  expect texts(tab, "#result h2, .figure") == ["Tablet", "38.6%", "37.7%", "−0.9"]
  expect tab.is_visible("95% interval: −3.4 to +1.7") and tab.is_checked("Include Tablet")
  tab.click("Tablet")
  expect texts(tab, "#result h2") == ["Everyone"] and tab.is_disabled("Clear filters")
}

test "a chart follows the other charts' filters, and not its own" {
  tab = open_tab("/")
  tab.click("Tablet")
  expect texts(tab, "#chart-device .count") == ["19,199", "15,257", "5,544"]
  expect texts(tab, "#chart-country .count") == ["1,670", "1,069", "822", "813", "689", "481"]
  expect percent_of(tab, "[aria-label=Germany] .version-a", "width") == 52.0
  expect percent_of(tab, "[aria-label=Germany] .version-b", "width") == 46.2
}

test "ticks combine bars, and ticking them all removes the filter" {
  tab = open_tab("/")
  tab.click("Include Tablet")
  tab.click("Include Phone")
  expect tab.is_visible("4,200 of 12,394")
  tab.click("Include Desktop")
  expect texts(tab, "#result h2") == ["Everyone"]
  expect not tab.is_checked("Include Desktop") and not tab.is_checked("Include Phone")
}

test "a narrow win is taken back after one more slice, and its interval reaches zero" {
  tab = open_tab("/")
  tab.click("Phone")
  expect texts(tab, ".verdict strong") == ["B wins"]
  tab.click("Desktop")
  tab.click("Phone")
  expect texts(tab, ".verdict p") == [
    "Its p-value of 0.020 would pass alone, but the slices you've examined have moved the bar to 0.017.",
  ]
  expect tab.is_visible("Widened to the bar: 0.0 to +3.2")
  expect percent_of(tab, ".plot .at-bar", "left").is_near(49.445, 0.01)
  expect percent_of(tab, ".plot .alone", "left") == 53.13
  expect percent_of(tab, ".plot .at-bar", "width").is_near(40.703, 0.01)
  expect percent_of(tab, ".plot .bell", "left") == 42.59
}

test "only the bars that have been examined show a verdict" {
  tab = open_tab("/")
  tab.click("Phone")
  expect texts(tab, ".name:has(.seen)") == ["Phone"]
  expect texts(tab, ".name:has(.tone-win)") == ["Phone"]

  // The bar for Phone now stands for Phone in Japan, which hasn't been examined.
  click_all(tab, ["Tablet", "Japan"])
  expect texts(tab, ".name:has(.seen)") == ["Tablet", "Japan"]
}

test "a click with Shift adds a bar or a month" {
  tab = open_tab("/")
  click_all(tab, ["Phone", "Feb"])
  tab.key_down("shift")
  click_all(tab, ["Tablet", "Nov"])
  expect texts(tab, "#result h2") == ["Phone or Tablet · Signed up Feb, Nov"]
}

test "a slice that has nobody in it is drawn without any figures" {
  tab = open_tab("/")
  click_all(tab, ["Tablet", "Canada", "Jan", "Used a code", "Lingered"])
  expect texts(tab, ".figure") == ["–", "–", "–"] and tab.is_visible("Nobody is in this slice.")
}

test "an interval that just leaves out zero isn't rounded to reach it" {
  tab = open_tab("/")
  click_all(tab, ["Roomy layout", "Tablet", "Feb"])
  expect tab.is_visible("95% interval: +0.01 to +23.10")
}
