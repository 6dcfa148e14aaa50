import test_tabs { css, open_tab }
import ./helpers { click_all, percent_of, texts }

with test_tabs

test "the page opens on the overall result" {
  tab = open_tab("/")
  expect texts(tab, "#result h2, .verdict strong") == ["Everyone", "No clear difference"]
  expect texts(tab, ".rates dd")
    == ["37.8%", "7,526 of 19,924", "38.5%", "7,724 of 20,076", "+0.7", "percentage points"]
  expect tab.is_visible("95% interval: −0.3 to +1.7")

  expect texts(tab, "#result .tick") == ["−4", "−2", "0", "+2", "+4"]
  expect percent_of(tab, ".plot .best", "left") == 58.75
  expect percent_of(tab, ".plot .alone", "left") == 46.85
  expect percent_of(tab, ".plot .alone", "width") == 23.8
}

test "the page fits a phone, and keeps the gist of the result in view" {
  tab = open_tab("/")
  tab.resize(360, 740)
  click_all(tab, ["Phone", "USA"])
  expect texts(tab, "#summary :is(b, .note, .tag)")
    == ["Phone · USA", "3 examined · bar p ≤ 0.017", "+2.6", "Short of the bar"]
  expect tab.bounding_box(css("#summary")).y < 700.0
  expect not tab.overflows_horizontally(css("html"))
}

test "random use never breaks the page" {
  set_time_limit(2m)
  open_tab("/").run_random_steps(80)
}
