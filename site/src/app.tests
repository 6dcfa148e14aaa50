import test_tabs { open_tab }
import ./helpers { percent_of, texts }

with test_tabs

test "the page opens on the overall result" {
  tab = open_tab("/")
  expect texts(tab, "#result h2, .verdict strong") == ["Everyone", "No clear difference"]
  expect texts(tab, ".rates dd")
    == ["37.8%", "7,526 of 19,924", "38.5%", "7,724 of 20,076", "+0.7", "percentage points"]
  expect tab.is_visible("95% interval: −0.3 to +1.7")

  expect texts(tab, "#result .tick") == ["−4", "−2", "0", "+2", "+4"]
  expect percent_of(tab, ".plot .best", "left") == 58.75
  expect percent_of(tab, ".plot .alone", "left") == 46.85
  expect percent_of(tab, ".plot .alone", "width") == 23.8
}
