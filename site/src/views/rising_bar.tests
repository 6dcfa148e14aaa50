import test_tabs { open_tab }
import ../helpers { click_all, percent_of, texts }

test "the bar climbs past a lucky slice's dot" with test_tabs {
  tab = open_tab("/")
  tab.click("Phone")

  // The height is -log10(p) out of 3, and Phone's p-value is 0.0199.
  expect percent_of(tab, ".dot.tone-win", "bottom") == 56.7
  expect percent_of(tab, ".line.corrected", "bottom") == 43.4

  click_all(tab, ["Desktop", "Hurried"])
  expect percent_of(tab, ".dot.tone-short", "left") == 12.5
  expect percent_of(tab, ".dot.untested", "bottom") == 0.0
  expect percent_of(tab, ".line.corrected", "bottom") == 63.4
  expect percent_of(tab, ".line.uncorrected", "bottom") == 43.4
  expect percent_of(tab, "#ledger .chart i:nth-of-type(3)", "top").is_near(100.0 - 59.3, 0.01)

  tab.click("Slice 2")
  expect texts(tab, "#result h2, #ledger h2") == ["Phone", "4 slices examined"]
}
