import test_tabs { css, open_tab }
import ../helpers { click_all, percent_of, texts }

test "the check traces the one-page checkout's lost visitors to phones" with test_tabs {
  tab = open_tab("/")
  click_all(tab, ["One-page checkout", "Phone"])
  expect texts(tab, "#balance .tag, .shares b") == ["Lopsided", "A 54.0%", "B 46.0%"]
  expect tab.has_text(
    css("#balance"),
    "17,882 visitors, a fair coin gives each version 48.8% to 51.2%",
  )
  expect percent_of(tab, ".needle", "left") == 8.33
  expect percent_of(tab, ".fair", "left") == 37.27

  tab.click("Desktop")
  expect texts(tab, "#balance .tag, .shares b") == ["Looks fair", "A 50.7%", "B 49.3%"]
  expect percent_of(tab, ".fair", "left") < percent_of(tab, ".needle", "left") < 50.0
}

test "a split that's just lopsided isn't rounded into the fair range" with test_tabs {
  tab = open_tab("/")
  click_all(tab, ["One-page checkout", "Japan"])
  expect texts(tab, "#balance .tag, .shares b") == ["Lopsided", "A 52.44%", "B 47.56%"]
  expect tab.has_text(css("#balance"), "gives each version 47.58% to 52.42%")
}

test "a slice with nobody in it isn't said to look fair" with test_tabs {
  tab = open_tab("/")
  click_all(tab, ["Tablet", "Canada", "Jan", "Used a code"])
  expect texts(tab, "#balance .tag") == ["Looks fair"]
  tab.click("Lingered")
  expect texts(tab, "#balance :is(.tag, .note)") == ["Too few", "Nobody is in this slice."]
  expect texts(tab, ".slices .tag")[0] == "Biased filter"
  expect texts(tab, "#ledger h2") == ["6 slices examined"]
}
