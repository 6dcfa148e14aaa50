import test_tabs { css, open_tab }
import ../helpers { click_all, texts }

with test_tabs

const key = "#result .legend span"

test "a slice with no verdict has its 95% interval, and no widened one" {
  tab = open_tab("/")
  click_all(tab, ["Promo box", "Used a code"])
  expect texts(tab, "#result .figure")[2] == "+7.1"
  expect texts(tab, key) == ["95% interval: +5.0 to +9.3"]
  expect tab.count(css(".plot .alone")) == 1 and tab.count(css(".at-bar")) == 0

  tab.click("One-page checkout")
  expect texts(tab, key) == ["95% interval: +1.7 to +3.6"] and tab.count(css(".at-bar")) == 0

  click_all(tab, ["Green button", "Phone", "Desktop", "Phone"])
  expect texts(tab, key)[1] == "Widened to the bar: 0.0 to +3.2"
  expect tab.count(css(".plot .at-bar")) == 1
}
