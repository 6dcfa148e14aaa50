import test_tabs { css, open_tab }
import ../helpers { click_all, percent_of, texts }

with test_tabs

test "the timer's win is shown to wear off" {
  tab = open_tab("/")
  tab.click("Countdown timer")
  expect texts(tab, ".verdict strong") == ["B wins, but the effect fades after the first days"]
  expect texts(tab, "#fading .tag, #fading b") == ["Fades", "+7.1", "0.0"]
  expect texts(tab, "#fading .level") == ["−20", "0", "+20"] and tab.count(css(".day")) == 28
  expect percent_of(tab, "[data-tip='Day 1: +13.7']", "bottom") == 84.15
  expect percent_of(tab, "[data-tip='Day 28: +0.7']", "left") == 98.21
  expect percent_of(tab, ".band:first-of-type", "bottom") == 62.82
  expect percent_of(tab, ".band:first-of-type", "height") == 9.61
  expect percent_of(tab, ".band:last-of-type", "bottom") == 47.26

  tab.click("Phone")
  expect texts(tab, "#fading b") == ["+7.8", "−0.1"]
}

test "a lasting win isn't said to fade, and a tiny slice isn't judged" {
  tab = open_tab("/")
  click_all(tab, ["Roomy layout", "Tablet"])
  expect texts(tab, ".verdict strong, #fading .tag") == ["B wins", "No clear fading"]
  click_all(tab, ["Canada", "May"])
  expect texts(tab, "#fading .tag") == ["Too few"]
}

test "only a win gets the warning" {
  tab = open_tab("/")
  click_all(tab, ["Countdown timer", "No code"])
  expect texts(tab, ".verdict strong, #fading .tag")
    == ["No verdict: this filter depends on what visitors did", "Fades"]
}

test "a day's difference can be read without a mouse" {
  tab = open_tab("/")
  tab.click("Countdown timer")
  tab.press_in(css("#fading summary"), "enter")
  expect tab.is_visible("Day 1: +13.7") and tab.is_visible("Day 28: +0.7")
}
