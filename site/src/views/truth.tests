import test_tabs { css, open_tab }
import ../helpers { click_all, start_retest, texts }

with test_tabs

test "the truth shows which lucky slices a plain 0.05 would have fallen for" {
  tab = open_tab("/")
  click_all(tab, ["USA", "Phone", "USA", "Reveal the truth"])
  expect tab.has_text(css(".answer"), "The color does nothing")
  expect texts(tab, ".truth dd") == ["3 false wins", "0 real wins", "0 false wins", "0 real wins"]

  click_all(tab, ["Close", "Roomy layout", "Tablet", "Reveal the truth"])
  expect texts(tab, ".truth dd") == ["0 false wins", "1 real win", "0 false wins", "1 real win"]
  tab.press("escape")
  expect tab.count(css(".truth")) == 0
}

test "a verdict that was withheld isn't scored as one of the page's wins" {
  tab = open_tab("/")
  click_all(tab, ["Promo box", "Used a code", "Reveal the truth"])
  expect texts(tab, ".truth dt") == ["By p ≤ 0.05 alone", "By this page"]
  expect texts(tab, ".truth dd") == ["1 false win", "0 real wins", "0 false wins", "0 real wins"]
}

test "the timer's marked wins are real, and the truth says that they don't last" {
  tab = open_tab("/")
  click_all(tab, ["Countdown timer", "Germany", "Reveal the truth"])
  expect texts(tab, ".truth dd") == ["0 false wins", "2 real wins", "0 false wins", "2 real wins"]
  expect tab.has_text(css(".answer"), "its real wins don't last")
}

test "the retest is scored once there is one, and can see through a false win" {
  tab = open_tab("/")
  click_all(tab, ["Phone", "Plan a retest", "Select Phone", "Close", "Reveal the truth"])
  expect texts(tab, ".truth dt") == ["By p ≤ 0.05 alone", "By this page"]
  tab.click("Close")
  start_retest(tab, ["Phone"])
  tab.click("Reveal the truth")
  expect texts(tab, ".truth dt")[1..] == ["By this page", "By the retest"]
  expect texts(tab, ".truth dd")[2..]
    == ["1 false win", "0 real wins", "0 false wins", "0 real wins"]
}

data Scored { clicks: List<Text>, planned: List<Text>, score: List<Text> }

const scored_retests = [
  Scored {
    clicks: ["Roomy layout", "Tablet", "USA", "Tablet"],
    planned: ["Tablet", "Tablet · USA"],
    score: ["0 false wins", "2 real wins"],
  },
  Scored {
    clicks: ["Promo box", "Used a code", "Clear filters", "Canada", "Apr"],
    planned: ["Canada · Signed up Apr"],
    score: ["1 false win", "0 real wins"],
  },
  Scored {
    clicks: ["Countdown timer", "May"],  // Its confirmation is marked.
    planned: ["Signed up May"],
    score: ["0 false wins", "1 real win"],
  },
]

test "confirmations are scored as wins are" {
  set_time_limit(2m)
  scored = scored_retests[each(0..scored_retests.size)]
  tab = open_tab("/")
  click_all(tab, scored.clicks)
  start_retest(tab, scored.planned)
  tab.click("Reveal the truth")
  expect texts(tab, ".truth dd")[4..] == scored.score
}
