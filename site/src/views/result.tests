import random
import test_tabs { css, open_tab }
import ../helpers { click_all, texts }
import ../rules/link { Link }
import ../rules/notebook { Run }
import ../rules/segments { Segment }

with test_tabs

test "a real effect survives the correction" {
  tab = open_tab("/")
  click_all(tab, ["Roomy layout", "Phone", "Desktop", "Tablet"])
  expect texts(tab, ".verdict strong, .figure") == ["B wins", "37.1%", "45.1%", "+8.0"]
}

test "a lopsided experiment has no winner, however good it looks" {
  tab = open_tab("/")
  tab.click("One-page checkout")
  expect tab.is_visible("95% interval: +1.7 to +3.6")
  expect texts(tab, ".verdict strong") == ["No verdict: assignment is lopsided"]
  tab.click("Desktop")
  expect texts(tab, ".verdict strong") == ["No verdict: the whole experiment is lopsided"]
  expect texts(tab, ".slices .tag") == ["Lopsided", "Lopsided"]
}

test "a filter on behavior has no winner, however good it looks" {
  tab = open_tab("/")
  click_all(tab, ["Promo box", "Used a code"])
  expect tab.is_visible("95% interval: +5.0 to +9.3")
  expect texts(tab, ".verdict strong") == ["No verdict: this filter depends on what visitors did"]
  tab.click("Phone")
  expect texts(tab, ".slices .tag") == ["Biased filter", "Biased filter", "Unclear"]
}

const key = "#result .legend span"

test "a slice with no verdict has its 95% interval, and no widened one" {
  tab = open_tab("/")
  click_all(tab, ["Promo box", "Used a code"])
  expect texts(tab, "#result .figure")[2] == "+7.1"
  expect texts(tab, key) == ["95% interval: +5.0 to +9.3"]
  expect tab.count(css(".plot .alone")) == 1 and tab.count(css(".at-bar")) == 0

  tab.click("One-page checkout")
  expect texts(tab, key) == ["95% interval: +1.7 to +3.6"] and tab.count(css(".at-bar")) == 0

  click_all(tab, ["Green button", "Phone", "Desktop", "Phone"])
  expect texts(tab, key)[1] == "Widened to the bar: 0.0 to +3.2"
  expect tab.count(css(".plot .at-bar")) == 1
}

// Run 934's total hides that its phones are lopsided.
const runs = [
  Run { experiment: :button, number: 1 },
  Run { experiment: :timer, number: 1 },
  Run { experiment: :promo_box, number: 1 },
  Run { experiment: :one_page, number: 1 },
  Run { experiment: :one_page, number: 934 },
]

test "any slice with a verdict has a widened interval, which leaves out zero just if it wins" {
  set_time_limit(3m)
  chosen = each(0..runs.size)
  var rng = random.new(chosen)
  link = Link { run: runs[chosen], slices: [Slice.everyone()], position: 0, planned: [] }
  tab = open_tab("/#{link.write()}")
  for step in 0..8 {
    headline = texts(tab, ".verdict strong")[0]
    widened = texts(tab, key).first_where(it => it.starts_with("Widened"))
    expect (widened is none) == headline.starts_with("No verdict")
    expect tab.count(css(".plot .at-bar")) == if widened is none { 0 } else { 1 }
    if widened is some(range) {
      leaves_out_zero =
        ["+", "−"].any(sign => range.contains(": {sign}") and range.contains("to {sign}"))
      expect leaves_out_zero == headline.contains(" wins")
    }

    if step % 3 == 2 and tab.is_enabled("Clear filters") { tab.click("Clear filters") }
    tab.click(Segment.all[rng.below(Segment.all.size)].label)
  }
}
