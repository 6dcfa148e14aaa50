import test_tabs { BoundingBox, css, open_tab }
import ../helpers { click_all, outcomes, percent_of, start_retest, texts }

with test_tabs

test "the timer's win is shown to wear off" {
  tab = open_tab("/")
  tab.click("Countdown timer")
  expect texts(tab, ".verdict strong") == ["B wins, but the effect fades after the first days"]
  expect texts(tab, "#fading .tag, #fading b") == ["Fades", "+7.1", "0.0"]
  expect texts(tab, "#fading .level") == ["−20", "0", "+20"] and tab.count(css(".day")) == 28
  expect percent_of(tab, "[data-tip='Day 1: +13.7']", "bottom") == 84.15
  expect percent_of(tab, "[data-tip='Day 28: +0.7']", "left") == 98.21
  expect percent_of(tab, ".band:first-of-type", "bottom") == 62.82
  expect percent_of(tab, ".band:first-of-type", "height") == 9.61
  expect percent_of(tab, ".band:last-of-type", "bottom") == 47.26

  tab.click("Phone")
  expect texts(tab, "#fading b") == ["+7.8", "−0.1"]
}

test "a lasting win isn't said to fade, and a tiny slice isn't judged" {
  tab = open_tab("/")
  click_all(tab, ["Roomy layout", "Tablet"])
  expect texts(tab, ".verdict strong, #fading .tag") == ["B wins", "No clear fading"]
  expect not tab.has_text(css("#fading"), "early lead")
  expect texts(tab, "#result.tone-win .figure")[2] == "+8.0"
  expect texts(tab, ".slices tr:has([aria-current]) .tag.tone-win") == ["B wins"]
  click_all(tab, ["Canada", "May"])
  expect texts(tab, "#fading .tag") == ["Too few"]
}

test "only a win gets the warning" {
  tab = open_tab("/")
  click_all(tab, ["Countdown timer", "No code"])
  expect texts(tab, ".verdict strong, #fading .tag")
    == ["No verdict: this filter depends on what visitors did", "Fades"]
}

test "a day's difference can be read without a mouse" {
  tab = open_tab("/")
  tab.click("Countdown timer")
  tab.press_in(css("#fading summary"), "enter")
  expect tab.is_visible("Day 1: +13.7") and tab.is_visible("Day 28: +0.7")
}

test "a win that fades is marked in the list and the strip, and isn't green" {
  tab = open_tab("/")
  tab.resize(390, 800)
  tab.click("Countdown timer")
  expect texts(tab, ".difference, .p-value") == ["+1.8", "0.00026"]
  expect texts(tab, ":is(.slices, #summary) .tag.tone-fading") == ["B wins, fades", "B wins, fades"]
  expect tab.count(css(".tone-win")) == 0
}

test "a win that doesn't clearly fade is marked if the whole experiment does" {
  tab = open_tab("/")
  click_all(tab, ["Countdown timer", "Germany"])
  expect texts(tab, ".difference, .p-value") == ["+2.9", "0.019", "+1.8", "0.00026"]
  expect texts(tab, ".verdict strong, #fading .tag")
    == ["B wins, but the whole experiment's effect fades", "No clear fading"]
  expect texts(tab, ".slices .tag") == ["B wins, may fade", "B wins, fades"]
  expect texts(tab, "#ledger h2, .bar b") == ["2 slices examined", "p ≤ 0.050"]
}

test "a slice with no winner isn't marked, even if it fades or had a mark before" {
  tab = open_tab("/")
  click_all(tab, ["Countdown timer", "Germany", "India", "Brazil"])
  expect texts(tab, "#fading .tag, #ledger h2, .bar b")
    == ["Fades", "4 slices examined", "p ≤ 0.017"]
  expect texts(tab, ".p-value")[0] == "0.070"
  expect texts(tab, ".slices .tag") == ["Unclear", "Unclear", "Short of the bar", "B wins, fades"]
}

test "the panel explains a win that may fade, even one that's too small to check" {
  note = "The whole experiment fades, which a slice may share without showing it."
  tab = open_tab("/")
  tab.click("Countdown timer")
  expect texts(tab, "#fading :is(.tag, .shared)") == ["Fades"]
  tab.click("Germany")
  expect texts(tab, "#fading :is(.tag, .shared)") == ["No clear fading", note]
  tab.click("Jan")
  expect texts(tab, "#fading :is(.tag, .shared)") == ["Too few", note]
  click_all(tab, ["Clear filters", "India"])
  expect texts(tab, ".verdict strong, #fading :is(.tag, .shared)")
    == ["No clear difference", "No clear fading"]
}

const verdict_and_check = ".verdict strong, #fading :is(.tag, b, .shared)"

test "A's win isn't said to fade when it's B's early lead that did" {
  tab = open_tab("/#00001000020001s00000000010000000000fd0ca349")
  tab.click("Phone")
  tab.drag("Jan", "Mar")
  expect texts(tab, ".slices tr:has([aria-current]) :is(.difference, .p-value, .tag)")
    == ["−3.9", "0.019", "A wins"]
  expect texts(tab, verdict_and_check) == ["A wins", "Fades", "+9.7", "−8.5"]
  expect tab.has_text(css("#fading"), "It's B's early lead that faded.")
  expect texts(tab, ".slices .tag").last() == "B wins, fades"
}

test "a fading lead in Everyone marks that version's wins, and not the other's" {
  tab = open_tab("/")
  click_all(tab, ["Countdown timer", "Canada"])
  expect texts(tab, ".slices .tag")[0] == "B wins, may fade"
  click_all(tab, ["New visitors", "Phone", "USA", "Jan"])
  expect texts(tab, ".slices tr:has([aria-current]) :is(.difference, .p-value, .tag)")
    == ["−12.8", "0.016", "A wins"]
  expect texts(tab, verdict_and_check) == ["A wins", "Too few"]
}

test "B's win and its confirmation aren't said to fade when it's A's early lead that did" {
  tab = open_tab("/#0000100001002a1000000000100000000009151b852")
  tab.click("Tablet")
  tab.drag("May", "Aug")
  expect texts(tab, "#result.tone-win .figure")[2] == "+7.0"
  expect texts(tab, verdict_and_check) == ["B wins", "Fades", "−12.9", "+13.3"]
  expect tab.has_text(css("#fading"), "It's A's early lead that faded.")

  start_retest(tab, ["Tablet · Signed up May–Aug"])
  expect texts(tab, ".trials :is(td:nth-child(5), td:nth-child(7))") == ["+5.1", "0.038"]
  expect outcomes(tab) == ["B confirmed"]
}

test "A's wins are marked when it's A's early lead that fades" {
  tab = open_tab("/#0000100000000qa000000000100000000008d28d870")
  expect texts(tab, "[aria-selected=true]") == ["Green button"] and tab.value("Run") == "842"
  figures = ".slices tr:has([aria-current]) :is(.row-link, .difference, .p-value)"
  tab.click("Tablet")
  expect texts(tab, figures) == ["Tablet", "−3.4", "0.0093"]
  expect texts(tab, verdict_and_check)
    == ["A wins, but the effect fades after the first days", "Fades", "−9.9", "−1.2"]
  expect tab.has_text(css("#fading"), "It's A's early lead that faded.")

  tab.click("Japan")
  expect texts(tab, figures) == ["Tablet · Japan", "−8.4", "0.022"]
  expect texts(tab, verdict_and_check) == [
    "A wins, but the whole experiment's effect fades",
    "Too few",
    "The whole experiment fades, which a slice may share without showing it.",
  ]
  expect texts(tab, ".slices .tag") == ["A wins, may fade", "A wins, fades", "Unclear"]
}

fn fits_across(inner: BoundingBox, outer: BoundingBox) -> Bool {
  outer.x <= inner.x and inner.x + inner.width <= outer.x + outer.width
}

test "the longest tag can be read in full, beside a long name" {
  set_time_limit(2m)
  tab = open_tab("/")
  click_all(tab, [
    "Countdown timer", "Germany", "Include Canada", "Include Phone", "Include Desktop",
  ])
  for width in [390, 1120, 1440] {
    tab.resize(width, 800)
    cell = ".slices tr:has([aria-current]) td:has(.tag)"
    holders: List<Text> = if width == 390 { [cell, "#summary"] } else { [cell] }
    for holder in holders {
      expect texts(tab, "{holder} .tag") == ["B wins, may fade"]
      tag = tab.bounding_box(css("{holder} .tag"))
      expect [holder, "#ledger"].all(it => fits_across(tag, tab.bounding_box(css(it))))
      expect not tab.overflows_horizontally(css(holder))
    }

    expect not tab.overflows_horizontally(css("html"))
    expect not tab.overflows_horizontally(css("#slices"))
  }
}
