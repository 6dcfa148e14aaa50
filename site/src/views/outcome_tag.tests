import test_tabs { open_tab, css }
import ../helpers { click_all, start_retest, texts }

with test_tabs

test "a slice's outcome is beside its verdict, and outlasts its win" {
  tab = open_tab("/")
  tab.click("Phone")
  start_retest(tab, ["Phone"])
  expect texts(tab, ".verdict :is(strong, .tag)") == ["B wins", "Overstated"]
  expect texts(tab, ".slices .tag") == ["B wins", "Overstated", "Unclear"]

  tab.click("Desktop")
  expect texts(tab, ".verdict :is(strong, .tag)") == ["No clear difference"]
  tab.click("Clear filters")
  tab.reload()
  expect texts(tab, ".slices .tag") == ["Unclear", "Short of the bar", "Overstated", "Unclear"]
}

test "each planned slice has its own outcome and color, and the others have none" {
  tab = open_tab("/")
  tab.resize(each(390, 1130), 900)
  click_all(tab, ["Countdown timer", "May", "Clear filters", "Phone", "Germany", "Dec"])
  start_retest(tab, ["Signed up May", "Phone · Germany · Signed up Dec"])
  expect texts(tab, ".verdict .tag.tone-fading") == ["B confirmed, may fade"]
  expect texts(tab, ".slices .outcome .tone-fading")
    == ["B confirmed, may fade", "B confirmed, fades"]
  expect not tab.overflows_horizontally(css(".slices tr:has([aria-current]) td:has(.outcome)"))
  expect not tab.overflows_horizontally(css("html"))

  tab.click("Revisit Signed up May")
  expect texts(tab, ".verdict .tag") == ["B confirmed, fades"]
}

test "on a wide screen, a row has its outcome on one line with the word Retest" {
  set_time_limit(2m)
  (clicks, names): (List<Text>, List<Text>) = each(
    (["Roomy layout", "Tablet", "USA", "Tablet"], ["Tablet", "USA"]),
    (
      ["Countdown timer", "May", "Clear filters", "Phone", "Germany", "Dec"],
      ["Signed up May", "Phone · Germany · Signed up Dec"],
    ),
  )

  tab = open_tab("/")
  click_all(tab, clicks)
  start_retest(tab, names)
  tab.resize(1440, 1100)
  outcomes = tab.bounding_boxes(css(".slices .outcome"))
  one_line = tab.bounding_box(css(".slices tr:has([aria-current]) .tags > .tag")).height
  expect outcomes.size == 2 and outcomes.all(it => it.height <= one_line + 1.0)
  expect not tab.overflows_horizontally(css(".slices, .slices td:has(.outcome)"))
}
