import test_tabs { css, open_tab }
import ../helpers { click_all, listed, texts }

with test_tabs

test "each slice joins the list, and the verdicts tighten" {
  tab = open_tab("/")
  tab.click("Phone")
  expect texts(tab, ".slices .tag") == ["B wins", "Unclear"]
  expect tab.has_text(css(".sum"), "hand their shares on, which leaves 0.05 ÷ 1.")

  click_all(tab, ["Desktop", "Tablet"])
  expect texts(tab, "#ledger h2, .bar b") == ["4 slices examined", "p ≤ 0.013"]
  expect listed(tab) == ["Tablet", "Desktop", "Phone", "Everyone"]
  expect texts(tab, ".difference") == ["−0.9", "0.0", "+1.6", "+0.7"]
  expect texts(tab, ".p-value") == ["0.50", "0.96", "0.020", "0.15"]
  expect texts(tab, ".adjusted") == ["1.0", "1.0", "0.080", "0.45"]
  expect texts(tab, ".slices .tag") == ["Unclear", "Unclear", "Short of the bar", "Unclear"]
}

test "a slice isn't counted again, by whichever way it's reached" {
  tab = open_tab("/")
  click_all(tab, ["Phone", "USA", "Clear filters", "USA"])
  before = listed(tab)
  expect before == ["USA", "Phone · USA", "Phone", "Everyone"]
  click_all(tab, ["Include Phone", "Revisit Everyone", "Revisit Phone"])
  expect listed(tab) == before
  expect texts(tab, "#result h2, .slices [aria-current]") == ["Phone", "Phone"]
}

test "the list outlasts clearing the filters, and a reload" {
  tab = open_tab("/")
  click_all(tab, ["Tablet", "Japan", "Clear filters"])
  expect listed(tab) == ["Tablet · Japan", "Tablet", "Everyone"]
  tab.reload()
  expect listed(tab) == ["Tablet · Japan", "Tablet", "Everyone"]
  expect texts(tab, "#result h2, .bar b") == ["Everyone", "p ≤ 0.017"]
}

test "two tabs add to the same list" {
  (first, second) = (open_tab("/"), open_tab("/"))
  first.click("Phone")
  second.click("Tablet")
  first.click("Desktop")
  expect listed(second) == ["Desktop", "Tablet", "Phone", "Everyone"]
}

test "slices are still counted when the browser can't save them" {
  tab = open_tab("/")
  tab.set_storage_full(true)
  click_all(tab, ["Phone", "Tablet", "Clear filters"])
  expect listed(tab) == ["Tablet", "Phone", "Everyone"]
}

test "a slice that's too small has no estimate, and still counts" {
  tab = open_tab("/")
  click_all(tab, ["Tablet", "Canada", "May"])
  expect texts(tab, ".verdict strong, .figure")
    == ["No verdict: too few visitors", "34.8%", "47.4%", "–"]
  expect tab.has_text(css(".sum"), "0.05 ÷ 4.") and texts(tab, ".p-value")[0] == "–"
}

test "a sorted list still revisits the right slice" {
  tab = open_tab("/")
  click_all(tab, ["Phone", "Desktop", css("th button", text: "p")])
  expect listed(tab) == ["Phone", "Everyone", "Desktop"]
  tab.click("Revisit Phone")
  expect texts(tab, "#result h2") == ["Phone"]
}

test "the page says so when it takes back a win" {
  tab = open_tab("/")
  tab.click("Phone")
  expect tab.count(css(".toast")) == 0
  click_all(tab, ["Desktop", "Tablet"])
  expect tab.count(css(".toast")) == 1
  expect tab.is_visible("The bar rose, and Phone no longer has a winner.")
}

test "two wins that are taken back at once get one notice" {
  tab = open_tab("/")
  click_all(tab, ["Countdown timer", "Desktop", "Canada"])
  expect texts(tab, ".slices .tag").map(it => it.contains(" wins")) == [true, true, true]
  tab.click("Phone")
  expect texts(tab, ".bar b") == ["p ≤ 0.017"]
  expect listed(tab)[1..3] == ["Desktop · Canada", "Desktop"]
  expect texts(tab, ".slices .tag")[1..3] == ["Short of the bar", "Short of the bar"]
  expect tab.count(css(".toast")) == 1
  expect tab.is_visible("The bar rose, and 2 slices no longer have a winner.")
}

test "a new slice comes into view, though the list was scrolled" {
  tab = open_tab("/")
  tab.resize(1440, 1100)
  click_all(tab, ["Jan", "Feb", "Mar", "Apr", "May", "Jun", "Jul", "Aug", "Sep", "Oct"])
  click_all(tab, ["Revisit Everyone", "Japan"])
  expect tab.bounding_box("Revisit Japan").overlaps(tab.bounding_box(css("#slices")))
}

test "a slice that just misses the bar isn't rounded so that it seems to pass" {
  tab = open_tab("/")
  click_all(tab, ["Promo box", "Jan", "Feb", "May"])
  tab.key_down("shift")
  tab.click("Oct")
  expect texts(tab, ".slices .tag")[0] == "Short of the bar"
  expect texts(tab, ".adjusted")[0] == "0.0501"
  expect texts(tab, ".verdict p") == [
    "Its p-value of 0.01002 would pass alone, but the slices you've examined have moved the bar to 0.01000.",
  ]
}

test "a slice that just misses a plain 0.05 isn't rounded down to it" {
  tab = open_tab("/")
  click_all(tab, ["USA", "Sep"])
  expect texts(tab, ".verdict p")
    == ["Its p-value of 0.0502 wouldn't pass even alone. Chance could explain this gap."]
}

test "a row that misses the bar doesn't seem to meet the one that's written above it" {
  tab = open_tab("/")
  tab.resize(900, 740)
  click_all(tab, ["Promo box", "Jan", "Feb", "May"])
  tab.key_down("shift")
  tab.click("Oct")
  expect texts(tab, ".p-value")[0] == "0.01002"
  expect texts(tab, ".bar b, #summary .note") == ["p ≤ 0.01000", "5 examined · bar p ≤ 0.01000"]
}

test "sorting by verdict keeps the marked wins together" {
  tab = open_tab("/")
  click_all(tab, ["Countdown timer", "India", "Phone", "India", css("th button", text: "Verdict")])
  expect texts(tab, ".slices .tag") == ["B wins, fades", "B wins, fades", "Unclear", "Unclear"]
}

test "sorting by verdict puts B's wins before A's, and sorting again reverses that" {
  tab = open_tab("/#00001000020001s00000000010000000000fd0ca349")
  expect texts(tab, "[aria-selected=true]") == ["Countdown timer"] and tab.value("Run") == "60"
  tab.click("Phone")
  tab.drag("Jan", "Mar")
  tab.click(css("th button", text: "Verdict"))
  expect texts(tab, ".slices .tag") == ["B wins, fades", "A wins", "Unclear"]
  tab.click(css("th button", text: "Verdict"))
  expect texts(tab, ".slices .tag") == ["Unclear", "A wins", "B wins, fades"]
}

test "the other verdicts sort after the wins, and withheld ones stay in the order examined" {
  tab = open_tab("/")
  tab.resize(1440, 1800)
  click_all(tab, ["Countdown timer", "Canada", "Clear filters", "Phone", "Hurried"])
  click_all(tab, ["Revisit Canada", "Tablet", "Jan", "Hurried", css("th button", text: "Verdict")])
  expect texts(tab, ".slices .tag") == [
    "B wins, fades", "B wins, fades", "Short of the bar", "Unclear",
    "Biased filter", "Too few", "Biased filter",
  ]
}
