import test_tabs { BrowserTab, css, open_tab }
import ../helpers { click_all, listed, open_run, open_with, outcomes, start_retest, texts }
import ../rules/experiments { Experiment }
import ../rules/notebook { Notebook, Run }
import ../rules/plan { Plan }
import ../rules/slice { Slice }
import ../rules/tally { Version }

with test_tabs

// Each row's name, figures and outcome.
fn rows(tab: BrowserTab) -> List<Text> {
  texts(tab, ".trials :is(.name, .amount, .tag)").chunks(8).map(row => row.join(" | "))
}

fn figures(tab: BrowserTab, column: Str) -> List<Text> {
  texts(tab, ".trials [data-label='{column}'] .amount")
}

fn bar(tab: BrowserTab) -> List<Text> { texts(tab, "#retest .bar b") }

test "a lucky win is overstated, and stays so once it has lost its win" {
  tab = open_tab("/")
  tab.click("Phone")
  expect rows(tab).is_empty() and bar(tab).is_empty()
  start_retest(tab, ["Phone"])
  row = "Phone | +1.6 | 3,165 of 9,568 | 3,197 of 9,648 | +0.1 | −1.3 to +1.4 | 0.93 | Overstated"
  expect rows(tab) == [row]
  expect texts(tab, ".verdict strong, #ledger h2") == ["B wins", "2 slices examined"]

  click_all(tab, ["Desktop", "Clear filters"])
  tab.reload()
  tab.click("Revisit Phone")
  expect texts(tab, ".verdict strong") == ["Looks like a win, but it's short of the bar"]
  expect rows(tab) == [row] and tab.is_disabled("Plan a retest")
}

test "a plan's slices share one bar, and are in the order that they were examined" {
  tab = open_tab("/")
  click_all(tab, ["Roomy layout", "Tablet", "USA", "Tablet"])
  start_retest(tab, ["USA", "Tablet · USA", "Tablet"])
  expect bar(tab) == ["p ≤ 0.025"] and tab.has_text(css(".sharing"), "which leaves 0.05 ÷ 2.")
  expect texts(tab, ".trials .name") == ["Tablet", "Tablet · USA", "USA"]
  expect figures(tab, "First B − A") == ["+8.0", "+10.8", "+2.0"]
  expect figures(tab, "Fresh B − A") == ["+7.5", "+4.9", "+1.7"]
  expect figures(tab, "95% interval")[..2] == ["+4.9 to +10.1", "+0.3 to +9.5"]
  expect figures(tab, "p")[1..] == ["0.036", "0.047"]
  expect outcomes(tab) == ["B confirmed", "Overstated", "Inconclusive"]
  expect texts(tab, ".trials .tone-win") == ["B confirmed"] and listed(tab).size == 4
}

test "a slice that wasn't planned takes no share, and shows nothing of the fresh visitors" {
  tab = open_tab("/")
  click_all(tab, ["Roomy layout", "Tablet", "USA", "Tablet"])
  others = ".filters, #result, .checks, #ledger > :not(.slices), .slices tr:has([aria-current])"
  before = texts(tab, others)
  start_retest(tab, ["Tablet", "Tablet · USA"])
  expect bar(tab) == ["p ≤ 0.050"] and outcomes(tab) == ["B confirmed", "B confirmed"]
  expect texts(tab, ".trials .name") == ["Tablet", "Tablet · USA"] and texts(tab, others) == before
}

test "a reversed slice has a p-value of 1, and a withheld one has dashes" {
  tab = open_tab("/")
  click_all(tab, ["Phone", "Canada", "Germany", "Jul"])
  start_retest(tab, ["Phone · Canada", "Phone · Germany · Signed up Jul"])
  expect bar(tab) == ["p ≤ 0.025"] and rows(tab)[0].starts_with("Phone · Canada | +5.9 | ")
  expect rows(tab)[0].ends_with(" | −1.0 | −5.4 to +3.3 | 1.0 | Overstated")
  expect rows(tab)[1].ends_with(" | 35 of 98 | 42 of 103 | – | – | – | Too few")
}

test "a confirmation that fades is marked, isn't green, and fits every width" {
  tab = open_tab("/")
  click_all(tab, ["Countdown timer", "May", "Clear filters", "Phone", "Germany", "Dec"])
  start_retest(tab, ["Signed up May", "Phone · Germany · Signed up Dec"])
  expect figures(tab, "Fresh B − A") == ["+3.7", "+10.9"]
    and figures(tab, "p") == ["0.033", "0.023"]
  expect texts(tab, ".trials .tone-fading") == ["B confirmed, fades", "B confirmed, may fade"]
  expect tab.count(css(".tone-win")) == 0

  for width in [390, 800, 1023, 1024, 1280] {
    tab.resize(width, 800)
    expect not tab.overflows_horizontally(css("html"))
    expect not tab.overflows_horizontally(css(".trials"))
  }
}

test "bad luck can confirm a win for A" {
  tab = open_tab("/")
  click_all(tab, ["Promo box", "Used a code", "Clear filters", "Canada", "Apr"])
  start_retest(tab, ["Canada · Signed up Apr"])
  expect figures(tab, "First B − A") + figures(tab, "Fresh B − A") == ["−20.8", "−14.5"]
  expect figures(tab, "p") == ["0.015"] and texts(tab, ".trials .tone-win") == ["A confirmed"]
}

test "a confirmation for A is marked too, and isn't green" {
  tab = open_tab("/#0000100000000qa000000000100000000008d28d870")
  click_all(tab, ["Canada", "May"])
  start_retest(tab, ["Canada · Signed up May"])
  expect rows(tab) == [
    "Canada · Signed up May | −11.5 | 71 of 156 | 45 of 132 | −11.4 | −22.7 to −0.2 | 0.047 | A confirmed, may fade",
  ]
  expect tab.count(css(".tone-win")) == 0
}

// Run 10,749 is lopsided as a whole, though its tablets aren't, and they favor B by 8.4 points.
test "nothing is confirmed if the fresh visitors are lopsided" {
  tab = open_run(:layout, 749)
  tab.click("Tablet")
  start_retest(tab, ["Tablet"])
  expect rows(tab) == ["Tablet | +6.4 | 991 of 2,724 | 1,248 of 2,784 | – | – | – | Lopsided"]
}

test "each run has its own retest, and a slice's row counts them all" {
  set_time_limit(2m)
  tab = open_tab("/")
  click_all(tab, ["Roomy layout", "Tablet", "Dec"])
  start_retest(tab, ["Tablet · Signed up Dec"])
  expect figures(tab, "Fresh B − A") + figures(tab, "p") == ["+12.0", "0.00077"]
  expect outcomes(tab) == ["B confirmed"] and tab.count(css(".record")) == 0

  click_all(tab, ["New visitors", "Tablet", "Dec"])
  expect rows(tab).is_empty() and tab.count(css(".outcome")) == 0
  start_retest(tab, ["Tablet · Signed up Dec"])
  expect figures(tab, "First B − A") == ["+10.7"]
  expect rows(tab)[0].ends_with(" | +6.9 | −0.3 to +14.1 | 0.060 | Inconclusive")
  expect texts(tab, ".record") == ["Confirmed in 1 of 2 retests"]

  click_all(tab, ["Green button", "Roomy layout"])
  tab.reload()
  tab.type("Run", "Run 1")
  expect outcomes(tab) == ["B confirmed"]
    and texts(tab, ".record") == ["Confirmed in 1 of 2 retests"]
}

test "a row counts confirmations for its own version, in its own experiment" {
  var notebook = Notebook()
  slice = Slice.of([:canada, :april])
  for experiment in [Experiment.button, :promo_box, :promo_box] {
    notebook.rerun(experiment)
    notebook.examine_slice(copy notebook.run, slice)
    notebook.apply(:retest(copy notebook.run, Plan { slices: [slice], confirmed: [Version.b] }))
  }

  notebook.apply(:examine_slice(Run { experiment: :promo_box, number: 1 }, slice))
  tab = open_with(notebook)
  start_retest(tab, ["Canada · Signed up Apr"])
  expect outcomes(tab) == ["A confirmed"]
    and texts(tab, ".record") == ["Confirmed in 1 of 3 retests"]
}
