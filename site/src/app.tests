import test_tabs { becomes_true, css, open_blank_tab, open_tab }
import ./helpers { click_all, listed, open_run, open_with, percent_of, start_retest, texts }
import ./rules/helpers as rules { hunted_ledger, notebook_with }
import ./rules/notebook { Run }
import ./rules/slice { Slice }

with test_tabs

test "the page opens on the overall result" {
  tab = open_tab("/")
  expect texts(tab, "#result h2, .verdict strong") == ["Everyone", "No clear difference"]
  expect texts(tab, ".rates dt") == ["Bought with A", "Bought with B", "B minus A"]
  expect texts(tab, ".rates dd")
    == ["37.8%", "7,526 of 19,924", "38.5%", "7,724 of 20,076", "+0.7", "percentage points"]
  expect tab.is_visible("95% interval: −0.3 to +1.7")

  expect texts(tab, ".side") == ["← A sells more", "B sells more →"]
  expect texts(tab, "#result .tick") == ["−4", "−2", "0", "+2", "+4"]
  expect percent_of(tab, ".plot .best", "left") == 58.75
  expect percent_of(tab, ".plot .alone", "left") == 46.85
  expect percent_of(tab, ".plot .alone", "width") == 23.8
}

test "README.md's example runs as it's shown" {
  set_time_limit(2m)
  tab = open_tab("/")
  result = "#result h2, .verdict strong, .rates > :last-child .figure"
  expect texts(tab, "[aria-selected=true], {result}")
    == ["Green button", "Everyone", "No clear difference", "+0.7"]

  tab.click("Phone")
  expect texts(tab, "{result}, .bar b") == ["Phone", "B wins", "+1.6", "p ≤ 0.050"]
  expect texts(tab, ".p-value")[0] == "0.020"

  tab.click("Desktop")
  expect texts(tab, "#ledger h2, .bar b") == ["3 slices examined", "p ≤ 0.017"]
  expect listed(tab)[1] == "Phone" and texts(tab, ".slices .tag")[1] == "Short of the bar"

  fresh = ".trials :is([data-label='Fresh B − A'], [data-label=p], .tag)"
  start_retest(tab, ["Phone"])
  expect texts(tab, fresh) == ["+0.1", "0.93", "Overstated"]

  tab.click("Reveal the truth")
  expect tab.has_text(css(".answer"), "The color does nothing")
  expect texts(tab, ".mistaken")[..2] == ["1 false win", "0 false wins"]

  click_all(tab, ["Close", "Roomy layout", "Tablet"])
  expect texts(tab, result) == ["Tablet", "B wins", "+8.0"]
  start_retest(tab, ["Tablet"])
  expect texts(tab, fresh) == ["+7.5", "<0.00001", "B confirmed"]
}

test "the page fits a phone, and keeps the gist of the result in view" {
  tab = open_tab("/")
  tab.resize(360, 740)
  click_all(tab, ["Phone", "USA"])
  expect texts(tab, "#summary :is(b, .note, .tag)")
    == ["Phone · USA", "3 examined · bar p ≤ 0.017", "+2.6", "Short of the bar"]
  expect tab.bounding_box(css("#summary")).y < 700.0
  expect not tab.overflows_horizontally(css("html"))
}

test "the strip's longest tag doesn't cut off the bar" {
  slices = hunted_ledger(size: 61).slices + [Slice.of([:phone, :brazil])]
  tab = open_with(notebook_with(slices, run: Run { experiment: :timer, number: 1 }))
  tab.resize(390, 800)
  expect texts(tab, "#summary .tag") == ["B wins, may fade"]
  expect not tab.overflows_horizontally(css("#summary .note"))
}

// Some clicks that lead to a verdict, and how the page should then put it.
data Showing { clicks: List<Text>, headline: Text, tag: Text, tone: Text, reason: Text }

const one_of_each_verdict = [
  Showing {
    clicks: ["Phone"],
    headline: "B wins",
    tag: "B wins",
    tone: "win",
    reason: "Its p-value of 0.020 clears the bar of 0.050.",
  },
  Showing {
    clicks: ["Apr", "Japan"],  // A sells to 82 of 180, and B to 51 of 159.
    headline: "A wins",
    tag: "A wins",
    tone: "win",
    reason: "Its p-value of 0.010 clears the bar of 0.025.",
  },
  Showing {
    clicks: ["Countdown timer", "Phone"],
    headline: "B wins, but the effect fades after the first days",
    tag: "B wins, fades",
    tone: "fading",
    reason: "clears the bar of 0.050.",
  },
  Showing {
    clicks: ["Countdown timer", "Germany", "Jan"],
    headline: "B wins, but the whole experiment's effect fades",
    tag: "B wins, may fade",
    tone: "fading",
    reason: "clears the bar of 0.050.",
  },
  Showing {
    clicks: ["Desktop", "Phone"],
    headline: "Looks like a win, but it's short of the bar",
    tag: "Short of the bar",
    tone: "short",
    reason: "Its p-value of 0.020 would pass alone",
  },
  Showing {
    clicks: ["Tablet"],
    headline: "No clear difference",
    tag: "Unclear",
    tone: "plain",
    reason: "Its p-value of 0.50 wouldn't pass even alone.",
  },
  Showing {
    clicks: ["One-page checkout", "Phone"],
    headline: "No verdict: assignment is lopsided",
    tag: "Lopsided",
    tone: "withheld",
    reason: "A fair coin would hardly ever split visitors like this.",
  },
  Showing {
    clicks: ["One-page checkout", "Desktop"],
    headline: "No verdict: the whole experiment is lopsided",
    tag: "Lopsided",
    tone: "withheld",
    reason: "This slice's own split passes",
  },
  Showing {
    clicks: ["Promo box", "Used a code"],
    headline: "No verdict: this filter depends on what visitors did",
    tag: "Biased filter",
    tone: "withheld",
    reason: "The version can change who ends up in this slice",
  },
  Showing {
    clicks: ["Tablet", "Canada", "May"],
    headline: "No verdict: too few visitors",
    tag: "Too few",
    tone: "plain",
    reason: "Each version needs 100 visitors, with 10 who bought and 10 who didn't.",
  },
]

test "each verdict has the right words and color, everywhere that it's drawn" {
  set_time_limit(3m)
  showing = one_of_each_verdict[each(0..one_of_each_verdict.size)]
  tone = ".tone-{showing.tone}"
  tab = open_tab("/")
  tab.resize(360, 740)
  click_all(tab, showing.clicks)

  expect texts(tab, "#result{tone} .verdict strong") == [showing.headline]
  expect tab.has_text(css(".verdict p"), showing.reason)
  expect texts(tab, "#summary .tag{tone}") == [showing.tag]
  expect texts(tab, ".slices tr:has([aria-current]) .tag{tone}") == [showing.tag]

  name = texts(tab, "#result h2")[0]
  expect tab.attribute(css(".dot.current{tone}"), "data-tip") == "{name}: {showing.tag}"
  expect tab.count(css("[aria-pressed=true] .seen{tone}")) == name.split_text(" · ").list().size
}

test "nothing on the page names a winner in a lopsided experiment" {
  tab = open_tab("/")
  tab.resize(360, 740)
  tab.click("Phone")
  expect tab.screen().contains("B wins") and tab.count(css(".tone-win")) > 0

  for target in ["One-page checkout", "Phone", "USA", "Hurried", "Clear filters"] {
    tab.click(target)
    expect not tab.screen().contains(" wins") and tab.count(css(".tone-win")) == 0
  }
}

test "the page says where a run is lopsided, if its total doesn't show it" {
  tab = open_run(:one_page, 934)
  expect texts(tab, "#result.tone-withheld .verdict > *, .slices .tag.tone-withheld") == [
    "No verdict: part of the experiment is lopsided",
    "This slice's own split passes, but it may share a fault that shows in Phone.",
    "Lopsided",
  ]
}

test "a run that's lopsided in one part says so on a phone, whose strip leads to the result" {
  tab = open_blank_tab()
  tab.resize(390, 844)
  tab.visit("/#0000100003000t600000000010000000000e2141b0d")
  expect texts(tab, "[aria-selected=true]") == ["One-page checkout"] and tab.value("Run") == "934"
  expect texts(tab, ".verdict strong, #summary .tag")
    == ["No verdict: part of the experiment is lopsided", "Lopsided"]
  expect tab.attribute(css(".dot"), "data-tip") == "Everyone: Lopsided"

  expect tab.bounding_box(css("#result")).y > 844.0
  tab.click(css("#summary"))
  expect becomes_true(2s, () => 0.0 <= tab.bounding_box(css("#result")).y < 100.0)

  tab.right_click("Jun")
  expect tab.count(css(".lit")) == 0 and texts(tab, "#ledger h2") == ["1 slice examined"]
}

test "every tooltip is on something that Tab reaches, or is written out elsewhere" {
  tab = open_tab("/")
  click_all(tab, ["Countdown timer", "Phone"])
  for label in texts(tab, "summary") { tab.press_in(css("summary", text: label), "enter") }

  (names, tags) = (listed(tab), texts(tab, ".slices .tag"))
  written = texts(tab, "li") + List.filled_by(names.size, row => "{names[row]}: {tags[row]}")
  excused = written.map(text => "[data-tip='{text}']").join(", ")
  expect tab.count(css("[data-tip]:not(button:not([tabindex='-1']), {excused})")) == 0
}

test "random use never breaks the page" {
  set_time_limit(2m)
  open_tab("/").run_random_steps(80)
}
