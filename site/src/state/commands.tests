import random
import test_tabs { open_tab }
import ../helpers { click_all, listed, texts }

with test_tabs

test "clearing a filter on behavior keeps every list" {
  tab = open_tab("/")
  click_all(tab, ["Roomy layout", "Tablet", "Green button"])
  click_all(tab, ["Phone", "Used a code", "Clear filters"])
  expect listed(tab) == ["Phone · Used a code", "Phone", "Everyone"]
  tab.click("Roomy layout")
  expect listed(tab) == ["Tablet", "Everyone"]
}

// The model below knows these five bars. That's few enough for a slice to be reached in many ways.
const charts: List<List<Text>> = [["Phone", "Desktop", "Tablet"], ["Used a code", "No code"]]
const bars = charts[0] + charts[1]

type Step = click | tick | clear | revisit | switch_run | reload

// A slice is the bars that are picked, and a run has those it has seen, oldest first.
data PlainRun { picked: List<Text> = [], seen: List<List<Text>> = [[]] }

fn PlainRun.show(edit self, picked: [Text]) {
  partly_picked = charts.filter(chart => not chart.all(bar => picked.has(bar)))
  @picked = partly_picked.flat_map(chart => chart.filter(bar => picked.has(bar)))
  if not @seen.has(@picked) { @seen.push(@picked) }
}

fn PlainRun.click(edit self, bar: Text) {
  chart = if charts[0].has(bar) { charts[0] } else { charts[1] }
  others = @picked.filter(it => not chart.has(it))
  @show(if @picked.filter(it => chart.has(it)) == [bar] { others } else { others + [bar] })
}

fn PlainRun.tick(edit self, bar: Text) {
  others = @picked.filter(it => it != bar)
  @show(if @picked.has(bar) { others } else { others + [bar] })
}

fn plain_name(picked: [Text]) -> Text {
  parts = charts.map(chart => chart.filter(bar => picked.has(bar)).join(" or "))
  if picked.is_empty() { "Everyone" } else { parts.filter(it => it != "").join(" · ") }
}

// A page is too slow for hundreds of generated runs, so this takes a few long ones.
test "the page's lists agree with plain ones, whatever is clicked" {
  set_time_limit(5m)
  var rng = random.new(each(1, 2, 3))
  var runs = [PlainRun {}, PlainRun {}], shown = 1
  tab = open_tab("/")
  tab.click("New visitors")
  for _ in 0..50 {
    bar = bars[rng.below(bars.size)]
    match Step.all[rng.below(Step.all.size)] {
      :click => {
        tab.click(bar)
        runs[shown].click(bar)
      }
      :tick => {
        tab.click("Include {bar}")
        runs[shown].tick(bar)
      }
      :clear => if not runs[shown].picked.is_empty() {
        tab.click("Clear filters")
        runs[shown].show([])
      }
      :revisit => {
        earlier = runs[shown].seen[rng.below(runs[shown].seen.size)]
        tab.click("Revisit {plain_name(earlier)}")
        runs[shown].show(earlier)
      }
      :switch_run => {
        shown = 1 - shown
        tab.type("Run", "Run {shown + 1}")
      }
      :reload => tab.reload()
    }

    expect listed(tab) == runs[shown].seen.map(it => plain_name(it)).reversed()
    expect texts(tab, "#result h2") == [plain_name(runs[shown].picked)]
  }
}
