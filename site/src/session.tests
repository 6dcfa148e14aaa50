import json
import random
import test_tabs { BrowserTab, css, open_blank_tab, open_tab, wait }
import ./helpers {
  click_all, listed, open_run, open_with, outcomes, saved_notebook, saved_text, store_notebook,
  store_text, texts,
}
import ./rules/helpers as rules { hunted_ledger, notebook_with }

with test_tabs

test "a long list is all counted, and a hunt with nothing left to try says so" {
  set_time_limit(2m)
  tab = open_with(notebook_with(hunted_ledger().slices))
  click_all(tab, ["Clear filters", "Phone", "USA", "Hunt for a win"])
  expect texts(tab, "#ledger h2, .bar b") == ["148 slices examined", "p ≤ 0.00034"]
  expect tab.count(css(".dot")) == 148
  expect tab.has_text(css(".toast"), "The hunt has tried every")
}

test "the page starts afresh if what's saved can't be read" {
  tab = open_tab("/")
  store_text(tab, "[nonsense")
  tab.reload()
  tab.click("Phone")
  expect texts(tab, "#ledger h2") == ["2 slices examined"]
}

test "the page says so if it has lost count" {
  tab = open_tab("/")
  click_all(tab, ["Desktop", "Tablet"])
  expect tab.count(css("#lost-lists")) == 0
  store_text(tab, "[nonsense", is_heard: false)
  tab.reload()
  expect tab.has_text(css("#lost-lists"), "couldn't be read")
}

test "however the saved text is damaged, a slice only regains its win beside a warning" {
  set_time_limit(3m)
  var rng = random.new(1)
  whole = json.encode(notebook_with(devices.map(Slice.only)))

  tab = open_tab("/")
  for round in 0..6 {
    store_text(tab, whole, is_heard: false)
    tab.reload()
    cut = rng.below(whole.size)
    store_text(tab, whole[..cut] + whole[cut + 1..])
    if round % 2 == 0 { tab.reload() }

    tab.click("Phone")
    expect texts(tab, ".verdict strong") != ["B wins"] or tab.is_visible(css("#lost-lists"))
  }
}

test "clearing a filter on behavior keeps every list" {
  tab = open_tab("/")
  click_all(tab, ["Roomy layout", "Tablet", "Green button"])
  click_all(tab, ["Phone", "Used a code", "Clear filters"])
  expect listed(tab) == ["Phone · Used a code", "Phone", "Everyone"]
  tab.click("Roomy layout")
  expect listed(tab) == ["Tablet", "Everyone"]
}

test "slices that couldn't be saved are saved once there's room" {
  tab = open_tab("/")
  tab.click("Phone")
  tab.set_storage_full(true)
  tab.click("Tablet")
  tab.set_storage_full(false)
  tab.click("Clear filters")
  tab.reload()
  expect listed(tab) == ["Tablet", "Phone", "Everyone"]
}

test "a tab that missed another's slices doesn't erase them" {
  tab = open_tab("/")
  tab.click("Phone")
  newer = notebook_with([Slice.only(:phone), Slice.only(:japan)])
  store_notebook(tab, newer, is_heard: false)
  tab.click("Clear filters")
  expect listed(tab) == ["Japan", "Phone", "Everyone"]
}

test "a slice is put back if another tab saves over it" {
  tab = open_tab("/")
  tab.click("Desktop")

  // The other tab read the notebook just before that click, and saves just after it.
  store_notebook(tab, notebook_with([Slice.only(:phone)]))
  tab.reload()
  expect listed(tab) == ["Desktop", "Phone", "Everyone"]
  expect texts(tab, ".slices .tag") == ["Unclear", "Short of the bar", "Unclear"]
}

test "two tabs that both put slices back settle on one list" {
  set_time_limit(2m)
  (first, second) = (open_tab("/"), open_tab("/"))
  first.click("Phone")
  second.click("Tablet")
  store_notebook(first, Notebook())
  wait(1s)
  expect listed(first) == ["Tablet", "Phone", "Everyone"] and listed(second) == listed(first)
}

test "a tab doesn't answer a save that it can't read with one of its own" {
  tab = open_tab("/")
  tab.click("Phone")
  store_text(tab, "from a newer version")
  expect saved_text(tab) == "from a newer version"
  tab.click("Tablet")
  expect listed(tab) == ["Tablet", "Phone", "Everyone"]
}

const devices = [Segment.phone, :desktop, :tablet]

fn any_run(edit rng: random.Rng) -> Run {
  Run { experiment: Experiment.all[rng.below(2)], number: 1 }
}

test "whatever is saved over them, a tab's slices are all there after its next click" {
  set_time_limit(3m)
  is_heard = each(true, false)
  var rng = random.new(1), examined = List<(Run, Slice)>()
  tab = open_tab("/")
  for _ in 0..8 {
    var other = Notebook()
    for _ in 0..rng.below(3) {
      other.apply(:examine_slice(any_run(edit rng), Slice.of([devices[rng.below(3)]])))
    }

    store_notebook(tab, other, is_heard: is_heard)
    click_all(tab, [any_run(edit rng).experiment.title, devices[rng.below(3)].label])

    now = saved_notebook(tab)
    examined.push((now.run, now.ledger(now.run).current()))
    examined.push((other.run, other.ledger(other.run).current()))
    expect examined.all(it => now.ledger(it.0).slices.has(it.1))
  }
}

fn open_behind_another_tab() -> BrowserTab {
  tab = open_tab("/")
  tab.click("Phone")
  var newer = saved_notebook(tab)
  newer.open_run(Run { experiment: :promo_box, number: 1 })
  store_notebook(tab, newer, is_heard: false)
  tab
}

test "a click counts in the experiment on show, though another tab has moved on" {
  tab = open_behind_another_tab()
  tab.click("Japan")
  expect listed(tab) == ["Phone · Japan", "Phone", "Everyone"]
  tab.click("Promo box")
  expect listed(tab) == ["Everyone"]
}

test "new visitors come to the experiment on show, though another tab has moved on" {
  tab = open_behind_another_tab()
  tab.click("New visitors")
  expect texts(tab, "[aria-selected=true]") == ["Green button"] and tab.value("Run") == "2"
}

test "two tabs that hunt at once count each slice once" {
  set_time_limit(2m)
  (first, second) = (open_tab("/"), open_tab("/"))
  first.click("Hunt for a win")
  second.click("Hunt for a win")
  wait(5s)
  names = listed(first)
  expect names == listed(second) and names.size == 6 and Set.of(names).size == 6
}

// The model below knows these five bars. That's few enough for a slice to be reached in many ways.
const charts: List<List<Text>> = [["Phone", "Desktop", "Tablet"], ["Used a code", "No code"]]
const bars = charts[0] + charts[1]

type Step = click | tick | clear | revisit | switch_run | reload

// A slice is the bars that are picked, and a run has those it has seen, oldest first.
data PlainRun { picked: List<Text> = [], seen: List<List<Text>> = [[]] }

fn PlainRun.show(edit self, picked: [Text]) {
  partly_picked = charts.filter(chart => not chart.all(bar => picked.has(bar)))
  @picked = partly_picked.flat_map(chart => chart.filter(bar => picked.has(bar)))
  if not @seen.has(@picked) { @seen.push(@picked) }
}

fn PlainRun.click(edit self, bar: Text) {
  chart = if charts[0].has(bar) { charts[0] } else { charts[1] }
  others = @picked.filter(it => not chart.has(it))
  @show(if @picked.filter(it => chart.has(it)) == [bar] { others } else { others + [bar] })
}

fn PlainRun.tick(edit self, bar: Text) {
  others = @picked.filter(it => it != bar)
  @show(if @picked.has(bar) { others } else { others + [bar] })
}

fn plain_name(picked: [Text]) -> Text {
  parts = charts.map(chart => chart.filter(bar => picked.has(bar)).join(" or "))
  if picked.is_empty() { "Everyone" } else { parts.filter(it => it != "").join(" · ") }
}

// A page is too slow for hundreds of generated runs, so this takes a few long ones.
test "the page's lists agree with plain ones, whatever is clicked" {
  set_time_limit(5m)
  var rng = random.new(each(1, 2, 3))
  var runs = [PlainRun {}, PlainRun {}], shown = 1
  tab = open_tab("/")
  tab.click("New visitors")
  for _ in 0..50 {
    bar = bars[rng.below(bars.size)]
    match Step.all[rng.below(Step.all.size)] {
      :click => {
        tab.click(bar)
        runs[shown].click(bar)
      }
      :tick => {
        tab.click("Include {bar}")
        runs[shown].tick(bar)
      }
      :clear => if not runs[shown].picked.is_empty() {
        tab.click("Clear filters")
        runs[shown].show([])
      }
      :revisit => {
        earlier = runs[shown].seen[rng.below(runs[shown].seen.size)]
        tab.click("Revisit {plain_name(earlier)}")
        runs[shown].show(earlier)
      }
      :switch_run => {
        shown = 1 - shown
        tab.type("Run", "Run {shown + 1}")
      }
      :reload => tab.reload()
    }

    expect listed(tab) == runs[shown].seen.map(it => plain_name(it)).reversed()
    expect texts(tab, "#result h2") == [plain_name(runs[shown].picked)]
  }
}

// A link to a run in which these were examined, one at a time, after Everyone.
fn link_to(
  examined: [Segment],
  planned: List<Segment> = [],
  experiment: Experiment = :button,
) -> Text {
  slices = [Slice.everyone()] + examined.map(Slice.only)
  link = Link {
    run: Run { experiment, number: 1 },
    slices,
    position: 1,
    planned: planned.map(Slice.only),
  }

  "/#{link.write()}"
}

fn warnings(tab: BrowserTab) -> List<Text> { texts(tab, "#link-warning") }

test "a link that's pasted into an open tab is followed each time, and ends its warning" {
  tab = open_tab("/?from=chat#nonsense")
  expect warnings(tab) == ["This link couldn't be read."] and tab.address() == "/?from=chat"
  expect tab.stored_keys(:local).is_empty()

  for _ in 0..2 {
    tab.visit(link_to([:phone, :desktop]))
    expect texts(tab, "#result h2, .bar b") == ["Phone", "p ≤ 0.017"]
    expect warnings(tab).is_empty() and tab.address() == "/"
    tab.click("Revisit Desktop")
  }

  tab.back()
  expect texts(tab, "#result h2") == ["Desktop"]
}

test "a reader's own slices still count, and they're told that their bar may differ" {
  tab = open_tab("/")
  click_all(tab, ["Desktop", "Tablet"])
  tab.visit(link_to([:phone, :desktop]))
  expect listed(tab) == ["Phone", "Tablet", "Desktop", "Everyone"]
  expect texts(tab, "#result h2, .bar b") == ["Phone", "p ≤ 0.013"]
  expect warnings(tab) == [
    "You had already examined 1 other slice in the link's run, so your bar and verdicts may differ from the sender's.",
  ]
}

test "a reader keeps their own retest, and is told if it isn't the sender's" {
  set_time_limit(2m)
  planned: List<Segment> = each([], [:usa], [:tablet, :usa], [:tablet])
  tab = open_tab("/")
  click_all(tab, ["Roomy layout", "Tablet"])
  helpers.start_retest(tab, ["Tablet"])
  tab.visit(link_to([:usa, :tablet], planned: planned, experiment: :layout))
  expect listed(tab) == ["USA", "Tablet", "Everyone"] and texts(tab, ".trials .name") == ["Tablet"]
  expect warnings(tab)
    == if planned == [:tablet] {
      []
    } else {
      ["You had already retested the link's run, so its retest is yours, and not the sender's."]
    }
}

test "a reader with their own slices and their own retest gets both reasons in one warning" {
  tab = open_tab("/")
  click_all(tab, ["Roomy layout", "Tablet", "Dec"])
  helpers.start_retest(tab, ["Tablet"])
  tab.visit("/#00001000010000100001000020000100000000fg000fg10045c75")
  expect texts(tab, "#result h2") == ["USA"] and texts(tab, ".trials .name") == ["Tablet"]
  expect texts(tab, ".slices tr:has([aria-current]) :is(td.wide-only, .tag)")
    == ["4", "Short of the bar"]
  expect warnings(tab) == [
    "You had already examined 2 other slices in the link's run, so your bar and verdicts may differ from the sender's. You had already retested the link's run, so its retest is yours, and not the sender's.",
  ]
}

test "a link that's made by hand can plan a biased filter, which only takes a share" {
  tab = open_tab("/#0000100000000010000200003000020000000006400000000640000201df6b9")
  expect texts(tab, ".limit b") == ["p ≤ 0.025"]
  expect texts(tab, ".trials .name") == ["Phone", "Used a code"]
  expect outcomes(tab) == ["Overstated", "Biased filter"]
  expect texts(tab, ".trials .amount")[7..] == ["1,525 of 3,999", "1,512 of 4,014", "–", "–", "–"]
}

test "a link's retest counts among the reader's other runs, and confirms nothing that it shouldn't" {
  tab = open_tab("/")
  click_all(tab, ["Roomy layout", "New visitors", "Tablet"])
  helpers.start_retest(tab, ["Tablet"])
  planned = [Segment.tablet, :used_code, :phone]
  tab.visit(link_to(planned, planned: planned, experiment: :layout))
  expect tab.value("Run") == "1" and texts(tab, ".trials .tone-win") == ["B confirmed"]
  expect texts(tab, ".record") == ["Confirmed in 2 of 2 retests"]
}

test "a link doesn't hide that the reader's lists were lost" {
  tab = open_blank_tab()
  store_text(tab, "[nonsense")
  tab.visit(link_to([:phone]))
  expect listed(tab) == ["Phone", "Everyone"] and tab.is_visible(css("#lost-lists"))
}

test "a link stops a hunt in any tab, and its slices are put back if they're saved over" {
  set_time_limit(2m)
  (first, second) = (open_tab("/"), open_tab("/"))
  first.click("Hunt for a win")
  opener = each(first, second)
  opener.visit(link_to([:tablet, :usa], planned: [:tablet], experiment: :layout))
  wait(2s)
  store_notebook(opener, Notebook())
  first.click("Roomy layout")
  for tab in [first, second] {
    expect listed(tab) == ["USA", "Tablet", "Everyone"] and outcomes(tab) == ["B confirmed"]
  }
}

const retested_link = "/#0000100001000010000300004000020000000003000fj000fg00003000fge50567dd"

// What a hunt saves at its next step, if it read the notebook as it's given here.
fn after_next_lead(take notebook: Notebook) -> Notebook {
  lead = next_lead(notebook.ledger(notebook.run)) else panic("there are leads left")
  notebook.examine_slice(copy notebook.run, lead)
  notebook
}

fn hunting_in_run_4() -> BrowserTab {
  tab = open_run(:button, 4)
  tab.click("Hunt for a win")
  tab
}

test "a link's window stays on it, though a hunt that hadn't heard of it saves just afterward" {
  set_time_limit(2m)
  hunter = hunting_in_run_4()
  late = after_next_lead(saved_notebook(hunter))
  reader = open_tab(retested_link)
  store_notebook(reader, late)
  wait(2s)
  for _ in 0..2 {
    expect texts(reader, "[aria-selected=true], #result h2, #ledger h2")
      == ["Roomy layout", "USA", "4 slices examined"]
    expect outcomes(reader) == ["B confirmed", "B confirmed"]
    reader.reload()
  }

  expect hunter.is_visible("Hunt for a win")
  expect saved_notebook(reader).ledger(late.run) == late.ledger(late.run)
}

// How a link's save may meet a hunt's next step. In the last two, neither has seen the other.
type Race = hunt_hears_first | hunt_reads_unheard | hunt_saves_last | link_saves_last

// Two browsers stand for two windows, so that a test can choose when each hears the other's saves.
fn pass_on(from: BrowserTab, to: BrowserTab, is_heard: Bool = true) {
  store_text(to, saved_text(from), is_heard: is_heard)
}

test "any link ends on its own run and slice, and stops a hunt, however their saves meet" {
  set_time_limit(5m)
  (hunter, reader) = (hunting_in_run_4(), open_blank_tab(browser: "other"))
  wait(hunting_pace)
  pass_on(hunter, reader)
  before = saved_notebook(hunter)
  copied = Link.to(before.run, before.ledger(before.run))

  // The last two bring nothing that the reader hasn't got.
  elsewhere = Link.read(retested_link[2..]) else panic("it's whole")
  link = each(elsewhere, copied, Link { ..copied, position: 1 })
  reader.visit("/#{link.write()}")

  race = each(Race.all)
  if race is :hunt_hears_first | :hunt_reads_unheard {
    pass_on(reader, hunter, is_heard: race == :hunt_hears_first)
  }

  wait(hunting_pace)
  hunted = saved_notebook(hunter).ledger(before.run).slices
  if race == :link_saves_last { pass_on(reader, hunter) }
  for _ in 0..2 {
    pass_on(hunter, reader)
    pass_on(reader, hunter)
    wait(hunting_pace)
  }

  after = saved_notebook(reader)
  expect after.run == link.run and after.ledger(link.run).current() == link.slices[link.position]
  expect after.ledger(before.run).slices == hunted and saved_notebook(hunter) == after
  expect hunter.is_visible("Hunt for a win")

  // From then on the windows follow each other, even into another hunt.
  click_all(hunter, ["Promo box", "Hunt for a win"])
  pass_on(hunter, reader)
  expect texts(reader, "[aria-selected=true], #ledger h2") == ["Promo box", "2 slices examined"]
}

test "a hunt starts in the run on show, though its tab has missed a link" {
  (tab, reader) = (open_tab("/"), open_tab(retested_link, browser: "other"))
  pass_on(reader, tab, is_heard: false)
  tab.click("Hunt for a win")
  expect texts(tab, "[aria-selected=true], #ledger h2") == ["Green button", "2 slices examined"]
}

test "a link is shown on a full disk, and saved once there's room" {
  tab = open_blank_tab()
  tab.set_storage_full(true)
  tab.visit(link_to([:phone, :desktop]))
  expect texts(tab, "#result h2, .bar b") == ["Phone", "p ≤ 0.017"]
  tab.set_storage_full(false)
  tab.click("Clear filters")
  tab.reload()
  expect listed(tab) == ["Desktop", "Phone", "Everyone"]
}

test "a link that's cut off at its # is said to be unreadable" {
  expect warnings(open_tab("/")).is_empty()
  tab = open_tab("/#" + each("", "0", "%"))
  expect warnings(tab) == ["This link couldn't be read."]
  tab.reload()
  expect warnings(tab).is_empty()
}

test "a link's warning comes into view, though the page was scrolled" {
  tab = open_tab("/")
  tab.resize(390, 800)
  tab.click("Copy link")
  tab.visit("/#nonsense")
  wait(1s)
  expect 0.0 <= tab.bounding_box(css("#link-warning")).y < 700.0
}
