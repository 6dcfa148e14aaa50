import test_tabs { BrowserTab, css, open_blank_tab, open_tab, wait }
import ../helpers {
  click_all, listed, open_run, outcomes, saved_notebook, saved_text, start_retest, store_notebook,
  store_text, texts,
}
import ../rules/experiments { Experiment }
import ../rules/hunt_order { next_to_try }
import ../rules/notebook { Notebook, Run }
import ../rules/segments { Segment }
import ../rules/slice { Slice }
import ./hunt { hunting_pace }

with test_tabs

// A link to a run in which these were examined, one at a time, after Everyone.
fn link_to(
  examined: [Segment],
  planned: List<Segment> = [],
  experiment: Experiment = :button,
) -> Text {
  slices = [Slice.everyone()] + examined.map(Slice.only)
  link = Link {
    run: Run { experiment, number: 1 },
    slices,
    position: 1,
    planned: planned.map(Slice.only),
  }

  "/#{link.write()}"
}

fn warnings(tab: BrowserTab) -> List<Text> { texts(tab, "#link-warning") }

test "a link that's pasted into an open tab is followed each time, and ends its warning" {
  tab = open_tab("/?from=chat#nonsense")
  expect warnings(tab) == ["This link couldn't be read."] and tab.address() == "/?from=chat"
  expect tab.stored_keys(:local).is_empty()

  for _ in 0..2 {
    tab.visit(link_to([:phone, :desktop]))
    expect texts(tab, "#result h2, .bar b") == ["Phone", "p ≤ 0.017"]
    expect warnings(tab).is_empty() and tab.address() == "/"
    tab.click("Revisit Desktop")
  }

  tab.back()
  expect texts(tab, "#result h2") == ["Desktop"]
}

test "a reader's own slices still count, and they're told that their bar may differ" {
  tab = open_tab("/")
  click_all(tab, ["Desktop", "Tablet"])
  tab.visit(link_to([:phone, :desktop]))
  expect listed(tab) == ["Phone", "Tablet", "Desktop", "Everyone"]
  expect texts(tab, "#result h2, .bar b") == ["Phone", "p ≤ 0.013"]
  expect warnings(tab) == [
    "You had already examined 1 other slice in the link's run, so your bar and verdicts may differ from the sender's.",
  ]
}

test "a reader keeps their own retest, and is told if it isn't the sender's" {
  set_time_limit(2m)
  planned: List<Segment> = each([], [:usa], [:tablet, :usa], [:tablet])
  tab = open_tab("/")
  click_all(tab, ["Roomy layout", "Tablet"])
  start_retest(tab, ["Tablet"])
  tab.visit(link_to([:usa, :tablet], planned: planned, experiment: :layout))
  expect listed(tab) == ["USA", "Tablet", "Everyone"] and texts(tab, ".trials .name") == ["Tablet"]
  expect warnings(tab)
    == if planned == [:tablet] {
      []
    } else {
      ["You had already retested the link's run, so its retest is yours, and not the sender's."]
    }
}

test "a reader with their own slices and their own retest gets both reasons in one warning" {
  tab = open_tab("/")
  click_all(tab, ["Roomy layout", "Tablet", "Dec"])
  start_retest(tab, ["Tablet"])
  tab.visit("/#00001000010000100001000020000100000000fg000fg10045c75")
  expect texts(tab, "#result h2") == ["USA"] and texts(tab, ".trials .name") == ["Tablet"]
  expect texts(tab, ".slices tr:has([aria-current]) :is(td.wide-only, .tag)")
    == ["4", "Short of the bar"]
  expect warnings(tab) == [
    "You had already examined 2 other slices in the link's run, so your bar and verdicts may differ from the sender's. You had already retested the link's run, so its retest is yours, and not the sender's.",
  ]
}

test "a link that's made by hand can plan a biased filter, which only takes a share" {
  tab = open_tab("/#0000100000000010000200003000020000000006400000000640000201df6b9")
  expect texts(tab, "#retest .bar b") == ["p ≤ 0.025"]
  expect texts(tab, ".trials .name") == ["Phone", "Used a code"]
  expect outcomes(tab) == ["Overstated", "Biased filter"]
  expect texts(tab, ".trials .amount")[7..] == ["1,525 of 3,999", "1,512 of 4,014", "–", "–", "–"]
}

test "a link's retest counts among the reader's other runs, and confirms nothing that it shouldn't" {
  tab = open_tab("/")
  click_all(tab, ["Roomy layout", "New visitors", "Tablet"])
  start_retest(tab, ["Tablet"])
  planned = [Segment.tablet, :used_code, :phone]
  tab.visit(link_to(planned, planned: planned, experiment: :layout))
  expect tab.value("Run") == "1" and texts(tab, ".trials .tone-win") == ["B confirmed"]
  expect texts(tab, ".record") == ["Confirmed in 2 of 2 retests"]
}

test "a link doesn't hide that the reader's lists were lost" {
  tab = open_blank_tab()
  store_text(tab, "[nonsense")
  tab.visit(link_to([:phone]))
  expect listed(tab) == ["Phone", "Everyone"] and tab.is_visible(css("#lost-lists"))
}

test "a link stops a hunt in any tab, and its slices are put back if they're saved over" {
  set_time_limit(2m)
  (first, second) = (open_tab("/"), open_tab("/"))
  first.click("Hunt for a win")
  opener = each(first, second)
  opener.visit(link_to([:tablet, :usa], planned: [:tablet], experiment: :layout))
  wait(2s)
  store_notebook(opener, Notebook())
  first.click("Roomy layout")
  for tab in [first, second] {
    expect listed(tab) == ["USA", "Tablet", "Everyone"] and outcomes(tab) == ["B confirmed"]
  }
}

const retested_link = "/#0000100001000010000300004000020000000003000fj000fg00003000fge50567dd"

// What a hunt saves at its next step, if it read the notebook as it's given here.
fn after_next_step(take notebook: Notebook) -> Notebook {
  slice = next_to_try(notebook.ledger(notebook.run)) else panic("there are slices left")
  notebook.examine_slice(copy notebook.run, slice)
  notebook
}

fn hunting_in_run_4() -> BrowserTab {
  tab = open_run(:button, 4)
  tab.click("Hunt for a win")
  tab
}

test "a link's window stays on it, though a hunt that hadn't heard of it saves just afterward" {
  set_time_limit(2m)
  hunter = hunting_in_run_4()
  late = after_next_step(saved_notebook(hunter))
  reader = open_tab(retested_link)
  store_notebook(reader, late)
  wait(2s)
  for _ in 0..2 {
    expect texts(reader, "[aria-selected=true], #result h2, #ledger h2")
      == ["Roomy layout", "USA", "4 slices examined"]
    expect outcomes(reader) == ["B confirmed", "B confirmed"]
    reader.reload()
  }

  expect hunter.is_visible("Hunt for a win")
  expect saved_notebook(reader).ledger(late.run) == late.ledger(late.run)
}

// How a link's save may meet a hunt's next step. In the last two, neither has seen the other.
type Race = hunt_hears_first | hunt_reads_unheard | hunt_saves_last | link_saves_last

// Two browsers stand for two windows, so that a test can choose when each hears the other's saves.
fn pass_on(from: BrowserTab, to: BrowserTab, is_heard: Bool = true) {
  store_text(to, saved_text(from), is_heard: is_heard)
}

test "any link ends on its own run and slice, and stops a hunt, however their saves meet" {
  set_time_limit(5m)
  (hunter, reader) = (hunting_in_run_4(), open_blank_tab(browser: "other"))
  wait(hunting_pace)
  pass_on(hunter, reader)
  before = saved_notebook(hunter)
  copied = Link.to(before.run, before.ledger(before.run))

  // The last two bring nothing that the reader hasn't got.
  elsewhere = Link.read(retested_link[2..]) else panic("it's whole")
  link = each(elsewhere, copied, Link { ..copied, position: 1 })
  reader.visit("/#{link.write()}")

  race = each(Race.all)
  if race is :hunt_hears_first | :hunt_reads_unheard {
    pass_on(reader, hunter, is_heard: race == :hunt_hears_first)
  }

  wait(hunting_pace)
  hunted = saved_notebook(hunter).ledger(before.run).slices
  if race == :link_saves_last { pass_on(reader, hunter) }
  for _ in 0..2 {
    pass_on(hunter, reader)
    pass_on(reader, hunter)
    wait(hunting_pace)
  }

  after = saved_notebook(reader)
  expect after.run == link.run and after.ledger(link.run).current() == link.slices[link.position]
  expect after.ledger(before.run).slices == hunted and saved_notebook(hunter) == after
  expect hunter.is_visible("Hunt for a win")

  // From then on the windows follow each other, even into another hunt.
  click_all(hunter, ["Promo box", "Hunt for a win"])
  pass_on(hunter, reader)
  expect texts(reader, "[aria-selected=true], #ledger h2") == ["Promo box", "2 slices examined"]
}

test "a hunt starts in the run on show, though its tab has missed a link" {
  (tab, reader) = (open_tab("/"), open_tab(retested_link, browser: "other"))
  pass_on(reader, tab, is_heard: false)
  tab.click("Hunt for a win")
  expect texts(tab, "[aria-selected=true], #ledger h2") == ["Green button", "2 slices examined"]
}

test "a link is shown on a full disk, and saved once there's room" {
  tab = open_blank_tab()
  tab.set_storage_full(true)
  tab.visit(link_to([:phone, :desktop]))
  expect texts(tab, "#result h2, .bar b") == ["Phone", "p ≤ 0.017"]
  tab.set_storage_full(false)
  tab.click("Clear filters")
  tab.reload()
  expect listed(tab) == ["Desktop", "Phone", "Everyone"]
}

test "a link that's cut off at its # is said to be unreadable" {
  expect warnings(open_tab("/")).is_empty()
  tab = open_tab("/#" + each("", "0", "%"))
  expect warnings(tab) == ["This link couldn't be read."]
  tab.reload()
  expect warnings(tab).is_empty()
}

test "a link's warning comes into view, though the page was scrolled" {
  tab = open_tab("/")
  tab.resize(390, 800)
  tab.click("Copy link")
  tab.visit("/#nonsense")
  wait(1s)
  expect 0.0 <= tab.bounding_box(css("#link-warning")).y < 700.0
}
