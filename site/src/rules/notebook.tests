import ./helpers { first_run, notebook_with }
import ./segments { Segment }
import ./tally { Version }

fn after_examining(segments: [Segment]) -> Notebook { notebook_with(segments.map(Slice.only)) }

test "each run keeps its own ledger" {
  var notebook = after_examining([:phone])
  notebook.rerun(:button)
  expect notebook.run.number == 2 and notebook.ledger(notebook.run).slices.size == 1
  expect notebook.latest_run(:timer).number == 1

  notebook.open_run(first_run)
  expect notebook.ledger(first_run).current() == Slice.of([:phone])
  notebook.rerun(:button)
  expect notebook.run.number == 3
}

test "merging adds just what's missing, once, and stays on the same slice" {
  earlier = after_examining([:phone, :may])
  var notebook = after_examining([:may, :japan])
  for _ in 0..2 { notebook.merge(earlier) }

  ledger = notebook.ledger(first_run)
  expect ledger.slices[1..] == [Segment.may, :japan, :phone].map(it => Slice.of([it]))
  expect ledger.current() == Slice.of([:japan])
}

test "a notebook reads back as it was saved" {
  var notebook = notebook_with([Slice.of([:phone, :may, :june])])
  notebook.rerun(:button)
  expect json.decode<Notebook>(json.encode(notebook)) == notebook
}

fn read_ledger(left_out: [Str], position: Int) -> Ledger? {
  slices = left_out.map(it => "\{\"left_out\": [{it}]}").join(",")
  json.try_decode<Ledger>("\{\"slices\": [{slices}], \"position\": {position}}")
}

test "a saved ledger that breaks the rules isn't read" {
  expect read_ledger(["", `"may", "june"`], 1) is not none
  expect read_ledger(["", `"may", "june"`], 2) is none
  expect read_ledger([`"june", "may"`, `"may", "june"`], 0) is none
  expect read_ledger([`"hurried", "lingered"`], 0) is none
}

// A run's number is saved for the run that's open, and for each one that has a list.
fn read_notebook(open: Int, listed: Int) -> Notebook? {
  runs = [open, listed].map(it => "\{\"experiment\": \"button\", \"number\": {it}}")
  ledgers = "[[{runs[1]}, {json.encode(Ledger())}]]"
  json.try_decode<Notebook>("\{\"run\": {runs[0]}, \"ledgers\": {ledgers}}")
}

test "a notebook is read just when its runs are numbered from 1 to 9,999" (drawn: Int) {
  number = each(drawn, 0, 1, 9999, 10_000)
  (open, listed) = each((number, number), (number, 1), (1, number))
  expect (read_notebook(open, listed) is not none) == (1 <= number <= 9999)
}

test "a notebook that was saved before runs had a limit is still read" {
  saved = `{"run":{"experiment":"timer","number":2},"ledgers":[[{"experiment":"timer","number":1},{"slices":[{"left_out":[]},{"left_out":["usa","india","brazil","japan","canada"]}],"position":1}],[{"experiment":"timer","number":2},{"slices":[{"left_out":[]}],"position":0}]]}`
  var notebook = Notebook()
  notebook.apply(:examine_slice(Run { experiment: :timer, number: 1 }, Slice.of([:germany])))
  notebook.rerun(:timer)
  expect json.decode_saved<Notebook>(saved) == notebook
  expect json.encode(notebook) == saved[..saved.size - 1] + `,"links_opened":0}`
}

test "the open run is an experiment's latest, even if it has no list yet" {
  expect read_notebook(9999, 2)?.latest_run(:button).number == 9999
}

fn plan_of(segments: [Segment]) -> Plan {
  Plan {
    slices: segments.map(Slice.only),
    confirmed: segments.map(it => if it == :phone { some(Version.b) } else { none }),
  }
}

test "a run keeps its first retest, and a new run has none" {
  var notebook = after_examining([:phone, :may])
  notebook.apply(:retest(first_run, plan_of([:phone, :japan])))
  expect notebook.ledger(first_run).plan is none

  notebook.apply(:retest(first_run, plan_of([:phone])))
  notebook.apply(:examine_slice(first_run, Slice.only(:japan)))
  notebook.apply(:retest(first_run, plan_of([:phone, :japan])))
  notebook.apply(:rerun(:button))
  expect notebook.ledger(first_run).plan == plan_of([:phone])
  expect notebook.ledger(notebook.run).plan is none
}

test "merging puts back a retest with its slices, unless the run has another" {
  var earlier = after_examining([:phone]), lacking = Notebook(), rival = after_examining([:may])
  earlier.apply(:retest(first_run, plan_of([:phone])))
  rival.apply(:retest(first_run, plan_of([:may])))
  lacking.merge(earlier)
  rival.merge(earlier)
  expect lacking.ledger(first_run).plan == plan_of([:phone])
  expect rival.ledger(first_run).plan == plan_of([:may])
}

test "a retest reads back in its order" {
  var notebook = after_examining([:may, :phone, :japan])
  notebook.apply(:retest(first_run, plan_of([:may, :phone, :japan])))
  read_back = json.decode<Notebook>(json.encode(notebook))
  expect read_back.ledger(first_run).plan == plan_of([:may, :phone, :japan])
}

fn read_planned(left_out: [Str]) -> Ledger? {
  slices = left_out.map(it => "\{\"left_out\": [{it}]}").join(",")
  plan = "\{\"slices\": [{slices}], \"confirmed\": [{left_out.map(_ => "null").join(",")}]}"
  json.try_decode<Ledger>(`{"slices": [{"left_out": []}], "position": 0, "plan": ` + plan + "}")
}

test "a saved plan isn't read if it's empty, or has a slice that's unlisted or repeated" {
  expect read_planned([""])?.plan?.slices.size == 1
  expect read_planned([]) is none and read_planned(["", `"may"`]) is none
  expect read_planned(["", ""]) is none
}

test "an experiment's plans are those of its own runs" {
  var notebook = Notebook()
  for (experiment, segment) in [
    (Experiment.button, Segment.phone),
    (:timer, :may),
    (:button, :usa),
  ] {
    notebook.rerun(experiment)
    notebook.examine_slice(copy notebook.run, Slice.only(segment))
    notebook.apply(:retest(copy notebook.run, plan_of([segment])))
  }

  notebook.rerun(:button)
  expect notebook.plans(:button) == [plan_of([:phone]), plan_of([:usa])]
}

fn receive_from(edit reader: Notebook, sender: Notebook) {
  sent = sender.ledger(sender.run)
  reader.apply(:receive(Link.to(sender.run, sent), sent.plan))
}

test "a link gives the sender's ledger to a reader who has only the start of it" (
  segments: List<Segment>,
) {
  var sender = after_examining(segments + [Segment.phone, :may, :phone])
  if each(false, true) { sender.apply(:retest(first_run, plan_of([:may, :phone]))) }
  var reader = after_examining(segments[..each(0, segments.size / 2)])
  receive_from(edit reader, sender)
  expect reader == Notebook { ..sender, links_opened: 1 }
}

test "a link adds to the end of a reader's own list, and leaves their retest" {
  var sender = after_examining([:phone, :may, :usa, :may]), reader = after_examining([:japan, :usa])
  sender.apply(:retest(first_run, plan_of([:phone])))
  reader.apply(:retest(first_run, plan_of([:japan])))
  reader.rerun(:button)
  for _ in 0..2 { receive_from(edit reader, sender) }

  ledger = reader.ledger(first_run)
  expect ledger.slices[1..] == [Segment.japan, :usa, :phone, :may].map(Slice.only)
  expect ledger.current() == Slice.only(:may) and ledger.plan == plan_of([:japan])
  expect reader.run == first_run and reader.latest_run(:button).number == 2
}
