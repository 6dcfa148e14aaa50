import ./segments { Segment }

const first_run = Run { experiment: :button, number: 1 }

test "each run keeps its own ledger" {
  var notebook = Notebook()
  notebook.examine(Slice.of([:phone]))
  notebook.rerun(:button)
  expect notebook.run.number == 2 and notebook.ledger(notebook.run).slices.size == 1
  expect notebook.latest_run(:timer).number == 1

  notebook.open(first_run)
  expect notebook.ledger(first_run).current() == Slice.of([:phone])
  notebook.rerun(:button)
  expect notebook.run.number == 3
}

test "restoring adds just what's missing, once, and stays on the same slice" {
  var notebook = Notebook(), earlier = Notebook()
  for segment in [Segment.phone, :may] { earlier.examine(Slice.of([segment])) }
  for segment in [Segment.may, :japan] { notebook.examine(Slice.of([segment])) }
  for _ in 0..2 { notebook.restore(earlier) }

  ledger = notebook.ledger(first_run)
  expect ledger.slices[1..] == [Segment.may, :japan, :phone].map(it => Slice.of([it]))
  expect ledger.current() == Slice.of([:japan])
}

test "a notebook reads back as it was saved" {
  var notebook = Notebook()
  notebook.examine(Slice.of([:phone, :may, :june]))
  notebook.rerun(:button)
  expect json.decode<Notebook>(json.encode(notebook)) == notebook
}

fn read_ledger(left_out: [Str], position: Int) -> Ledger? {
  slices = left_out.map(it => "\{\"left_out\": [{it}]}").join(",")
  json.try_decode<Ledger>("\{\"slices\": [{slices}], \"position\": {position}}")
}

test "a saved ledger that breaks the rules isn't read" {
  expect read_ledger(["", `"may", "june"`], 1) is not none
  expect read_ledger(["", `"may", "june"`], 2) is none
  expect read_ledger([`"june", "may"`, `"may", "june"`], 0) is none
  expect read_ledger([`"hurried", "lingered"`], 0) is none
}

// A run's number is saved for the run that's open, and for each one that has a list.
fn read_notebook(open: Int, listed: Int) -> Notebook? {
  runs = [open, listed].map(it => "\{\"experiment\": \"button\", \"number\": {it}}")
  ledgers = "[[{runs[1]}, {json.encode(Ledger())}]]"
  json.try_decode<Notebook>("\{\"run\": {runs[0]}, \"ledgers\": {ledgers}}")
}

test "a notebook is read just when its runs are numbered from 1 to 9,999" (drawn: Int) {
  number = each(drawn, 0, 1, 9999, 10_000)
  (open, listed) = each((number, number), (number, 1), (1, number))
  expect (read_notebook(open, listed) is not none) == (1 <= number <= 9999)
}

test "a notebook that was saved before runs had a limit is still read" {
  saved = `{"run":{"experiment":"timer","number":2},"ledgers":[[{"experiment":"timer","number":1},{"slices":[{"left_out":[]},{"left_out":["usa","india","brazil","japan","canada"]}],"position":1}],[{"experiment":"timer","number":2},{"slices":[{"left_out":[]}],"position":0}]]}`
  var notebook = Notebook()
  notebook.apply(:examine(Run { experiment: :timer, number: 1 }, Slice.of([:germany])))
  notebook.rerun(:timer)
  expect json.decode_saved<Notebook>(saved) == notebook and json.encode(notebook) == saved
}

test "the open run is an experiment's latest, even if it has no list yet" {
  expect read_notebook(9999, 2)?.latest_run(:button).number == 9999
}
