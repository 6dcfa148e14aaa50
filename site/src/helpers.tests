// The figures in the page tests were worked out in Python, from a printout of the invented
// visitors, or given by the owner.

import json
import test_tabs { BrowserTab, css, open_tab }
import ./rules/experiments { Experiment }
import ./rules/helpers as rules { notebook_with }
import ./rules/notebook { Notebook, Run, RunNumber }
import ./rules/segments { Facet, Segment }
import ./rules/slice { Slice }

pub fn texts(tab: BrowserTab, selector: Str) -> List<Text> { tab.texts(css(selector)) }

// Reads an attribute such as cy="25%", or a style such as left: 25%.
pub fn percent_of(tab: BrowserTab, selector: Str, name: Str) -> F64 {
  style = tab.attribute(css(selector), "style") else ""
  styled: Text = style.cut_text("{name}:").1 else ""
  text = tab.attribute(css(selector), name) else styled
  text.cut('%').0.trim().to_float() else panic("{selector} has no {name}")
}

pub fn click_all(tab: BrowserTab, targets: [Text]) {
  for target in targets { tab.click(target) }
}

pub fn listed(tab: BrowserTab) -> List<Text> { texts(tab, ".slices .row-link") }

pub fn start_retest(tab: BrowserTab, names: [Text]) {
  tab.click("Plan a retest")
  for name in names { tab.click("Select {name}") }
  tab.click("Start the retest")
}

pub fn outcomes(tab: BrowserTab) -> List<Text> { texts(tab, ".trials .tag") }

pub fn saved_text(tab: BrowserTab) -> Text {
  tab.stored(:local, "notebook") else panic("nothing has been saved")
}

pub fn saved_notebook(tab: BrowserTab) -> Notebook { json.decode<Notebook>(saved_text(tab)) }

// Saves as another tab would. A tab that's frozen, or in the back/forward cache, doesn't hear that.
pub fn store_text(tab: BrowserTab, text: Str, is_heard: Bool = true) {
  tab.store(:local, "notebook", text, is_heard: is_heard)
}

pub fn store_notebook(tab: BrowserTab, notebook: Notebook, is_heard: Bool = true) {
  store_text(tab, json.encode(notebook), is_heard: is_heard)
}

pub fn open_with(notebook: Notebook) -> BrowserTab {
  tab = open_tab("/")
  store_notebook(tab, notebook)
  tab
}

pub fn open_run(experiment: Experiment, number: RunNumber) -> BrowserTab {
  open_with(notebook_with([], run: Run { experiment, number }))
}

// Most sets of months are a finding among Roomy layout's tablets.
pub fn with_long_list(size: Int) -> Notebook {
  var slices = List<Slice>()
  for bits in 1..size {
    months = Facet.signup.segments()
      .filter(it => (((bits * 7) >> (Int(it) - Int(Segment.january))) & 1) == 1)
    slices.push(Slice.of(months + [Segment.tablet]))
  }

  notebook_with(slices, run: Run { experiment: :layout, number: 1 })
}
