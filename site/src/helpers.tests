// The figures in the page tests were worked out in Python, from a printout of the invented
// visitors, or given by the owner.

import json
import test_tabs { BrowserTab, css }
import ./rules/notebook { Notebook, Run }
import ./rules/segments { Facet, Segment }
import ./rules/slice { Slice }

pub fn texts(tab: BrowserTab, selector: Str) -> List<Text> { tab.texts(css(selector)) }

// Reads an attribute such as cy="25%", or a style such as left: 25%.
pub fn percent_of(tab: BrowserTab, selector: Str, name: Str) -> F64 {
  style = tab.attribute(css(selector), "style") else ""
  styled: Text = style.cut_text("{name}:").1 else ""
  text = tab.attribute(css(selector), name) else styled
  text.cut('%').0.trim().to_float() else panic("{selector} has no {name}")
}

pub fn click_all(tab: BrowserTab, targets: [Text]) {
  for target in targets { tab.click(target) }
}

pub fn listed(tab: BrowserTab) -> List<Text> { texts(tab, ".slices .row-link") }

pub fn start_retest(tab: BrowserTab, names: [Text]) {
  tab.click("Plan a retest")
  for name in names { tab.click("Select {name}") }
  tab.click("Start the retest")
}

pub fn outcomes(tab: BrowserTab) -> List<Text> { texts(tab, ".trials .tag") }

// Most sets of months are a finding among Roomy layout's tablets.
pub fn with_long_list(size: Int) -> Text {
  var notebook = Notebook()
  notebook.open(Run { experiment: :layout, number: 1 })
  for bits in 1..size {
    months = Facet.signup.segments()
      .filter(it => (((bits * 7) >> (Int(it) - Int(Segment.january))) & 1) == 1)
    notebook.examine(Slice.of(months + [Segment.tablet]))
  }

  json.encode(notebook)
}
