import json
import test_tabs { BrowserTab, css, open_tab }
import ./helpers { click_all, texts }

with test_tabs

fn open_after_every_lead() -> BrowserTab {
  var notebook = Notebook()
  while next_lead(notebook.ledger(notebook.run)) is some(lead) { notebook.examine(lead) }
  tab = open_tab("/")
  tab.store(:local, "notebook", json.encode(notebook))
  tab
}

test "a long list is all counted, and a hunt with nothing left to try says so" {
  set_time_limit(2m)
  tab = open_after_every_lead()
  click_all(tab, ["Clear filters", "Phone", "USA", "Hunt for a win"])
  expect texts(tab, "#ledger h2, .bar b") == ["148 slices examined", "p ≤ 0.00034"]
  expect tab.count(css(".dot")) == 148
  expect tab.has_text(css(".toast"), "The hunt has tried every")
}

test "the page starts afresh if what's saved can't be read" {
  tab = open_tab("/")
  tab.store(:local, "notebook", "[nonsense")
  tab.reload()
  tab.click("Phone")
  expect texts(tab, "#ledger h2") == ["2 slices examined"]
}
