import test_tabs { open_tab }
import ../helpers { percent_of }

test "the columns follow the other filters" with test_tabs {
  tab = open_tab("/")
  tab.click("Tablet")
  expect tab.attribute("Feb", "data-tip") == "293 signed up in Feb"
  expect percent_of(tab, "[aria-label=Feb] .version-a", "height") == 40.0
  expect percent_of(tab, "[aria-label=Feb] .version-b", "height") == 31.1
}
