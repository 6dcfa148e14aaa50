import test_tabs { BrowserTab, css, open_tab }
import ../helpers {
  click_all, listed, open_with, outcomes, saved_text, start_retest, texts, with_long_list,
}

with test_tabs

// Another browser, which has never seen the page, opens the link.
fn open_as_reader(link: Str) -> BrowserTab { open_tab(address_of(link), browser: "reader") }

fn address_of(link: Str) -> Text {
  (some(_), some(fragment)) =
    (link.strip_prefix("http"), link.cut_text("/#").1) else panic("it's a whole link to the page")
  "/#{fragment}"
}

fn copy_link(tab: BrowserTab) -> Text {
  before = saved_text(tab)
  tab.click("Copy link")
  expect tab.is_visible("Link copied.") and saved_text(tab) == before
  tab.copied() else panic("it was copied")
}

fn phone_and_desktop() -> BrowserTab {
  tab = open_tab("/")
  click_all(tab, ["Phone", "Desktop", "Phone"])
  tab
}

fn expect_phone_short_of_bar(tab: BrowserTab) {
  expect texts(tab, "#result h2, .bar b") == ["Phone", "p ≤ 0.017"]
  expect texts(tab, ".slices tr:has([aria-current])")
    == ["2 Phone +1.6 0.020 0.060 Short of the bar"]
  expect listed(tab) == ["Desktop", "Phone", "Everyone"]
  expect texts(tab, ".slices td.wide-only") == ["3", "2", "1"]
}

test "a reader gets the sender's list and bar, and goes on from there alone" {
  sender = phone_and_desktop()
  reader = open_as_reader(copy_link(sender))
  expect_phone_short_of_bar(reader)

  reader.click("Canada")
  reader.reload()
  expect texts(reader, "#result h2, .verdict strong, #ledger h2")
    == ["Phone · Canada", "B wins", "4 slices examined"]
  expect texts(reader, "#result .figure").last() == "+5.9"
  expect_phone_short_of_bar(sender)
}

fn link_to_retest() -> Text {
  sender = open_tab("/")
  click_all(sender, ["Roomy layout", "Tablet", "USA", "Tablet"])
  start_retest(sender, ["Tablet", "USA"])
  copy_link(sender)
}

test "a reader gets the sender's retest, and can't plan another" {
  reader = open_as_reader(link_to_retest())
  for _ in 0..2 {
    expect texts(reader, "#result h2, #ledger h2, #ledger .bar b, #retest .bar b")
      == ["USA", "4 slices examined", "p ≤ 0.025", "p ≤ 0.050"]
    expect texts(reader, ".slices tr:has([aria-current]) .tag")
      == ["Short of the bar", "B confirmed"]
    expect texts(reader, ".trials :is(.name, td:nth-child(5))") == ["Tablet", "+7.5", "USA", "+1.7"]
    expect outcomes(reader) == ["B confirmed", "B confirmed"]
      and reader.is_disabled("Plan a retest")
    reader.reload()
  }
}

test "a link to run 3 gives the reader runs 1 to 3" {
  set_time_limit(2m)
  sender = open_tab("/")
  click_all(sender, ["Countdown timer", "New visitors", "New visitors", "Phone", "Include Tablet"])
  sender.drag("Mar", "May")
  sender.key_down("shift")
  sender.drag("Oct", "Dec")
  sender.key_up("shift")

  reader = open_as_reader(copy_link(sender))
  expect reader.value("Run") == "3"
    and texts(reader, "#result h2, #ledger h2")
      == ["Phone or Tablet · Signed up Mar–May, Oct–Dec", "5 slices examined"]
  expect reader.is_visible("2,288 of 6,982") and reader.is_visible("2,583 of 7,159")
  expect texts(reader, ".slices tr:has([aria-current]) .tag") == ["B wins, fades"]

  for run in ["Run 1", "Run 2"] {
    reader.type("Run", run)
    expect listed(reader) == ["Everyone"]
  }

  reader.click("New visitors")
  expect reader.value("Run") == "4"
}

fn reader_on_phone() -> BrowserTab {
  reader = open_tab("/", browser: "reader")
  reader.click("Phone")
  reader
}

fn expect_phone_wins(tab: BrowserTab) {
  expect texts(tab, "#result h2, .verdict strong, #ledger h2")
    == ["Phone", "B wins", "2 slices examined"]
}

test "a link leaves the reader's other experiments alone" {
  sender = open_tab("/")
  click_all(sender, ["Promo box", "Used a code"])
  reader_on_phone().close()
  reader = open_as_reader(copy_link(sender))
  expect texts(reader, "#result h2, #ledger h2") == ["Used a code", "2 slices examined"]
  expect texts(reader, ".slices tr:has([aria-current]) .tag") == ["Biased filter"]
  reader.click("Green button")
  expect_phone_wins(reader)
}

test "a link that's cut short changes nothing, and the page says so" {
  set_time_limit(2m)
  link = link_to_retest()
  earlier = reader_on_phone()
  saved = saved_text(earlier)
  earlier.close()

  for lost in [1, 5] {
    reader = open_as_reader(link[..link.size - lost])
    expect reader.is_visible("This link couldn't be read.")
    expect_phone_wins(reader)
    expect saved_text(reader) == saved
    reader.close()
  }

  reader = open_tab("/", browser: "reader")
  reader.click("Roomy layout")
  expect listed(reader) == ["Everyone"] and outcomes(reader).is_empty()
}

test "a link is copied by keyboard on a phone, from any address of the page" {
  sender = open_tab("/?from=chat")
  sender.resize(390, 800)
  click_all(sender, ["Phone", "Desktop", "Phone"])
  sender.press_in("Clear filters", "shift+tab")
  sender.press("enter")
  expect sender.is_visible("Link copied.") and sender.is_focused("Copy link")
  expect not sender.overflows_horizontally(css("html"))
  expect_phone_short_of_bar(open_as_reader(sender.copied() else ""))
}

type RefusingCopier {}

RefusingCopier is Copier {
  fn put(self, _text: Str) -> Copier.put { :refused }
}

test "if the browser won't copy a link, it's shown" with Copier = RefusingCopier {} {
  sender = phone_and_desktop()
  sender.resize(390, 800)
  sender.press_in("Copy link", "enter")
  expect sender.is_visible("This browser wouldn't copy the link")
    and not sender.is_visible("Link copied.")

  field = "Copy it by hand"
  box = sender.bounding_box(field)
  expect box.x >= 0.0 and box.x + box.width <= 390.0 and box.y + box.height <= 800.0
  expect sender.is_focused(field) and not sender.overflows_horizontally(field)
  expect_phone_short_of_bar(open_as_reader(sender.value(field)))

  sender.press("escape")
  expect sender.is_focused("Copy link") and sender.count(css("dialog")) == 0
}

test "a link to 500 slices and a long retest fits a phone, and brings them all"
    with Copier = RefusingCopier {} {
  set_time_limit(3m)
  sender = open_with(with_long_list(500))
  sender.resize(390, 800)
  click_all(sender, ["Plan a retest", "Select all rows shown", "Start the retest", "Copy link"])
  box = sender.bounding_box(css("dialog"))
  expect box.x >= 0.0
    and box.x + box.width <= 390.0
    and box.y >= 0.0
    and box.y + box.height <= 800.0

  reader = open_as_reader(sender.value("Copy it by hand"))
  sender.click("Close")
  expect texts(reader, "#ledger h2") == ["500 slices examined"]
  expect saved_text(reader) == saved_text(sender).replace(`"links_opened":0`, `"links_opened":1`)
  shown = "#result h2, .verdict, .bar, .sharing"
  expect texts(reader, shown) == texts(sender, shown)
}
