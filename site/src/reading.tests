// Gives the page a file, and reads its figures and measurements back.
import test_tabs { BrowserTab, css, open_tab, wait }

// Returns the value of an element's only inline style, without its unit.
pub fn styled(tab: BrowserTab, selector: Str) -> Text? {
  style = try tab.attribute(css(selector), "style")
  (try style.cut(':').1).replace(";", "").replace("px", "").trim()
}

// Returns how many a bar is drawn for.
pub fn bar_count(tab: BrowserTab, selector: Str) -> Int? { (try styled(tab, selector)).to_int() }

pub fn load(tab: BrowserTab, file: [u8], name: Str = "winter.csv") {
  tab.add_file(name, "text/csv", file)
  tab.type(css("input[type=file]"), name)
}

pub fn open_with(file: [u8]) -> BrowserTab {
  tab = open_tab("/")
  load(tab, file)
  tab
}

// A button that marks or unmarks takes no press until the table has been still for a moment.
pub fn press(tab: BrowserTab, button: Str) {
  wait(1s)
  tab.click(button)
}

pub fn downloaded(tab: BrowserTab) -> Text {
  tab.click("Download the drive")
  tab.downloads().last()?.text() else panic("it was downloaded")
}

// The requests, and how many are matched, waiting and spare.
pub fn totals(tab: BrowserTab) -> Text { tab.texts(css(".totals .figure")).join(" ") }
