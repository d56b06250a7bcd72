// Reads the page's words, figures and measurements back. steps.tests acts on it.
import test_tabs { BrowserTab, css }

// Returns the value of an element's only inline style, without its unit.
pub fn styled(tab: BrowserTab, selector: Str) -> Text? {
  style = try tab.attribute(css(selector), "style")
  (try style.cut(':').1).replace(";", "").replace("px", "").trim()
}

// Returns how many a bar is drawn for.
pub fn bar_count(tab: BrowserTab, selector: Str) -> Int? { (try styled(tab, selector)).to_int() }

// The requests, and how many are matched, waiting and spare.
pub fn totals(tab: BrowserTab) -> Text { tab.texts(css(".totals .figure")).join(" ") }

// The sum of the appeal's lines.
pub fn asked_for(tab: BrowserTab) -> Int {
  tab.texts(css(".appeal li strong"))
    .sum(text => text.to_int() else panic("a quantity is a number"))
}

// An empty table has one row, which says so, and no statuses.
pub fn rows(tab: BrowserTab) -> List<Text> { tab.texts(css("tbody tr")) }

pub fn statuses(tab: BrowserTab) -> List<Text> { tab.texts(css("tbody .status")) }

pub const one_change = "1 change hasn't been downloaded. A reload or another file would lose it."

pub const two_changes =
  "2 changes haven't been downloaded. A reload or another file would lose them."

// What's said of changes that haven't been downloaded. A loaded drive says it under the table, and
// an invented one in the file bar.
pub fn notice(tab: BrowserTab, place: Str = ".ledger") -> Text {
  tab.texts(css("{place} .changes p")).join("")
}

pub fn garment_shown(tab: BrowserTab) -> Text {
  tab.texts(css("[role=tab][aria-selected=true]"))[0]
}

// All that's chosen besides the garment.
pub fn filters_shown(tab: BrowserTab) -> List<Text> { tab.texts(css(".filter-chip")) }
