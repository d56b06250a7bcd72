// Reads the page's words, figures and measurements back. steps.tests acts on it.
import test_tabs { BrowserTab, css }

// Returns the value of an element's only inline style, without its unit.
pub fn styled(tab: BrowserTab, selector: Str) -> Text? {
  style = try tab.attribute(css(selector), "style")
  (try style.cut(':').1).replace(";", "").replace("px", "").trim()
}

// Returns how many a bar is drawn for.
pub fn bar_count(tab: BrowserTab, selector: Str) -> Int? { (try styled(tab, selector)).to_int() }

// The requests, and how many are matched, waiting and spare.
pub fn totals(tab: BrowserTab) -> Text { tab.texts(css(".totals .figure")).join(" ") }
