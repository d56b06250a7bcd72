// Reads a drawing's measurements back from the page.
import test_tabs { BrowserTab, css }

// Returns the value of an element's only inline style, without its unit.
pub fn styled(tab: BrowserTab, selector: Str) -> Text? {
  style = try tab.attribute(css(selector), "style")
  (try style.cut(':').1).replace(";", "").replace("px", "").trim()
}

// Returns how many a bar is drawn for.
pub fn bar_count(tab: BrowserTab, selector: Str) -> Int? { (try styled(tab, selector)).to_int() }
