import test_tabs { BrowserTab, css, open_tab }
import ./examples { file_of, header, small_file }
import ./shown
import ./steps { load, open_with }

with test_tabs

fn said(tab: BrowserTab) -> Text { tab.texts(css("hgroup > *")).join(" | ") }

test "a garment with no stock, or with no requests, is said to have none" {
  tab = open_with(small_file())
  expect said(tab)
    == "4 coats for 3 requests. 1 child still has none that fits. | The 2 left on the shelves are the wrong size, or not warm enough."
  tab.click("Deels")
  expect said(tab)
    == "No deels for 1 request. 1 adult still has none that fits. | No deels have been donated so far."
  expect tab.texts(css(".appeal h3")) == ["Wanted: 1 deel"]
  tab.click("Snow trousers")
  expect said(tab)
    == "No requests for snow trousers yet. | No snow trousers have been donated so far."
  expect tab.count(css(".appeal article")) == 0 and tab.count(css(".unasked")) == 11
}

test "the header alone is a drive with nothing in it" {
  tab = open_with(header)
  expect said(tab) == "No requests for coats yet. | No coats have been donated so far."
  expect shown.totals(tab) == "0 0 0 0" and tab.is_visible("There are no requests here.")
}

// The counts are of children who ask, adults who ask, coats for those children and coats for those
// adults.
const untidy_drives: List<([Int; 4], Text)> = [
  ([0, 0, 1, 0], "No requests for coats yet. | 1 coat is on the shelves."),
  ([0, 0, 1, 1], "No requests for coats yet. | 2 coats are on the shelves."),
  (
    [1, 0, 1, 0],
    "1 coat for 1 request. Nobody is waiting. | The request is met, with none to spare.",
  ),
  (
    [0, 2, 1, 2],
    "3 coats for 2 requests. Nobody is waiting. | Every request is met, with 1 to spare.",
  ),
  (
    [2, 0, 2, 0],
    "2 coats for 2 requests. Every child has one that fits. | Every request is met, with none to spare.",
  ),
  (
    [3, 0, 1, 0],
    "1 coat for 3 requests. 2 children still have none that fits. | No coats are left on the shelves.",
  ),
  (
    [0, 2, 1, 0],
    "1 coat for 2 requests. 2 adults still have none that fits. | The one left on the shelves is the wrong size, or not warm enough.",
  ),
  (
    [1, 1, 1, 0],
    "1 coat for 2 requests. Every child has one that fits. | 1 adult is still waiting. No coats are left on the shelves.",
  ),
  (
    [1, 2, 0, 0],
    "No coats for 3 requests. 1 child still has none that fits. | 2 adults are waiting too. No coats have been donated so far.",
  ),
]

test "the headline is true with too little stock, none spare, one request or none" {
  tab = open_tab("/?drive=file")
  for (counts, expected) in untidy_drives {
    load(tab, file_of([
      (counts[0], "request", "coat,110,-25"),
      (counts[1], "request", "coat,L,-25"),
      (counts[2], "donation", "coat,110,-25"),
      (counts[3], "donation", "coat,L,-25"),
    ]))
    expect said(tab) == expected
  }
}
