// What the page tests do to the page. shown.tests reads it back.
import test_tabs { BrowserTab, css, open_tab, wait }

pub fn load(tab: BrowserTab, file: [u8], name: Str = "winter.csv") {
  tab.add_file(name, "text/csv", file)
  tab.type(css("input[type=file]"), name)
}

pub fn open_with(file: [u8], name: Str = "winter.csv") -> BrowserTab {
  tab = open_tab("/")
  load(tab, file, name: name)
  tab
}

// A button that marks or unmarks takes no press until the table has been still for a moment.
pub fn press(tab: BrowserTab, button: Str) {
  wait(1s)
  tab.click(button)
}

// The table waits for a pause in the typing.
pub fn search(tab: BrowserTab, text: Str) {
  tab.type("Search", text)
  wait(1s)
}

pub fn try_donation(tab: BrowserTab, quantity: Str, size: Str, warmth: Str) {
  tab.type("How many", quantity)
  tab.type("In size", size)
  tab.type("Made for", warmth)
  tab.click("Try this donation")
}

pub fn downloaded(tab: BrowserTab) -> Text {
  tab.click("Download the drive")
  tab.downloads().last()?.text() else panic("it was downloaded")
}
