import test_tabs { css, open_tab }
import ./invent
import ./sheet

with test_tabs

test "an invented drive's download is named as one, and has no filter or trial in it" {
  tab = open_tab("/?drive=2&garment=deel&depot=bayangol")
  tab.click("Suppose it's answered")
  tab.click("Download the drive")
  expect tab.downloads().map(file => file.name) == ["invented-drive-2.csv"]
  expect tab.downloads()[0].body == download.text(sheet.numbered(invent.drive(2))).bytes
  expect tab.count(css(".trials li")) == 1
}
