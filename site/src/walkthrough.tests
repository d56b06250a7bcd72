// The example in README.md, step by step.
import test_tabs { css }
import ./examples { small_file }
import ./shown { notice, one_change, rows, statuses }
import ./steps { downloaded, open_with, press }

const readme: [u8] = embed "../../README.md"

fn is_shown_whole(text: Str, kind: Str) -> Bool { readme.contains("```{kind}\n{text}```") }

test "the example runs as it's shown" with test_tabs {
  expect is_shown_whole(small_file(), "csv")
  tab = open_with(small_file(), name: "mine.csv")
  headline = tab.texts(css("h1"))[0]
  expect readme.contains("\"{headline}\"")
  expect statuses(tab) == ["Matched", "Waiting", "Matched"]
  expect rows(tab)[0].contains("C2:") and rows(tab)[2].contains("C1:")

  tab.click("Copy the appeal")
  expect is_shown_whole(tab.copied() else panic("it was copied"), "text")
  press(tab, "Hand over A1")
  expect statuses(tab)[0] == "Handed over" and notice(tab) == one_change
  expect is_shown_whole(downloaded(tab).replace("\u{feff}", "").replace("\r\n", "\n"), "csv")
}
