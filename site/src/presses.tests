// test/busy_page.mjs has the presses that are made while the page is busy.
import test_tabs { css, wait }
import ./examples { small_file }
import ./handing_over { expect_first_handed_over }
import ./shown { notice, rows, two_changes }
import ./steps { load, open_with, press }

with test_tabs

test "a double click, or a key that's held, is one press" {
  tab = open_with(small_file())
  wait(1s)
  if each(true, false) {
    tab.double_click("Hand over A1")
  } else {
    tab.focus("Hand over A1")
    tab.key_down("enter")
    wait(1s)
    tab.key_repeat("enter")
    tab.key_up("enter")
  }

  expect_first_handed_over(tab)
  expect not tab.screen().contains("marked nothing")
}

test "a press marks nothing until a change has had time to show, and the page says so" {
  tab = open_with(small_file())
  press(tab, "Hand over A1")
  wait(150ms)
  tab.click(each("Undo A1", "Hand over A3"))
  expect_first_handed_over(tab)
  expect tab.has_text(css(".toasts"), "your last press marked nothing")
  wait(100ms)
  tab.click("Hand over A3")
  expect notice(tab) == two_changes
}

test "a quick click on a field, a filter or an invented drive brings no warning" {
  tab = open_with(small_file())
  press(tab, "Hand over A1")
  for label in ["Search", "Bayangol", "Deels", "Back to the invented drives"] { tab.click(label) }
  wait(1s)
  for label in ["Next page", "Warmth"] { tab.click(label) }
  expect not tab.screen().contains("marked nothing")
}

test "a press that's held while the table changes marks nothing, and the page says so" {
  tab = open_with(small_file())
  wait(1s)
  is_key = each(true, false)
  if is_key {
    tab.focus("Hand over A1")
    tab.key_down("space")
  } else {
    tab.hover("Hand over A1")
    tab.pointer_down()
  }

  load(tab, small_file().replace("C2", "C7"))
  wait(1s)
  if is_key { tab.key_up("space") } else { tab.pointer_up() }
  expect notice(tab) == "" and tab.has_text(css(".toasts"), "marked nothing")
  press(tab, "Hand over A1")
  expect rows(tab)[0].contains("Handed over C7:")
}
