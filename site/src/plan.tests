import test_tabs { open_tab }
import ./reading { acorn, bar, sown, zucchini }

with test_tabs

test "a change can be undone and redone from the keyboard, and outlasts a reload" {
  tab = open_tab("/")
  tab.press_in(bar(acorn), "right")
  tab.press("ctrl+z")
  expect sown(tab, acorn) == "May 20"
  tab.press("ctrl+shift+z")
  tab.reload()
  expect sown(tab, acorn) == "May 21"
}

test "two tabs share one garden, and neither can undo the other's work" {
  (first, second) = (open_tab("/"), open_tab("/"))
  first.press_in(bar(acorn), "right")
  second.press_in(bar(zucchini), "left")
  for tab in [first, second] {
    expect sown(tab, acorn) == "May 21" and sown(tab, zucchini) == "May 9"
  }

  expect first.is_disabled("Undo") and second.is_enabled("Undo")
}
