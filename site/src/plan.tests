import json
import test_tabs { becomes_true, css, open_tab }
import ./reading { acorn, bar, open_garden, sown, zucchini }
import ./rules/fixtures { garden_of, squash }

with test_tabs

test "a change can be undone and redone from the keyboard, and outlasts a reload" {
  tab = open_tab("/")
  tab.press_in(bar(acorn), "right")
  tab.press("ctrl+z")
  expect sown(tab, acorn) == "May 20"
  tab.press("ctrl+shift+z")
  tab.reload()
  expect sown(tab, acorn) == "May 21"
}

test "two tabs share one garden, and neither can undo the other's work" {
  (first, second) = (open_tab("/"), open_tab("/"))
  first.press_in(bar(acorn), "right")
  second.press_in(bar(zucchini), "left")
  for tab in [first, second] {
    expect sown(tab, acorn) == "May 21" and sown(tab, zucchini) == "May 9"
  }

  expect first.is_disabled("Undo") and second.is_enabled("Undo")
}

test "a tab that slept through another's work can't undo it either" {
  tab = open_tab("/")
  tab.press_in(bar(acorn), "right")
  tab.store(:local, "garden", json.encode(garden_of([squash(100)])), is_heard: false)
  tab.click("Undo")
  expect tab.texts(css(".planting .name")) == ["1 Squash 100"]
  expect tab.is_disabled("Undo") and tab.is_disabled("Redo")
}

test "when many plantings lose a cage at once, each gets its notice" {
  plantings = List.filled_by(8, turn => squash(turn * 20, isolation: :caged(1)))
  tab = open_garden(garden_of(plantings))
  tab.type("Cages", "1")
  for planting in plantings {
    notice = "{planting.name} is out of cage B, since it’s gone."
    expect becomes_true(10s, () => tab.is_visible(notice))
  }
}
