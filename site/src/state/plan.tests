import test_tabs { becomes_true, css, open_blank_tab, open_tab }
import ../helpers/driving { choose, open_garden, save_while_asleep }
import ../helpers/landmarks { acorn, bar, zucchini }
import ../helpers/reading { has_saved, sown }
import ../rules/fixtures { garden_of, squash }

with test_tabs

test "a change can be undone and redone from the keyboard, and outlasts a reload" {
  tab = open_tab("/")
  tab.press_in(bar(acorn), "right")
  tab.press("ctrl+z")
  expect sown(tab, acorn) == "May 20"
  tab.press("ctrl+shift+z")
  tab.reload()
  expect sown(tab, acorn) == "May 21"
}

test "Undo keeps 200 steps" {
  set_time_limit(120s)
  tab = open_tab("/")
  tab.press_in(bar(acorn), "right")
  for _ in 0..100 {
    for key in ["right", "left"] { tab.press(key) }
  }

  for _ in 0..200 {
    expect tab.is_enabled("Undo")
    tab.press("ctrl+z")
  }

  expect tab.is_disabled("Undo") and sown(tab, acorn) == "May 21"
}

test "two tabs share one garden, and neither can undo the other's work" {
  (first, second) = (open_tab("/"), open_tab("/"))
  first.press_in(bar(acorn), "right")
  second.press_in(bar(zucchini), "left")
  for tab in [first, second] {
    expect sown(tab, acorn) == "May 21" and sown(tab, zucchini) == "May 9"
  }

  expect first.is_disabled("Undo") and second.is_enabled("Undo")
}

test "a tab that slept through another's work can't undo it either" {
  tab = open_tab("/")
  tab.press_in(bar(acorn), "right")
  save_while_asleep(tab, garden_of([squash(100)]))
  tab.click("Undo")
  expect tab.texts(css(".planting .name")) == ["1 Squash 100"]
  expect tab.is_disabled("Undo") and tab.is_disabled("Redo")
}

type Control = undo | redo | slide | pick | remove | remedy | cages | form | bare_beds

test "no control saves over a garden that this tab hasn't shown" {
  control = Control.all[each(0..Control.all.size)]
  tab = open_tab("/")
  for key in ["right", "right", "ctrl+z"] { tab.press_in(bar(acorn), key) }
  if control == :form { tab.click("Edit") }

  // Its rows have the same ids as the zucchini and the acorn.
  newest = garden_of([squash(100), squash(101)])
  save_while_asleep(tab, newest)
  match control {
    :undo => tab.click("Undo")
    :redo => tab.click("Redo")
    :slide => tab.press("right")
    :pick => tab.click("Picked before it blooms")
    :remove => tab.click("Remove")
    :remedy => tab.click("{zucchini}: Use cage B")
    :cages => tab.type("Cages", "0")
    :form => tab.click("Save")
    :bare_beds => choose(tab, "Start with bare beds")
  }

  expect has_saved(tab, newest)
  expect tab.count(css(".bar")) == 2
  expect tab.count(css(".toast")) == 1 and tab.has_text(css(".toast"), "Another tab")
  if control == :form { expect tab.value("Variety") == acorn }
}

test "storage that's full or unreadable isn't mistaken for another tab's work" {
  is_full = each(true, false)
  tab = open_blank_tab()
  if not is_full { tab.store(:local, "garden", "compost") }
  tab.visit("/")
  tab.set_storage_full(is_full)
  for key in ["right", "right", "ctrl+z"] { tab.press_in(bar(acorn), key) }
  tab.set_storage_full(false)
  tab.press("right")
  tab.reload()
  expect sown(tab, acorn) == "May 22"
}

test "when many plantings lose a cage at once, each gets its notice" {
  plantings = List.filled_by(8, turn => squash(turn * 20, isolation: :caged(1)))
  tab = open_garden(garden_of(plantings))
  tab.type("Cages", "1")
  for planting in plantings {
    notice = "{planting.name} is out of cage B, since it’s gone."
    expect becomes_true(10s, () => tab.is_visible(notice))
  }
}
