import test_tabs { css, open_tab }
import ./helpers/landmarks { zucchini }
import ./helpers/reading { dates_under, sown, warnings }

with test_tabs

test "the margin widens the hatching at both ends" {
  tab = open_tab("/")
  tab.type("Flowering margin", "0")
  expect dates_under(tab, ".band")[0] == "Jul 14 to Jul 21"
  tab.type("Flowering margin", "10")
  expect dates_under(tab, ".band")[0] == "Jul 4 to Jul 31"
  expect tab.texts(css("output")) == ["10 days early or lingering"]
}

test "sweeping the margin out and back costs no cage, and is one step to undo" {
  tab = open_tab("/")
  slider = tab.bounding_box("Flowering margin")
  tab.point_at("Flowering margin", slider.width - 2.0, slider.height / 2.0)
  tab.pointer_down()
  expect tab.texts(css(".turns b")) == ["Armenian cucumber"]
  tab.point_at("Flowering margin", 2.0, slider.height / 2.0)
  tab.pointer_up()
  expect tab.count(css(".turn")) == 2 and tab.value("Flowering margin") == "0"
  tab.click("Undo")
  expect tab.value("Flowering margin") == "3" and tab.is_disabled("Undo")
}

test "a finger that scrolls the page from the margin's slider changes nothing" {
  tab = open_tab("/")
  far_end = tab.bounding_box("Flowering margin").width - 4.0
  tab.finger_down("Flowering margin", far_end, 8.0)
  tab.finger_move("Flowering margin", far_end, -100.0)
  tab.finger_up()
  expect tab.value("Flowering margin") == "3" and tab.count(css(".turn")) == 2
}

test "a margin that leaves no time to move a cage uncovers a planting, and says so" {
  tab = open_tab("/")
  tab.type("Flowering margin", "15")
  expect tab.is_visible("Mizuna is out of cage A, since another planting needs it then.")
  expect warnings(tab).has("Mizuna can cross with Broccoli raab")
}

test "with no cages, what they covered can cross" {
  tab = open_tab("/")
  tab.type("Cages", "0")
  expect warnings(tab).size == 4 and tab.count(css(".drawing .mesh")) == 0
  expect tab.is_visible("Mizuna is out of cage A, since it’s gone.")
  expect tab.is_visible("Armenian cucumber is out of cage A, since it’s gone.")
}

test "an earlier frost flags each planting that it catches" {
  tab = open_tab("/")
  tab.type("First autumn frost: month", "Sep")
  expect tab.texts(css(".lane .frost-tag"))
    == ["1 day past frost", "6 days past frost", "5 days past frost", "4 days past frost"]
  expect tab.texts(css(".tally strong")) == ["3 of 9"]
}

test "frosts in the wrong order are refused" {
  tab = open_tab("/")
  tab.type("Last spring frost: month", "Nov")
  expect tab.has_text(css(".toast"), "has to come before the autumn one")
  expect tab.value("Last spring frost: month") == "april" and tab.is_disabled("Undo")
}

test "a southern garden's summer runs through New Year" {
  tab = open_tab("/")
  tab.type("Hemisphere", "Southern")
  expect sown(tab, zucchini) == "Nov 7"
  expect tab.texts(css(".drawing .frost")) == ["Last frost Oct 23", "First frost Apr 19"]
  expect tab.value("First autumn frost: month") == "april"
}
