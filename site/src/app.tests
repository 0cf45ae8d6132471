import json
import test_tabs { BrowserTab, css, open_blank_tab, open_tab, role, wait }
import ./helpers/driving { choose, open_garden, open_text, propose, select }
import ./helpers/landmarks { acorn, bar, corn, popcorn, zucchini }
import ./helpers/reading { jobs_for, sown, tally, warnings }
import ./rules/fixtures { garden_of, squash }
import ./rules/planting { Planting }
import ./rules/species { Species }

with test_tabs

test "the page opens on the sample garden" {
  tab = open_tab("/")
  expect tab.is_visible(role(:heading, "Flowering Overlap Planner"))
  expect tab.is_visible("Black Beauty zucchini")
}

test "README.md's walk through the sample runs as it's written" {
  tab = open_tab("/")
  expect tally(tab) == "5 of 9"
  expect warnings(tab) == ["{zucchini} can cross with {acorn}", "{corn} can cross with {popcorn}"]

  select(tab, acorn)
  expect tab.has_text(css(".safe-dates"), "Safe to sow Mar 2 to Mar 30 or Jun 3 to Jun 18.")
  tab.click("{acorn}: Sow 14 days later")
  expect sown(tab, acorn) == "Jun 3" and warnings(tab).size == 1 and tally(tab) == "7 of 9"

  tab.click("{corn}: Use cage B")
  expect tally(tab) == "9 of 9, All clear"
  expect jobs_for(tab, corn)[1..3]
    == ["Jul 8: Put cage B on at dawn", "Jul 27: Take cage B off at dusk"]

  for _ in 0..2 { tab.click("Undo") }
  expect propose(tab)
    == ["{zucchini}: move from May 10 to Apr 26.", "{corn}: move from May 12 to Apr 30."]
  tab.click("Accept")
  expect tally(tab) == "9 of 9, All clear"
}

test "a saved garden with a shortened species is kept, and flagged until that's mended" {
  species = Species.named("C. pepo") else panic("no species")
  tab = open_garden(garden_of([squash(100), Planting { ..squash(101), species }]))
  expect tab.has_text(css(".alert"), "may be wrong until you edit “Squash 101”. Write out both")
  select(tab, "Squash 101")
  tab.click("Edit")
  tab.type("Species", "Cucurbita pepo")
  tab.click("Save")
  expect tab.count(css(".alert")) == 0
  expect warnings(tab) == ["Squash 100 can cross with Squash 101"]
}

type Arrival = reload | other_tab | file | undo | last_garden

test "however a garden arrives, a faulty row shows the banner, and then nothing is all clear" {
  set_time_limit(120s)
  arrival = Arrival.all[each(0..Arrival.all.size)]
  tab = open_tab("/")
  for (from, to) in [
    ("Squash 150", " "),
    ("Squash 150", "Squash 100"),
    ("Squash 150", "squash   100"),
    ("pepo", "pepo;"),
    ("pepo", "pepo"),
  ] {
    text = json.encode(garden_of([squash(100), squash(150)])).replace(from, to)
    if arrival == :file { open_text(tab, text) } else { tab.store(:local, "garden", text) }
    if arrival is :undo | :last_garden { choose(tab, "Start with bare beds") }
    if arrival is :reload | :last_garden { tab.reload() }
    if arrival == :undo { tab.click("Undo") }
    if arrival == :last_garden { choose(tab, "Bring back the last garden") }

    is_sound = from == to
    expect tab.count(css(".alert", showing: "may be wrong")) == if is_sound { 0 } else { 1 }
    expect tally(tab) == if is_sound { "2 of 2, All clear" } else { "2 of 2" }
    expect tab.is_visible(css(".is-clear")) == is_sound
  }
}

test "the page fits a phone and a tablet, with the selected variety's controls in sight" {
  tab = open_tab("/")
  tab.resize(each(340, 800), 800)
  select(tab, acorn)
  expect not tab.overflows_horizontally(css("html"))
  expect tab.bounding_box(css(".jobs table")).width < tab.bounding_box(css(".jobs")).width
  sheet = tab.bounding_box(css(".inspector"))
  expect sheet.y >= 400.0 and sheet.y + sheet.height <= 800.5
}

test "a tap on a bar doesn't press the sheet that opens under the finger" {
  tab = open_phone()
  for name in ["Black Beauty zucchini", acorn, "Waltham butternut", "Golden Bantam corn"] {
    tab.tap(bar(name))
    expect tab.is_focused(bar(name)) and tab.is_disabled("Undo")
    tab.press("escape")
    wait(1s)
  }
}

fn open_phone() -> BrowserTab {
  tab = open_blank_tab()
  tab.add_touch_screen()
  tab.resize(390, 800)
  tab.visit("/")
  tab
}

fn is_selection_in_sight(tab: BrowserTab) -> Bool {
  row = tab.bounding_box(css(".is-selected"))
  row.y >= 0.0 and row.y + row.height <= tab.bounding_box(css(".inspector")).y
}

test "on a phone, a row stays in sight when its bar or its name is tapped" {
  tab = open_phone()
  for target in [bar(acorn), "Select Golden Bantam corn", bar("Pak choi")] {
    tab.tap(target)
    wait(1s)
    expect is_selection_in_sight(tab)
    tab.press("escape")
  }
}

test "on a phone, a new variety's row is brought into sight" {
  tab = open_phone()
  tab.click("Add variety")
  tab.type("Variety", "Thai")
  tab.click(role(:option, "Thai basil"))
  tab.click("Save")
  wait(1s)
  expect is_selection_in_sight(tab)
}

test "on a phone, a dragged bar stays under the finger, and is then brought into sight" {
  tab = open_phone()
  top = tab.bounding_box(bar(acorn)).y
  tab.finger_down(bar(acorn), 10.0, 15.0)
  tab.finger_move(bar(acorn), 40.0, 15.0)
  wait(1s)
  expect tab.bounding_box(bar(acorn)).y == top and not is_selection_in_sight(tab)
  tab.finger_up()
  wait(1s)
  expect is_selection_in_sight(tab)
}

test "on a phone, there's room for a bar's focus outline below its name" {
  tab = open_phone()
  name = tab.bounding_box("Select {acorn}")
  expect name.y + name.height + 4.0 <= tab.bounding_box(bar(acorn)).y
}

type Gesture = finished_slide | interrupted_slide | scroll

test "whatever can be dragged is saved only if a finger slides it and lets go" {
  target = each("Flowering margin", "Sowing date of Table Queen acorn")
  gesture = Gesture.all[each(0..Gesture.all.size)]
  tab = open_tab("/")
  select(tab, acorn)
  before = tab.screen()
  (x, y) = if gesture == :scroll { (100.0, -80.0) } else { (160.0, 8.0) }
  tab.finger_down(target, 100.0, 8.0)
  tab.finger_move(target, x, y)
  if gesture == :interrupted_slide { tab.cancel_touch() } else { tab.finger_up() }
  expect (tab.stored(:local, "garden") is not none) == (gesture == :finished_slide)
  expect (tab.screen() != before) == (gesture == :finished_slide)
}

test "a printout has the figure, the warnings and the jobs, and no controls" {
  tab = open_tab("/")
  expect tab.is_visible("Add variety")
  tab.set_printing(true)
  expect not tab.is_visible("Add variety")
  for part in [".drawing", ".crossing", ".jobs"] { expect tab.is_visible(css(part)) }
}

test "random use never breaks the page" {
  set_time_limit(120s)
  open_tab("/").run_random_steps(60)
}
