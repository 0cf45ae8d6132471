// The garden that's kept when another takes its place.
import json
import test_tabs { BrowserTab, css, open_tab, role }
import ../helpers/driving { choose, open_garden, open_text, save_while_asleep, sow }
import ../helpers/landmarks { acorn, bar }
import ../helpers/reading { has_saved, sown }
import ../rules/change { Change }
import ../rules/fixtures { garden_of, melon, squash }
import ../rules/garden { Garden, Season }
import ../rules/planting { Isolation }
import ../rules/sample

with test_tabs

const bring_back = "Bring back the last garden"

test "her garden outlasts starting over and a reload, and changes places with the next" {
  tab = open_tab("/")
  tab.click("Garden")
  expect tab.is_disabled(bring_back)
  tab.press("escape")
  sow(tab, acorn, "Jun", 10)
  tab.type("Flowering margin", "5")
  for item in ["Start with bare beds", "Go back to the sample", "Start with bare beds"] {
    choose(tab, item)
  }

  tab.reload()
  tab.click("Add variety")
  tab.type("Variety", "pumpk")
  tab.click(role(:option, "Small Sugar pumpkin"))
  tab.click("Save")

  choose(tab, bring_back)
  expect tab.count(css(".bar")) == 10 and sown(tab, acorn) == "Jun 10"
  expect tab.value("Flowering margin") == "5"
  choose(tab, bring_back)
  expect tab.texts(css(".planting .name")) == ["1 Small Sugar pumpkin"]
  expect tab.value("Flowering margin") == "3"
}

// Opens the page on one garden, with another already kept.
fn open_with_kept(open: Garden, kept: Garden) -> BrowserTab {
  tab = open_garden(kept)
  choose(tab, "Start with bare beds")
  tab.store(:local, "garden", json.encode(open))
  tab.reload()
  tab
}

table Work            | is_hers: Bool {
  bare                | false
  sample              | false
  sample_changed_back | false
  sample_moved_south  | true
  own                 | true
}

fn Work.garden(self) -> Garden {
  fresh = sample.new_garden()
  match self {
    :bare => garden_of([], margin: 9)
    :sample => fresh
    :sample_changed_back => Change.remove(11).applied_to(Change.add(melon(9)).applied_to(fresh))
    :sample_moved_south =>
      Change.set_season(Season { ..fresh.season, calendar: :southern }).applied_to(fresh)
    :own => garden_of([melon(124, isolation: :caged(1)), squash(9, isolation: :picked)], margin: 7)
  }
}

type Replacement = bare_beds | sample | other_file | same_file | last_garden

test "whatever replaces a garden, it's kept exactly if it's her own work and is different" {
  set_time_limit(120s)
  work = Work.all[each(0..Work.all.size)]
  replacement = Replacement.all[each(0..Replacement.all.size)]
  earlier = garden_of([squash(100)], margin: 1)
  tab = open_with_kept(work.garden(), earlier)
  match replacement {
    :bare_beds => choose(tab, "Start with bare beds")
    :sample => choose(tab, "Go back to the sample")
    :other_file => open_text(tab, json.encode(garden_of([melon(50)])))
    :same_file => open_text(tab, json.encode(work.garden()))
    :last_garden => choose(tab, bring_back)
  }

  tab.type("Cages", "5")
  tab.reload()
  choose(tab, bring_back)
  expect has_saved(
    tab,
    if work.is_hers and replacement != :same_file { work.garden() } else { earlier },
  )
}

test "undoing or redoing a bringing back loses neither garden" {
  (open, kept) = (garden_of([squash(100)]), garden_of([melon(100)]))
  presses = each(1..=3)
  tab = open_with_kept(open, kept)
  choose(tab, bring_back)
  for key in ["ctrl+z", "ctrl+shift+z", "ctrl+z"][..presses] { tab.press(key) }
  is_undone = presses != 2
  expect has_saved(tab, if is_undone { open } else { kept })
  tab.reload()
  choose(tab, bring_back)
  expect has_saved(tab, if is_undone { kept } else { open })
}

test "clearing the beds by Redo keeps her garden too" {
  hers = garden_of([squash(100)])
  tab = open_garden(hers)
  choose(tab, "Start with bare beds")
  open_text(tab, json.encode(garden_of([melon(100)])))
  choose(tab, "Go back to the sample")
  for key in ["ctrl+z", "ctrl+z", "ctrl+z", "ctrl+shift+z"] { tab.press(key) }
  tab.reload()
  expect tab.count(css(".bar")) == 0
  choose(tab, bring_back)
  expect has_saved(tab, hers)
}

test "undoing an edit, or the opening of a file, leaves the kept garden alone" {
  hers = garden_of([squash(100)])
  tab = open_garden(hers)
  open_text(tab, json.encode(garden_of([melon(100)])))
  tab.type("Cages", "5")
  tab.focus("Add variety")
  for key in ["ctrl+z", "ctrl+shift+z", "ctrl+z", "ctrl+z"] { tab.press(key) }
  expect has_saved(tab, hers)
  tab.type("Cages", "6")
  choose(tab, bring_back)
  expect has_saved(tab, hers)
}

test "she's told if the browser can't keep her garden, and nothing that it held is lost" {
  (open, kept) = (garden_of([squash(100)]), garden_of([melon(100)]))
  is_full = each(true, false)
  tab = open_with_kept(open, kept)
  tab.set_storage_full(is_full)
  choose(tab, each("Start with bare beds", bring_back))
  expect tab.count(css(".toast", showing: "couldn’t keep")) == if is_full { 1 } else { 0 }
  if not is_full { return }

  tab.click("Undo")
  expect tab.texts(css(".planting .name")) == ["1 Squash 100"]
  tab.set_storage_full(false)
  tab.reload()
  expect has_saved(tab, open)
  choose(tab, bring_back)
  expect has_saved(tab, kept)
}

test "she's told if there's room for the sample, but not for her garden beside them" {
  hers = Change.sow(2, 160).applied_to(sample.new_garden())
  tab = open_garden(hers)
  _ = tab.bounding_box("Garden")  // This moves to Chromium, which has room for 5 MiB of text.
  tab.store(:local, "filler", "x".repeat(5 * 1024 * 1024 - json.encode(hers).size * 3 / 2))
  choose(tab, "Go back to the sample")
  expect has_saved(tab, sample.new_garden())
  expect tab.count(css(".toast", showing: "couldn’t keep")) == 1
  tab.click("Undo")
  expect has_saved(tab, hers)
}

test "a file with both melons in one cage changes neither the open garden nor the kept one" {
  (open, kept) = (garden_of([squash(100)]), garden_of([melon(100)]))
  tab = open_with_kept(open, kept)
  file = json.encode(Change.isolate(6, :caged(1)).applied_to(sample.new_garden()))
  open_text(tab, file.replace(json.encode(Isolation.caged(1)), json.encode(Isolation.caged(0))))
  expect tab.has_text(css(".toast"), "nothing has changed") and has_saved(tab, open)
  tab.click("Cancel")
  choose(tab, bring_back)
  expect has_saved(tab, kept)
}

test "two files that are dropped together are refused, and one alone opens" {
  tab = open_tab("/")
  tab.press_in(bar(acorn), "right")
  for (name, planting) in [("squash.json", squash(100)), ("melon.json", melon(100))] {
    tab.add_file(name, "application/json", json.encode(garden_of([planting])).bytes)
  }

  choose(tab, "Open a file…")
  tab.drop_files(css(".drop-zone"), ["squash.json", "melon.json"])
  expect tab.texts(css(".toast")) == ["Open one file at a time. Nothing has changed. ×"]
  tab.click("Cancel")
  expect sown(tab, acorn) == "May 21" and tab.stored(:local, "last_garden") is none
  tab.click("Undo")
  expect sown(tab, acorn) == "May 20" and tab.is_disabled("Undo")
  tab.click("Redo")
  tab.reload()
  expect sown(tab, acorn) == "May 21"

  choose(tab, "Open a file…")
  tab.drop_files(css(".drop-zone"), ["melon.json"])
  expect tab.texts(css(".planting .name")) == ["1 Melon 100"]
  tab.reload()
  choose(tab, bring_back)
  expect sown(tab, acorn) == "May 21"
}

test "whatever files she drops, her garden is still open or can be brought back" {
  set_time_limit(120s)
  hers = garden_of([squash(100), melon(120)])
  tab = open_garden(hers)
  var names = List<Text>()
  for number in 0..each(1..=3) {
    another = json.encode(garden_of([melon(number)]))
    text: Text = if number < 2 { each(another, json.encode(hers), "compost") } else { another }
    names.push("{number}.json")
    tab.add_file(names[number], "application/json", text.bytes)
  }

  choose(tab, "Open a file…")
  tab.drop_files(css(".drop-zone"), names)
  tab.reload()
  if not has_saved(tab, hers) { choose(tab, bring_back) }
  expect has_saved(tab, hers)
}

test "tabs share the kept garden" {
  hers = garden_of([squash(100)])
  (tab, other) = (open_garden(hers), open_tab("/"))
  choose(tab, "Start with bare beds")
  choose(other, bring_back)
  expect has_saved(tab, hers) and tab.count(css(".bar")) == 1
}

test "a sleeping tab's refused replacement keeps nothing" {
  kept = garden_of([melon(100)])
  tab = open_with_kept(garden_of([squash(100)]), kept)
  save_while_asleep(tab, garden_of([squash(101)]))
  choose(tab, each("Start with bare beds", bring_back))
  expect tab.has_text(css(".toast"), "Another tab") and has_saved(tab, garden_of([squash(101)]))
  choose(tab, bring_back)
  expect has_saved(tab, kept)
}

test "a tab brings back the garden that was kept while it slept" {
  newest = garden_of([squash(101)])
  tab = open_with_kept(garden_of([]), garden_of([melon(100)]))
  save_while_asleep(tab, newest, slot: "last_garden")
  choose(tab, bring_back)
  expect has_saved(tab, newest)
}

test "a tab that catches up learns that a garden has been kept" {
  hers = garden_of([squash(100)])
  tab = open_garden(hers)
  save_while_asleep(tab, garden_of([]))
  save_while_asleep(tab, hers, slot: "last_garden")
  tab.type("Cages", "5")
  choose(tab, bring_back)
  expect has_saved(tab, hers)
}
