import json
import test_tabs { css, open_tab }
import ./helpers/driving { mark, open_garden, propose, save_while_asleep, sow }
import ./helpers/landmarks { acorn, bar, corn, popcorn, zucchini }
import ./helpers/reading { outcome, sown, tally, unsolved }
import ./rules/calendar { Calendar }
import ./rules/catalog { Crop, Packet }
import ./rules/change { Change }
import ./rules/fixtures { garden_of, squash }
import ./rules/garden { Garden, Season }
import ./rules/planting { Planting, Timing }
import ./rules/sample

with test_tabs

test "the sample's proposal can be canceled, or accepted as one step" {
  tab = open_tab("/")
  before = tab.screen()
  expect propose(tab)
    == ["{zucchini}: move from May 10 to Apr 26.", "{corn}: move from May 12 to Apr 30."]
  expect tab.texts(css(".outcome")) == ["5 of 9 becomes 9 of 9 coming true."]
  expect unsolved(tab).is_empty()
  tab.click("Cancel")
  expect tab.screen() == before and tab.stored(:local, "garden") is none

  tab.click("Suggest a plan")
  tab.click("Accept")
  expect tally(tab) == "9 of 9, All clear"
  expect sown(tab, zucchini) == "Apr 26" and sown(tab, corn) == "Apr 30"

  expect propose(tab).is_empty() and not tab.is_visible("Accept")
  expect tab.has_text(css(".outcome"), "There’s nothing to change.")
  tab.click("Cancel")
  tab.click("Undo")
  expect sown(tab, zucchini) == "May 10" and sown(tab, corn) == "May 12" and tab.is_disabled("Undo")
}

test "a proposal can't be accepted once another tab has moved the acorn, heard or not" {
  is_heard = each(true, false)
  tab = open_tab("/")
  tab.click("Suggest a plan")
  if is_heard {
    other = open_tab("/")
    for _ in 0..2 { other.press_in(bar(acorn), "shift+right") }
  } else {
    newest = Change.sow(2, Calendar.northern.day(:june, 3)).applied_to(sample.new_garden())
    save_while_asleep(tab, newest)
    tab.click("Accept")
  }

  expect tab.has_text(css("dialog .alert"), "The garden has changed")
    and not tab.is_visible("Accept")
  tab.click("Suggest again")
  expect tab.texts(css(".changes li")) == ["{corn}: move from May 12 to Apr 30."]
  tab.click("Accept")
  expect sown(tab, zucchini) == "May 10" and sown(tab, acorn) == "Jun 3"
  expect tally(tab) == "9 of 9, All clear"
}

test "two plantings move together where neither could alone" {
  tab = open_tab("/")
  tab.type("Flowering margin", "10")
  expect tab.count(css(".crossing:last-child button", showing: "Sow")) == 0
  expect propose(tab) == [
    "{acorn}: move from May 20 to Jun 17.",
    "{corn}: move from May 12 to Apr 26.",
    "{popcorn}: move from May 8 to May 18.",
  ]
  expect outcome(tab) == "5 of 9, 9 of 9"
}

test "nothing that's sown is moved, and nothing is moved to a day that has passed" {
  tab = open_tab("/")
  mark(tab, zucchini)
  expect propose(tab)
    == ["{acorn}: move from May 20 to Jun 3.", "{popcorn}: move from May 8 to May 20."]
  expect outcome(tab) == "5 of 9, 9 of 9"
}

test "what's sown can still be caged, for as long as the cages last" {
  tab = open_tab("/")
  for name in [zucchini, acorn, corn, popcorn] { mark(tab, name) }
  expect propose(tab) == ["{acorn}: put in cage B."] and outcome(tab) == "5 of 9, 7 of 9"
  expect unsolved(tab) == ["{corn} can cross with {popcorn}.", "{popcorn} can cross with {corn}."]
  tab.click("Cancel")
  tab.type("Cages", "3")
  expect propose(tab) == ["{acorn}: put in cage B.", "{popcorn}: put in cage C."]
  expect outcome(tab) == "5 of 9, 9 of 9"
}

test "a cage is used where no dates would do" {
  var garden = sample.new_garden()
  _ = garden.add(Packet.delicata.sown_on(Calendar.northern.day(:may, 15)))
  tab = open_garden(garden)
  expect propose(tab) == [
    "{zucchini}: move from May 10 to Apr 26.",
    "{corn}: move from May 12 to Apr 30.",
    "Delicata squash: put in cage B.",
  ]
  expect outcome(tab) == "5 of 10, 10 of 10"
}

test "a late planting is moved, and a caged one that's too early is only named" {
  tab = open_tab("/")
  sow(tab, "Waltham butternut", "Jul", 1)
  sow(tab, "Mizuna", "Feb", 6)
  expect propose(tab) == [
    "{zucchini}: move from May 10 to Apr 26.",
    "Waltham butternut: move from Jul 1 to Jun 8.",
    "{corn}: move from May 12 to Apr 30.",
  ]
  expect outcome(tab) == "3 of 9, 8 of 9" and unsolved(tab) == ["Mizuna would flower too early."]
}

test "a planting that's moved in one round and caged in the next is listed once" {
  var garden = Garden(sample.new_garden().season, 3, 1)
  for packet in [Packet.zucchini, :acorn, :delicata, :pumpkin] {
    _ = garden.add(packet.sown_on(Calendar.northern.day(:may, 10)))
  }

  tab = open_garden(garden)
  expect propose(tab) == [
    "{acorn}: move from May 10 to Jun 3.",
    "Delicata squash: put in cage A.",
    "Small Sugar pumpkin: move from May 10 to Jun 10, and put in cage A.",
  ]
  expect outcome(tab) == "0 of 4, 4 of 4"
  tab.click("Accept")
  expect tab.texts(css(".bar .start, .bar .cage"))
    == ["May 10", "Jun 3", "May 10", "A", "Jun 10", "A"]
}

fn corn_patch(count: Int) -> Garden {
  var garden = Garden(sample.new_garden().season, 0, 0)
  for number in 1..=count {
    _ = garden.add(Planting {
      ..Packet.sweet_corn.sown_on(Calendar.northern.day(:april, 26)),
      name: "Corn {number}",
      timing: Timing { to_flower: 60, in_flower: 7, to_ripen: 50 },
    })
  }

  garden
}

test "eight of a species are spread out in row order" {
  tab = open_garden(corn_patch(8))
  dates = ["May 3", "May 10", "May 17", "May 24", "May 31", "Jun 7", "Jun 14"]
  expect propose(tab) == List.filled_by(7, at => "Corn {at + 2}: move from Apr 26 to {dates[at]}.")
  expect outcome(tab) == "0 of 8, 8 of 8" and tab.count(css(".crowded")) == 0
}

test "nine of a species are too many" {
  tab = open_garden(corn_patch(9))
  expect propose(tab).is_empty() and not tab.is_visible("Accept") and unsolved(tab).size == 9
  expect tab.texts(css(".crowded"))
    == ["Zea mays has too many open plantings, more than 8, so it’s left alone."]
}

test "when nothing helps, it says so, and gives every reason" {
  slow = Planting { ..squash(10), timing: Timing { to_flower: 50, in_flower: 300, to_ripen: 30 } }
  tab = open_garden(garden_of([slow, Planting { ..slow, name: "Twin" }]))
  expect propose(tab).is_empty() and not tab.is_visible("Accept") and outcome(tab) == "0 of 2"
  expect tab.has_text(css(".outcome"), "no date or cage was found that helps")
  expect unsolved(tab)[1]
    == "Twin would flower too early, and won’t ripen before frost, and can cross with Squash 10."
}

test "bare beds have nothing to change" {
  tab = open_garden(garden_of([]))
  expect propose(tab).is_empty() and outcome(tab) == "0 of 0"
}

test "no plan is suggested under the banner" {
  tab = open_tab("/")
  tab.click("Suggest a plan")
  tab.store(:local, "garden", json.encode(garden_of([squash(100), squash(100)])))
  expect tab.is_disabled("Suggest again")
  tab.click("Cancel")
  expect tab.is_disabled("Suggest a plan")
}

test "sixty varieties, eight to a species and with a whole year to move in, are all solved" {
  set_time_limit(120s)
  var garden = Garden(Season { last_frost: 0, first_frost: 364 }, 3, 8)
  for number in 0..60 {
    _ = garden.add(Planting {
      name: "Variety {number}",
      species: Crop.all[number / 8].species(),
      timing: Timing { to_flower: 1, in_flower: 1 + number % 30, to_ripen: 1 },
      sown: 364,
    })
  }

  tab = open_garden(garden)
  tab.resize(390, 800)
  expect propose(tab).size == 60 and outcome(tab) == "0 of 60, 60 of 60"
  expect tab.bounding_box(css(".outcome")).y > 0.0
  tab.click("Accept")
  expect tally(tab) == "60 of 60, All clear" and tab.count(css(".turn")) == 0
}
