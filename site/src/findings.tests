import test_tabs { css, open_tab }
import ./helpers/driving { add_corn, choose, open_garden, select, sow }
import ./helpers/landmarks { acorn, zucchini }
import ./helpers/reading { jobs_for, safe_dates, sown, warnings }
import ./model { SmallPlot }
import ./rules/fixtures { garden_of, melon, squash }

with test_tabs

test "the sample's two crossings are spelled out, and the picked crop isn't counted" {
  tab = open_tab("/")
  expect tab.texts(css(".tally")) == ["5 of 9 grown for seed will ripen and come true."]
  expect tab.texts(css(".findings h3")) == [
    "Black Beauty zucchini can cross with Table Queen acorn",
    "Golden Bantam corn can cross with Dakota Black popcorn",
  ]
  expect tab.texts(css(".crossing > p")) == [
    "Both are Cucurbita pepo, and may flower together for 14 days, Jul 11 to Jul 24.",
    "Both are Zea mays, and may flower together for 12 days, Jul 16 to Jul 27.",
  ]
}

test "taking the remedies clears the garden" {
  tab = open_tab("/")
  expect tab.texts(css(".crossing:first-child button"))
    == ["Sow 14 days earlier", "Use cage B", "Sow 14 days later", "Use cage B"]
  tab.click("Table Queen acorn: Sow 14 days later")
  expect sown(tab, acorn) == "Jun 3" and sown(tab, zucchini) == "May 10"
  expect tab.count(css(".stamp")) == 0
  tab.click("Golden Bantam corn: Use cage B")
  expect tab.texts(css(".tally strong")) == ["9 of 9"] and tab.count(css(".stamp")) == 1
}

test "of two safe dates that are equally near, the earlier is offered" {
  tab = open_tab("/")
  choose(tab, "Start with bare beds")
  for name in ["Hopi", "Oaxacan"] { add_corn(tab, name, 20, ["60", "14", "50"]) }
  expect safe_dates(tab) == ["Feb 25 to Apr 30", "Jun 9 to Jun 19"]
  expect tab.texts(css(".remedies"))
    == ["Hopi Sow 20 days earlier Use cage A", "Oaxacan Sow 20 days earlier Use cage A"]
}

test "a third cage is offered to every planting when the first two are busy" {
  tab = open_tab("/")
  offers = css(".crossing button", showing: "Use cage")
  select(tab, "Hale's Best melon")
  tab.click("In cage B")
  expect warnings(tab).size == 2 and tab.count(offers) == 0
  tab.type("Cages", "3")
  expect tab.count(offers) == 4
  for name in [zucchini, acorn, "Golden Bantam corn", "Dakota Black popcorn"] {
    expect tab.is_visible("{name}: Use cage C")
  }
}

test "each planting is offered its own first free cage, whichever of the eight that is" {
  busy_count = each(0..=8)
  var garden = garden_of([squash(100), squash(110)])
  garden.set_cage_count(8)

  // The melons finish flowering before the second squash begins.
  for cage in 0..busy_count { _ = garden.add(melon(82 + cage, isolation: :caged(cage))) }
  tab = open_garden(garden)
  expect tab.is_visible("Squash 110: Use cage A")
  expect tab.count(css(".crossing button", showing: "Use cage"))
    == if busy_count < 8 { 2 } else { 1 }

  letter = "ABCDEFGH".char_list().get(busy_count) else return
  tab.click("Squash 100: Use cage {letter}")
  expect tab.texts(css("[data-cage='{busy_count}'] .turns b")) == ["Squash 100"]
}

test "a leafy crop can be picked early in place of saving its seed" {
  tab = open_tab("/")
  tab.type("Cages", "0")
  tab.click("Broccoli raab: Pick before it blooms")
  expect tab.texts(css(".tally strong")) == ["2 of 8"]
}

test "a double click takes only one remedy" {
  tab = open_tab("/")
  tab.point_at("Table Queen acorn: Sow 14 days later", 20.0, 10.0)
  tab.double_click("Table Queen acorn: Sow 14 days later")
  expect warnings(tab).size == 1
}

test "a late planting is offered the last day that's in time" {
  tab = open_tab("/")
  select(tab, acorn)
  tab.type("Sow on: month", "Jul")
  tab.click("Table Queen acorn: Sow 32 days earlier")
  expect sown(tab, acorn) == "Jun 18" and tab.count(css(".late")) == 0
}

test "seed that ripens after New Year says “next year” everywhere but in Fig. 2’s drawing" {
  tab = open_tab("/")
  sow(tab, acorn, "Oct", 1)
  expect tab.texts(css(".inspector .date")) == ["Oct 1", "Nov 25", "Dec 19", "Feb 2"]
  expect tab.texts(css("[data-id='2'] .finish")) == ["Feb 2 next year"]
  expect tab.texts(css(".late > p"))
    == ["Its seed needs until Feb 2 next year, 105 days past the first frost."]
  expect jobs_for(tab, acorn)[1..]
    == ["Feb 2 next year: Seed would be ripe now, but frost comes first"]
  expect tab.texts(css(".frost-tag")) == ["105 days past frost", "105 days past frost"]
  expect tab.texts(css(".late button")) == ["Sow 105 days earlier"]
}

test "when nothing would help, the page says so" {
  tab = open_tab("/")
  tab.type("Cages", "0")
  tab.type("Flowering margin", "21")
  expect tab.has_text(css(".crossing:first-child"), "no safe date outdoors, and no cage is free")
}

test "the warnings and the tally agree with a walk through the season" (plot: SmallPlot) {
  garden = plot.garden()
  tab = open_garden(garden)
  expect warnings(tab) == model.warnings(garden)

  coming_true = model.job_sheet(garden).count(row => row.ends_with("Collect seed"))
  grown = garden.plantings.count((_, it) => it.isolation != :picked)
  tally: List<Text> = if grown == 0 { [] } else { ["{coming_true} of {grown}"] }
  expect tab.texts(css(".tally strong")) == tally
}
