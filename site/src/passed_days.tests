// What the page offers once a marked sowing shows that some days have passed.
import test_tabs { BrowserTab, css, open_tab }
import ./helpers/driving { mark, open_garden, propose, select, sow }
import ./helpers/landmarks { acorn, cucumber, mark_box, raab }
import ./helpers/reading { jobs_for, outcome, tally, unsolved }
import ./rules/fixtures { garden_of, marked, melon, squash }
import ./rules/planting { Planting, Timing }

with test_tabs

// The mizuna's cage would go on on May 18, and the raab's on May 20. Each would be picked the day
// before.
fn open_with_mizuna_uncaged() -> BrowserTab {
  tab = open_tab("/")
  select(tab, "Mizuna")
  tab.click("In the open")
  tab.click("Close")
  tab
}

// Returns what's offered to the mizuna and to the raab, or why nothing is.
fn offers(tab: BrowserTab) -> List<Text> { tab.texts(css(".crossing:last-child .choices")) }

const too_late = "It’s already sown, and it’s too late to cage or pick it."

test "two that have been crossing for days have no remedy, and their seed isn't called true" {
  tab = open_with_mizuna_uncaged()
  for name in ["Mizuna", raab, cucumber] { mark(tab, name) }
  expect offers(tab) == [too_late, too_late]
  expect propose(tab)
    == ["{acorn}: move from May 20 to Jun 3.", "Dakota Black popcorn: move from May 8 to Jun 1."]
  expect unsolved(tab) == ["Mizuna can cross with {raab}.", "{raab} can cross with Mizuna."]
  tab.click("Accept")
  expect tally(tab) == "7 of 9"
  expect jobs_for(tab, "Mizuna")[1] == "Jul 19: Collect seed, and label it as possibly crossed"
  expect jobs_for(tab, raab)[1] == "Jul 20: Collect seed, and label it as possibly crossed"

  // She may have caged it in time, and only be recording that now.
  select(tab, raab)
  tab.click("In cage A")
  expect tally(tab) == "9 of 9, All clear"
}

const cage = "Use cage A"
const both = "Use cage A Pick before it blooms"

test "a cage or a picking is offered until the very day of its job" {
  (today, for_mizuna, for_raab, proposed) = each(
    (17, both, both, "9 of 9"),
    (18, cage, both, "9 of 9"),
    (19, too_late, both, "9 of 9"),
    (20, too_late, cage, "9 of 9"),
    (21, too_late, too_late, "7 of 9"),
  )
  tab = open_with_mizuna_uncaged()
  for name in ["Mizuna", raab] { mark(tab, name) }
  sow(tab, "Pak choi", "May", today)
  tab.click(css(mark_box))
  expect offers(tab) == [for_mizuna, for_raab]
  expect propose(tab).has("{raab}: put in cage A.") == (today <= 20)
  expect outcome(tab) == "3 of 9, {proposed}"
}

test "a planting that isn't marked can only be sown later, once its cage's day has passed" {
  tab = open_with_mizuna_uncaged()
  mark(tab, cucumber)
  expect offers(tab) == ["Sow 61 days later", "Sow 57 days later"]
}

test "the reason for having no remedy blames the cages only if none is free" {
  (cages, for_squash, for_mizuna) = each(
    ("0", "and no cage is free", "no cage is free, and it’s too late to pick it"),
    ("2", "and it’s too late to cage it", "and it’s too late to cage or pick it"),
  )
  tab = open_with_mizuna_uncaged()
  tab.type("Cages", cages)
  sow(tab, "Pak choi", "Jul", 12)
  tab.click(css(mark_box))
  mark(tab, "Mizuna")
  expect tab.texts(css(".crossing:first-child small"))[0]
    == "It has no safe date outdoors from Jul 12 on, {for_squash}."
  expect offers(tab)[0] == "It’s already sown, {for_mizuna}."
}

test "a frost warning that has no remedy says why too" {
  // It's in time if it's sown by Aug 15, and a cage would go on 16 days before the sowing.
  late = Planting { ..squash(250), timing: Timing { to_flower: 5, in_flower: 20, to_ripen: 30 } }
  caged = Planting { ..late, isolation: :caged(0) }
  (planting, today, offer) = each(
    (marked(late), 100, "It’s already sown."),
    (late, 226, "Sow 24 days earlier"),
    (late, 227, "It has no safe date outdoors from Aug 16 on."),
    (caged, 210, "Sow 24 days earlier"),
    (caged, 211, "It has no safe date outdoors from Jul 31 on that leaves time to cage it."),
  )
  tab = open_garden(garden_of([planting, marked(melon(today, isolation: :picked))], margin: 21))
  expect tab.texts(css(".late .choices")) == [offer]
}
