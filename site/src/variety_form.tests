import test_tabs { BrowserTab, css, open_tab, role }
import ./helpers/driving { choose, save_as, select }
import ./helpers/landmarks { acorn, zucchini }
import ./helpers/reading { sown, warnings }

with test_tabs

test "a packet fills the form, and the new variety is selected and checked" {
  tab = open_tab("/")
  tab.click("Add variety")
  tab.type("Variety", "pumpk")
  tab.click(role(:option, "Small Sugar pumpkin"))
  expect tab.value("Species") == "Cucurbita pepo"
  tab.type("Sowing date: month", "Jun")
  tab.click("Save")
  expect tab.texts(css(".inspector .date")) == ["Jun 9", "Aug 3", "Aug 30", "Oct 19"]
  expect warnings(tab).size == 3
  expect warnings(tab).has("Table Queen acorn can cross with Small Sugar pumpkin")
}

test "a species that isn't in the catalog crosses too, and is offered the next time" {
  tab = open_tab("/")
  tab.click("Add variety")
  save_as(tab, "Envy", "zinnia  ELEGANS", ["40"; 3])
  tab.click("Add variety")
  tab.type("Species", "zinn")
  expect tab.texts(css("[role=listbox] [role=option]")) == ["Zinnia elegans"]
  save_as(tab, "Polar Bear", "Zinnia elegans var. alba", ["40"; 3])
  expect warnings(tab).has("Envy can cross with Polar Bear")
}

test "a species that's pasted with a comma after it still crosses" {
  tab = open_tab("/")
  tab.click("Add variety")
  save_as(tab, "Costata", "Cucurbita pepo, Romanesco group", ["35"; 3])
  expect warnings(tab).has("Black Beauty zucchini can cross with Costata")
}

test "a species that's pasted in brackets, or with an invisible character, still crosses" {
  tab = open_tab("/")
  tab.click("Add variety")
  save_as(tab, "Costata", each("(Cucurbita pepo)", "Cucurbita \u{200b}pepo"), ["35"; 3])
  expect warnings(tab).has("Black Beauty zucchini can cross with Costata")
}

test "a misspelled species is pointed out" {
  tab = open_tab("/")
  tab.click("Add variety")
  tab.type("Species", "Curcubita pepo")
  expect tab.count(css(".new-species")) == 1
  tab.type("Species", "Cucurbita pepo")
  expect tab.count(css(".new-species")) == 0
}

test "half of a species that she added earlier is pointed out too" {
  tab = open_tab("/")
  tab.click("Add variety")
  save_as(tab, "Brandywine", "Solanum lycopersicum", ["40"; 3])
  tab.click("Add variety")
  tab.type("Species", "Solanum lyco")
  expect tab.count(css(".new-species")) == 1
}

test "the form points out a species exactly if saving would start a new one" {
  set_time_limit(120s)
  tab = open_tab("/")
  tab.click("Add variety")
  save_as(tab, "Sumpweed", "Iva annua", ["40"; 3])
  tab.click("Add variety")
  save_as(tab, "Second", "", ["40"; 3])

  // These are the ways to stop partway through a species, as the list writes it.
  for listed in ["Iva annua", "Zea mays", "mays sweet"] {
    for length in 3..=listed.size {
      tab.type("Species", listed[..length])
      is_pointed_out = tab.count(css(".new-species")) == 1
      tab.press("enter")
      expect is_pointed_out == (tab.count(css(".relatives")) == 7)
      if tab.count(css("form")) == 0 {
        tab.click("Undo")
        tab.click("Add variety")
        save_as(tab, "Second", "", ["40"; 3])
      }
    }
  }
}

test "a form with a mistake says what it is, and saves nothing" {
  (name, species, days, advice) = each(
    (" ", "Zea mays", "9", "Give the variety a name."),
    ("MIZUNA ", "Zea mays", "9", "That variety is already in the garden."),
    ("Hopi", "", "9", "Say which species it is"),
    ("Hopi", "Z. mays", "9", "Write out both words"),
    ("Hopi", "maize", "9", "Write out both words"),
    ("Hopi", "sweet corn", "9", "Write out both words"),
    ("Hopi", "Zea mays", "", "Fill in the days"),
  )
  tab = open_tab("/")
  tab.click("Add variety")
  save_as(tab, name, species, [days; 3])
  expect tab.has_text(css("form .alert"), advice)
  tab.click("Cancel")
  expect tab.is_disabled("Undo")
}

test "a stage has to last from 1 to 365 days" {
  days = each("0", "366", "2.5", "soon")
  tab = open_tab("/")
  tab.click("Add variety")
  save_as(tab, "Hopi", "Zea mays", [days; 3])
  expect tab.count(css("form")) == 1 and tab.count(css(".bar")) == 10
}

test "an edit keeps the cage, and one that's abandoned leaves nothing behind" {
  tab = open_tab("/")
  select(tab, "Mizuna")
  tab.click("Edit")
  tab.type("Days to first flower", "9")
  tab.press("escape")
  tab.click("Edit")
  tab.type("Days in flower", "30")
  tab.click("Save")
  expect tab.texts(css(".inspector .length")) == ["50 days", "30 days", "35 days"]
  expect tab.count(css(".turn")) == 2
}

test "an edit that runs into another's turn loses the cage, and says so under the new name" {
  tab = open_tab("/")
  select(tab, "Mizuna")
  tab.click("Edit")
  tab.type("Variety", "Kyona")
  tab.type("Days in flower", "60")
  tab.click("Save")
  expect tab.is_visible("Kyona is out of cage A, since another planting needs it then.")
  expect tab.texts(css(".turns b")) == ["Armenian cucumber"]
}

test "an edit doesn't land on a new variety that has been given the same id" {
  (tab, other) = (open_tab("/"), open_tab("/"))
  select(tab, zucchini)
  tab.click("Edit")
  choose(other, "Start with bare beds")
  other.click("Add variety")
  save_as(other, "Hopi", "Zea mays", ["40"; 3])
  tab.click("Save")
  expect tab.texts(css(".planting .name")) == ["1 Hopi", "2 {zucchini}"]
  expect tab.has_text(css(".toast"), "added as a new variety")
}

const retypings: List<(Text, Text)> = [
  ("Species", "Zea mays"),
  ("Days to first flower", "31"),
  ("Days in flower", "32"),
  ("Days more to ripen", "33"),
  ("Sowing date: day", "4"),
]

fn retype(tab: BrowserTab, field: Str, text: Str) {
  select(tab, zucchini)
  tab.click("Edit")
  tab.type(field, text)
}

test "when two tabs edit one variety, what each changed is kept" {
  index = each(0..retypings.size)
  (mine, theirs) = (retypings[index], retypings[(index + 1) % retypings.size])
  (tab, other) = (open_tab("/"), open_tab("/"))
  retype(tab, mine.0, mine.1)
  retype(other, theirs.0, theirs.1)
  other.click("Save")
  tab.click("Save")
  tab.click("Edit")
  expect tab.value(mine.0) == mine.1 and tab.value(theirs.0) == theirs.1
  expect tab.count(css(".bar")) == 10
}

test "an edit isn't lost if another tab removes or renames the variety" {
  is_removed = each(true, false)
  (tab, other) = (open_tab("/"), open_tab("/"))
  retype(tab, "Days in flower", "33")
  if is_removed {
    select(other, zucchini)
    other.click("Remove")
  } else {
    retype(other, "Variety", "Cocozelle")
    other.click("Save")
  }

  tab.click("Save")
  expect tab.texts(css(".inspector .length")) == ["45 days", "33 days", "45 days"]
  expect tab.count(css(".planting", showing: "Cocozelle")) == if is_removed { 0 } else { 1 }
}

test "removing a variety removes its warning, and can be undone" {
  tab = open_tab("/")
  select(tab, acorn)
  tab.click("Remove")
  expect warnings(tab).size == 1 and tab.count(css(".inspector")) == 0
  tab.click("Undo")
  expect warnings(tab).size == 2 and sown(tab, acorn) == "May 20"
}
