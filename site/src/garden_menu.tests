import json
import test_tabs { css, open_blank_tab, open_tab }
import ./helpers/driving { choose, open_text, select }
import ./helpers/landmarks { acorn, bar }
import ./helpers/reading { notices, sown, tally }
import ./rules/change { Change }
import ./rules/sample

with test_tabs

test "a saved file opens in someone else's browser" {
  tab = open_tab("/")
  tab.press_in(bar(acorn), "shift+right")
  choose(tab, "Save to a file")
  friend = open_tab("/", browser: "friend")
  open_text(friend, tab.downloads()[0].text())
  expect sown(friend, acorn) == "May 27"
  expect friend.texts(css(".jobs tr")) == tab.texts(css(".jobs tr"))
}

test "a file that's damaged, or that books a cage twice, is refused" {
  tab = open_tab("/")
  choose(tab, "Save to a file")
  saved = tab.downloads()[0].text()
  open_text(tab, saved.replace(`"margin":3`, each(`"margin":20`, `"margin":-1`, "oops")))
  expect tab.has_text(css(".toast"), "nothing has changed")
  tab.click("Cancel")
  expect tab.is_disabled("Undo")
}

test "a file with a repeated variety or a shortened species opens, and the row is named" {
  (from, to, variety, advice) = each(
    ("Broccoli raab", "mizuna", "Mizuna", "That variety is already in the garden."),
    ("Cucurbita moschata", "C. pepo", "Waltham butternut", "Write out both words"),
  )
  tab = open_tab("/")
  choose(tab, "Save to a file")
  open_text(tab, tab.downloads()[0].text().replace(from, to))
  expect tab.has_text(css(".alert"), "until you edit “{variety}”. {advice}")
  tab.click("Undo")
  expect tab.count(css(".alert")) == 0
}

test "a file with a mark in a species opens under the banner, and is mended in the form" {
  file = json.encode(Change.isolate(5, :caged(1)).applied_to(sample.new_garden()))
  row = `acorn","species":"Cucurbita pepo`
  tab = open_tab("/")
  open_text(tab, file.replace(row, "{row};"))
  expect tab.has_text(css(".alert"), "may be wrong until you edit “{acorn}”")
  expect tally(tab) == "9 of 9"

  select(tab, acorn)
  tab.click("Edit")
  tab.type("Species", "Cucurbita pepo")
  tab.click("Save")
  expect tab.count(css(".alert")) == 0
  expect tab.has_text(css(".crossing"), "Jul 11 to Jul 24")
}

test "a file with two names that differ by a doubled space opens under the banner" {
  tab = open_tab("/")
  open_text(tab, json.encode(sample.new_garden()).replace(acorn, "Black  Beauty zucchini"))
  expect tab.has_text(css(".alert"), "That variety is already in the garden.")
}

test "bare beds keep the settings and say what to do, and the sample can come back" {
  tab = open_tab("/")
  tab.type("Cages", "3")
  choose(tab, "Start with bare beds")
  expect tab.value("Cages") == "3" and tab.count(css(".bar")) == 0
  expect tab.is_visible("The beds are bare. Add a variety to begin.")
  expect tab.is_visible("Nothing is being grown for seed yet.")
  expect tab.is_visible("There are no jobs until something is sown.")
  choose(tab, "Go back to the sample")
  expect tab.value("Cages") == "2" and tab.count(css(".bar")) == 10
  tab.click("Undo")
  expect tab.count(css(".bar")) == 0
}

test "going back to the sample does nothing while the unchanged sample is open" {
  tab = open_tab("/")
  choose(tab, "Go back to the sample")
  expect notices(tab).is_empty() and tab.is_disabled("Undo")
  tab.click("Garden")
  expect tab.is_disabled("Bring back the last garden")
}

test "if the saved garden can't be read, the page says why it shows the sample" {
  tab = open_blank_tab()
  tab.store(:local, "garden", "compost")
  tab.visit("/")
  expect tab.has_text(css(".alert"), "couldn’t be read") and tab.count(css(".bar")) == 10
}
