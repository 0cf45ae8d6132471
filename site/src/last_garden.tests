// The garden that's kept when another takes its place.
import test_tabs { css, open_tab, role }
import ./reading { acorn, choose, sow, sown }

with test_tabs

const bring_back = "Bring back the last garden"

test "her garden outlasts starting over and a reload, and changes places with the next" {
  tab = open_tab("/")
  tab.click("Garden")
  expect tab.is_disabled(bring_back)
  tab.press("escape")
  sow(tab, acorn, "Jun", 10)
  tab.type("Flowering margin", "5")
  for item in ["Start with bare beds", "Go back to the sample", "Start with bare beds"] {
    choose(tab, item)
  }

  tab.reload()
  tab.click("Add variety")
  tab.type("Variety", "pumpk")
  tab.click(role(:option, "Small Sugar pumpkin"))
  tab.click("Save")

  choose(tab, bring_back)
  expect tab.count(css(".bar")) == 10 and sown(tab, acorn) == "Jun 10"
  expect tab.value("Flowering margin") == "5"
  choose(tab, bring_back)
  expect tab.texts(css(".planting .name")) == ["1 Small Sugar pumpkin"]
  expect tab.value("Flowering margin") == "3"
}
