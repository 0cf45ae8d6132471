import test_tabs { open_tab, role }

with test_tabs

test "the page opens on the sample garden" {
  tab = open_tab("/")
  expect tab.is_visible(role(:heading, "Flowering Overlap Planner"))
  expect tab.is_visible("Black Beauty zucchini")
}
