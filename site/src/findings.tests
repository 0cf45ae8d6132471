import test_tabs { css, open_tab }

with test_tabs

test "the sample's two crossings are spelled out, and the picked crop isn't counted" {
  tab = open_tab("/")
  expect tab.texts(css(".tally")) == ["5 of 9 grown for seed will ripen and come true."]
  expect tab.texts(css(".findings h3")) == [
    "Black Beauty zucchini can cross with Table Queen acorn",
    "Golden Bantam corn can cross with Dakota Black popcorn",
  ]
  expect tab.texts(css(".crossing > p")) == [
    "Both are Cucurbita pepo, and may flower together for 14 days, Jul 11 to Jul 24.",
    "Both are Zea mays, and may flower together for 12 days, Jul 16 to Jul 27.",
  ]
}
