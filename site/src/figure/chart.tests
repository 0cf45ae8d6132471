import test_tabs { css, open_tab }
import ../helpers/driving { open_garden, select, sow }
import ../helpers/landmarks { acorn, zucchini }
import ../helpers/reading { dates_under }
import ../rules/fixtures { garden_of, melon }
import ../rules/planting { Planting, Timing }

with test_tabs

test "varieties are grouped by species" {
  tab = open_tab("/")
  expect tab.texts(css(".relatives h2 i"))
    == ["Cucurbita pepo", "Cucurbita moschata", "Zea mays", "Cucumis melo", "Brassica rapa"]
  expect tab.texts(css("[aria-label='Zea mays'] .name"))
    == ["4 Golden Bantam corn", "5 Dakota Black popcorn"]
}

test "the months and the frosts lie over their dates" {
  tab = open_tab("/")
  expect tab.texts(css(".month"))[3].lower_ascii() == "jun"
  expect dates_under(tab, ".month")[3] == "Jun 1 to Jun 30"
  expect dates_under(tab, ".drawing .frost") == ["Mar 1 to Apr 25", "Oct 21 to Nov 30"]
}

test "each stage of a bar lies over its dates" {
  tab = open_tab("/")
  expect dates_under(tab, "[data-id='1'] .growing") == ["May 10 to Jun 23"]
  expect dates_under(tab, "[data-id='1'] .flowering") == ["Jun 24 to Jul 21"]
  expect dates_under(tab, "[data-id='1'] .margin") == ["Jun 21 to Jul 24"]
  expect dates_under(tab, "[data-id='1'] .ripening") == ["Jul 22 to Sep 4"]
  expect tab.texts(css("[data-id='1'] .bar > span")) == ["May 10", "Sep 4"]
}

test "a picked crop's bar stops before even an early bloom" {
  tab = open_tab("/")
  expect dates_under(tab, "[data-id='10'] .bar > div") == ["Apr 8 to May 29"]
}

test "hatching joins each pair's bars on the days that they share" {
  tab = open_tab("/")
  expect dates_under(tab, ".band") == ["Jul 11 to Jul 24", "Jul 16 to Jul 27"]
  expect dates_under(tab, "[data-id='5'] .exposed") == ["Jul 16 to Jul 27"]
  expect tab.count(css(".exposed")) == 4

  band = tab.bounding_boxes(css(".band"))[0]
  blooms = tab.bounding_boxes(css(".bar .flowering"))
  expect blooms[..3].map(bloom => bloom.overlaps(band)) == [true, true, false]
}

test "a cage is drawn over the flowering and its margin, and again in the cage's own row" {
  tab = open_tab("/")
  turns: List<Text> = ["Jul 10 to Aug 16", "May 18 to Jun 17"]
  expect dates_under(tab, ".bar .mesh") == turns
  expect dates_under(tab, "[data-cage='0'] .mesh") == turns.reversed()
  expect tab.texts(css("[data-cage] .lane")) == ["8 7", "Free all season"]
  expect tab.texts(css("[data-cage='0'] li"))
    == ["8 Mizuna, May 18 to Jun 17", "7 Armenian cucumber, Jul 10 to Aug 16"]
}

test "every turn's whole name and dates are shown, on a phone and on paper too" {
  name = "Grandmother’s long green Armenian cucumber from the market in Gyumri, 1974"
  brief = Timing { to_flower: 50, in_flower: 1, to_ripen: 30 }
  tab = open_garden(garden_of(List.filled_by(3, turn => Planting {
    ..melon(100 + turn, isolation: :caged(0)),
    name: "{name} {turn}",
    timing: brief,
  })))

  for (width, is_printing) in [(1280, false), (340, false), (720, true)] {
    tab.resize(width, 800)
    tab.set_printing(is_printing)
    expect tab.texts(css(".turns li"))
      == ["1 {name} 0, May 31", "2 {name} 1, Jun 1", "3 {name} 2, Jun 2"]
    expect not tab.overflows_horizontally(css(".rota"))
    labels = tab.bounding_boxes(css(".turns li"))
    expect not labels[0].overlaps(labels[1]) and not labels[1].overlaps(labels[2])
  }
}

test "among three relatives, the hatching runs between the two that are uncaged" {
  (caged, top_id, bottom_id) = each(("Broccoli raab", 8, 10), ("Mizuna", 9, 10))
  tab = open_tab("/")
  for (name, choice) in [
    ("Mizuna", "In the open"),
    ("Pak choi", "In the open"),
    (caged, "In cage B"),
  ] {
    select(tab, name)
    tab.click(choice)
  }

  expect tab.texts(css(".bar .cage")) == ["A", "B"]
  band = tab.bounding_box(css("[aria-label='Brassica rapa'] .band"))
  top = tab.bounding_box(css("[data-id='{top_id}'] .flowering"))
  bottom = tab.bounding_box(css("[data-id='{bottom_id}'] .flowering"))
  expect top.y < band.y < top.y + top.height
  expect bottom.y < band.y + band.height < bottom.y + bottom.height
}

test "the tag for too early is at the spring end, clear of every name and bar" {
  tab = open_tab("/")
  sow(tab, zucchini, "Jan", 22)
  for (width, is_printing) in [
    (1280, false), (800, false), (390, false), (340, false), (720, true),
  ] {
    tab.resize(width, 800)
    tab.set_printing(is_printing)
    tag = tab.bounding_box(css(".lane .frost-tag"))
    expect (tag.x - tab.bounding_box(css(".spring")).x).abs() < 5.0
    expect tag.overlaps(tab.bounding_box(css("[data-id='1']")))
    expect not tab.bounding_boxes(css(".name, .bar, .bar > span")).any(box => box.overlaps(tag))
  }
}

test "hatching still joins two bars when a tag makes a row taller" {
  tab = open_tab("/")
  tab.resize(each(390, 1280), 800)
  sow(tab, zucchini, "Mar", 1)
  sow(tab, acorn, "Mar", 5)
  expect tab.count(css(".lane .frost-tag")) == 1
  band = tab.bounding_boxes(css(".band"))[0]
  middles = tab.bounding_boxes(css(".bar .flowering")).map(box => box.y + box.height / 2.0)
  expect (band.y - middles[0]).abs() < 1.0 and (band.y + band.height - middles[1]).abs() < 1.0
}
