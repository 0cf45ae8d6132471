import test_tabs { BrowserTab, css, open_tab }
import ../helpers/driving { ask_to_put_off, grab, open_garden, pull, select }
import ../helpers/landmarks { acorn, bar, cucumber, zucchini }
import ../helpers/reading { dates_under, pixels_per_day, safe_dates, sown, tally, warnings }
import ../rules/fixtures { garden_of, marked, melon, squash }

with test_tabs

test "dragging a bar moves it alone, and its hatching goes on the day that they part" {
  tab = open_tab("/")
  others = ".planting:not([data-id='2']) .bar"
  before = dates_under(tab, others)
  x = grab(tab, acorn)
  pull(tab, x, 13)
  expect dates_under(tab, ".band") == ["Jul 24 to Jul 24", "Jul 16 to Jul 27"]
  expect tab.has_text(css(".crossing"), "for 1 day, Jul 24. They only meet within the margin.")
  pull(tab, x, 14)
  expect dates_under(tab, ".band") == ["Jul 16 to Jul 27"]
  tab.pointer_up()
  expect sown(tab, acorn) == "Jun 3" and dates_under(tab, others) == before

  tab.click("Undo")
  expect sown(tab, acorn) == "May 20" and tab.is_disabled("Undo")
}

test "a click that slips only selects, and a drag can still come back to a single day" {
  tab = open_tab("/")
  tab.resize(1440, 900)  // A day is about 3 pixels wide.
  x = grab(tab, acorn)
  tab.point_at(css(".drawing"), x + 4.0, 100.0)
  tab.pointer_up()
  expect tab.texts(css(".inspector h2")) == [acorn]
  expect sown(tab, acorn) == "May 20" and tab.is_disabled("Undo")

  tab.point_at(css(".drawing"), grab(tab, acorn) + 20.0, 100.0)
  pull(tab, x, 1)
  tab.pointer_up()
  expect sown(tab, acorn) == "May 21"
}

test "a bar follows a mouse or a finger exactly if it has been 5 pixels to either side" {
  set_time_limit(120s)
  is_finger = each(false, true)
  tab = open_tab("/")
  tab.resize(1440, 900)
  select(tab, acorn)
  drawing = css(".drawing")
  (box, frame) = (tab.bounding_box(bar(acorn)), tab.bounding_box(drawing))
  (x, y) = (box.x - frame.x + 10.0, box.y - frame.y + 15.0)

  // Each is a distance from the press in pixels, and the date that's there.
  stops = [(-5, "May 18"), (-4, "May 19"), (2, "May 21"), (4, "May 21"), (5, "May 22")]
  for (first, _) in stops {
    for (last, date) in stops {
      if is_finger { tab.finger_down(drawing, x, y) } else { _ = grab(tab, acorn) }
      for offset in [first, last] {
        // Going down doesn't count toward the distance.
        (to_x, to_y) = (x + F64(offset), y + 6.0)
        if is_finger {
          tab.finger_move(drawing, to_x, to_y)
        } else {
          tab.point_at(drawing, to_x, to_y)
        }
      }

      if is_finger { tab.finger_up() } else { tab.pointer_up() }
      is_drag = first.abs() == 5 or last.abs() == 5
      expect sown(tab, acorn) == if is_drag { date } else { "May 20" }
      expect tab.is_enabled("Undo") == is_drag
      tab.press("ctrl+z")
    }
  }
}

test "a move past the frost says so before the bar is let go" {
  tab = open_tab("/")
  x = grab(tab, acorn)
  pull(tab, x, 29)
  expect tab.count(css(".lane .frost-tag")) == 0 and warnings(tab).size == 1
  pull(tab, x, 30)
  expect tab.texts(css("[data-id='2'] .frost-tag")) == ["1 day past frost"]
  expect warnings(tab).has("Table Queen acorn won’t ripen before frost")
  expect tab.is_visible("Its seed needs until Oct 21, 1 day past the first frost.")
}

test "a bar keeps its cage if it only passes through another's turn, and loses it if left there" {
  tab = open_tab("/")
  x = grab(tab, "Mizuna")
  pull(tab, x, 23)
  expect tab.texts(css(".turns b")) == ["Armenian cucumber"]
  pull(tab, x, 22)
  tab.pointer_up()
  expect tab.count(css(".turn")) == 2 and tab.count(css(".toast")) == 0

  tab.press("right")
  expect tab.texts(css(".turns b")) == ["Armenian cucumber"]
  expect tab.is_visible("Mizuna is out of cage A, since another planting needs it then.")
}

test "safe dates stay while a bar is held in another's turn, and go if it's left there" {
  both: List<Text> = ["Mar 15 to Apr 20", "May 10 to Jun 27"]
  tab = open_tab("/")
  x = grab(tab, cucumber)
  pull(tab, x, -23)
  expect sown(tab, cucumber) == "May 9"
  expect dates_under(tab, ".lane .shaded") == both and safe_dates(tab) == both

  if each(true, false) {
    pull(tab, x, -7)
    tab.pointer_up()
    expect sown(tab, cucumber) == "May 25" and tally(tab) == "5 of 9"
    expect tab.texts(css("[data-cage='0'] .turns b")) == ["Mizuna", cucumber]
  } else {
    tab.pointer_up()
    expect tab.texts(css(".turns b")) == ["Mizuna"]
    expect dates_under(tab, ".lane .shaded") == both[..1]
    expect safe_dates(tab) == both[..1]
  }
}

test "Escape puts a dragged bar back, and it stays there" {
  tab = open_tab("/")
  x = grab(tab, acorn)
  pull(tab, x, 10)
  tab.press("escape")
  pull(tab, x, 20)
  tab.pointer_up()
  expect sown(tab, acorn) == "May 20" and tab.is_disabled("Undo")
}

test "a touch that's interrupted changes nothing" {
  tab = open_tab("/")
  tab.finger_down(bar(acorn), 10.0, 15.0)
  tab.finger_move(bar(acorn), 70.0, 15.0)
  expect sown(tab, acorn) != "May 20"
  tab.cancel_touch()
  expect sown(tab, acorn) == "May 20" and tab.is_disabled("Undo")
}

test "a second finger takes over from the first" {
  tab = open_tab("/")
  tab.finger_down(bar(acorn), 10.0, 15.0)
  tab.finger_move(bar(acorn), 70.0, 15.0)
  tab.finger_down(bar(zucchini), 10.0, 15.0, finger: 2)
  tab.finger_up()
  tab.finger_up(finger: 2)
  expect sown(tab, acorn) == "May 20" and sown(tab, zucchini) == "May 10"
}

test "the arrow keys move a day or a week, and stop at the start of the year" {
  tab = open_tab("/")
  tab.press_in(bar(zucchini), "right")
  tab.press("shift+left")
  expect sown(tab, zucchini) == "May 4"
  for _ in 0..19 { tab.press("shift+left") }
  expect sown(tab, zucchini) == "Jan 1"
}

test "the calendar holds still during a drag, and makes room afterward" {
  tab = open_tab("/")
  pull(tab, grab(tab, acorn), 60)
  expect tab.count(css(".month")) == 9
  tab.pointer_up()
  expect tab.count(css(".month")) == 10 and sown(tab, acorn) == "Jul 19"
}

// The drawing cuts off whatever runs past its edges.
fn are_dates_whole(tab: BrowserTab) -> Bool {
  frame = tab.bounding_box(css(".drawing"))
  tab.bounding_boxes(css(".bar > span, .bar > span > *"))
    .all(box => frame.x - 0.5 <= box.x and box.x + box.width <= frame.x + frame.width + 0.5)
}

test "on a phone, the dates beside the first and the last bars show whole" {
  tab = open_tab("/")
  tab.resize(390, 800)
  expect tab.texts(css(".bar .start"))[7..9] == ["Apr 1", "Apr 5"] and are_dates_whole(tab)

  ask_to_put_off(tab, "May", 15, "28")
  tab.click("Put off")
  expect tab.texts(css("[data-id='3'] .finish, [data-id='7'] .finish")) == ["Oct 24", "Oct 22"]
  expect are_dates_whole(tab)
}

test "at any width, each date shows whole and clear of the tags, however near the edge it is" {
  set_time_limit(120s)

  // The first and the last of each are as near to the edges as a bar at rest can be.
  (first, last) = each((21, 244), (80, 213), (0, 364))
  tab = open_garden(garden_of([squash(first), squash(last), melon(last), marked(melon(last - 1))]))
  for (width, is_printing) in [
    (320, false), (390, false), (639, false), (640, false), (960, false), (1440, false),
    (720, true),
  ] {
    tab.resize(width, 800)
    tab.set_printing(is_printing)
    expect tab.count(css(".bar > span")) == 8 and are_dates_whole(tab)
    tags = tab.bounding_boxes(css(".lane .frost-tag"))
    dates = tab.bounding_boxes(css(".bar > span > span"))
    expect not dates.any(date => tags.any(tag => tag.overlaps(date)))
  }
}

test "all through a drag, a date shows whole unless its end of the bar is off the calendar" {
  set_time_limit(120s)
  tab = open_tab("/")
  tab.resize(each(390, 1280), 800)
  x = grab(tab, acorn)

  // It's sown on Mar 1 at the first of these, and its seed is ripe on Nov 30 at 70.
  for days in [-80, -70, -55, 30, 45, 60, 70, 71, 80] {
    pull(tab, x, days)
    expect are_dates_whole(tab)
    expect tab.count(css("[data-id='2'] .bar > span")) == if days <= 70 { 2 } else { 1 }
  }
}

test "a bar that's held by its last date stays held when that date goes off the calendar" {
  tab = open_tab("/")
  drawing = css(".drawing")
  frame = tab.bounding_box(drawing)
  date = tab.bounding_box(css("[data-id='2'] .finish > span"))
  (x, y) = (date.x - frame.x + 5.0, date.y - frame.y + 5.0)
  day_width = pixels_per_day(tab)
  tab.finger_down(drawing, x, y)
  tab.finger_move(drawing, x + 72.0 * day_width, y)
  expect tab.count(css("[data-id='2'] .finish")) == 0
  tab.finger_move(drawing, x + 14.0 * day_width, y)
  tab.finger_up()
  expect sown(tab, acorn) == "Jun 3" and tab.is_enabled("Undo")
}
