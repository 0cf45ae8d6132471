import ./change { Change }
import ./fixtures { garden_of, melon }
import ./garden { Season }

test "any one change makes the sample hers" {
  fresh = sample.new_garden()
  change = each(
    Change.add(melon(9)),
    :revise(2, melon(9)),
    :remove(10),
    :sow(2, 140),
    :isolate(2, :picked),
    :set_margin(4),
    :set_cage_count(3),
    :set_season(Season { ..fresh.season, last_frost: 100 }),
  )
  expect not is_kept(fresh, garden_of([]))
  expect is_kept(change.applied_to(fresh), fresh)
}
