import ./change { Change }
import ./fixtures { garden_of, marked, melon, squash }
import ./garden { Garden }

fn put_off(from: Day, days: PutOffDays) -> Change { :put_off(PutOff { from, days }) }

fn days_sown(garden: Garden) -> List<Int> { garden.plantings.map((_, it) => Int(it.sown)) }

test "sowings on the day or later move, caged and picked ones too, and nothing else changes" {
  plantings = [
    squash(99),
    squash(100),
    melon(130, isolation: :caged(1)),
    melon(101, isolation: :picked),
  ]
  expect put_off(100, 28).applied_to(garden_of(plantings)) == garden_of([
    plantings[0],
    Planting { ..plantings[1], sown: 128 },
    Planting { ..plantings[2], sown: 158 },
    Planting { ..plantings[3], sown: 129 },
  ])
}

test "a sowing may go to the season's last day, and if one would go past it, none moves" {
  before = garden_of([squash(100), melon(358)])
  expect days_sown(put_off(0, 6).applied_to(before)) == [106, 364]
  expect put_off(0, 7).applied_to(before) == before
}

test "a planting that's already sown stays, and is no reason to refuse" {
  before = garden_of([marked(squash(100)), melon(100), marked(melon(364))])
  expect days_sown(put_off(0, 7).applied_to(before)) == [100, 107, 364]
}

test "two that move together keep their turns in a cage, whichever was added first" {
  (first, second) = each((100, 120), (120, 100))
  before = garden_of([squash(first, isolation: :caged(0)), melon(second, isolation: :caged(0))])
  after = put_off(0, 10).applied_to(before)
  expect days_sown(after) == [first + 10, second + 10]
  expect after.plantings.all((_, it) => it.isolation == :caged(0))
  expect put_off(0, 10).uncovers(before).is_empty()
}

test "one that moves into the turn of one that stays gives up its cage, margin included" {
  // Either way, this one stays, and flowers from day 180.
  slow = melon(90, isolation: :caged(0))
  stays = each(marked(melon(130, isolation: :caged(0))), Planting {
    ..slow,
    timing: planting.Timing { ..slow.timing, to_flower: 90 },
  })

  moves = squash(100, isolation: :caged(0))
  before = garden_of([moves, stays], margin: 2)
  expect put_off(100, 6).applied_to(before).plantings.values()
    == [Planting { ..moves, sown: 106 }, stays]
  expect put_off(100, 6).uncovers(before).is_empty()

  expect put_off(100, 7).applied_to(before).plantings.values()
    == [Planting { ..moves, sown: 107, isolation: :open }, stays]
  expect put_off(100, 7).uncovers(before).map(it => "{it.variety} {it.reason.name}")
    == ["Squash 100 busy"]
}
