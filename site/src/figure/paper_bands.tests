import ../rules/fixtures { garden_of, melon, squash }

test "the hatching passes each row between two that cross, and overlapping bands make one run" {
  garden = garden_of([squash(100), squash(200), melon(100), squash(110), squash(115), melon(100)])
  gaps = hatched_gaps(layout.groups(garden)[0].rows, crossings.find(garden))
  expect gaps.map(runs => runs.map(run => (run.first, run.last)))
    == [[], [(160, 169)], [(160, 169)], [(165, 179)], []]
}
