import ./fixtures { garden_of, melon, squash }

fn sheet(garden: Garden) -> List<(Int, Id, Task)> {
  in_order(garden).map(job => (job.day, job.planting, job.task))
}

test "a tender crop goes outdoors on the day after the last frost" {
  expect sheet(garden_of([squash(91), melon(90)]))
    == [(90, 2, :sow_under_cover), (91, 1, :sow), (189, 2, :collect), (190, 1, :collect)]
}

test "seed that's both crossed and late is lost, and seed that's ripe on the frost date isn't" {
  expect sheet(garden_of([squash(181), squash(182)]))
    == [(181, 1, :sow), (182, 2, :sow), (280, 1, :collect_crossed), (281, 2, :lose_to_frost)]
}

test "a cage comes off the evening before its next turn, whichever planting was added first" {
  garden =
    garden_of([melon(124, isolation: :caged(0)), squash(100, isolation: :caged(0))], margin: 2)
  expect sheet(garden).filter(row => row.2 is :cover(_) | :uncover(_))
    == [(148, 2, :cover(0)), (171, 2, :uncover(0)), (172, 1, :cover(0)), (195, 1, :uncover(0))]
}
