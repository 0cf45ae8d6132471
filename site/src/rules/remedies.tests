import ./crossings
import ./fixtures { garden_of, marked, melon, squash }
import ./planting { Isolation, Margin, Timing }

test "the shorter move is offered, and the first cage that's free" {
  garden = garden_of([squash(125), squash(130), melon(125, isolation: :caged(0))])
  expect for_crossing(garden, 1).remedies == [:sow(110), :cage(1)]
  expect for_crossing(garden, 2).remedies == [:sow(145), :cage(1)]
}

test "a move isn't offered into the spring frost, or into the autumn one" {
  expect for_crossing(garden_of([squash(95), squash(110)]), 1).remedies[0] == :sow(130)
  expect for_crossing(garden_of([squash(180), squash(162)]), 1).remedies[0] == :sow(142)
}

test "a move is offered to the day of the latest marked sowing, but not to the day before" {
  (latest, offered) = each((110, 110), (111, 150))
  sown = [marked(melon(latest, isolation: :picked)), marked(melon(95))]
  expect for_crossing(garden_of([squash(125), squash(130)] + sown), 1).remedies[0] == :sow(offered)
}

test "a caged planting isn't moved to where its cage would go on before the latest marked sowing" {
  // With this margin, its cage goes on 16 days before it's sown.
  timing = Timing { to_flower: 5, in_flower: 20, to_ripen: 30 }
  early = Planting { ..squash(10, isolation: :caged(0)), timing }
  garden = garden_of([early, marked(melon(120))], margin: 21)
  expect nearest_safe_day(garden, 1, early) == 136
}

test "with nothing marked, no day has passed, even one in the year before" {
  timing = Timing { to_flower: 5, in_flower: 20, to_ripen: 30 }
  garden = garden_of([Planting { ..squash(0), timing }, squash(0)], margin: 21)
  expect for_crossing(garden, 1).remedies.has(:cage(0))
}

test "each kind of remedy that isn't offered has its obstacle" {
  all_year = Planting {
    ..squash(100),
    timing: Timing { to_flower: 50, in_flower: 200, to_ripen: 1 },
  }

  busy = [melon(100, isolation: :caged(0)), melon(101, isolation: :caged(1))]
  expect for_crossing(garden_of([squash(100), squash(101)]), 1).obstacles.is_empty()
  expect for_crossing(garden_of([marked(squash(100))] + busy), 1).obstacles
    == [:already_sown, :no_free_cage]
  expect for_crossing(garden_of([all_year, marked(melon(151))]), 1).obstacles
    == [:no_safe_day_from(151), :too_late_to_cage]
  expect for_frost(garden_of([all_year]), 1) == Advice { obstacles: [:no_safe_day] }
}

test "a remedy ends the planting's crossings, and starts no others" (
  sowings: [(Day, Isolation); 6],
  margin: Margin,
) {
  garden =
    garden_of(sowings.map(((day, isolation)) => squash(day, isolation: isolation)), margin: margin)
  others = crossings.find(garden).filter(it => not it.involves(1))
  for remedy in for_crossing(garden, 1).remedies {
    expect crossings.find(remedy.change(1).applied_to(garden)) == others
  }
}
