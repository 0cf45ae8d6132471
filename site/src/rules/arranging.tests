import ./fixtures { garden_of, marked, squash }
import ./proposal_model { CrowdedPlot }

const stays = Fate {}
const caged = Fate { is_caged: true }

fn best_for(plantings: [Planting]) -> List<Fate> {
  garden = garden_of(plantings)
  best(garden, garden.plantings.keys())
}

expect best_for([]).is_empty()

test "a move beats a cage, and of equal moves the first row's earlier date wins" {
  expect best_for([squash(130), squash(130)]) == [Fate { shift: -20 }, stays]
  expect best_for([squash(100), squash(100)]) == [stays, Fate { shift: 20 }]
}

test "one long move beats two short ones" {
  expect best_for([squash(101), squash(120), squash(139)]) == [stays, Fate { shift: 39 }, stays]
}

test "of two that could take the cage, the first row is left in the open" {
  expect best_for([marked(squash(100)), marked(squash(100))]) == [stays, caged]
}

test "a planting that the frost would take isn't caged to save another" {
  expect best_for([marked(squash(181)), marked(squash(182))]) == [caged, stays]
}

test "the search finds what trying every arrangement does" (plot: CrowdedPlot) {
  garden = plot.garden(["Zea mays"; 5])
  species = garden.plantings[1].species
  ids = proposal_model.open_rows(garden, species)
  expected = proposal_model.step(garden, species)
  expect best(garden, ids) == ids.map(id => Fate {
    shift: expected.plantings[id].sown - garden.plantings[id].sown,
    is_caged: expected.plantings[id].isolation != :open,
  })
}
