import ./change { Change }
import ./fixtures { garden_of, marked, melon, squash }
import ./proposal_model { CrowdedPlot }

test "a proposal is what trying every arrangement of each species gives" (plot: CrowdedPlot) {
  (corn, melons) = ("Zea mays", "Cucumis melo")
  garden = plot.garden([corn, melons, corn, corn, melons, corn, melons])
  expect Proposal(garden).after == proposal_model.propose(garden)
}

test "the species of the earlier row gets first call on the cages" {
  var garden = garden_of([squash(100), melon(100), melon(101), squash(101)].map(marked))
  garden.set_cage_count(1)
  expect Proposal(garden).after.plantings.map((_, it) => it.isolation)
    == [:open, :open, :open, :caged(0)]
}

test "only open plantings count toward a species' eight, and other species are still arranged" {
  ninth = each(squash(10), squash(10, isolation: :picked), squash(10, isolation: :caged(0)))
  proposal = Proposal(garden_of(List.filled(8, squash(100)) + [ninth, melon(100), melon(100)]))
  is_left_alone = proposal.after.plantings.values()[..9] == proposal.before.plantings.values()[..9]
  expect is_left_alone == (ninth.isolation == :open)
  expect proposal.too_crowded().size == if is_left_alone { 1 } else { 0 }
  expect proposal.after.plantings[11].sown == 120
}

test "a proposal is applied to the garden that it was made for, and to no other" {
  garden = garden_of([squash(100), squash(100), melon(100)])
  accept = Change.accept(Proposal(garden))
  expect accept.applied_to(garden) == Change.sow(2, 120).applied_to(garden)
  for since in [Change.sow(3, 101), :mark(2, true), :remove(3), :add(melon(9)), :set_margin(1)] {
    expect accept.applied_to(since.applied_to(garden)) == since.applied_to(garden)
  }
}
