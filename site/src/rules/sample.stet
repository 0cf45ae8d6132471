// The garden that a first visit shows. It has two crossings to solve, a cage that's used twice, a
// crop that's picked early, and a squash that only looks like a threat.
import ./calendar { Calendar, Month }
import ./catalog { Packet }
import ./garden { Garden, Season }
import ./planting { Isolation, Planting }

const sowings: List<(Packet, Month, Int, Isolation)> = [
  (:zucchini, :may, 10, :open),
  (:acorn, :may, 20, :open),
  (:butternut, :may, 15, :open),
  (:sweet_corn, :may, 12, :open),
  (:popcorn, :may, 8, :open),
  (:cantaloupe, :may, 25, :open),
  (:armenian, :june, 1, :caged(0)),
  (:mizuna, :april, 1, :caged(0)),
  (:raab, :april, 5, :open),
  (:pak_choi, :april, 8, :picked),
]

pub fn new_garden() -> Garden {
  year = Calendar.northern
  season = Season { last_frost: year.day(:april, 25), first_frost: year.day(:october, 20) }
  var garden = Garden(season, 3, 2)
  for (packet, month, number, isolation) in sowings {
    _ = garden.add(Planting { ..packet.sown_on(year.day(month, number)), isolation })
  }

  garden
}
