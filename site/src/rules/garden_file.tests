import ./catalog { Packet }
import ./fixtures { garden_of, marked, melon, squash }
import ./sample
import ./varieties { Fault }

test "bare beds, the sample and every packet open as they were saved" {
  saved = each(garden_of([]), sample.new_garden(), garden_of(Packet.all.map(it => it.sown_on(100))))
  expect open(write(saved)) == saved
}

test "a row that the form would refuse opens from a file, and is found to be faulty" {
  (from, to, expected) = each(
    ("Melon 100", " ", Fault { variety: " ", problem: :no_name }),
    ("Melon 100", " SQUASH 100", Fault { variety: "Squash 100", problem: :name_taken }),
    ("Cucumis melo", "C. pepo", Fault { variety: "Melon 100", problem: :short_species }),
    ("Cucumis melo", "C pepo", Fault { variety: "Melon 100", problem: :short_species }),
    ("Cucumis melo", "Zinnia", Fault { variety: "Melon 100", problem: :short_species }),
    ("Cucumis melo", "pie pumpkin", Fault { variety: "Melon 100", problem: :short_species }),
  )
  edited = write(garden_of([squash(100), melon(100)])).replace(from, to)
  expect varieties.first_fault(open(edited) else panic("it was refused")) == expected
}

test "a file that leaves no id for the next planting is damaged" {
  edited = write(garden_of([])).replace(`"next_id":1`, `"next_id":9223372036854775807`)
  expect open(edited) is none
}

test "a file from before plantings could be marked opens with nothing marked" {
  older = `{"season":{"last_frost":90,"first_frost":280,"calendar":"northern"},"margin":0,`
    + `"cage_count":2,"plantings":[[1,{"name":"Squash 100","species":"Cucurbita pepo",`
    + `"timing":{"to_flower":50,"in_flower":20,"to_ripen":30},"sown":100,`
    + `"isolation":{"caged":1}}]],"next_id":2}`
  expect open(older) == garden_of([squash(100, isolation: :caged(1))])
}

test "a file keeps each planting's mark" {
  saved = garden_of([marked(squash(100)), melon(100)])
  expect open(write(saved)) == saved
}

expect open("compost") is none
