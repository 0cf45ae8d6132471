import ./catalog { Packet }
import ./fixtures { garden_of, melon, squash }
import ./sample
import ./varieties { Fault }

test "bare beds, the sample and every suggested variety open as they were saved" {
  saved = each(garden_of([]), sample.new_garden(), garden_of(Packet.all.map(it => it.sown_on(100))))
  expect open(write(saved)) == saved
}

test "a row that the form would refuse opens from a file, and is found to be faulty" {
  (from, to, expected) = each(
    ("Melon 100", " ", Fault { variety: " ", problem: :no_name }),
    ("Melon 100", " SQUASH 100", Fault { variety: "Squash 100", problem: :name_taken }),
    ("Cucumis melo", "C. pepo", Fault { variety: "Melon 100", problem: :short_species }),
    ("Cucumis melo", "C pepo", Fault { variety: "Melon 100", problem: :short_species }),
    ("Cucumis melo", "Zinnia", Fault { variety: "Melon 100", problem: :short_species }),
    ("Cucumis melo", "pie pumpkin", Fault { variety: "Melon 100", problem: :short_species }),
  )
  edited = write(garden_of([squash(100), melon(100)])).replace(from, to)
  expect varieties.first_fault(open(edited) else panic("it was refused")) == expected
}

test "a file that leaves no id for the next planting is damaged" {
  edited = write(garden_of([])).replace(`"next_id":1`, `"next_id":9223372036854775807`)
  expect open(edited) is none
}

expect open("compost") is none
