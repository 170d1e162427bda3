import ./fixtures { cat, dog, kennel, leaving, march }

const run_1 = kennel("Run 1", 2, "main")
const run_2 = kennel("Run 2", 2, "main")
const ward = kennel("Ward", 2, "ward")

// The conflict, if any, on March 1, of putting `animal` in `place`.
fn conflict_of(animal: Animal, place: Kennel, others: [(Animal, Kennel)]) -> Conflict? {
  stays = others.map(((other, its_place)) => Stay { animal: other, kennel: its_place })
  find_conflict(Stay { animal, kennel: place }, stays, march(1).day_number())
}

test "nobody joins an animal on its last day of quarantine, but they can on the next" {
  rex = [(dog("Rex", 1, quarantine: 10), run_1)]
  expect conflict_of(dog("Bo", 10, 0), run_1, rex) == :shared_kennel("Rex", march(10))
  expect conflict_of(dog("Bo", 10, 0), run_2, rex) == :mixed_air("Rex", march(10))
  expect conflict_of(dog("Bo", 11, 0), each(run_1, run_2), rex) is none
}

test "an animal in quarantine shares air with nobody" {
  bo = dog("Bo", 5, quarantine: 10)
  expect conflict_of(bo, run_2, [(dog("Rex", 1, 4), run_1)]) == :mixed_air("Rex", march(5))
  expect conflict_of(bo, run_2, [(dog("Rex", 5, 10), run_1)]) == :shared_air("Rex", march(5))
  expect conflict_of(bo, ward, [(dog("Rex", 5, 10), run_1)]) is none
}

test "a booking for a later day counts" {
  later = [(dog("Rex", 14, 0), run_1)]
  expect conflict_of(dog("Bo", 5, 10), run_2, later) == :mixed_air("Rex", march(14))
  expect conflict_of(dog("Bo", 5, 9), run_2, later) is none
}

test "an animal has its air until the day after it leaves" {
  rex = [(leaving(dog("Rex", 1, 10), 4), run_1)]
  expect conflict_of(dog("Bo", 4, 10), run_2, rex) == :shared_air("Rex", march(4))
  expect conflict_of(dog("Bo", 5, 10), run_1, rex) is none
}

test "a quarantine that ended before today doesn't count" {
  expect conflict_of(dog("Bo", -9, 10), run_1, [(dog("Rex", -9, 10), run_1)]) is none
}

test "a kennel that fills up later is full" {
  others = [(dog("Rex", 1, 0), run_1), (dog("Max", 9, 0), run_1)]
  expect conflict_of(dog("Bo", 5, 0), run_1, others) == :full(march(9))
  expect conflict_of(leaving(dog("Bo", 5, 0), 8), run_1, others) is none
}

test "two animals that never meet need only one place between them" {
  others = [(leaving(dog("Rex", 1, 0), 8), run_1), (dog("Max", 9, 0), run_1)]
  expect conflict_of(dog("Bo", 5, 0), run_1, others) is none
}

test "a kennel with no capacity takes nobody" {
  expect conflict_of(dog("Bo", 5, 0), kennel("Closed", 0, "main"), []) == :full(march(5))
}

test "a dog and a cat share air, but not a kennel" {
  tom = [(cat("Tom", 1, 0), run_1)]
  expect conflict_of(dog("Bo", 5, 0), run_1, tom) == :mixed_species("Tom", march(5))
  expect conflict_of(dog("Bo", 5, 0), run_2, tom) is none
}

test "an animal in the kennel is named ahead of one that only shares its air" {
  others = [(dog("Max", 1, 0), run_2), (dog("Rex", 1, 0), run_1)]
  expect conflict_of(dog("Bo", 5, 10), run_1, others) == :shared_kennel("Rex", march(5))
}

const iso = kennel("Iso", 1, "iso")

// A dog that has Iso from March 1, and moves when its quarantine is over.
fn mover(name: Str, quarantine: Size, to: Kennel) -> Stay {
  Stay { animal: dog(name, 1, quarantine), kennel: iso, moves_to: to }
}

fn conflict_with(stay: Stay, others: [Stay]) -> Conflict? {
  find_conflict(stay, others, march(1).day_number())
}

test "an animal that moves has its old kennel until that day, and the new one from then" {
  rex = [mover("Rex", 10, run_1)]
  expect conflict_with(Stay { animal: dog("Bo", 10, 5), kennel: iso }, rex) == :full(march(10))
  expect conflict_with(Stay { animal: dog("Bo", 11, 5), kennel: iso }, rex) is none
  expect conflict_with(Stay { animal: dog("Bo", 1, 10), kennel: run_2 }, rex) is none
  expect conflict_with(Stay { animal: dog("Bo", 1, 11), kennel: run_2 }, rex)
    == :mixed_air("Rex", march(11))
  expect conflict_with(Stay { animal: cat("Tom", 1, 0), kennel: run_1 }, rex)
    == :mixed_species("Rex", march(11))
}

test "a move is checked against whoever has the new kennel then, or later" {
  rex = mover("Rex", 10, run_1)
  expect conflict_with(rex, [Stay { animal: leaving(cat("Tom", 1, 0), 10), kennel: run_1 }]) is none
  expect conflict_with(rex, [Stay { animal: cat("Tom", 20, 0), kennel: run_1 }])
    == :mixed_species("Tom", march(20))
}

test "a kennel is full once enough animals have moved in" {
  others = [
    Stay { animal: dog("Max", 1, 0), kennel: run_1 },
    Stay { animal: dog("Bo", 1, 14), kennel: ward, moves_to: run_1 },
  ]

  expect conflict_with(mover("Rex", 10, run_1), others) == :full(march(15))
  expect conflict_with(mover("Rex", 20, run_1), others) == :full(march(21))
  expect conflict_with(Stay { animal: leaving(dog("Di", 1, 0), 14), kennel: run_1 }, others) is none
}

test "two animals that move to one kennel meet on the later one's day" {
  tom = Stay { animal: cat("Tom", 1, 14), kennel: ward, moves_to: run_1 }
  expect conflict_with(mover("Rex", 10, run_1), [tom]) == :mixed_species("Tom", march(15))
}
