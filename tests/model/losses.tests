// Checks who gives way when a change makes stays or moves clash.

import kennels { Disruption, Move, Shelter }
import ./state { Model, Pet }

// Checks who the package displaced and which moves it dropped, once the model has the changed pets'
// new dates. Each has to clash with what was kept and doesn't have to yield to it. `expect_same`
// then finds any clash that's left, so the package's only choice is between pets that tie in every
// way.
pub fn check_and_apply(
  edit model: Model,
  losses: Disruption,
  revised: [Text],
  booked: [Move],
  shelter: Shelter,
) {
  names = losses.displaced.map(name => "{name}")
  dropped = losses.dropped_moves.map(name => "{name}")
  expect Set.of(names).size == names.size
  for edit pet in model.pets {
    if not pet.is_here(pet.through + 1) { pet.next_room = none }
  }

  before = copy model
  for name in dropped { model = model.with_move(model.position(name), none) }
  for name in names { model = model.with_pet_in(model.position(name), none) }
  expect losses.dropped_moves == booked
    .map(move => move.animal)
    .filter(name => model.pets[model.position(name)].next_room is none)

  changed = revised + dropped
  for name in names {
    model.check_displaced(before.pets[model.position(name)], changed)
  }

  displaced = before.pets.filter(pet => names.has(pet.name))
  for loser in before.pets {
    if loser.next_room is not none and dropped.has(loser.name) and not names.has(loser.name) {
      model.check_dropped(loser, revised, displaced)
    }
  }

  // They go to the end of the waiting list. No rule orders them among themselves.
  for animal in shelter.waiting {
    if names.has(animal.name) {
      pet = model.pets.remove(model.position(animal.name))
      model.pets.push(pet)
    }
  }
}

// When pets clash, the one with the lowest of these keeps its room.
fn Model.priority(self, pet: Pet, changed: [Text]) -> (Int, Bool) {
  (max(pet.arrival, @today), changed.has(pet.name))
}

fn Model.check_displaced(self, loser: Pet, changed: [Text]) {
  ahead = @pets
    .filter(pet => @priority(pet, changed) <= @priority(loser, changed))
    .map(pet => if pet.through + 1 < loser.arrival { pet } else { pet.up_to_its_move() })
  if not Model { ..self, pets: ahead + [loser.up_to_its_move()] }.is_valid() { return }

  // Otherwise it lost its move first, and then clashed with a littermate by staying put.
  mates = ahead.filter(pet => pet.is_permitted_with(loser))
  expect not Model { ..self, pets: mates + [Pet { ..loser, next_room: none }] }.is_valid()
}

fn Model.check_dropped(self, loser: Pet, revised: [Text], displaced: [Pet]) {
  day = loser.through + 1
  ahead = @pets.filter(pet => pet.name != loser.name).map(pet => {
    is_behind = (pet.through, revised.has(pet.name), pet.name[..])
      > (loser.through, revised.has(loser.name), loser.name[..])
    if is_behind { pet.up_to_its_move() } else { pet }
  })

  // It may have given way to an arrival, and then displaced that by staying put.
  expect not Model { ..self, pets: ahead + [loser] }.is_valid_on(day)
    or displaced.any(
      pet => pet.arrival == day and not Model { ..self, pets: [pet, loser] }.is_valid_on(day)
    )
}
