// A slow model of a shelter, which looks at each day in turn. It and the other files in this folder
// are written from SPEC.md, README.md and NOTES.md, and call none of the package's rules.

import kennels { Animal, Approval, Move, Shelter, Species }
import ../../fixtures { march }

// No run goes past this day, and nobody arrives or leaves after it.
pub const horizon = 14

// Few values, so that animals often meet.
pub type Few = Int where 0 <= it <= 3

pub data Room { capacity: Few, air: Few }
pub type Litter = barn | porch

pub data Pet {
  name: Text,
  species: Species,
  litter: Litter?,
  arrival: Int,
  // Its last day of quarantine, which is before its arrival if it needs none.
  through: Int,
  leaves: Int?,
  room: Int? = none,
  // The number of the marked call that housed it.
  permit: Int? = none,
  // Its room from the day after `through`, if it has a move.
  next_room: Int? = none,
}

pub data Model {
  today: Int = 1,
  rooms: List<Room>,
  // Those that have no room are in the order of the waiting list.
  pets: List<Pet> = [],
  approvals: List<Approval> = [],
  intakes: Int = 0,
  // While a plan with moves is checked, the pets that it may move today.
  free_to_move: List<Text> = [],
}

pub fn Pet.is_here(self, day: Int) -> Bool { @arrival <= day <= (@leaves else day) }

fn Pet.room_on(self, day: Int) -> Int {
  if @next_room is some(next) and day > @through { return next }
  @room else panic("it's housed")
}

pub fn Pet.move(self) -> Move? {
  Move { animal: @name, day: march(@through + 1), from: "{try @room}", to: "{try @next_room}" }
}

// The same pet, as if it left the shelter in place of making any move that it has.
pub fn Pet.up_to_its_move(self) -> Pet {
  if @next_room is none { self } else { Pet { ..self, leaves: @through, next_room: none } }
}

pub fn Pet.is_sibling_of(self, other: Pet) -> Bool {
  @litter is not none and @litter == other.litter and @species == other.species
}

// Whether one marked call housed the two, and they still arrive together.
pub fn Pet.is_permitted_with(self, other: Pet) -> Bool {
  @permit is not none and @permit == other.permit and @arrival == other.arrival
}

pub fn Pet.as_animal(self) -> Animal {
  Animal {
    name: @name,
    species: @species,
    arrival: march(@arrival),
    quarantine_days: @through - @arrival + 1,
    litter: @litter.map(litter => "{litter.name}"),
    leaves_on: @leaves.map(day => march(day)),
  }
}

pub fn Model.is_valid(self) -> Bool {
  all_clear = @pets.map(pet => pet.through + 1).max() else horizon
  for day in @today..=max(horizon, all_clear) {
    if not @is_valid_on(day) { return false }
  }

  true
}

pub fn Model.is_valid_on(self, day: Int) -> Bool {
  here = @pets.filter(pet => pet.room is not none and pet.is_here(day))
  for a in here {
    room = @rooms[a.room_on(day)]
    if here.count(b => b.room_on(day) == a.room_on(day)) > room.capacity { return false }
    for b in here {
      if a.name == b.name or @rooms[b.room_on(day)].air != room.air { continue }
      if a.room_on(day) == b.room_on(day) and a.species != b.species { return false }
      if day > a.through { continue }
      if day > b.through or not a.is_permitted_with(b) { return false }
    }
  }

  true
}

pub fn Model.with_pet_in(self, at: Int, room: Int?) -> Model {
  var next = copy self
  next.pets[at].room = room
  next.pets[at].permit = none
  next.pets[at].next_room = none
  next
}

pub fn Model.with_move(self, at: Int, room: Int?) -> Model {
  var next = copy self
  next.pets[at].next_room = room
  next
}

pub fn Model.moves(self) -> List<Move> {
  @pets.sorted_by(pet => (pet.through, pet.name[..])).filter_map(pet => pet.move())
}

pub fn Model.needs_quarantine(self, pet: Pet) -> Bool {
  pet.through >= @today and pet.through >= pet.arrival
}

// Whether it could be booked a move, if it had a room.
pub fn Model.could_move(self, pet: Pet) -> Bool {
  @needs_quarantine(pet) and pet.is_here(pet.through + 1)
}

pub fn Model.position(self, name: Str) -> Int {
  @pets.find_where(pet => pet.name == name) else panic("the package made up {name}")
}

pub fn Model.expect_same(self, shelter: Shelter) {
  expect @is_valid()
  expect shelter.stays.size + shelter.waiting.size == @pets.size
  expect shelter.waiting == @pets.filter(pet => pet.room is none).map(pet => pet.as_animal())
  expect shelter.approvals == @approvals and shelter.today == march(@today)
  expect shelter.moves() == @moves()
  for pet in @pets {
    expect shelter.animal(pet.name) == pet.as_animal()
    expect shelter.kennel_of(pet.name).map(name => room_number(name)) == pet.room
    stay = shelter.stays.first_where(each => each.animal.name == pet.name) else continue
    expect stay.approval == pet.permit.map(number => @approvals[number - 1])
  }
}

pub fn room_number(name: Str) -> Int {
  name.to_int() else panic("rooms are named by their numbers")
}
