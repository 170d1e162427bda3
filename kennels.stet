// Assigns shelter animals to kennels, so that each serves its quarantine without sharing a kennel
// or air with another animal.

pub module

must be proved

import time { Date }
import ./animal
import ./rules

pub type Animal = animal.Animal
pub type Name = animal.Name
pub type Species = animal.Species
pub type Kennel = rules.Kennel
pub type Stay = rules.Stay
pub type Conflict = rules.Conflict

pub type Refusal =
  | duplicate_kennel(Name)
  | duplicate_animal(Name)
  | unknown_kennel(Text)
  | unknown_animal(Text)
  // Its last day in the shelter is before today, or before it arrives.
  | already_left(Name)
  | conflict(Clash)

pub data Clash { animal: Name, kennel: Name, conflict: Conflict }

Refusal is Shown {
  fn text(self) -> Text {
    match self {
      :duplicate_kennel(name) => "there are two kennels named {name}"
      :duplicate_animal(name) => "there's already an animal named {name}"
      :unknown_kennel(name) => "there's no kennel named {name}"
      :unknown_animal(name) => "there's no animal named {name}"
      :already_left(name) => "{name} leaves before today, or before it arrives"
      :conflict(clash) => "{clash.animal} can't have {clash.kennel}: {clash.conflict}"
    }
  }
}

// The kennels, and who has them from today on. A call that fails changes nothing.
pub type Shelter {
  pub readonly today: Date,
  pub readonly kennels: List<Kennel>,
  pub readonly stays: List<Stay> = [],
  // The animals that have no kennel.
  pub readonly waiting: List<Animal> = [],
}
  claim rules.is_safe(@stays, @today.day_number())
  claim every stay in @stays { @kennels.has(stay.kennel) }
  claim every i in 0..@kennels.size {
    every j in 0..i { @kennels[i].name != @kennels[j].name }
  }

pub fn Shelter.new(today: Date, kennels: [Kennel]) -> Shelter fails Refusal {
  claim if succeeds { result.today == today and result.kennels == kennels }

  for at, kennel in kennels {
    if kennels[..at].any(other => other.name == kennel.name) { fail :duplicate_kennel(kennel.name) }
  }

  Shelter { today, kennels }
}

// Puts an animal on the waiting list.
pub fn Shelter.add_newcomer(edit self, newcomer: Animal) fails Refusal {
  claim if succeeds {
    @waiting == old @waiting + [newcomer] and @stays == old @stays
  } else {
    self == old self
  }

  @check_is_new(newcomer)
  @waiting.push(newcomer)
}

// Loads an animal that already has a kennel. If that kennel breaks a rule, the call fails, and the
// animal can be added as a newcomer to find it a safe one.
pub fn Shelter.add_resident(edit self, resident: Animal, kennel: Str) fails Refusal {
  claim if fails { self == old self }
  claim if succeeds {
    @kennel_of(resident.name) == kennel and @waiting == old @waiting
  }

  claim every stay in old @stays { @stays.has(stay) }

  @check_is_new(resident)
  stay = Stay { animal: resident, kennel: @find_kennel(kennel) }
  add_stay(edit @stays, stay, @today)
}

// Gives a kennel to an animal that's waiting, or moves one that has a kennel, as of today.
pub fn Shelter.house(edit self, name: Str, kennel: Str) fails Refusal {
  claim if fails { self == old self }
  claim if succeeds { @kennel_of(name) == kennel }
  claim every other: Text { @has(other) == (old self).has(other) }

  stay = Stay { animal: @find_animal(name), kennel: @find_kennel(kennel) }
  var stays = rules.without(@stays, name)
  add_stay(edit stays, stay, @today)
  @stays = stays
  @waiting.retain(other => other.name != name)
}

// Returns none if the animal is waiting, or isn't known.
pub fn Shelter.kennel_of(self, name: Str) -> Name? {
  @stays.first_where(stay => stay.animal.name == name)?.kennel.name
}

// Finds an animal, whether it has a kennel or is waiting.
pub fn Shelter.animal(self, name: Str) -> Animal? {
  if @stays.first_where(stay => stay.animal.name == name) is some(stay) { return stay.animal }
  try @waiting.first_where(other => other.name == name)
}

pub fn Shelter.has(self, name: Str) -> Bool {
  claim result == (entries(@stays, @waiting, name) > 0)

  @stays.any(stay => stay.animal.name == name) or @waiting.any(other => other.name == name)
}

fn Shelter.find_animal(self, name: Str) -> Animal fails Refusal {
  @animal(name) else fail :unknown_animal(name)
}

fn Shelter.find_kennel(self, name: Str) -> Kennel fails Refusal {
  @kennels.first_where(kennel => kennel.name == name) else fail :unknown_kennel(name)
}

fn Shelter.check_is_new(self, entrant: Animal) fails Refusal {
  if @has(entrant.name) { fail :duplicate_animal(entrant.name) }
  if entrant.is_gone_by(@today) { fail :already_left(entrant.name) }
}

// Every stay is added here.
fn add_stay(edit stays: List<Stay>, stay: Stay, today: Date) fails Refusal {
  claim stays == if succeeds { old stays + [stay] } else { old stays }
  claim if rules.is_safe(old stays, today.day_number()) { rules.is_safe(stays, today.day_number()) }

  if rules.find_conflict(stay, stays, today.day_number()) is some(conflict) {
    fail :conflict(Clash { animal: stay.animal.name, kennel: stay.kennel.name, conflict })
  }

  stays.push(stay)
}

// How many times a name is on the books.
spec fn entries(stays: [Stay], waiting: [Animal], name: Str) -> Int {
  stays.count(stay => stay.animal.name == name) + waiting.count(other => other.name == name)
}
