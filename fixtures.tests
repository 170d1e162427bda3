// Helpers that the tests share.

import time { Date }
import ./animal { Animal }
import ./kennels { Shelter }
import ./rules { Kennel }

// Day 1 is March 1, 2027.
pub fn march(day: Int) -> Date {
  first = Date.of(2027, 3, 1) else panic("that's a date")
  first.plus_days(day - 1) else panic("a test's days are inside the calendar")
}

pub fn dog(name: Str, arrives: Int, quarantine: Size) -> Animal {
  Animal { name, species: :dog, arrival: march(arrives), quarantine_days: quarantine }
}

pub fn cat(name: Str, arrives: Int, quarantine: Size) -> Animal {
  Animal { ..dog(name, arrives, quarantine), species: :cat }
}

// A dog of the litter "spring".
pub fn puppy(name: Str, arrives: Int, quarantine: Size) -> Animal {
  Animal { ..dog(name, arrives, quarantine), litter: "spring" }
}

pub fn leaving(animal: Animal, day: Int) -> Animal { Animal { ..animal, leaves_on: march(day) } }

pub fn kennel(name: Str, capacity: Size, airflow_group: Str) -> Kennel {
  Kennel { name, capacity, airflow_group }
}

// Two isolation rooms, and a main ward whose two runs share their air. Today is March 1.
pub fn small_shelter() -> Shelter {
  Shelter.new(march(1), [
    kennel("Iso 1", 3, "iso 1"),
    kennel("Iso 2", 1, "iso 2"),
    kennel("Run 1", 2, "main"),
    kennel("Run 2", 2, "main"),
  ])
}

// One isolation room, and a main ward of two runs. The dog Rex is in Run 1. Today is March 1.
pub fn rex_only(places_in_iso: Size = 1) -> Shelter {
  var shelter = Shelter.new(march(1), [
    kennel("Iso", places_in_iso, "isolation"),
    kennel("Run 1", 2, "main"),
    kennel("Run 2", 1, "main"),
  ])

  shelter.add_resident(dog("Rex", 1, 0), "Run 1")
  shelter
}

// The same, with the cat Tom in Iso. His last day of quarantine is March 10.
pub fn rex_and_tom() -> Shelter {
  var shelter = rex_only()
  shelter.add_resident(cat("Tom", 1, 10), "Iso")
  shelter
}

// Iso has two places, and the main ward has three in Run 1 and one in Run 2. The dog Rex is in
// Run 1. Today is March 1.
pub fn roomy_shelter(more: List<Kennel> = []) -> Shelter {
  var shelter = Shelter.new(
    march(1),
    [kennel("Iso", 2, "isolation"), kennel("Run 1", 3, "main"), kennel("Run 2", 1, "main")] + more,
  )

  shelter.add_resident(dog("Rex", 1, 0), "Run 1")
  shelter
}

// The same, with the littermates Ant and Bee approved to share Iso through March 10.
pub fn ant_and_bee(more: List<Kennel> = []) -> Shelter {
  var shelter = roomy_shelter(more)
  for name in ["Ant", "Bee"] { shelter.add_newcomer(puppy(name, 1, 10)) }
  shelter.house_littermates_together(["Ant", "Bee"], "Iso", "Dr. Osei")
  shelter
}
