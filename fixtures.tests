// Helpers that the tests share.

import time { Date }
import ./animal { Animal }
import ./kennels { Move, Plan, Refusal, Shelter }
import ./rules { Kennel }

// Day 1 is March 1, 2027.
pub fn march(day: Int) -> Date {
  first = Date.of(2027, 3, 1) else panic("that's a date")
  first.plus_days(day - 1) else panic("a test's days are inside the calendar")
}

// A day of the calendar's last month.
pub fn last_december(day: Int) -> Date {
  Date.of(9999, 12, day) else panic("December has that day")
}

pub fn dog(name: Str, arrives: Int, quarantine: Size) -> Animal {
  Animal { name, species: :dog, arrival: march(arrives), quarantine_days: quarantine }
}

pub fn cat(name: Str, arrives: Int, quarantine: Size) -> Animal {
  Animal { ..dog(name, arrives, quarantine), species: :cat }
}

// A dog of the litter "spring".
pub fn puppy(name: Str, arrives: Int, quarantine: Size) -> Animal {
  Animal { ..dog(name, arrives, quarantine), litter: "spring" }
}

pub fn leaving(animal: Animal, day: Int) -> Animal { Animal { ..animal, leaves_on: march(day) } }

pub fn kennel(name: Str, capacity: Size, airflow_group: Str) -> Kennel {
  Kennel { name, capacity, airflow_group }
}

// Single kennels that each have their own air.
pub fn rooms(names: [Str]) -> List<Kennel> { names.map(name => kennel(name, 1, name)) }

pub fn move(animal: Str, day: Int, from: Str, to: Str) -> Move {
  Move { animal, day: march(day), from, to }
}

// Two isolation rooms, and a main ward whose two runs share their air. Today is March 1.
pub fn small_shelter() -> Shelter {
  Shelter.new(march(1), [
    kennel("Iso 1", 3, "iso 1"),
    kennel("Iso 2", 1, "iso 2"),
    kennel("Run 1", 2, "main"),
    kennel("Run 2", 2, "main"),
  ])
}

// One isolation room, and a run with other air. Today is March 1.
pub fn iso_and_run(places_in_iso: Size = 1) -> Shelter {
  Shelter.new(march(1), [kennel("Iso", places_in_iso, "isolation"), kennel("Run", 2, "main")])
}

// One isolation room, and a main ward whose Run 2 has one place. The dog Rex is in Run 1. Today is
// March 1.
pub fn rex_only(
  places_in_iso: Size = 1,
  places_in_run_1: Size = 2,
  more: List<Kennel> = [],
) -> Shelter {
  runs = [kennel("Run 1", places_in_run_1, "main"), kennel("Run 2", 1, "main")]
  var shelter = Shelter.new(march(1), [kennel("Iso", places_in_iso, "isolation")] + runs + more)
  shelter.add_resident(dog("Rex", 1, 0), "Run 1")
  shelter
}

// The same, with two places in Iso and three in Run 1.
pub fn roomy_shelter(more: List<Kennel> = []) -> Shelter { rex_only(2, 3, more) }

// As `rex_only`, with the cat Tom in Iso. His last day of quarantine is March 10.
pub fn rex_and_tom() -> Shelter {
  var shelter = rex_only()
  shelter.add_resident(cat("Tom", 1, 10), "Iso")
  shelter
}

// Tom is booked to Run 2, and Ada has Iso after him.
pub fn ada_follows_tom() -> Shelter {
  var shelter = rex_and_tom()
  shelter.book_move("Tom", "Run 2")
  shelter.add_resident(dog("Ada", 11, 10), "Iso")
  shelter
}

// Adds these littermates to a shelter, and approves them to share Iso.
pub fn sharing_iso(take shelter: Shelter, litter: [Animal]) -> Shelter {
  for mate in litter { shelter.add_newcomer(mate) }
  shelter.house_littermates_together(litter.map(mate => mate.name[..]), "Iso", "Dr. Osei")
  shelter
}

// The littermates Ant and Bee share Iso in the roomy shelter through March 10.
pub fn ant_and_bee(more: List<Kennel> = []) -> Shelter {
  sharing_iso(roomy_shelter(more), [puppy("Ant", 1, 10), puppy("Bee", 1, 10)])
}

// The littermates Ant and Bee share Iso for ten days. Ant is booked to Run 1, and Bee to Run 2.
pub fn booked_pair() -> Shelter {
  var shelter = sharing_iso(rex_only(places_in_iso: 2), [puppy("Bee", 1, 10), puppy("Ant", 1, 10)])
  shelter.book_move("Bee", "Run 2")
  shelter.book_move("Ant", "Run 1")
  shelter
}

// Ant and Bee share Iso for ten days of quarantine. Ant leaves on March 12, and Bee on March 14.
pub fn leaving_pair() -> Shelter {
  pair = [leaving(puppy("Ant", 1, 10), 12), leaving(puppy("Bee", 1, 10), 14)]
  sharing_iso(iso_and_run(places_in_iso: 2), pair)
}

// Ant, Bee and Cub are littermates that arrive today for ten days of quarantine.
pub fn shelter_with_litter() -> Shelter {
  var shelter = small_shelter()
  for name in ["Ant", "Bee", "Cub"] { shelter.add_newcomer(puppy(name, 1, 10)) }
  shelter
}

// What a call says when it's refused.
pub fn refusal_of(call: fn() fails Refusal) -> Text? {
  call() catch refusal { return "{refusal}" }
  none
}

// The plan's choices, as in "Ada: Iso, Tom to Run 2 on 11, Bo stays".
pub fn choices(proposed: Plan) -> Text {
  housed = proposed.proposals.map(proposal => "{proposal.animal}: {proposal.outcome}")
  moved = proposed.moves.map(move => match move.to {
    some(to) => "{move.animal} to {to} on {move.day.day}"
    none => "{move.animal} stays"
  })

  (housed + moved).join(", ")
}

pub fn choices_with_moves(shelter: Shelter) -> Text { choices(shelter.plan(with_moves: true)) }
