// Plans for a very large shelter, first with room for everyone and then with far too many animals.
// A year then passes, and its kennels are emptied. Another then takes three rounds of quarantines,
// by moving each out of isolation, and they all come a week late. A third has every
// isolation room taken by an animal that was never moved.

import kennels { Animal, Kennel, Shelter }
import time { Date }

const isolation_rooms = 200
const wards = 10
const runs_in_ward = 30
const places_in_run = 2

fn new_shelter() -> Shelter {
  var all = List.filled_by(isolation_rooms, n => Kennel {
    name: "Iso {n}",
    capacity: 1,
    airflow_group: "iso {n}",
  })

  for n in 0..wards * runs_in_ward {
    all.push(Kennel {
      name: "Run {n}",
      capacity: places_in_run,
      airflow_group: "ward {n / runs_in_ward}",
    })
  }

  Shelter.new(day(0), all)
}

fn day(n: Int) -> Date { Date.from_day_number(21_000 + n) }

fn add_newcomers(
  edit shelter: Shelter,
  label: Str,
  count: Int,
  quarantine_days: Size,
  from: Int = 0,
) {
  for n in 0..count {
    species: kennels.Species = if n % 2 == 0 { :dog } else { :cat }
    shelter.add_newcomer(Animal {
      name: "{label} {n}",
      species,
      arrival: day(from + n % 7),
      quarantine_days,
    })
  }
}

fn expect_housed(edit shelter: Shelter, expected: Int, with_moves: Bool = false) {
  started = Clock.monotonic()
  shelter.accept(shelter.plan(with_moves: with_moves))
  Console.print(
    "{shelter.stays.size} housed and {shelter.waiting.size} waiting, in {Clock.monotonic() - started}"
  )
  if shelter.stays.size != expected { panic("{expected} should be housed") }
}

fn main() {
  var shelter = new_shelter()
  add_newcomers(edit shelter, "Sick", 150, quarantine_days: 14)
  add_newcomers(edit shelter, "Well", 400, quarantine_days: 0)
  expect_housed(edit shelter, 550)

  // These are 100 more than the 250 places that are left.
  add_newcomers(edit shelter, "Extra", 350, quarantine_days: 0)
  expect_housed(edit shelter, 800)

  // There's no room for these either, so a year later they've served none of their quarantines.
  add_newcomers(edit shelter, "Late", 500, quarantine_days: 14)
  if shelter.advance_to(day(365)).extended.size != 500 { panic("500 quarantines should be longer") }
  for stay in copy shelter.stays { shelter.remove(stay.animal.name) }
  if not shelter.stays.is_empty() or shelter.waiting.size != 600 {
    panic("only the housed should be removed")
  }

  move_three_rounds()
  empty_isolation_today()
}

// The last to arrive is put off first, so that nobody gets in another's way.
fn delay_everyone(edit shelter: Shelter, days: Int) {
  started = Clock.monotonic()
  in_order = shelter.stays.map(stay => stay.animal).sorted_by(animal => animal.arrival)
  for animal in reverse in_order {
    later = animal.arrival.plus_days(days) else panic("that's inside the calendar")
    if shelter.set_arrival(animal.name, later) != (kennels.ArrivalChange { leaves_early: false }) {
      panic("{animal.name}'s delay should cost nothing")
    }
  }

  Console.print("{in_order.size} arrivals changed, in {Clock.monotonic() - started}")
}

fn move_three_rounds() {
  var shelter = new_shelter()
  for round in 0..3 {
    add_newcomers(edit shelter, "Round {round}", 200, quarantine_days: 14, from: 14 * round)
  }

  expect_housed(edit shelter, 600, with_moves: true)
  if shelter.moves().size != 600 { panic("600 should have moves") }
  delay_everyone(edit shelter, days: 7)

  // The first animal now keeps its room, which two others were to have after it.
  if shelter.cancel_move("Round 0 0").displaced.size != 2 { panic("2 should be displaced") }
  if shelter.advance_to(day(365)).moves.size != 597 { panic("597 moves should be made") }
}

fn empty_isolation_today() {
  var shelter = new_shelter()
  add_newcomers(edit shelter, "Done", isolation_rooms, quarantine_days: 14)
  add_newcomers(edit shelter, "Well", 10, quarantine_days: 0)
  expect_housed(edit shelter, 210)
  _ = shelter.advance_to(day(30))

  // An empty ward takes only one quarantine, so most of these need a room to be freed today.
  add_newcomers(edit shelter, "Next", 100, quarantine_days: 14, from: 30)
  expect_housed(edit shelter, 310, with_moves: true)
}
