// Compares plans with the slow model in model/, which tries every possibility.

import kennels { Species }
import ../fixtures { march }
import ./model/calls { Day, Intake, Run }
import ./model/shelters { crowded_shelter, overstayed_shelter }
import ./model/state { Few, Room, horizon }

// From too few to place anyone, to enough for a reshuffle.
type Tries = Int where 0 <= it <= 40

test "a plan leaves an animal out only if it can't be housed" (
  rooms: [Room; 4],
  intakes: [Intake; 6],
) {
  var run = Run.new(rooms)
  for intake in intakes { run.admit(intake) }
  run.check_and_accept_plan()
  run.expect_same()
}

test "a plan is safe and explained wherever its search is cut short" (
  rooms: [Room; 4],
  intakes: [Intake; 8],
  max_tries: Tries,
) {
  var run = Run.new(rooms)
  for intake in intakes { run.admit(intake) }
  run.check_and_accept_plan(max_tries)
  run.expect_same()
}

// With few tries, this shows whether a full shelter is recognized without a search.
test "a plan is the same whether everyone stays, or leaves on one distant day" (
  rooms: [Room; 4],
  intakes: [Intake; 8],
  max_tries: Tries,
) {
  var run = Run.new(rooms)
  for intake in intakes { run.admit(Intake { ..intake, stays_for: none }) }

  var leaving = copy run.shelter
  for animal in run.shelter.waiting { _ = leaving.set_departure(animal.name, march(horizon)) }
  expect leaving.plan(max_tries) == run.shelter.plan(max_tries)
}

test "a plan with moves leaves an animal out only if no moves would house it" {
  set_time_limit(120s)
  var run = crowded_shelter(each(0..1000))
  run.check_and_accept_moves()
  run.expect_same()
}

test "a plan with moves is safe and explained wherever its search is cut short" {
  set_time_limit(120s)
  var run = crowded_shelter(each(0..500))
  run.check_and_accept_moves(each(0, 8, 20, 60))
  run.expect_same()
}

test "a plan moves pets today exactly when that houses one more" {
  set_time_limit(120s)
  var run = overstayed_shelter(each(0..500))
  run.check_and_accept_moves()
  run.expect_same()
}

test "a plan's moves for today are safe and needed wherever its search is cut short" {
  set_time_limit(120s)
  var run = overstayed_shelter(each(0..500))
  run.check_and_accept_moves(each(0, 8, 20, 60))
  run.expect_same()
}

// Few shelters come to the last two cases, so they're written out. Each room is a capacity and an
// airflow group, and each pet has a room or is waiting.
fn run_of(rooms: [(Few, Few)], pets: [(Intake, Int?)]) -> Run {
  var run = Run.new(rooms.map(((capacity, air)) => Room { capacity, air }))
  for (intake, room) in pets { run.admit(intake, room) }
  run
}

fn pet(species: Species, arrival: Day, quarantine: Few, stays_for: Few? = none) -> Intake {
  Intake { species, litter: none, arrival, quarantine, stays_for }
}

// The plan falls back on the ordinary one's kennels, and then a spare move has the place that pet 5
// needs for its own.
test "a spare move gives way to a pet whose search was cut short" {
  var run = run_of(
    [(1, 0), (1, 1), (2, 1), (2, 2)],
    [
      (pet(:cat, 6, 1, stays_for: 2), 3),
      (pet(:dog, 1, 2, stays_for: 2), 3),
      (pet(:dog, 6, 2, stays_for: 1), 0),
      (pet(:dog, 1, 1), none),
      (pet(:cat, 2, 3), none),
      (pet(:dog, 3, 3), none),
      (pet(:cat, 1, 2, stays_for: 1), none),
    ],
  )

  run.check_and_accept_moves(0)
  run.expect_same()
  expect run.shelter.waiting.map(animal => animal.name) == ["pet 4"]
}

// The plan's last changes leave a move for today that nobody needs. Only pet 2 has to move.
test "a move for today is withdrawn once the pet that needed it has another room" {
  var run = run_of(
    [(2, 0), (1, 1), (2, 2), (2, 3), (1, 3)],
    [
      (pet(:dog, -1, 2), 2),
      (pet(:dog, -1, 1), 3),
      (pet(:dog, -1, 1), 1),
      (pet(:cat, 3, 3), none),
      (pet(:dog, 2, 3, stays_for: 3), none),
      (pet(:dog, 5, 1, stays_for: 0), none),
      (pet(:dog, 1, 0, stays_for: 1), none),
    ],
  )

  run.check_and_accept_moves(0)
  run.expect_same()
  expect run.shelter.waiting.is_empty()
  expect run.shelter.kennel_of("pet 0") == "2" and run.shelter.kennel_of("pet 2") == "2"
}
