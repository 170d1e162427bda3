// Compares plans with the slow model in model/, which tries every possibility.

import ../fixtures { march }
import ./model/calls { Intake, Run }
import ./model/shelters { crowded_shelter, overstayed_shelter }
import ./model/state { Room, horizon }

// From too few to place anyone, to enough for a reshuffle.
type Tries = Int where 0 <= it <= 40

test "a plan leaves an animal out only if it can't be housed" (
  rooms: [Room; 4],
  intakes: [Intake; 6],
) {
  var run = Run.new(rooms)
  for intake in intakes { run.admit(intake) }
  run.check_and_accept_plan()
  run.expect_same()
}

test "a plan is safe and explained wherever its search is cut short" (
  rooms: [Room; 4],
  intakes: [Intake; 8],
  max_tries: Tries,
) {
  var run = Run.new(rooms)
  for intake in intakes { run.admit(intake) }
  run.check_and_accept_plan(max_tries)
  run.expect_same()
}

// With few tries, this shows whether a full shelter is recognized without a search.
test "a plan is the same whether everyone stays, or leaves on one distant day" (
  rooms: [Room; 4],
  intakes: [Intake; 8],
  max_tries: Tries,
) {
  var run = Run.new(rooms)
  for intake in intakes { run.admit(Intake { ..intake, stays_for: none }) }

  var leaving = copy run.shelter
  for animal in run.shelter.waiting { _ = leaving.set_departure(animal.name, march(horizon)) }
  expect leaving.plan(max_tries) == run.shelter.plan(max_tries)
}

test "a plan with moves leaves an animal out only if no moves would house it" {
  set_time_limit(120s)
  var run = crowded_shelter(each(0..1000))
  run.check_and_accept_moves()
  run.expect_same()
}

test "a plan with moves is safe and explained wherever its search is cut short" {
  set_time_limit(120s)
  var run = crowded_shelter(each(0..500))
  run.check_and_accept_moves(each(0, 8, 20, 60))
  run.expect_same()
}

// Few shelters come to this. The plan falls back on the ordinary one's kennels, and then a spare
// move has the place that a pet who's left out needs for its own.
test "a spare move gives way to a pet whose search was cut short" {
  var run = crowded_shelter(7349)
  run.check_and_accept_moves(0)
}

test "a plan moves pets today exactly when that houses one more" {
  set_time_limit(120s)
  var run = overstayed_shelter(each(0..500))
  run.check_and_accept_moves()
  run.expect_same()
}

test "a plan's moves for today are safe and needed wherever its search is cut short" {
  set_time_limit(120s)
  var run = overstayed_shelter(each(0..500))
  run.check_and_accept_moves(each(0, 8, 20, 60))
  run.expect_same()
}

// Few shelters come to this. The plan's last changes leave a move for today that nobody needs.
test "a move for today is withdrawn once the pet that needed it has another room" {
  var run = overstayed_shelter(8063)
  run.check_and_accept_moves(0)
}
