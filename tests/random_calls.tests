// Compares runs of calls with the slow model in model/.

import ./model/calls { Intake, Pick, Run, Sibling, Step, own_dates }
import ./model/shelters { busy_shelter }
import ./model/state { Few, Room }

fn check_each_step(edit run: Run, steps: [Step]) {
  for step in steps {
    run.take_step(step)
    run.expect_same()
  }
}

// Leaves the run as it was, so that each change starts from the same shelter.
fn check_on_a_copy(run: Run, change: fn(edit Run)) {
  var changed = copy run
  change(edit changed)
  changed.expect_same()
}

test "any run of calls agrees with the model" (rooms: [Room; 4], steps: List<Step>) {
  var run = Run.new(rooms)
  check_each_step(edit run, steps)
}

// Few of those runs have a litter and the room for it, so these start with both.
test "any run of calls on a litter agrees with the model" (
  intake: Intake,
  siblings: [Sibling; 3],
  steps: List<Step>,
) {
  rooms = [Room { capacity: 3, air: 0 }, Room { capacity: 3, air: 1 }, Room { capacity: 2, air: 1 }]
  var run = Run.new(rooms)
  litter = run.admit_litter(intake, siblings)
  run.approve(litter.first_items(2), 0)
  check_each_step(edit run, steps)
}

// What an extension does depends on who has finished by then, which random runs seldom line up.
test "a pair that's approved on any day, and extended on any later one, agrees with the model" {
  rooms = [Room { capacity: 2, air: 0 }]
  var run = Run.new(rooms)
  intake = Intake {
    species: :dog,
    litter: :barn,
    arrival: 1,
    quarantine: each(0..=3),
    stays_for: none,
  }

  sibling = Sibling { kind: own_dates, quarantine: each(0..=3), stays_for: each(none, some(1)) }
  pair = run.admit_litter(intake, [sibling])
  for _ in 0..each(0..=3) { run.take_step(:next_day) }
  run.take_step(:approve_litter(pair[0], 1, 0))
  for _ in 0..each(0..=2) { run.take_step(:next_day) }
  run.take_step(:extend(each(0, 1), each(0, 2)))
  run.expect_same()
}

// The runs above seldom fill an airflow group, so here every pet is put in the same one.
test "when a change makes stays clash, the right pets give way" (
  intakes: [Intake; 6],
  rooms: [Pick; 6],
  days_passed: Few,
) {
  ward = [Room { capacity: 2, air: 0 }, Room { capacity: 1, air: 0 }]
  var run = Run.new(ward)
  for at, intake in intakes {
    run.admit(intake)
    run.take_step(:house(max(run.model.pets.size - 1, 0), rooms[at]))
  }

  for _ in 0..days_passed { run.take_step(:next_day) }
  for at in 0..run.model.pets.size {
    for change in [Step.extend(at, 1), :extend(at, 4), :leave(at, 6), :leave(at, none)] {
      check_on_a_copy(run, changed => changed.take_step(change))
    }
  }
}

test "when a change makes moves clash, the right ones give way" {
  set_time_limit(120s)
  run = busy_shelter(each(0..300))
  run.expect_same()
  for at in 0..run.model.pets.size {
    for change in [
      Step.extend(at, 1),
      :extend(at, 3),
      :leave(at, 4),
      :leave(at, none),
      :cancel(at),
    ] {
      check_on_a_copy(run, changed => changed.take_step(change))
    }
  }
}

test "when a new arrival day makes stays and moves clash, the right ones give way" {
  set_time_limit(120s)
  run = busy_shelter(each(0..200))
  for at in 0..run.model.pets.size {
    for day in 1..=9 { check_on_a_copy(run, changed => changed.reschedule(at, day)) }
  }
}

// Random runs seldom part a pair and leave both in the kennel, or bring the two together again.
test "a pair whose arrivals are changed in turn, and is then extended, agrees with the model" {
  set_time_limit(120s)
  rooms = [Room { capacity: 2, air: 0 }, Room { capacity: 2, air: 1 }]
  var run = Run.new(rooms)
  intake = Intake {
    species: :dog,
    litter: :barn,
    arrival: 3,
    quarantine: each(0..=2),
    stays_for: none,
  }

  pair = run.admit_litter(intake, [Sibling { kind: 0, quarantine: 0, stays_for: none }])
  run.approve(pair, 0)
  for at in pair.first_items(each(0..=2)) { run.book(at, 1) }
  check_each_step(edit run, [
    Step.reschedule(0, each(1..=6)),
    :reschedule(1, each(1..=6)),
    :extend(each(0, 1), 2),
  ])
}

test "any run of calls on a shelter full of moves agrees with the model" (
  seed: Int,
  steps: List<Step>,
) {
  var run = busy_shelter(seed)
  check_each_step(edit run, steps)
}
