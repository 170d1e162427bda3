// Shelters that generated calls seldom arrive at, each made from a seed.

import random
import ./calls { Intake, Run, Sibling }
import ./state { Litter, Room }

// Three isolation rooms and a ward, in which each pet gets the first room and move that are
// granted. Generated values lean toward none and 0, which book nothing, so a seed picks these.
pub fn busy_shelter(seed: Int) -> Run {
  var rng = random.new(seed)
  rooms = List.filled_by(5, n => Room { capacity: 1 + rng.below(2), air: min(n, 3) })
  var run = Run.new(rooms)
  if rng.chance(0.5) {
    sibling = Sibling { kind: 2 + rng.below(2), quarantine: 3, stays_for: rng.below(3) }
    litter = run.admit_litter(random_intake(edit rng), [sibling])
    run.approve(litter, 0)
    for at in litter { run.book_any(at, rng.below(5)) }
  }

  for _ in 0..10 {
    run.admit(random_intake(edit rng))
    at = run.model.pets.size - 1
    first = if run.model.needs_quarantine(run.model.pets[at]) { 0 } else { 3 }
    for n in 0..5 {
      if run.model.pets[at].room is none { run.take_step(:house(at, (first + n) % 5)) }
    }

    run.book_any(at, rng.below(5))
  }

  run
}

// Rooms of several sizes, a few residents, some of them with moves, and more pets than there's room
// for unless they move.
pub fn crowded_shelter(seed: Int) -> Run {
  var rng = random.new(seed)
  rooms = List.filled_by(4, n => Room { capacity: 1 + rng.below(2), air: min(n, 1 + rng.below(2)) })
  var run = Run.new(rooms)
  for n in 0..7 {
    intake = random_intake(edit rng)
    run.admit(Intake { ..intake, quarantine: max(intake.quarantine, rng.below(2)) })
    if n < 3 { run.take_step(:house(n, rng.below(4))) }
    if rng.chance(0.2) { run.book_any(n, rng.below(4)) }
  }

  run
}

// Most residents have just finished a quarantine and were never moved. Some are siblings.
pub fn overstayed_shelter(seed: Int) -> Run {
  var rng = random.new(seed)
  rooms = List.filled_by(5, n => Room { capacity: 1 + rng.below(2), air: min(n, 2 + rng.below(2)) })
  var run = Run.new(rooms)
  for _ in 0..4 {
    litter: Litter? = if rng.chance(0.5) { :barn } else { none }
    intake = Intake { ..random_intake(edit rng), litter, arrival: -1, stays_for: none }
    run.admit(intake, rng.below(4))
  }

  for _ in 0..4 { run.admit(random_intake(edit rng)) }
  run
}

fn random_intake(edit rng: random.Rng) -> Intake {
  Intake {
    species: if rng.chance(0.7) { :dog } else { :cat },
    litter: none,
    arrival: 1 + rng.below(6),
    quarantine: rng.below(4),
    stays_for: if rng.chance(0.6) { rng.below(4) } else { none },
  }
}
