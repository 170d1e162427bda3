// Plans for shelters that are too large for the model to search. Each is built from a known answer:
// it's packed with animals, and the planner has to house them again.

import kennels { Animal, Kennel, MoveProposal, Plan, Proposal, Shelter }
import random { Rng }
import ../fixtures { kennel, march }

data Layout { isolation_rooms: Size, wards: Size, runs_in_ward: Size }

// Animals arrive over this many days, and this share of them have a day to leave.
data Traffic { days: Int, leaving: F64 }

fn kennels_of(layout: Layout, edit rng: Rng) -> List<Kennel> {
  var all = List<Kennel>()
  for n in 0..layout.isolation_rooms { all.push(kennel("Iso {n}", 1 + rng.below(2), "iso {n}")) }
  for n in 0..layout.wards * layout.runs_in_ward {
    all.push(kennel("Run {n}", 1 + rng.below(4), "ward {n / layout.runs_in_ward}"))
  }

  all
}

// Offers each kennel about twenty animals, and keeps those that are safe in it.
fn packed_shelter(layout: Layout, traffic: Traffic, edit rng: Rng) -> Shelter {
  var shelter = Shelter.new(march(1), kennels_of(layout, edit rng))
  for n in 0..20 * shelter.kennels.size {
    at = rng.below(shelter.kennels.size)
    arrival = 1 + rng.below(traffic.days)
    needs_quarantine = rng.chance(if at < layout.isolation_rooms { 0.8 } else { 0.05 })
    quarantine_days = if needs_quarantine { 3 + rng.below(10) } else { 0 }
    last_day = march(arrival + quarantine_days + rng.below(10))
    animal = Animal {
      name: "pet {n}",
      species: if rng.chance(0.5) { :dog } else { :cat },
      arrival: march(arrival),
      quarantine_days,
      leaves_on: if rng.chance(traffic.leaving) { last_day } else { none },
    }

    shelter.add_resident(animal, shelter.kennels[at].name) catch :conflict(_) {}
  }

  shelter
}

// The search is allowed to give up, so these are the same shelters in every run.
test "a plan houses everyone in a shelter that's known to have room for them" {
  set_time_limit(120s)
  layout = each(
    Layout { isolation_rooms: 2, wards: 1, runs_in_ward: 4 },
    Layout { isolation_rooms: 3, wards: 2, runs_in_ward: 4 },
    Layout { isolation_rooms: 8, wards: 3, runs_in_ward: 8 },
  )
  traffic = each(
    Traffic { days: 1, leaving: 0.0 },
    Traffic { days: 7, leaving: 0.0 },
    Traffic { days: 7, leaving: 0.5 },
    Traffic { days: 21, leaving: 1.0 },
  )
  share_of_residents = each(0.0, 0.6)
  var rng = random.new(each(0..60))

  known = packed_shelter(layout, traffic, edit rng)
  var shelter = Shelter.new(known.today, known.kennels)
  for stay in known.stays {
    if rng.chance(share_of_residents) {
      shelter.add_resident(stay.animal, stay.kennel.name)
    } else {
      shelter.add_newcomer(stay.animal)
    }
  }

  proposed = shelter.plan()
  shelter.accept(proposed)
  expect shelter.waiting.is_empty()
  for proposal in proposed.proposals { expect_listed_first(proposal, shelter) }
}

// However the chosen kennel was found, no kennel ahead of it may be called "listed later".
fn expect_listed_first(proposal: kennels.Proposal, shelter: Shelter) {
  chosen = shelter.kennel_of(proposal.animal) else panic("it's housed")
  position = shelter.kennels.find_where(each => each.name == chosen) else panic("that's a kennel")
  expect proposal.rejected[..position].all(rejection => rejection.reason is not :listed_later)
}

// Offers each isolation room about twenty animals, and books each a move to a ward if one is safe.
// The wards are filled with others meanwhile.
fn packed_with_moves(layout: Layout, traffic: Traffic, edit rng: Rng) -> Shelter {
  var shelter = Shelter.new(march(1), kennels_of(layout, edit rng))
  runs = shelter.kennels.size - layout.isolation_rooms
  for n in 0..20 * layout.isolation_rooms {
    arrival = 1 + rng.below(traffic.days)
    quarantine_days = if rng.chance(0.8) { 3 + rng.below(10) } else { 0 }
    last_day = march(arrival + quarantine_days + rng.below(10))
    animal = Animal {
      name: "pet {n}",
      species: if rng.chance(0.5) { :dog } else { :cat },
      arrival: march(arrival),
      quarantine_days,
      leaves_on: if rng.chance(traffic.leaving) { last_day } else { none },
    }

    room = copy shelter.kennels[rng.below(layout.isolation_rooms)].name
    run = copy shelter.kennels[layout.isolation_rooms + rng.below(runs)].name
    if quarantine_days == 0 {
      shelter.add_resident(animal, run) catch :conflict(_) {}
      continue
    }

    var next = copy shelter
    next.add_newcomer(animal)
    next.accept(Plan {
      proposals: [Proposal { animal: animal.name, outcome: :kennel(room), rejected: [] }],
      moves: [
        MoveProposal { animal: animal.name, day: march(1), from: room, to: run, rejected: [] },
      ],
    }) catch :conflict(_) {
      continue
    }

    shelter = next
  }

  shelter
}

test "a plan with moves houses everyone in a shelter that's known to have room with them" {
  set_time_limit(120s)
  layout = each(
    Layout { isolation_rooms: 2, wards: 1, runs_in_ward: 4 },
    Layout { isolation_rooms: 4, wards: 2, runs_in_ward: 4 },
    Layout { isolation_rooms: 12, wards: 2, runs_in_ward: 8 },
  )
  traffic = each(
    Traffic { days: 21, leaving: 0.0 },
    Traffic { days: 21, leaving: 0.5 },
    Traffic { days: 90, leaving: 1.0 },
  )
  share_of_residents = each(0.0, 0.6)
  var rng = random.new(each(0..20))

  known = packed_with_moves(layout, traffic, edit rng)
  var shelter = Shelter.new(known.today, known.kennels)
  for stay in known.stays {
    if stay.moves_to is none and rng.chance(share_of_residents) {
      shelter.add_resident(stay.animal, stay.kennel.name)
    } else {
      shelter.add_newcomer(stay.animal)
    }
  }

  proposed = shelter.plan(with_moves: true)
  shelter.accept(proposed)
  expect shelter.waiting.is_empty()
  for proposal in proposed.proposals { expect_listed_first(proposal, shelter) }
}

// The known answer as it is on March 15, but with one animal left in each room that any has moved
// out of. Everyone else is waiting.
fn with_moves_never_made(take known: Shelter) -> Shelter {
  made = known.advance_to(march(15)).moves
  var shelter = Shelter.new(known.today, known.kennels), taken = Set<Text>()
  for stay in known.stays {
    room = made.first_where(move => move.animal == stay.animal.name)?.from
    if room is some(name) and not taken.has(name) {
      shelter.add_resident(stay.animal, name)
      taken.add(name)
    } else {
      shelter.add_newcomer(stay.animal)
    }
  }

  shelter
}

test "a plan houses everyone in a shelter that's known to have room with moves for today" {
  set_time_limit(120s)
  layout = each(
    Layout { isolation_rooms: 4, wards: 2, runs_in_ward: 4 },
    Layout { isolation_rooms: 12, wards: 2, runs_in_ward: 8 },
  )
  traffic = Traffic { days: 30, leaving: 0.5 }

  var moved_today = 0
  for seed in 0..10 {
    var rng = random.new(seed)
    var shelter = with_moves_never_made(packed_with_moves(layout, traffic, edit rng))
    proposed = shelter.plan(max_tries: 10_000, with_moves: true)
    moved_today += proposed.moves.count(move => move.day == shelter.today)
    shelter.accept(proposed)
    expect shelter.waiting.is_empty()
  }

  expect moved_today > 0
}
