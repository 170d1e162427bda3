part of planner

// Words the choices as proposals, with a reason against every other kennel.

fn Board.explain(edit self, newcomers: [Newcomer], at: Int) -> Proposal {
  newcomer = newcomers[at]
  legs = newcomers[at..last_leg(newcomers, at) + 1]

  // It's lifted off the board meanwhile, so that it isn't found to be in its own way.
  for leg in legs {
    if leg.kennel is some(chosen) { @remove(leg.animal, chosen) }
  }

  exits: List<Int> = if legs is [_, rest] { @free_options(rest) } else { [] }
  var rejected = List<Rejection>()
  rejected.reserve(@kennels.size)
  for index, kennel in @kennels {
    if newcomer.kennel == index { continue }

    // A kennel that would do for the quarantine is no use if the animal can neither stay on nor
    // move.
    is_dead_end = legs.size == 2 and @fits(newcomer.animal, index) and not @has_exit(index, exits)
    reason = @reason_against(index, if is_dead_end { legs[1] } else { newcomer })
    rejected.push(Rejection { kennel: kennel.name, reason })
  }

  for leg in legs {
    if leg.kennel is some(chosen) { @add(leg.animal, chosen) }
  }

  outcome: Outcome = match newcomer.kennel {
    some(chosen) => :kennel(@kennels[chosen].name)
    none => if newcomer.was_cut_short { :none_found } else { :no_room }
  }

  Proposal { animal: newcomer.animal.name, outcome, rejected }
}

fn Board.explain_move(edit self, legs: [Newcomer], at: Int) -> MoveProposal {
  mover = legs[at]
  from = origin(legs, at) else panic("it's a mover")
  chosen = mover.kennel else panic("a mover has a kennel")

  @remove(mover.animal, chosen)
  var rejected = List<Rejection>()
  for index, kennel in @kennels {
    if index == chosen and chosen != from { continue }
    reason: Reason = if index == from {
      :present_kennel
    } else if @is_offered(from, index) or not @fits(mover.animal, index) {
      @reason_against(index, mover)
    } else {
      :no_more_places
    }

    rejected.push(Rejection { kennel: kennel.name, reason })
  }

  @add(mover.animal, chosen)
  MoveProposal {
    animal: mover.animal.name,
    day: mover.animal.arrival,
    from: @kennels[from].name,
    to: if chosen == from { none } else { @kennels[chosen].name },
    rejected,
  }
}

fn Board.reason_against(self, kennel: Int, newcomer: Newcomer) -> Reason {
  animal = newcomer.animal
  if @conflict(animal, kennel) is some(conflict) { return :conflict(conflict) }

  chosen = newcomer.kennel else panic("an animal is only left out if no kennel is safe for it")
  if @cost(animal, kennel) == @cost(animal, chosen) { return :listed_later }
  if animal.needs_isolation(@today) { :closes_larger_group } else { :better_for_quarantine }
}
