part of planner

// Words the choices as proposals, with a reason against every other kennel.

// `may_have_room` says, in turn, which animals mustn't be told that there's no room.
fn Draft.proposals(edit self, may_have_room: [Bool]) -> List<Proposal> {
  var proposals = List<Proposal>()
  for turn, at in copy @turns { proposals.push(@explain(at, may_have_room[turn])) }
  proposals
}

fn Draft.explain(edit self, at: Int, may_have_room: Bool) -> Proposal {
  // It's taken off the board meanwhile, so that it isn't found to be in its own way.
  for index in @legs_from(at) {
    if @legs[index].kennel is some(chosen) { @board.remove(@legs[index].animal, chosen) }
  }

  rejected = @rejections(at)
  for index in @legs_from(at) {
    if @legs[index].kennel is some(chosen) { @board.add(@legs[index].animal, chosen) }
  }

  outcome: Outcome = match @legs[at].kennel {
    some(chosen) => :kennel(@board.kennels[chosen].name)
    none => if may_have_room { :none_found } else { :no_room }
  }

  Proposal { animal: @legs[at].animal.name, outcome, rejected }
}

// The reasons against the kennels that a waiting animal wasn't given. It has to be off the board.
fn Draft.rejections(self, at: Int) -> List<Rejection> {
  leg = @legs[at]
  exits: List<Int> = if leg.kind is :quarantine(rest) { @free_options(rest) } else { [] }
  var rejected = List<Rejection>()
  rejected.reserve(@board.kennels.size)
  for index, kennel in @board.kennels {
    if leg.kennel == index { continue }

    // A kennel that would do for the quarantine is no use if the animal can neither stay on nor
    // move.
    at_fault = match leg.kind {
      :quarantine(rest) if @board.fits(leg.animal, index) and not @board.has_exit(index, exits) =>
        rest
      else => at
    }

    reason = @board.reason_against(index, @legs[at_fault])
    rejected.push(Rejection { kennel: kennel.name, reason })
  }

  rejected
}

fn Draft.explain_move(edit self, at: Int) -> MoveProposal {
  mover = @legs[at]
  from = @origin(at) else panic("it's a mover")
  chosen = mover.kennel else panic("a mover has a kennel")

  @board.remove(mover.animal, chosen)
  var rejected = List<Rejection>()
  for index, kennel in @board.kennels {
    if index == chosen and chosen != from { continue }
    reason: Reason = if index == from {
      :present_kennel
    } else if @board.is_offered(from, index) or not @board.fits(mover.animal, index) {
      @board.reason_against(index, mover)
    } else {
      :no_more_places
    }

    rejected.push(Rejection { kennel: kennel.name, reason })
  }

  @board.add(mover.animal, chosen)
  MoveProposal {
    animal: mover.animal.name,
    day: mover.animal.arrival,
    from: @board.kennels[from].name,
    to: if chosen == from { none } else { @board.kennels[chosen].name },
    rejected,
  }
}

fn Board.reason_against(self, kennel: Int, leg: Leg) -> Reason {
  animal = leg.animal
  if @conflict(animal, kennel) is some(conflict) { return :conflict(conflict) }

  chosen = leg.kennel else panic("an animal is only left out if no kennel is safe for it")
  if @cost(animal, kennel) == @cost(animal, chosen) { return :listed_later }
  if animal.needs_isolation(@today) { :closes_larger_group } else { :better_for_quarantine }
}
