part of kennels

// Follows the moves of a plan. Each step is asked of the shelter as it was before the plan.

// A plan may move an animal that has a kennel or gets one, but only one way, and not in place of a
// booked move.
fn Shelter.check_can_follow(self, proposed: Plan) fails Refusal {
  claim if succeeds {
    every move in proposed.moves { @can_follow(move, proposed) }
  }

  for move in proposed.moves {
    if move.to is none { continue }
    if proposed.destination_of(move.animal) != move.to { fail :named_twice(move.animal) }
    if @has_move(move.animal) { fail :already_booked(move.animal) }
    if not proposed.proposals.any(
      each => each.animal == move.animal and each.outcome is :kennel(_)
    ) {
      _ = @find_stay(move.animal)
    }
  }
}

// A copy of the shelter, with the plan's moves for the animals that already have kennels.
fn Shelter.with_housed_moved(self, proposed: Plan) -> Shelter fails Refusal {
  claim if succeeds { keeps_books(self, result) and keeps_animals(self, result) }
  claim if succeeds { is_as_planned(self, result, proposed) }

  movers = @stays.filter(stay => proposed.destination_of(stay.animal.name) is not none)
  var next = copy self

  // They all come out first, since one may be moving to the kennel that another leaves.
  for stay in movers {
    invariant keeps_books(self, next) and keeps_animals(self, next)
    invariant every name: Text {
      next.stay_of(name) == @stay_of(name) or any mover in movers { mover.animal.name == name }
    }

    next.unhouse(stay.animal.name)
  }

  for at, stay in movers {
    invariant keeps_books(self, next) and keeps_animals(self, next)
    invariant every name: Text {
      next.stay_of(name) == @stay_of(name) or any mover in movers { mover.animal.name == name }
    }

    invariant every seen in movers[..at] {
      next.stay_of(seen.animal.name) is some(now) and @is_moved_as_planned(seen, now, proposed)
    }

    prove @stays.has(stay)
    prove entries(@stays, @waiting, stay.animal.name) > 0
    next.place(@with_planned_move(stay, proposed))
  }

  next
}

// The stay with any move that the plan has for its animal. That's made at once if the animal can be
// moved today, and is otherwise booked. It has yet to be checked against the other stays.
fn Shelter.with_planned_move(self, stay: Stay, proposed: Plan) -> Stay fails Refusal {
  proved require @stay_of(stay.animal.name) is not some(own) or own == stay

  claim if succeeds { @is_moved_as_planned(stay, result, proposed) }
  claim if succeeds and @kennels.has(stay.kennel) and has_sound_move(stay, @kennels, @today) {
    @kennels.has(result.kennel) and has_sound_move(result, @kennels, @today)
  }

  name = stay.animal.name
  kennel = proposed.destination_of(name) else return stay
  is_made_today = stay.can_move_today(@stays, @today.day_number()) and @stay_named(name) is not none

  // The claims put the same test in their own words.
  prove is_made_today == @is_free_to_move(name)
  if not is_made_today { return @with_booked_move(stay, kennel) }

  // An approval doesn't move with its animal.
  next = @find_kennel(kennel)
  if next == stay.kennel { fail :already_there(name, next.name) }
  Stay { animal: stay.animal, kennel: next }
}
