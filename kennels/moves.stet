part of kennels

// Books moves, lists them, and follows those of a plan.

fn Shelter.has_move(self, name: Str) -> Bool {
  claim result == (@destination_of(name) is not none)

  @stay_named(name) is some(stay) and stay.moves_to is not none
}

fn moves_of(stays: [Stay]) -> List<Move> {
  claim lists_moves(result, stays)

  stays
    .filter(stay => stay.moves_to is not none)
    .sorted_by(stay => (stay.animal.clear_day(), stay.animal.name[..]))
    .map(move_of)
}

fn move_of(stay: Stay) -> Move {
  claim is_move_of(result, stay)

  next = stay.moves_to else panic("it has a move")
  Move {
    animal: stay.animal.name,
    day: Date.from_day_number(stay.animal.clear_day()),
    from: stay.kennel.name,
    to: next.name,
  }
}

// The stay with a move to this kennel, which has yet to be checked against the other stays.
fn Shelter.with_move(self, stay: Stay, kennel: Str) -> Stay fails Refusal {
  claim if succeeds {
    result == Stay { ..stay, moves_to: result.moves_to }
      and result.moves_to?.name == kennel
      and has_sound_move(result, @kennels, @today)
  }

  next = @find_kennel(kennel)
  mover = stay.animal
  if not mover.needs_isolation(@today.day_number()) { fail :no_quarantine_left(mover.name) }
  if mover.has_left(mover.clear_day()) { fail :leaves_before_move(mover.name) }
  if not mover.can_move(@today.day_number()) { fail :endless_quarantine(mover.name) }
  if next == stay.kennel { fail :already_there(mover.name, next.name) }
  Stay { ..stay, moves_to: next }
}

// A plan may move an animal that has a kennel or gets one, but only one way, and not in place of a
// booked move.
fn Shelter.check_is_bookable(self, move: MoveProposal, proposed: Plan) fails Refusal {
  claim if succeeds { @is_bookable(move, proposed) }

  if move.to is none { return }
  if proposed.destination_of(move.animal) != move.to { fail :named_twice(move.animal) }
  if @has_move(move.animal) { fail :already_booked(move.animal) }
  if not proposed.proposals.any(each => each.animal == move.animal and each.outcome is :kennel(_)) {
    _ = @find_stay(move.animal)
  }
}

// Books or makes a plan's moves for the animals that have kennels. If it fails, some may be left
// waiting.
fn Shelter.move_the_housed(edit self, proposed: Plan) fails Refusal {
  claim keeps_books(old self, self)
  claim keeps_animals(old self, self)
  claim if succeeds {
    every name: Text {
      is_moved_as_planned(old self, @stay_of(name), name, proposed.destination_of(name))
    }
  }

  movers = @stays.filter(stay => proposed.destination_of(stay.animal.name) is not none)
  at_once = movers.filter(stay => stay.can_move_today(@stays, @today.day_number()))

  // They all come out first, since one may be moving to the kennel that another leaves.
  for stay in movers { @unhouse(stay.animal.name) }

  for at, stay in movers {
    invariant keeps_animals(old self, self)
    invariant every name: Text {
      @stay_of(name) == (old self).stay_of(name)
        or any mover in movers { mover.animal.name == name }
    }

    invariant every seen in movers[..at] {
      is_moved_as_planned(
        old self,
        @stay_of(seen.animal.name),
        seen.animal.name,
        proposed.destination_of(seen.animal.name),
      )
    }

    prove (old @stays).has(stay)
    prove entries(old @stays, old @waiting, stay.animal.name) > 0
    prove at_once.has(stay) == (old self).is_free_to_move(stay.animal.name)
    @place(
      if at_once.has(stay) {
        @moved_today(stay, proposed)
      } else {
        @with_planned_move(stay, proposed)
      }
    )
  }
}

fn Shelter.with_planned_move(self, stay: Stay, proposed: Plan) -> Stay fails Refusal {
  claim if succeeds { result == Stay { ..stay, moves_to: result.moves_to } }
  claim if succeeds and has_sound_move(stay, @kennels, @today) {
    has_sound_move(result, @kennels, @today)
  }

  claim if succeeds {
    result.moves_to?.name == (proposed.destination_of(stay.animal.name) else stay.moves_to?.name)
  }

  kennel = proposed.destination_of(stay.animal.name) else return stay
  @with_move(stay, kennel)
}

// The stay in the kennel that the plan moves it to. An approval doesn't move with its animal.
fn Shelter.moved_today(self, stay: Stay, proposed: Plan) -> Stay fails Refusal {
  next = @find_kennel(proposed.destination_of(stay.animal.name) else panic("the plan moves it"))
  if next == stay.kennel { fail :already_there(stay.animal.name, next.name) }
  Stay { animal: stay.animal, kennel: next }
}
