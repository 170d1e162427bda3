part of kennels

// Books moves, and lists them.

fn Shelter.has_move(self, name: Str) -> Bool {
  claim result == (@destination_of(name) is not none)

  @stay_named(name) is some(stay) and stay.moves_to is not none
}

fn moves_of(stays: [Stay]) -> List<Move> {
  claim lists_moves(result, stays)

  stays
    .filter(stay => stay.moves_to is not none)
    .sorted_by(stay => (stay.animal.clear_day(), stay.animal.name[..]))
    .map(move_of)
}

fn move_of(stay: Stay) -> Move {
  claim is_move_of(result, stay)

  next = stay.moves_to else panic("it has a move")
  Move {
    animal: stay.animal.name,
    day: Date.from_day_number(stay.animal.clear_day()),
    from: stay.kennel.name,
    to: next.name,
  }
}

// The stay with a move to this kennel, which has yet to be checked against the other stays.
fn Shelter.with_booked_move(self, stay: Stay, kennel: Str) -> Stay fails Refusal {
  claim if succeeds {
    result == Stay { ..stay, moves_to: result.moves_to }
      and result.moves_to?.name == kennel
      and has_sound_move(result, @kennels, @today)
  }

  next = @find_kennel(kennel)
  mover = stay.animal
  if not mover.needs_isolation(@today.day_number()) { fail :no_quarantine_left(mover.name) }
  if mover.has_left(mover.clear_day()) { fail :leaves_before_move(mover.name) }
  if not mover.can_be_booked_a_move(@today.day_number()) { fail :endless_quarantine(mover.name) }
  if next == stay.kennel { fail :already_there(mover.name, next.name) }
  Stay { ..stay, moves_to: next }
}
