part of kennels

// The terms in which the claims say what becomes of booked moves.

// The kennel that an animal is booked to move to.
spec fn Shelter.destination_of(self, name: Str) -> Name? { @stay_of(name)?.moves_to?.name }

// Whether the animal has a kennel, could move from it to this one, and would break no rule by that.
spec fn Shelter.can_book(self, name: Str, kennel: Str) -> Bool {
  own = @stay_of(name) else return false
  next = @kennels.first_where(each => each.name == kennel) else return false
  booked = Stay { ..own, moves_to: next }
  has_sound_move(booked, @kennels, @today) and @can_take(booked)
}

// Whether any move that it has is to another of the kennels, and its animal has quarantine left,
// and is in the shelter on a day after that.
spec fn has_sound_move(stay: Stay, kennels: [Kennel], today: Date) -> Bool {
  next = stay.moves_to else return true
  kennels.has(next) and next != stay.kennel and stay.animal.can_be_booked_a_move(today.day_number())
}

// Whether `moves` has just the moves of these stays, by day and then name.
spec fn lists_moves(moves: [Move], stays: [Stay]) -> Bool {
  moves.size == stays.count(stay => stay.moves_to is not none)
    and (every move in moves {
      any stay in stays { is_move_of(move, stay) }
    })
    and (every stay in stays {
      stay.moves_to is none or any move in moves { is_move_of(move, stay) }
    })
    and every i in 0..moves.size {
      every j in 0..i {
        days = time.days_between(moves[j].day, moves[i].day)
        days > 0 or days == 0 and moves[j].animal <= moves[i].animal
      }
    }
}

spec fn is_move_of(move: Move, stay: Stay) -> Bool {
  move.animal == stay.animal.name
    and time.days_between(stay.animal.arrival, move.day) == stay.animal.quarantine_days
    and move.from == stay.kennel.name
    and stay.moves_to is some(next)
    and move.to == next.name
}

spec fn keeps_moves(before: Shelter, after: Shelter) -> Bool {
  every name: Text {
    before.destination_of(name) is none or after.stay_of(name) == before.stay_of(name)
  }
}

// Whether `dropped` has just the animals that lost their moves, and the rest have what they had.
spec fn only_drops(before: Shelter, after: Shelter, dropped: [Name]) -> Bool {
  every name: Text {
    if dropped.any(other => other == name) {
      before.destination_of(name) is not none and after.destination_of(name) is none
    } else {
      after.destination_of(name) == before.destination_of(name)
    }
  }
}
