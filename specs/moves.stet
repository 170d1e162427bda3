part of kennels

// The terms in which the claims say what becomes of booked moves, and of a plan.

// The kennel that an animal is booked to move to.
spec fn Shelter.destination_of(self, name: Str) -> Name? { @stay_of(name)?.moves_to?.name }

// Whether the animal has a kennel, could move from it to this one, and would break no rule by that.
spec fn Shelter.can_book(self, name: Str, kennel: Str) -> Bool {
  own = @stay_of(name) else return false
  next = @kennels.first_where(each => each.name == kennel) else return false
  booked = Stay { ..own, moves_to: next }
  has_sound_move(booked, @kennels, @today) and @can_take(booked)
}

// Whether any move that it has is to another of the kennels, and its animal has quarantine left,
// and is in the shelter on a day after that.
spec fn has_sound_move(stay: Stay, kennels: [Kennel], today: Date) -> Bool {
  next = stay.moves_to else return true
  kennels.has(next) and next != stay.kennel and stay.animal.can_move(today.day_number())
}

// Whether `moves` has just the moves of these stays, by day and then name.
spec fn lists_moves(moves: [Move], stays: [Stay]) -> Bool {
  moves.size == stays.count(stay => stay.moves_to is not none)
    and (every move in moves {
      any stay in stays { is_move_of(move, stay) }
    })
    and (every stay in stays {
      stay.moves_to is none or any move in moves { is_move_of(move, stay) }
    })
    and every i in 0..moves.size {
      every j in 0..i {
        days = time.days_between(moves[j].day, moves[i].day)
        days > 0 or days == 0 and moves[j].animal <= moves[i].animal
      }
    }
}

spec fn is_move_of(move: Move, stay: Stay) -> Bool {
  move.animal == stay.animal.name
    and time.days_between(stay.animal.arrival, move.day) == stay.animal.quarantine_days
    and move.from == stay.kennel.name
    and stay.moves_to is some(next)
    and move.to == next.name
}

spec fn keeps_moves(before: Shelter, after: Shelter) -> Bool {
  every name: Text {
    before.destination_of(name) is none or after.stay_of(name) == before.stay_of(name)
  }
}

// Whether `dropped` has just the animals that lost their moves, and the rest have what they had.
spec fn only_drops(before: Shelter, after: Shelter, dropped: [Name]) -> Bool {
  every name: Text {
    if dropped.any(other => other == name) {
      before.destination_of(name) is not none and after.destination_of(name) is none
    } else {
      after.destination_of(name) == before.destination_of(name)
    }
  }
}

// Whether every animal that's proposed a kennel has it.
spec fn has_followed(shelter: Shelter, proposals: [Proposal]) -> Bool {
  every proposal in proposals {
    proposal.outcome is not :kennel(kennel) or shelter.kennel_of(proposal.animal) == kennel
  }
}

spec fn Shelter.is_bookable(self, move: MoveProposal, proposed: Plan) -> Bool {
  move.to is none
    or proposed.destination_of(move.animal) == move.to
      and @destination_of(move.animal) is none
      and (@stay_of(move.animal) is not none or any proposal in proposed.proposals {
        proposal.animal == move.animal and proposal.outcome is :kennel(_)
      })
}

// Whether an animal has a kennel, has finished a quarantine, and has only littermates in its air
// today.
spec fn Shelter.is_free_to_move(self, name: Str) -> Bool {
  own = @stay_of(name) else return false
  0 < own.animal.quarantine_days <= time.days_between(own.animal.arrival, @today)
    and every other in @stays {
      if other.animal.name != name and rules.share_air(own, other, @today.day_number()) {
        own.animal.litter is not none
          and other.animal.litter == own.animal.litter
          and other.animal.species == own.animal.species
      }
    }
}

// Whether an animal is in `kennel` if it was free to move, and otherwise has a move booked to it.
spec fn has_got_move(before: Shelter, after: Shelter, name: Str, kennel: Name?) -> Bool {
  kennel
    == if before.is_free_to_move(name) { after.kennel_of(name) } else { after.destination_of(name) }
}

// Whether it's in this kennel, with no approval and no move.
spec fn is_settled_in(stay: Stay, kennel: Name?) -> Bool {
  stay.kennel.name == kennel and stay.approval is none and stay.moves_to is none
}

// Whether `now` is an animal's stay with a move to `kennel` made or booked, or is unchanged if it
// had no stay or `kennel` is none.
spec fn is_moved_as_planned(before: Shelter, now: Stay?, name: Str, kennel: Name?) -> Bool {
  was = before.stay_of(name)
  if was is none or kennel is none { return now == was }
  if before.is_free_to_move(name) { return now is some(stay) and is_settled_in(stay, kennel) }
  is_same_place(was, now) and now?.moves_to?.name == kennel
}

// Whether the only stays that differ are new ones, with no approval, for animals that were proposed
// a kennel, and old ones that had no move. Any move that they have made or now have was proposed.
spec fn only_follows(before: Shelter, after: Shelter, proposed: Plan) -> Bool {
  every name: Text {
    after.stay_of(name) == before.stay_of(name)
      or after.stay_of(name) is some(stay)
        and if before.is_free_to_move(name) {
          is_settled_in(stay, proposed.destination_of(name))
        } else {
          is_planned(stay, before.stay_of(name), proposed)
        }
  }
}

spec fn is_planned(stay: Stay, was: Stay?, proposed: Plan) -> Bool {
  name = stay.animal.name
  is_its_place = match was {
    some(own) => own.moves_to is none and is_same_place(own, stay)
    none => stay.approval is none and any proposal in proposed.proposals {
      proposal.animal == name and proposal.outcome is :kennel(_)
    }
  }

  is_its_place
    and (stay.moves_to is not some(next)
      or any move in proposed.moves { move.animal == name and move.to == next.name })
}
