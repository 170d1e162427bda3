part of kennels

// The terms in which the claims say what accepting a plan does.

// Whether every animal that's proposed a kennel has it.
spec fn has_followed(shelter: Shelter, proposals: [Proposal]) -> Bool {
  every proposal in proposals {
    proposal.outcome is not :kennel(kennel) or shelter.kennel_of(proposal.animal) == kennel
  }
}

spec fn is_proposed_a_kennel(name: Str, proposed: Plan) -> Bool {
  any proposal in proposed.proposals { proposal.animal == name and proposal.outcome is :kennel(_) }
}

// Whether this is the plan's only destination for an animal that has no move, and that has a kennel
// or is proposed one.
spec fn Shelter.can_follow(self, move: MoveProposal, proposed: Plan) -> Bool {
  move.to is none
    or proposed.destination_of(move.animal) == move.to
      and @destination_of(move.animal) is none
      and (@stay_of(move.animal) is not none or is_proposed_a_kennel(move.animal, proposed))
}

// Whether each stay is an old one, or a new one with no approval for an animal that was proposed a
// kennel, and is moved as planned. No stay is lost.
spec fn is_as_planned(before: Shelter, after: Shelter, proposed: Plan) -> Bool {
  every name: Text {
    if before.stay_of(name) is some(was) {
      after.stay_of(name) is some(now) and before.is_moved_as_planned(was, now, proposed)
    } else if after.stay_of(name) is some(now) {
      is_proposed_a_kennel(name, proposed)
        and before.is_moved_as_planned(
          Stay { animal: now.animal, kennel: now.kennel },
          now,
          proposed,
        )
    } else {
      true
    }
  }
}

// Whether `now` is `was` with just the move that the plan has for it, if any. That's made if the
// animal is free to move, which ends any approval, and is otherwise booked.
spec fn Shelter.is_moved_as_planned(self, was: Stay, now: Stay, proposed: Plan) -> Bool {
  kennel = proposed.destination_of(was.animal.name) else return now == was
  if @is_free_to_move(was.animal.name) {
    now == Stay { animal: was.animal, kennel: now.kennel } and now.kennel.name == kennel
  } else {
    now == Stay { ..was, moves_to: now.moves_to } and now.moves_to?.name == kennel
  }
}

// Whether an animal has a kennel, has finished a quarantine, and has only littermates in its air
// today.
spec fn Shelter.is_free_to_move(self, name: Str) -> Bool {
  own = @stay_of(name) else return false
  0 < own.animal.quarantine_days <= time.days_between(own.animal.arrival, @today)
    and every other in @stays {
      if other.animal.name != name and rules.share_air(own, other, @today.day_number()) {
        own.animal.litter is not none
          and other.animal.litter == own.animal.litter
          and other.animal.species == own.animal.species
      }
    }
}
