// What the planner proposes, and how that reads.

import time { Date }
import ./animal { Name }
import ./rules { Conflict }

pub data Plan {
  // One for each waiting animal, in the order that they were given their turns.
  proposals: List<Proposal>,
  // In a plan with moves, one for each animal that could be booked a move, and for each that's to
  // be moved today, by day and then name.
  moves: List<MoveProposal> = [],
}

// `rejected` has every kennel but the chosen one. Its reasons suppose that the rest of the plan is
// followed.
pub data Proposal { animal: Name, outcome: Outcome, rejected: List<Rejection> }

// `day` is the animal's first day out of quarantine, or today if its quarantine is over. If no move
// was found, `to` is none and the animal stays put. `rejected` is as in a Proposal.
pub data MoveProposal { animal: Name, day: Date, from: Name, to: Name?, rejected: List<Rejection> }

pub type Outcome =
  | kennel(Name)
  // No choice of kennels, or of moves if the plan has them, houses this animal along with those
  // that were placed ahead of it.
  | no_room
  // Some such choice may exist, but the search reached `max_tries`.
  | none_found

pub data Rejection { kennel: Name, reason: Reason }

// A kennel that's rejected for any reason but the first two would be safe to use. In a plan with
// moves, that may take a move for the same animal.
pub type Reason =
  | conflict(Conflict)
  // It's the kennel that the move would be from.
  | present_kennel
  | closes_larger_group
  | better_for_quarantine
  | listed_later
  // Its airflow group has no more places than the one that the move would be from.
  | no_more_places

// The animals that the plan has no kennel for.
pub fn Plan.unplaced(self) -> List<Name> {
  @proposals.filter(proposal => proposal.outcome is not :kennel(_)).map(proposal => proposal.animal)
}

// The animals that the plan sought a move for, and found none.
pub fn Plan.unmoved(self) -> List<Name> {
  @moves.filter(move => move.to is none).map(move => move.animal)
}

// The kennel that the plan moves an animal to.
internal fn Plan.destination_of(self, name: Str) -> Name? {
  claim result is none or any move in @moves { move.animal == name and move.to == result }

  try @moves.first_where(move => move.animal == name and move.to is not none)?.to
}

Plan is Shown {
  fn text(self) -> Text {
    (@proposals.map(proposal => "{proposal}") + @moves.map(move => "{move}")).join("\n")
  }
}

Proposal is Shown {
  fn text(self) -> Text { with_reasons("{@animal}: {@outcome}", @rejected) }
}

MoveProposal is Shown {
  fn text(self) -> Text {
    choice = if @to is some(kennel) { "from {@from} to {kennel}" } else { "NO MOVE from {@from}" }
    with_reasons("{@animal} on {@day}: {choice}", @rejected)
  }
}

fn with_reasons(take heading: Text, rejected: [Rejection]) -> Text {
  var lines = heading
  for rejection in rejected { lines.add("\n  not {rejection.kennel}: {rejection.reason}") }
  lines
}

Outcome is Shown {
  fn text(self) -> Text {
    match self {
      :kennel(name) => name
      :no_room => "NO KENNEL, as there's no safe room"
      :none_found => "NO KENNEL, as none was found within max_tries"
    }
  }
}

Reason is Shown {
  fn text(self) -> Text {
    match self {
      :conflict(conflict) => "{conflict}"
      :closes_larger_group => "it's safe, but a quarantine there would close a larger airflow group"
      :better_for_quarantine => "it's safe, but is better kept for a quarantine"
      :listed_later => "it's just as good, but is listed later"
      :present_kennel => "it's the kennel to be left"
      :no_more_places =>
        "it's safe, but its airflow group has no more places than the one to be left"
    }
  }
}
