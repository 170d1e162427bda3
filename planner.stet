// Chooses kennels for the animals that are waiting. It only proposes: the shelter checks each stay
// again before it takes it.

import random
import time { DayNumber }
import ./animal { Animal }
import ./plan { MoveProposal, Outcome, Plan, Proposal, Reason, Rejection }
import ./rules { Conflict, Kennel, Stay }

// What every plan uses.
part planner/board, planner/legs, planner/search, planner/reasons

// What only a plan with moves uses.
part planner/moves, planner/stages

// The shelter to plan for, and how long each search may go on.
pub data Request {
  today: DayNumber,
  kennels: [Kennel],
  stays: [Stay],
  waiting: [Animal],
  max_tries: Size,
}

pub fn propose(request: Request) -> Plan {
  var draft = Draft.ordinary(request)
  Plan { proposals: draft.proposals(draft.may_have_room()) }
}

// The waiting animals, in the order that they take their turns.
fn Request.in_turn(self) -> List<Animal> {
  @waiting.sorted_by(
    animal => (max(animal.first_day(), @today), not animal.needs_isolation(@today))
  )
}

// Gives each waiting animal a kennel for its whole stay, and moves nobody.
fn Draft.ordinary(request: Request) -> Draft {
  var draft = Draft.new(request, request.stays)
  for animal in request.in_turn() { draft.add_whole_stay(animal) }
  for at in copy draft.turns {
    if not draft.place(at) { draft.make_room(at) }
  }

  draft.settle_if_cut_short()
  draft
}
