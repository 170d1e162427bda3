// Chooses kennels for the animals that are waiting. It only proposes: the shelter checks each stay
// again before it takes it.

import random
import time { DayNumber }
import ./animal { Animal }
import ./plan { MoveProposal, Outcome, Plan, Proposal, Reason, Rejection }
import ./rules { Conflict, Kennel, Stay }

// What every plan uses.
part planner/board, planner/legs, planner/search, planner/reasons

// What only a plan with moves uses.
part planner/moves

pub fn propose(
  today: DayNumber,
  kennels: [Kennel],
  stays: [Stay],
  waiting: [Animal],
  max_tries: Size,
) -> Plan {
  var board = Board.new(today, kennels, stays)
  newcomers = board.house_all(turns_of(waiting, today), max_tries)

  var proposals = List<Proposal>()
  for at in 0..newcomers.size { proposals.push(board.explain(newcomers, at)) }
  Plan { proposals }
}

fn turns_of(waiting: [Animal], today: DayNumber) -> List<Animal> {
  waiting.sorted_by(animal => (max(animal.first_day(), today), not animal.needs_isolation(today)))
}

fn Board.house_all(edit self, in_turn: [Animal], max_tries: Size) -> List<Newcomer> {
  var newcomers = in_turn.map(animal => Newcomer { animal, options: @options_for(animal) })
  for at in 0..newcomers.size {
    if not @place(edit newcomers, at) { @make_room(edit newcomers, at, max_tries) }
  }

  if newcomers.any(newcomer => newcomer.was_cut_short) { _ = @settle(edit newcomers) }
  newcomers
}
