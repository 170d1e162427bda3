// Accepting a plan that has moves: which are booked, which are made at once, and which are refused.

import kennels { MoveProposal, Plan, Proposal, Shelter }
import ../fixtures { booked_pair, dog, march, move, rex_and_tom, rooms }

const ada = dog("Ada", 11, 10)

// A plan that's written by hand. Accepting takes no notice of a move's day or its old kennel.
fn plan_of(kennels_for: [(Str, Str)], moves_to: [(Str, Str)]) -> Plan {
  Plan {
    proposals: kennels_for.map(((animal, name)) => Proposal {
      animal,
      outcome: :kennel(name),
      rejected: [],
    }),
    moves: moves_to.map(((animal, to)) => MoveProposal {
      animal,
      day: march(1),
      from: "?",
      to,
      rejected: [],
    }),
  }
}

test "a plan's kennels and moves are accepted together, or not at all" {
  var shelter = rex_and_tom()
  shelter.add_newcomer(ada)
  shelter.add_newcomer(dog("Bo", 21, 10))
  before = copy shelter
  both_in_iso = [("Bo", "Iso"), ("Ada", "Iso")]
  expect shelter.accept(plan_of(both_in_iso, [("Tom", "Run 2")])) fails :conflict(_)
  expect shelter.accept(plan_of(both_in_iso, [("Tom", "Run 2"), ("Ada", "Run 2")])) fails :conflict(
    _
  )
  expect shelter == before
  shelter.accept(plan_of(both_in_iso, [("Ada", "Run 1"), ("Tom", "Run 2")]))
  expect shelter.moves() == [move("Tom", 11, "Iso", "Run 2"), move("Ada", 21, "Iso", "Run 1")]
}

test "a plan can swap two animals' rooms, which no booking could by itself" {
  var shelter = Shelter.new(march(1), rooms(["A", "B"]))
  shelter.add_resident(dog("Bo", 1, 10), "A")
  shelter.add_resident(dog("Di", 1, 10), "B")
  shelter.accept(plan_of([], [("Bo", "B"), ("Di", "A")]))
  expect shelter.advance_to(march(11)).moves.size == 2 and shelter.kennel_of("Bo") == "B"
}

test "accepting a littermate's move leaves it under its approval until then" {
  var shelter = booked_pair()
  _ = shelter.cancel_move("Ant")
  shelter.accept(plan_of([], [("Ant", "Run 1")]))
  expect shelter.moves().size == 2 and shelter.stays.count(stay => stay.approval is not none) == 2
}

test "a plan is refused if it would replace a move, or has one that can't be booked" {
  var shelter = rex_and_tom()
  shelter.add_newcomer(ada)
  expect shelter.accept(plan_of([], [("Ada", "Run 2")])) fails :still_waiting("Ada")
  expect shelter.accept(plan_of([], [("Max", "Run 2")])) fails :unknown_animal("Max")
  expect shelter.accept(plan_of([], [("Rex", "Run 2")])) fails :no_quarantine_left("Rex")
  expect shelter.accept(plan_of([], [("Tom", "Run 2"), ("Tom", "Run 1")])) fails :named_twice("Tom")
  shelter.book_move("Tom", "Run 2")
  expect shelter.accept(plan_of([], [("Tom", "Run 2")])) fails refusal
    and "{refusal}" == "Tom already has a move, so the plan is out of date"
}

test "a plan's move is made at once if the quarantine is over by the time that it's accepted" {
  var shelter = rex_and_tom()
  shelter.add_newcomer(ada)
  proposed = shelter.plan(with_moves: true)
  _ = shelter.advance_to(march(each(11, 12)))
  expect shelter.accept(plan_of([], [("Tom", "Iso")])) fails :already_there("Tom", "Iso")
  shelter.accept(proposed)
  expect shelter.kennel_of("Tom") == "Run 2" and shelter.kennel_of("Ada") == "Iso"

  // Tom now shares his air with Rex.
  expect shelter.accept(plan_of([], [("Tom", "Iso")])) fails :no_quarantine_left("Tom")
}

test "a plan's move for today is only booked, if its animal has been extended since" {
  var shelter = rex_and_tom()
  _ = shelter.advance_to(march(11))
  shelter.add_newcomer(dog("Ada", 15, 10))
  proposed = plan_of([("Ada", "Iso")], [("Tom", "Run 2")])
  var longer = copy shelter
  _ = longer.extend_quarantine("Tom", march(15))
  expect longer.accept(proposed) fails :conflict(_)
  _ = shelter.extend_quarantine("Tom", march(11))
  shelter.accept(proposed)
  expect shelter.kennel_of("Tom") == "Iso" and shelter.moves() == [move("Tom", 12, "Iso", "Run 2")]
}

test "a littermate that a plan doesn't move today keeps its kennel and its approval" {
  var shelter = booked_pair()
  for name in ["Ant", "Bee"] { _ = shelter.cancel_move(name) }
  _ = shelter.advance_to(march(11))
  shelter.accept(plan_of([], [("Ant", "Run 1")]))
  expect shelter.kennel_of("Ant") == "Run 1" and shelter.kennel_of("Bee") == "Iso"
  expect shelter.stays.filter(stay => stay.approval is not none).map(stay => stay.animal.name)
    == ["Bee"]
}
