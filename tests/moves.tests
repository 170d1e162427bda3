// Booking a move out of isolation, and what becomes of it.

import kennels {
  Advance, DepartureChange, Disruption, Extension, Move, MoveProposal, Plan, Proposal, Shelter,
}
import ../fixtures {
  cat, dog, kennel, last_december, leaving, march, puppy, refusal_of, rex_and_tom, rex_only,
  sharing_iso,
}

const ada = dog("Ada", 11, 10)

fn move(animal: Str, day: Int, from: Str, to: Str) -> Move {
  Move { animal, day: march(day), from, to }
}

// Tom is booked to Run 2, and Ada has Iso after him.
fn ada_follows_tom() -> Shelter {
  var shelter = rex_and_tom()
  shelter.book_move("Tom", "Run 2")
  shelter.add_resident(ada, "Iso")
  shelter
}

// The littermates Ant and Bee share Iso for ten days. Ant is booked to Run 1, and Bee to Run 2.
fn booked_pair() -> Shelter {
  var shelter = sharing_iso(rex_only(places_in_iso: 2), [puppy("Bee", 1, 10), puppy("Ant", 1, 10)])
  shelter.book_move("Bee", "Run 2")
  shelter.book_move("Ant", "Run 1")
  shelter
}

test "a move is booked for the first day out of quarantine, and frees the room from then" {
  var shelter = rex_and_tom()
  expect shelter.add_resident(ada, "Iso") fails :conflict(_)
  shelter.book_move("Tom", "Run 2")
  expect shelter.moves() == [move("Tom", 11, "Iso", "Run 2")] and shelter.kennel_of("Tom") == "Iso"
  expect "{shelter.moves()[0]}" == "Tom on 2027-03-11, from Iso to Run 2"
  expect shelter.add_resident(dog("Ada", 10, 10), "Iso") fails :conflict(_)
  expect shelter.add_resident(cat("Kit", 11, 0), "Run 2") fails :conflict(_)
  shelter.add_resident(ada, "Iso")
}

// What a booking says when it's refused.
fn booking_refusal(name: Str, kennel: Str) -> Text? {
  end = last_december(31)
  var shelter = rex_only(more: rooms(["A", "B", "C", "D"]))
  shelter.add_resident(cat("Tom", 1, 10), "Iso")
  shelter.add_newcomer(ada)
  shelter.add_resident(dog("Done", -9, 10), "A")
  shelter.add_resident(dog("Later", 5, 0), "B")
  shelter.add_resident(leaving(dog("Short", 1, 10), 10), "C")
  shelter.add_resident(dog("Endless", 1, end.day_number() - march(0).day_number()), "D")
  refusal_of(() => shelter.book_move(name, kennel))
}

// Single kennels that each have their own air.
fn rooms(names: [Str]) -> List<kennels.Kennel> { names.map(name => kennel(name, 1, name)) }

test booking_refusal {
  "Tom", "Run 2"     => none
  "Max", "Run 2"     => "there's no animal named Max"
  "Tom", "Run 9"     => "there's no kennel named Run 9"
  "Ada", "Run 2"     => "Ada is waiting, so it has no kennel to move from"
  "Rex", "Run 2"     => "Rex has no quarantine left, so it can be moved at once"
  "Done", "Run 2"    => "Done has no quarantine left, so it can be moved at once"
  "Later", "Run 2"   => "Later has no quarantine left, so it can be moved at once"
  "Short", "Run 2"   => "Short leaves before its first day out of quarantine"
  "Endless", "Run 2" => "Endless's quarantine runs to the end of the calendar"
  "Tom", "Iso"       => "Tom already has Iso"
  "Tom", "Run 1"     => "Tom can't have Run 1: it holds Rex, of another species, on 2027-03-11"
}

test "booking again replaces the move, unless it's refused" {
  var shelter = booked_pair()
  shelter.book_move("Bee", "Run 2")
  expect shelter.book_move("Bee", "Run 1") fails :conflict(_)
  expect shelter.moves() == [move("Ant", 11, "Iso", "Run 1"), move("Bee", 11, "Iso", "Run 2")]
  shelter.remove("Rex")
  shelter.book_move("Bee", "Run 1")
  expect shelter.moves() == [move("Ant", 11, "Iso", "Run 1"), move("Bee", 11, "Iso", "Run 1")]
}

test "a move is made when today reaches its day" {
  var shelter = ada_follows_tom()
  expect shelter.advance_to(march(10)).moves.is_empty() and shelter.kennel_of("Tom") == "Iso"
  expect shelter.advance_to(march(11)).moves == [move("Tom", 11, "Iso", "Run 2")]
  expect shelter.kennel_of("Tom") == "Run 2" and shelter.moves().is_empty()
  expect shelter.extend_quarantine("Tom", march(13)).displaced == ["Tom"]
  expect shelter.kennel_of("Ada") == "Iso"
}

test "moves are listed by day, but not for an animal that has left since" {
  var shelter = ada_follows_tom()
  shelter.book_move("Ada", "Run 1")
  both = [move("Tom", 11, "Iso", "Run 2"), move("Ada", 21, "Iso", "Run 1")]
  expect shelter.moves() == both

  var tom_leaves = copy shelter
  _ = tom_leaves.set_departure("Tom", march(11))
  expect shelter.advance_to(march(25)).moves == both
  expect tom_leaves.advance_to(march(25)).moves == both[1..]
}

test "an approval lasts until the move, and doesn't go with it" {
  var shelter = booked_pair()
  expect shelter.advance_to(march(10)).moves.is_empty()
  expect shelter.stays.count(stay => stay.approval is not none) == 2
  expect shelter.advance_to(march(11)).moves.map(made => made.animal) == ["Ant", "Bee"]
  expect shelter.stays.all(stay => stay.approval is none) and shelter.approvals.size == 1
}

test "housing an animal again drops its move, and is refused if it can't do without it" {
  var shelter = ada_follows_tom()
  expect shelter.house("Tom", "Iso") fails :conflict(_)
  expect shelter.moves() == [move("Tom", 11, "Iso", "Run 2")]
  shelter.remove("Ada")
  shelter.house("Tom", "Iso")
  expect shelter.moves().is_empty()
}

test "the marked call and a removal drop the moves of the animals that they're given" {
  var approved = booked_pair(), removed = booked_pair()
  approved.house_littermates_together(["Ant", "Bee"], "Iso", "Dr. Lund")
  expect approved.moves().is_empty()
  removed.remove("Ant")
  expect removed.moves() == [move("Bee", 11, "Iso", "Run 2")]
}

test "an extension carries a move, and displaces whoever was to follow" {
  var shelter = ada_follows_tom()
  expect shelter.extend_quarantine("Tom", march(12))
    == Extension { extended: ["Tom"], displaced: ["Ada"], leaving_early: [], dropped_moves: [] }
  expect shelter.moves() == [move("Tom", 13, "Iso", "Run 2")]
}

test "an extension carries the moves of a whole litter" {
  var shelter = booked_pair()
  expect shelter.extend_quarantine("Ant", march(14)).dropped_moves.is_empty()
  expect shelter.moves() == [move("Ant", 15, "Iso", "Run 1"), move("Bee", 15, "Iso", "Run 2")]

  shelter.add_newcomer(leaving(dog("Ed", 1, 3), 4))
  expect shelter.advance_to(march(2)) == Advance { extended: ["Ed"], leaving_early: [] }
  expect shelter.advance_to(march(3)) == Advance { extended: ["Ed"], leaving_early: ["Ed"] }
  expect shelter.animal("Ed")?.last_quarantine_day() == march(5)
  expect shelter.advance_to(march(15)).moves.map(made => made.animal) == ["Ant", "Bee"]
  expect shelter.stays.all(stay => stay.approval is none) and shelter.approvals.size == 1
}

test "a move is dropped if its animal will now leave before it" {
  var shelter = ada_follows_tom()
  expect shelter.set_departure("Tom", march(11)) == DepartureChange { leaves_early: false }

  var extended = copy shelter
  expect shelter.set_departure("Tom", march(10))
    == DepartureChange { leaves_early: false, dropped_moves: ["Tom"] }
  expect shelter.kennel_of("Ada") == "Iso" and shelter.moves().is_empty()
  expect extended.extend_quarantine("Tom", march(11)) == Extension {
    extended: ["Tom"],
    displaced: ["Ada"],
    leaving_early: [],
    dropped_moves: ["Tom"],
  }
}

test "an extension to the end of the calendar drops the move" {
  end = last_december(31)
  var shelter = rex_and_tom()
  shelter.book_move("Tom", "Run 2")
  _ = shelter.extend_quarantine("Tom", last_december(30))
  expect shelter.moves().map(booked => booked.day) == [end]
  expect shelter.extend_quarantine("Tom", end).dropped_moves == ["Tom"]
}

test "an animal that loses its move stays put, and displaces whoever was to follow it" {
  var shelter = rex_and_tom()
  shelter.add_resident(leaving(dog("Gus", 1, 0), 10), "Run 2")
  shelter.book_move("Tom", "Run 2")
  shelter.add_resident(ada, "Iso")
  shelter.book_move("Ada", "Run 1")
  expect shelter.set_departure("Gus", none)
    == DepartureChange { leaves_early: false, displaced: ["Ada"], dropped_moves: ["Tom", "Ada"] }
  expect shelter.kennel_of("Gus") == "Run 2" and shelter.kennel_of("Tom") == "Iso"
  expect shelter.moves().is_empty() and shelter.waiting == [ada]
}

// Rex stays on in Run 1, and leaves one place there for Bo's arrival or Ada's move on March 21.
test "a move is ahead of a later arrival, and gives way to one on its day or before" {
  var shelter = rex_only()
  _ = shelter.set_departure("Rex", march(5))
  shelter.add_resident(ada, "Iso")
  shelter.book_move("Ada", "Run 1")
  arrival = each(20, 21, 22)
  shelter.add_resident(dog("Bo", arrival, 0), "Run 1")
  expect shelter.set_departure("Rex", none)
    == if arrival == 22 {
      DepartureChange { leaves_early: false, displaced: ["Bo"] }
    } else {
      DepartureChange { leaves_early: false, dropped_moves: ["Ada"] }
    }
}

test "of two moves on one day, the one whose name is later gives way" {
  var shelter = booked_pair()
  _ = shelter.set_departure("Rex", march(5))
  shelter.book_move("Bee", "Run 1")
  shelter.book_move("Ant", "Run 1")
  expect shelter.set_departure("Rex", none)
    == DepartureChange { leaves_early: false, dropped_moves: ["Bee"] }
}

test "a lost move costs the moves behind it, through any number of rooms" {
  var shelter = Shelter.new(march(1), rooms(["A", "B", "C", "D"]))
  shelter.add_resident(leaving(dog("Gus", 1, 0), 10), "A")
  for (name, from, to) in [("Zed", "B", "A"), ("Max", "C", "B"), ("Bo", "D", "C")] {
    shelter.add_resident(dog(name, 1, 10), from)
    shelter.book_move(name, to)
  }

  shelter.add_resident(ada, "D")
  expect shelter.set_departure("Gus", march(11)) == DepartureChange {
    leaves_early: false,
    displaced: ["Ada"],
    dropped_moves: ["Bo", "Max", "Zed"],
  }
}

test "an animal that stays longer after its move displaces whoever was to follow it there" {
  var shelter = ada_follows_tom()
  _ = shelter.set_departure("Tom", march(15))
  shelter.add_resident(dog("Bo", 16, 0), "Run 2")
  expect shelter.set_departure("Tom", none)
    == DepartureChange { leaves_early: false, displaced: ["Bo"] }
}

test "cancelling a move displaces whoever was to follow, and is refused if there's none" {
  var shelter = ada_follows_tom()
  expect shelter.cancel_move("Tom") == Disruption { displaced: ["Ada"], dropped_moves: ["Tom"] }
  expect shelter.kennel_of("Tom") == "Iso" and shelter.waiting == [ada]
  expect shelter.cancel_move("Tom") fails refusal and "{refusal}" == "Tom has no move booked"
  expect shelter.cancel_move("Ada") fails :no_move("Ada")
  expect shelter.cancel_move("Max") fails :unknown_animal("Max")
}

// Ant was to move out as it finished, which let Bee stay on for its longer quarantine.
test "an animal that loses its move gives way to a littermate that's still in quarantine" {
  var shelter = rex_only(places_in_iso: 2)
  shelter.add_resident(leaving(cat("Kit", 1, 0), 10), "Run 2")
  shelter.add_newcomer(puppy("Ant", 1, 10))
  shelter.add_newcomer(leaving(puppy("Bee", 1, 12), 10))
  shelter.house_littermates_together(["Ant", "Bee"], "Iso", "Dr. Osei")
  shelter.book_move("Ant", "Run 2")
  expect shelter.set_departure("Bee", none).displaced.is_empty()

  var cancelled = copy shelter
  expect cancelled.cancel_move("Ant") == Disruption { displaced: ["Ant"], dropped_moves: ["Ant"] }
  expect shelter.set_departure("Kit", none)
    == DepartureChange { leaves_early: false, displaced: ["Ant"], dropped_moves: ["Ant"] }
}

// A plan that's written by hand. Accepting takes no notice of a move's day or its old kennel.
fn plan_of(kennels_for: [(Str, Str)], moves_to: [(Str, Str)]) -> Plan {
  Plan {
    proposals: kennels_for.map(((animal, name)) => Proposal {
      animal,
      outcome: :kennel(name),
      rejected: [],
    }),
    moves: moves_to.map(((animal, to)) => MoveProposal {
      animal,
      day: march(1),
      from: "?",
      to,
      rejected: [],
    }),
  }
}

test "a plan's kennels and moves are accepted together, or not at all" {
  var shelter = rex_and_tom()
  shelter.add_newcomer(ada)
  shelter.add_newcomer(dog("Bo", 21, 10))
  before = copy shelter
  both_in_iso = [("Bo", "Iso"), ("Ada", "Iso")]
  expect shelter.accept(plan_of(both_in_iso, [("Tom", "Run 2")])) fails :conflict(_)
  expect shelter.accept(plan_of(both_in_iso, [("Tom", "Run 2"), ("Ada", "Run 2")])) fails :conflict(
    _
  )
  expect shelter == before
  shelter.accept(plan_of(both_in_iso, [("Ada", "Run 1"), ("Tom", "Run 2")]))
  expect shelter.moves() == [move("Tom", 11, "Iso", "Run 2"), move("Ada", 21, "Iso", "Run 1")]
}

test "a plan can swap two animals' rooms, which no booking could by itself" {
  var shelter = Shelter.new(march(1), rooms(["A", "B"]))
  shelter.add_resident(dog("Bo", 1, 10), "A")
  shelter.add_resident(dog("Di", 1, 10), "B")
  shelter.accept(plan_of([], [("Bo", "B"), ("Di", "A")]))
  expect shelter.advance_to(march(11)).moves.size == 2 and shelter.kennel_of("Bo") == "B"
}

test "accepting a littermate's move leaves it under its approval until then" {
  var shelter = booked_pair()
  _ = shelter.cancel_move("Ant")
  shelter.accept(plan_of([], [("Ant", "Run 1")]))
  expect shelter.moves().size == 2 and shelter.stays.count(stay => stay.approval is not none) == 2
}

test "a plan is refused if it would replace a move, or has one that can't be booked" {
  var shelter = rex_and_tom()
  shelter.add_newcomer(ada)
  expect shelter.accept(plan_of([], [("Ada", "Run 2")])) fails :still_waiting("Ada")
  expect shelter.accept(plan_of([], [("Max", "Run 2")])) fails :unknown_animal("Max")
  expect shelter.accept(plan_of([], [("Rex", "Run 2")])) fails :no_quarantine_left("Rex")
  expect shelter.accept(plan_of([], [("Tom", "Run 2"), ("Tom", "Run 1")])) fails :named_twice("Tom")
  shelter.book_move("Tom", "Run 2")
  expect shelter.accept(plan_of([], [("Tom", "Run 2")])) fails refusal
    and "{refusal}" == "Tom already has a move, so the plan is out of date"
}

test "a plan's move is made at once if the quarantine is over by the time that it's accepted" {
  var shelter = rex_and_tom()
  shelter.add_newcomer(ada)
  proposed = shelter.plan(with_moves: true)
  _ = shelter.advance_to(march(each(11, 12)))
  expect shelter.accept(plan_of([], [("Tom", "Iso")])) fails :already_there("Tom", "Iso")
  shelter.accept(proposed)
  expect shelter.kennel_of("Tom") == "Run 2" and shelter.kennel_of("Ada") == "Iso"

  // Tom now shares his air with Rex.
  expect shelter.accept(plan_of([], [("Tom", "Iso")])) fails :no_quarantine_left("Tom")
}

test "a plan's move for today is only booked, if its animal has been extended since" {
  var shelter = rex_and_tom()
  _ = shelter.advance_to(march(11))
  shelter.add_newcomer(dog("Ada", 15, 10))
  proposed = plan_of([("Ada", "Iso")], [("Tom", "Run 2")])
  var longer = copy shelter
  _ = longer.extend_quarantine("Tom", march(15))
  expect longer.accept(proposed) fails :conflict(_)
  _ = shelter.extend_quarantine("Tom", march(11))
  shelter.accept(proposed)
  expect shelter.kennel_of("Tom") == "Iso" and shelter.moves() == [move("Tom", 12, "Iso", "Run 2")]
}

test "a littermate that a plan doesn't move today keeps its kennel and its approval" {
  var shelter = booked_pair()
  for name in ["Ant", "Bee"] { _ = shelter.cancel_move(name) }
  _ = shelter.advance_to(march(11))
  shelter.accept(plan_of([], [("Ant", "Run 1")]))
  expect shelter.kennel_of("Ant") == "Run 1" and shelter.kennel_of("Bee") == "Iso"
  expect shelter.stays.filter(stay => stay.approval is not none).map(stay => stay.animal.name)
    == ["Bee"]
}
