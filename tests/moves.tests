// Booking a move out of isolation, and what becomes of it.

import kennels { DepartureChange, Disruption, Extension, Shelter }
import ../fixtures {
  ada_follows_tom, booked_pair, cat, dog, last_december, leaving, march, move, puppy, refusal_of,
  rex_and_tom, rex_only, rooms,
}

const ada = dog("Ada", 11, 10)

test "a move is booked for the first day out of quarantine, and frees the room from then" {
  var shelter = rex_and_tom()
  expect shelter.add_resident(ada, "Iso") fails :conflict(_)
  shelter.book_move("Tom", "Run 2")
  expect shelter.moves() == [move("Tom", 11, "Iso", "Run 2")] and shelter.kennel_of("Tom") == "Iso"
  expect "{shelter.moves()[0]}" == "Tom on 2027-03-11, from Iso to Run 2"
  expect shelter.add_resident(dog("Ada", 10, 10), "Iso") fails :conflict(_)
  expect shelter.add_resident(cat("Kit", 11, 0), "Run 2") fails :conflict(_)
  shelter.add_resident(ada, "Iso")
}

// What a booking says when it's refused.
fn booking_refusal(name: Str, kennel: Str) -> Text? {
  end = last_december(31)
  var shelter = rex_only(more: rooms(["A", "B", "C", "D"]))
  shelter.add_resident(cat("Tom", 1, 10), "Iso")
  shelter.add_newcomer(ada)
  shelter.add_resident(dog("Done", -9, 10), "A")
  shelter.add_resident(dog("Later", 5, 0), "B")
  shelter.add_resident(leaving(dog("Short", 1, 10), 10), "C")
  shelter.add_resident(dog("Endless", 1, end.day_number() - march(0).day_number()), "D")
  refusal_of(() => shelter.book_move(name, kennel))
}

test booking_refusal {
  "Tom", "Run 2"     => none
  "Max", "Run 2"     => "there's no animal named Max"
  "Tom", "Run 9"     => "there's no kennel named Run 9"
  "Ada", "Run 2"     => "Ada is waiting, so it has no kennel to move from"
  "Rex", "Run 2"     => "Rex has no quarantine left, so it can be moved at once"
  "Done", "Run 2"    => "Done has no quarantine left, so it can be moved at once"
  "Later", "Run 2"   => "Later has no quarantine left, so it can be moved at once"
  "Short", "Run 2"   => "Short leaves before its first day out of quarantine"
  "Endless", "Run 2" => "Endless's quarantine runs to the end of the calendar"
  "Tom", "Iso"       => "Tom already has Iso"
  "Tom", "Run 1"     => "Tom can't have Run 1: it holds Rex, of another species, on 2027-03-11"
}

test "booking again replaces the move, unless it's refused" {
  var shelter = booked_pair()
  shelter.book_move("Bee", "Run 2")
  expect shelter.book_move("Bee", "Run 1") fails :conflict(_)
  expect shelter.moves() == [move("Ant", 11, "Iso", "Run 1"), move("Bee", 11, "Iso", "Run 2")]
  shelter.remove("Rex")
  shelter.book_move("Bee", "Run 1")
  expect shelter.moves() == [move("Ant", 11, "Iso", "Run 1"), move("Bee", 11, "Iso", "Run 1")]
}

test "a move is made when today reaches its day" {
  var shelter = ada_follows_tom()
  expect shelter.advance_to(march(10)).moves.is_empty() and shelter.kennel_of("Tom") == "Iso"
  expect shelter.advance_to(march(11)).moves == [move("Tom", 11, "Iso", "Run 2")]
  expect shelter.kennel_of("Tom") == "Run 2" and shelter.moves().is_empty()
  expect shelter.extend_quarantine("Tom", march(13)).displaced == ["Tom"]
  expect shelter.kennel_of("Ada") == "Iso"
}

test "moves are listed by day, but not for an animal that has left since" {
  var shelter = ada_follows_tom()
  shelter.book_move("Ada", "Run 1")
  both = [move("Tom", 11, "Iso", "Run 2"), move("Ada", 21, "Iso", "Run 1")]
  expect shelter.moves() == both

  var tom_leaves = copy shelter
  _ = tom_leaves.set_departure("Tom", march(11))
  expect shelter.advance_to(march(25)).moves == both
  expect tom_leaves.advance_to(march(25)).moves == both[1..]
}

test "an approval lasts until the move, and doesn't go with it" {
  var shelter = booked_pair()
  expect shelter.advance_to(march(10)).moves.is_empty()
  expect shelter.stays.count(stay => stay.approval is not none) == 2
  expect shelter.advance_to(march(11)).moves.map(made => made.animal) == ["Ant", "Bee"]
  expect shelter.stays.all(stay => stay.approval is none) and shelter.approvals.size == 1
}

test "housing an animal again drops its move, and is refused if it can't do without it" {
  var shelter = ada_follows_tom()
  expect shelter.house("Tom", "Iso") fails :conflict(_)
  expect shelter.moves() == [move("Tom", 11, "Iso", "Run 2")]
  shelter.remove("Ada")
  shelter.house("Tom", "Iso")
  expect shelter.moves().is_empty()
}

test "the marked call and a removal drop the moves of the animals that they're given" {
  var approved = booked_pair(), removed = booked_pair()
  approved.house_littermates_together(["Ant", "Bee"], "Iso", "Dr. Lund")
  expect approved.moves().is_empty()
  removed.remove("Ant")
  expect removed.moves() == [move("Bee", 11, "Iso", "Run 2")]
}

test "a move is dropped if its animal will now leave before it" {
  var shelter = ada_follows_tom()
  expect shelter.set_departure("Tom", march(11)) == DepartureChange { leaves_early: false }

  var extended = copy shelter
  expect shelter.set_departure("Tom", march(10))
    == DepartureChange { leaves_early: false, dropped_moves: ["Tom"] }
  expect shelter.kennel_of("Ada") == "Iso" and shelter.moves().is_empty()
  expect extended.extend_quarantine("Tom", march(11)) == Extension {
    extended: ["Tom"],
    displaced: ["Ada"],
    leaving_early: [],
    dropped_moves: ["Tom"],
  }
}

test "an animal that loses its move stays put, and displaces whoever was to follow it" {
  var shelter = rex_and_tom()
  shelter.add_resident(leaving(dog("Gus", 1, 0), 10), "Run 2")
  shelter.book_move("Tom", "Run 2")
  shelter.add_resident(ada, "Iso")
  shelter.book_move("Ada", "Run 1")
  expect shelter.set_departure("Gus", none)
    == DepartureChange { leaves_early: false, displaced: ["Ada"], dropped_moves: ["Tom", "Ada"] }
  expect shelter.kennel_of("Gus") == "Run 2" and shelter.kennel_of("Tom") == "Iso"
  expect shelter.moves().is_empty() and shelter.waiting == [ada]
}

// Rex stays on in Run 1, and leaves one place there for Bo's arrival or Ada's move on March 21.
test "a move is ahead of a later arrival, and gives way to one on its day or before" {
  var shelter = rex_only()
  _ = shelter.set_departure("Rex", march(5))
  shelter.add_resident(ada, "Iso")
  shelter.book_move("Ada", "Run 1")
  arrival = each(20, 21, 22)
  shelter.add_resident(dog("Bo", arrival, 0), "Run 1")
  expect shelter.set_departure("Rex", none)
    == if arrival == 22 {
      DepartureChange { leaves_early: false, displaced: ["Bo"] }
    } else {
      DepartureChange { leaves_early: false, dropped_moves: ["Ada"] }
    }
}

test "of two moves on one day, the one whose name is later gives way" {
  var shelter = booked_pair()
  _ = shelter.set_departure("Rex", march(5))
  shelter.book_move("Bee", "Run 1")
  shelter.book_move("Ant", "Run 1")
  expect shelter.set_departure("Rex", none)
    == DepartureChange { leaves_early: false, dropped_moves: ["Bee"] }
}

test "a lost move costs the moves behind it, through any number of rooms" {
  var shelter = Shelter.new(march(1), rooms(["A", "B", "C", "D"]))
  shelter.add_resident(leaving(dog("Gus", 1, 0), 10), "A")
  for (name, from, to) in [("Zed", "B", "A"), ("Max", "C", "B"), ("Bo", "D", "C")] {
    shelter.add_resident(dog(name, 1, 10), from)
    shelter.book_move(name, to)
  }

  shelter.add_resident(ada, "D")
  expect shelter.set_departure("Gus", march(11)) == DepartureChange {
    leaves_early: false,
    displaced: ["Ada"],
    dropped_moves: ["Bo", "Max", "Zed"],
  }
}

test "an animal that stays longer after its move displaces whoever was to follow it there" {
  var shelter = ada_follows_tom()
  _ = shelter.set_departure("Tom", march(15))
  shelter.add_resident(dog("Bo", 16, 0), "Run 2")
  expect shelter.set_departure("Tom", none)
    == DepartureChange { leaves_early: false, displaced: ["Bo"] }
}

test "cancelling a move displaces whoever was to follow, and is refused if there's none" {
  var shelter = ada_follows_tom()
  expect shelter.cancel_move("Tom") == Disruption { displaced: ["Ada"], dropped_moves: ["Tom"] }
  expect shelter.kennel_of("Tom") == "Iso" and shelter.waiting == [ada]
  expect shelter.cancel_move("Tom") fails refusal and "{refusal}" == "Tom has no move booked"
  expect shelter.cancel_move("Ada") fails :no_move("Ada")
  expect shelter.cancel_move("Max") fails :unknown_animal("Max")
}

// Ant was to move out as it finished, which let Bee stay on for its longer quarantine.
test "an animal that loses its move gives way to a littermate that's still in quarantine" {
  var shelter = rex_only(places_in_iso: 2)
  shelter.add_resident(leaving(cat("Kit", 1, 0), 10), "Run 2")
  shelter.add_newcomer(puppy("Ant", 1, 10))
  shelter.add_newcomer(leaving(puppy("Bee", 1, 12), 10))
  shelter.house_littermates_together(["Ant", "Bee"], "Iso", "Dr. Osei")
  shelter.book_move("Ant", "Run 2")
  expect shelter.set_departure("Bee", none).displaced.is_empty()

  var cancelled = copy shelter
  expect cancelled.cancel_move("Ant") == Disruption { displaced: ["Ant"], dropped_moves: ["Ant"] }
  expect shelter.set_departure("Kit", none)
    == DepartureChange { leaves_early: false, displaced: ["Ant"], dropped_moves: ["Ant"] }
}
