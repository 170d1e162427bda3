// Plans that propose moves too.

import kennels { Plan, Shelter }
import ../fixtures {
  cat, choices, choices_with_moves, dog, kennel, leaving, march, puppy, rex_and_tom, rex_only,
  sharing_iso,
}

test "a plan proposes moves only if it's asked to, and explains every other kennel" {
  var shelter = Shelter.new(march(1), [
    kennel("Iso 1", 1, "iso 1"),
    kennel("Iso 2", 1, "iso 2"),
    kennel("Ward", 9, "ward"),
    kennel("Run 1", 2, "main"),
    kennel("Run 2", 1, "main"),
    kennel("Run 3", 1, "main"),
  ])

  shelter.add_resident(dog("Rex", 1, 0), "Run 1")
  shelter.add_resident(cat("Tom", 1, 10), "Iso 1")
  expect shelter.plan() == Plan { proposals: [] }
  expect "{shelter.plan(with_moves: true)}" == """
    Tom on 2027-03-11: from Iso 1 to Run 2
      not Iso 1: it's the kennel to be left
      not Iso 2: it's safe, but its airflow group has no more places than the one to be left
      not Ward: it's safe, but is better kept for a quarantine
      not Run 1: it holds Rex, of another species, on 2027-03-11
      not Run 3: it's just as good, but is listed later
    """
}

test "a waiting animal comes before a move" {
  var shelter = rex_and_tom()
  shelter.add_newcomer(cat("Cleo", each(1, 11, 20), 0))
  expect choices_with_moves(shelter) == "Cleo: Run 2, Tom stays"
  expect shelter.plan(with_moves: true).unmoved() == ["Tom"]
}

test "a move can follow an animal that the plan places" {
  var shelter = rex_and_tom()
  shelter.add_newcomer(leaving(cat("Cleo", 1, 0), 10))
  expect choices_with_moves(shelter) == "Cleo: Run 2, Tom to Run 2 on 11"
}

test "a plan offers no move to a group that's no larger, though one can be booked" {
  var shelter = rex_only(more: [kennel("Iso 2", 1, "isolation 2")])
  shelter.add_resident(cat("Tom", 1, 10), "Iso")
  shelter.add_resident(cat("Cleo", 1, 0), "Run 2")
  expect "{shelter.plan(with_moves: true)}".lines()[0] == "Tom on 2027-03-11: NO MOVE from Iso"
  shelter.book_move("Tom", "Iso 2")

  // It then leaves that move alone.
  shelter.remove("Cleo")
  expect choices_with_moves(shelter) == ""
}

test "no move is sought for an animal that's left out, or couldn't be booked one" {
  var shelter = rex_only()
  shelter.add_newcomer(leaving(cat("Tom", 1, 10), 10))
  shelter.add_newcomer(dog("Ada", 1, 10))
  proposed = shelter.plan(with_moves: true)
  expect proposed.unplaced() == ["Ada"] and proposed.moves.is_empty()
}

test "moves choose by day, and then by name" {
  pair = sharing_iso(rex_only(places_in_iso: 2), [puppy("Bee", 1, 10), puppy("Ant", 1, 10)])
  expect choices_with_moves(pair) == "Ant to Run 1 on 11, Bee to Run 2 on 11"

  var shelter = rex_only()
  shelter.add_resident(dog("Ada", 15, 10), "Iso")
  shelter.add_newcomer(leaving(dog("Di", 1, 10), 14))
  shelter.add_newcomer(dog("Bo", 1, 0))
  expect choices_with_moves(shelter) == "Di: Iso, Bo: Run 1, Di to Run 2 on 11, Ada to Run 2 on 25"
}

test "each move frees a room for the next arrival, once the plan is accepted" {
  var shelter = rex_and_tom()
  shelter.add_newcomer(dog("Ada", 11, 10))
  shelter.add_newcomer(dog("Bo", 21, 10))
  proposed = shelter.plan(with_moves: true)
  expect choices(proposed) == "Ada: Iso, Bo: Iso, Tom to Run 2 on 11, Ada to Run 1 on 21, Bo stays"
  expect proposed.unmoved() == ["Bo"] and shelter.moves().is_empty()

  var with_gus = copy shelter
  with_gus.add_resident(dog("Gus", 1, 0), "Run 2")
  expect with_gus.accept(proposed) fails :conflict(_)
  expect with_gus.waiting == shelter.waiting and with_gus.moves().is_empty()

  shelter.accept(proposed)
  expect shelter.advance_to(march(25)).moves.map(move => move.animal) == ["Tom", "Ada"]
  expect shelter.kennel_of("Bo") == "Iso"
}

test "a waiting animal gets a room that's safe only with its own move" {
  var shelter = rex_only(), longer = rex_only()
  shelter.add_resident(dog("Ada", 11, 10), "Iso")
  shelter.add_newcomer(dog("Di", 1, 10))
  expect shelter.plan().unplaced() == ["Di"]
  expect choices_with_moves(shelter) == "Di: Iso, Di to Run 1 on 11, Ada to Run 2 on 21"

  longer.add_resident(dog("Ada", 11, 10), "Iso")
  longer.add_newcomer(dog("Di", 1, 11))
  expect choices_with_moves(longer) == "Di: NO KENNEL, as there's no safe room, Ada to Run 1 on 21"
}

test "a room is no use if the animal could neither stay on nor move" {
  var shelter = rex_only()
  shelter.add_resident(dog("Ada", 11, 10), "Iso")
  shelter.add_resident(dog("Gus", 1, 0), "Run 2")
  shelter.add_newcomer(cat("Tom", 1, 10))
  expect "{shelter.plan(with_moves: true)}".lines()[..2].join("\n") == """
    Tom: NO KENNEL, as there's no safe room
      not Iso: it's full on 2027-03-11
    """
}

test "a quarantine takes a room that a move frees, sooner than close a ward" {
  var shelter = rex_and_tom()
  shelter.remove("Rex")
  shelter.add_newcomer(leaving(dog("Ada", 11, 10), 20))
  expect choices(shelter.plan()) == "Ada: Run 1"
  expect choices_with_moves(shelter) == "Ada: Iso, Tom to Run 1 on 11"
}

// Kit has Iso 1 through March 12, and Tom has Iso 2 through March 10. Only one of them can move.
fn two_cats_for_one_run() -> Shelter {
  var shelter = Shelter.new(march(1), [
    kennel("Iso 1", 1, "iso 1"),
    kennel("Iso 2", 1, "iso 2"),
    kennel("Run 1", 1, "main"),
    kennel("Run 2", 1, "main"),
  ])

  shelter.add_resident(dog("Rex", 1, 0), "Run 1")
  shelter.add_resident(cat("Kit", 1, 12), "Iso 1")
  shelter.add_resident(cat("Tom", 1, 10), "Iso 2")
  shelter
}

test "the earlier move gets the last run, if either would free a room" {
  var shelter = two_cats_for_one_run()
  shelter.add_newcomer(leaving(dog("Ada", 15, 10), 24))
  expect choices_with_moves(shelter) == "Ada: Iso 2, Tom to Run 2 on 11, Kit stays"
}

test "the later move gets the last run, if a waiting animal depends on it" {
  var shelter = two_cats_for_one_run()
  shelter.remove("Kit")
  shelter.add_resident(cat("Zoe", 20, 10), "Iso 1")
  shelter.add_newcomer(dog("Di", 1, 12))
  expect choices_with_moves(shelter) == "Di: Iso 1, Tom stays, Di to Run 2 on 13, Zoe stays"
}

test "of two waiting animals, the one whose turn is earlier is housed, even by a move" {
  var shelter = rex_and_tom()
  shelter.add_newcomer(cat("Cleo", 12, 0))
  var sooner = copy shelter
  shelter.add_newcomer(cat("Ada", 11, 10))
  expect shelter.plan(with_moves: true).unplaced() == ["Cleo"]
  sooner.add_newcomer(cat("Ada", 13, 10))
  expect sooner.plan(with_moves: true).unplaced() == ["Ada"]
}
