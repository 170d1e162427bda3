// Plans that propose moves too.

import kennels { Extension, Move, Plan, Shelter }
import ../fixtures {
  ant_and_bee, cat, choices, choices_with_moves, dog, kennel, leaving, march, puppy, rex_and_tom,
  rex_only, roomy_shelter, sharing_iso,
}

test "a plan proposes moves only if it's asked to, and explains every other kennel" {
  var shelter = Shelter.new(march(1), [
    kennel("Iso 1", 1, "iso 1"),
    kennel("Iso 2", 1, "iso 2"),
    kennel("Ward", 9, "ward"),
    kennel("Run 1", 2, "main"),
    kennel("Run 2", 1, "main"),
    kennel("Run 3", 1, "main"),
  ])

  shelter.add_resident(dog("Rex", 1, 0), "Run 1")
  shelter.add_resident(cat("Tom", 1, 10), "Iso 1")
  expect shelter.plan() == Plan { proposals: [] }
  expect "{shelter.plan(with_moves: true)}" == """
    Tom on 2027-03-11: from Iso 1 to Run 2
      not Iso 1: it's the kennel to be left
      not Iso 2: it's safe, but its airflow group has no more places than the one to be left
      not Ward: it's safe, but is better kept for a quarantine
      not Run 1: it holds Rex, of another species, on 2027-03-11
      not Run 3: it's just as good, but is listed later
    """
}

test "a waiting animal comes before a move" {
  var shelter = rex_and_tom()
  shelter.add_newcomer(cat("Cleo", each(1, 11, 20), 0))
  expect choices_with_moves(shelter) == "Cleo: Run 2, Tom stays"
  expect shelter.plan(with_moves: true).unmoved() == ["Tom"]
}

test "a move can follow an animal that the plan places" {
  var shelter = rex_and_tom()
  shelter.add_newcomer(leaving(cat("Cleo", 1, 0), 10))
  expect choices_with_moves(shelter) == "Cleo: Run 2, Tom to Run 2 on 11"
}

test "a plan offers no move to a group that's no larger, though one can be booked" {
  var shelter = rex_only(more: [kennel("Iso 2", 1, "isolation 2")])
  shelter.add_resident(cat("Tom", 1, 10), "Iso")
  shelter.add_resident(cat("Cleo", 1, 0), "Run 2")
  expect "{shelter.plan(with_moves: true)}".lines()[0] == "Tom on 2027-03-11: NO MOVE from Iso"
  shelter.book_move("Tom", "Iso 2")

  // It then leaves that move alone.
  shelter.remove("Cleo")
  expect choices_with_moves(shelter) == ""
}

test "no move is sought for an animal that's left out, or couldn't be booked one" {
  var shelter = rex_only()
  shelter.add_newcomer(leaving(cat("Tom", 1, 10), 10))
  shelter.add_newcomer(dog("Ada", 1, 10))
  proposed = shelter.plan(with_moves: true)
  expect proposed.unplaced() == ["Ada"] and proposed.moves.is_empty()
}

test "moves choose by day, and then by name" {
  pair = sharing_iso(rex_only(places_in_iso: 2), [puppy("Bee", 1, 10), puppy("Ant", 1, 10)])
  expect choices_with_moves(pair) == "Ant to Run 1 on 11, Bee to Run 2 on 11"

  var shelter = rex_only()
  shelter.add_resident(dog("Ada", 15, 10), "Iso")
  shelter.add_newcomer(leaving(dog("Di", 1, 10), 14))
  shelter.add_newcomer(dog("Bo", 1, 0))
  expect choices_with_moves(shelter) == "Di: Iso, Bo: Run 1, Di to Run 2 on 11, Ada to Run 2 on 25"
}

test "each move frees a room for the next arrival, once the plan is accepted" {
  var shelter = rex_and_tom()
  shelter.add_newcomer(dog("Ada", 11, 10))
  shelter.add_newcomer(dog("Bo", 21, 10))
  proposed = shelter.plan(with_moves: true)
  expect choices(proposed) == "Ada: Iso, Bo: Iso, Tom to Run 2 on 11, Ada to Run 1 on 21, Bo stays"
  expect proposed.unmoved() == ["Bo"] and shelter.moves().is_empty()

  var with_gus = copy shelter
  with_gus.add_resident(dog("Gus", 1, 0), "Run 2")
  expect with_gus.accept(proposed) fails :conflict(_)
  expect with_gus.waiting == shelter.waiting and with_gus.moves().is_empty()

  shelter.accept(proposed)
  expect shelter.advance_to(march(25)).moves.map(move => move.animal) == ["Tom", "Ada"]
  expect shelter.kennel_of("Bo") == "Iso"
}

test "a waiting animal gets a room that's safe only with its own move" {
  var shelter = rex_only(), longer = rex_only()
  shelter.add_resident(dog("Ada", 11, 10), "Iso")
  shelter.add_newcomer(dog("Di", 1, 10))
  expect shelter.plan().unplaced() == ["Di"]
  expect choices_with_moves(shelter) == "Di: Iso, Di to Run 1 on 11, Ada to Run 2 on 21"

  longer.add_resident(dog("Ada", 11, 10), "Iso")
  longer.add_newcomer(dog("Di", 1, 11))
  expect choices_with_moves(longer) == "Di: NO KENNEL, as there's no safe room, Ada to Run 1 on 21"
}

test "a room is no use if the animal could neither stay on nor move" {
  var shelter = rex_only()
  shelter.add_resident(dog("Ada", 11, 10), "Iso")
  shelter.add_resident(dog("Gus", 1, 0), "Run 2")
  shelter.add_newcomer(cat("Tom", 1, 10))
  expect "{shelter.plan(with_moves: true)}".lines()[..2].join("\n") == """
    Tom: NO KENNEL, as there's no safe room
      not Iso: it's full on 2027-03-11
    """
}

test "a quarantine takes a room that a move frees, sooner than close a ward" {
  var shelter = rex_and_tom()
  shelter.remove("Rex")
  shelter.add_newcomer(leaving(dog("Ada", 11, 10), 20))
  expect choices(shelter.plan()) == "Ada: Run 1"
  expect choices_with_moves(shelter) == "Ada: Iso, Tom to Run 1 on 11"
}

// Kit has Iso 1 through March 12, and Tom has Iso 2 through March 10. Only one of them can move.
fn two_cats_for_one_run() -> Shelter {
  var shelter = Shelter.new(march(1), [
    kennel("Iso 1", 1, "iso 1"),
    kennel("Iso 2", 1, "iso 2"),
    kennel("Run 1", 1, "main"),
    kennel("Run 2", 1, "main"),
  ])

  shelter.add_resident(dog("Rex", 1, 0), "Run 1")
  shelter.add_resident(cat("Kit", 1, 12), "Iso 1")
  shelter.add_resident(cat("Tom", 1, 10), "Iso 2")
  shelter
}

test "the earlier move gets the last run, if either would free a room" {
  var shelter = two_cats_for_one_run()
  shelter.add_newcomer(leaving(dog("Ada", 15, 10), 24))
  expect choices_with_moves(shelter) == "Ada: Iso 2, Tom to Run 2 on 11, Kit stays"
}

test "the later move gets the last run, if a waiting animal depends on it" {
  var shelter = two_cats_for_one_run()
  shelter.remove("Kit")
  shelter.add_resident(cat("Zoe", 20, 10), "Iso 1")
  shelter.add_newcomer(dog("Di", 1, 12))
  expect choices_with_moves(shelter) == "Di: Iso 1, Tom stays, Di to Run 2 on 13, Zoe stays"
}

test "of two waiting animals, the one whose turn is earlier is housed, even by a move" {
  var shelter = rex_and_tom()
  shelter.add_newcomer(cat("Cleo", 12, 0))
  var sooner = copy shelter
  shelter.add_newcomer(cat("Ada", 11, 10))
  expect shelter.plan(with_moves: true).unplaced() == ["Cleo"]
  sooner.add_newcomer(cat("Ada", 13, 10))
  expect sooner.plan(with_moves: true).unplaced() == ["Ada"]
}

// Today is March 11. The cat Tom is still in Iso, and Ada is due and needs ten days.
fn tom_stays_on(days_for_tom: Size = 10, more: List<kennels.Kennel> = []) -> Shelter {
  var shelter = roomy_shelter(more)
  shelter.add_resident(cat("Tom", 1, days_for_tom), "Iso")
  shelter.add_newcomer(dog("Ada", 11, 10))
  _ = shelter.advance_to(march(11))
  shelter
}

const no_room_for_ada = "Ada: NO KENNEL, as there's no safe room"

test "an animal whose quarantine is over is moved today, to make room" {
  var shelter = tom_stays_on()
  expect choices(shelter.plan()) == no_room_for_ada
  expect shelter.book_move("Tom", "Run 2") fails :no_quarantine_left("Tom")
  proposed = shelter.plan(with_moves: true)
  expect choices(proposed) == "Ada: Iso, Tom to Run 2 on 11, Ada to Run 1 on 21"
  expect shelter.kennel_of("Tom") == "Iso"
  shelter.accept(proposed)
  expect shelter.kennel_of("Tom") == "Run 2" and shelter.kennel_of("Ada") == "Iso"
  expect shelter.moves() == [Move { animal: "Ada", day: march(21), from: "Iso", to: "Run 1" }]
}

test "nobody is moved today unless a waiting animal depends on it" {
  var shelter = tom_stays_on()
  shelter.remove("Ada")
  expect choices_with_moves(shelter) == ""
  expect choices_with_moves(tom_stays_on(more: [kennel("Iso 2", 2, "iso 2")]))
    == "Ada: Iso 2, Ada to Run 1 on 21"
}

test "a move for today is refused along with the rest, if its kennel has been taken" {
  var shelter = tom_stays_on()
  proposed = shelter.plan(with_moves: true)
  shelter.add_resident(dog("Gus", 11, 0), "Run 2")
  before = copy shelter
  expect shelter.accept(proposed) fails :conflict(_)
  expect shelter == before and shelter.kennel_of("Tom") == "Iso" and shelter.moves().is_empty()
  expect choices_with_moves(shelter) == no_room_for_ada
}

test "an animal that never needed quarantine isn't moved" {
  expect choices_with_moves(tom_stays_on(days_for_tom: 0)) == no_room_for_ada
}

test "littermates whose quarantine is over are moved today, which ends their approval" {
  var shelter = ant_and_bee()
  shelter.add_newcomer(dog("Ada", 14, 10))
  _ = shelter.advance_to(march(13))
  proposed = shelter.plan(with_moves: true)
  expect choices(proposed) == "Ada: Iso, Ant to Run 1 on 13, Bee to Run 1 on 13, Ada to Run 2 on 24"
  shelter.accept(proposed)
  expect shelter.stays.all(stay => stay.approval is none) and shelter.approvals.size == 1
}

test "an animal that shares its air with anyone but littermates isn't moved" {
  var shelter = roomy_shelter()
  for name in ["Bo", "Di"] { shelter.add_resident(dog(name, -27, 10), "Iso") }
  shelter.add_newcomer(dog("Ada", 14, 10))
  _ = shelter.advance_to(march(13))
  expect choices_with_moves(shelter) == no_room_for_ada
}

test "a quarantine closes an empty ward, sooner than have an animal moved today" {
  var shelter = tom_stays_on()
  shelter.remove("Rex")
  expect choices_with_moves(shelter) == "Ada: Run 1, Ada stays"

  // With a healthy dog to come, there's no other way to house both.
  shelter.add_newcomer(dog("Bo", 12, 0))
  expect choices_with_moves(shelter) == "Ada: Iso, Bo: Run 2, Tom to Run 1 on 11, Ada stays"
}

test "of two littermates, only one is moved today if one place is enough" {
  var shelter = ant_and_bee()
  _ = shelter.advance_to(march(11))
  for name in ["Bo", "Di"] { shelter.add_resident(dog(name, 20, 0), "Run 1") }
  shelter.add_resident(cat("Kit", 11, 0), "Run 2")
  for name in ["Ant", "Bee"] { _ = shelter.set_departure(name, march(19)) }
  shelter.add_newcomer(dog("Ed", 11, 0))
  expect choices_with_moves(shelter) == "Ed: Iso, Bee to Run 1 on 11"
}

// Today is March 11, and a plan has just moved Tom to Run 2 and given Ada Iso.
fn tom_has_moved() -> Shelter {
  var shelter = tom_stays_on()
  shelter.accept(shelter.plan(with_moves: true))
  shelter
}

const adas_move = Move { animal: "Ada", day: march(21), from: "Iso", to: "Run 1" }

test "a plan with a move for today can't be accepted twice" {
  var shelter = tom_stays_on()
  proposed = shelter.plan(with_moves: true)
  shelter.accept(proposed)
  expect shelter.accept(proposed) fails refusal
    and "{refusal}" == "Ada already has a move, so the plan is out of date"
  expect shelter.kennel_of("Tom") == "Run 2" and shelter.kennel_of("Ada") == "Iso"
  expect shelter.moves() == [adas_move]
}

test "an animal that was moved today can be extended today, and then gives way" {
  var shelter = tom_has_moved(), too_late = tom_has_moved()
  expect shelter.extend_quarantine("Tom", march(13))
    == Extension { extended: ["Tom"], displaced: ["Tom"], leaving_early: [], dropped_moves: [] }
  expect shelter.kennel_of("Rex") == "Run 1" and shelter.kennel_of("Ada") == "Iso"
  expect shelter.moves() == [adas_move]

  _ = too_late.advance_to(march(12))
  expect too_late.extend_quarantine("Tom", march(13)) fails refusal
    and "{refusal}" == "Tom has no quarantine left to extend"
}

test "a move for today is proposed only if the room is then free for the whole quarantine" {
  var shelter = tom_stays_on(), sooner = tom_stays_on()
  shelter.add_resident(cat("Kit", 21, 0), "Iso")
  expect choices_with_moves(shelter) == "Ada: Iso, Tom to Run 2 on 11, Ada to Run 1 on 21"
  sooner.add_resident(cat("Kit", 20, 0), "Iso")
  expect choices_with_moves(sooner) == no_room_for_ada
}

test "a plan moves nobody out of a room with as many places as the largest ward" {
  var shelter = rex_only(places_in_iso: 4, places_in_run_1: 3)
  shelter.add_resident(cat("Tom", 1, 10), "Iso")
  shelter.add_newcomer(dog("Ada", 11, 10))
  _ = shelter.advance_to(march(11))
  expect choices_with_moves(shelter) == no_room_for_ada
  shelter.house("Tom", "Run 2")
  expect choices(shelter.plan()) == "Ada: Iso"
}
