// Plans that move an animal today, because its quarantine is over and its room is needed.

import kennels { Extension, Kennel, Shelter }
import ../fixtures {
  ant_and_bee, cat, choices, choices_with_moves, dog, kennel, march, move, rex_only, roomy_shelter,
}

// Today is March 11. The cat Tom is still in Iso, and Ada is due and needs ten days.
fn tom_stays_on(days_for_tom: Size = 10, more: List<Kennel> = []) -> Shelter {
  var shelter = roomy_shelter(more)
  shelter.add_resident(cat("Tom", 1, days_for_tom), "Iso")
  shelter.add_newcomer(dog("Ada", 11, 10))
  _ = shelter.advance_to(march(11))
  shelter
}

const no_room_for_ada = "Ada: NO KENNEL, as there's no safe room"
const adas_move = move("Ada", 21, "Iso", "Run 1")

test "an animal whose quarantine is over is moved today, to make room" {
  var shelter = tom_stays_on()
  expect choices(shelter.plan()) == no_room_for_ada
  expect shelter.book_move("Tom", "Run 2") fails :no_quarantine_left("Tom")
  proposed = shelter.plan(with_moves: true)
  expect choices(proposed) == "Ada: Iso, Tom to Run 2 on 11, Ada to Run 1 on 21"
  expect shelter.kennel_of("Tom") == "Iso"
  shelter.accept(proposed)
  expect shelter.kennel_of("Tom") == "Run 2" and shelter.kennel_of("Ada") == "Iso"
  expect shelter.moves() == [adas_move]
}

test "nobody is moved today unless a waiting animal depends on it" {
  var shelter = tom_stays_on()
  shelter.remove("Ada")
  expect choices_with_moves(shelter) == ""
  expect choices_with_moves(tom_stays_on(more: [kennel("Iso 2", 2, "iso 2")]))
    == "Ada: Iso 2, Ada to Run 1 on 21"
}

test "a move for today is refused along with the rest, if its kennel has been taken" {
  var shelter = tom_stays_on()
  proposed = shelter.plan(with_moves: true)
  shelter.add_resident(dog("Gus", 11, 0), "Run 2")
  before = copy shelter
  expect shelter.accept(proposed) fails :conflict(_)
  expect shelter == before and shelter.kennel_of("Tom") == "Iso" and shelter.moves().is_empty()
  expect choices_with_moves(shelter) == no_room_for_ada
}

test "an animal that never needed quarantine isn't moved" {
  expect choices_with_moves(tom_stays_on(days_for_tom: 0)) == no_room_for_ada
}

test "littermates whose quarantine is over are moved today, which ends their approval" {
  var shelter = ant_and_bee()
  shelter.add_newcomer(dog("Ada", 14, 10))
  _ = shelter.advance_to(march(13))
  proposed = shelter.plan(with_moves: true)
  expect choices(proposed) == "Ada: Iso, Ant to Run 1 on 13, Bee to Run 1 on 13, Ada to Run 2 on 24"
  shelter.accept(proposed)
  expect shelter.stays.all(stay => stay.approval is none) and shelter.approvals.size == 1
}

test "an animal that shares its air with anyone but littermates isn't moved" {
  var shelter = roomy_shelter()
  for name in ["Bo", "Di"] { shelter.add_resident(dog(name, -27, 10), "Iso") }
  shelter.add_newcomer(dog("Ada", 14, 10))
  _ = shelter.advance_to(march(13))
  expect choices_with_moves(shelter) == no_room_for_ada
}

test "a quarantine closes an empty ward, sooner than have an animal moved today" {
  var shelter = tom_stays_on()
  shelter.remove("Rex")
  expect choices_with_moves(shelter) == "Ada: Run 1, Ada stays"

  // With a healthy dog to come, there's no other way to house both.
  shelter.add_newcomer(dog("Bo", 12, 0))
  expect choices_with_moves(shelter) == "Ada: Iso, Bo: Run 2, Tom to Run 1 on 11, Ada stays"
}

test "of two littermates, only one is moved today if one place is enough" {
  var shelter = ant_and_bee()
  _ = shelter.advance_to(march(11))
  for name in ["Bo", "Di"] { shelter.add_resident(dog(name, 20, 0), "Run 1") }
  shelter.add_resident(cat("Kit", 11, 0), "Run 2")
  for name in ["Ant", "Bee"] { _ = shelter.set_departure(name, march(19)) }
  shelter.add_newcomer(dog("Ed", 11, 0))
  expect choices_with_moves(shelter) == "Ed: Iso, Bee to Run 1 on 11"
}

// Today is March 11, and a plan has just moved Tom to Run 2 and given Ada Iso.
fn tom_has_moved() -> Shelter {
  var shelter = tom_stays_on()
  shelter.accept(shelter.plan(with_moves: true))
  shelter
}

test "a plan with a move for today can't be accepted twice" {
  var shelter = tom_stays_on()
  proposed = shelter.plan(with_moves: true)
  shelter.accept(proposed)
  expect shelter.accept(proposed) fails refusal
    and "{refusal}" == "Ada already has a move, so the plan is out of date"
  expect shelter.kennel_of("Tom") == "Run 2" and shelter.kennel_of("Ada") == "Iso"
  expect shelter.moves() == [adas_move]
}

test "an animal that was moved today can be extended today, and then gives way" {
  var shelter = tom_has_moved(), too_late = tom_has_moved()
  expect shelter.extend_quarantine("Tom", march(13))
    == Extension { extended: ["Tom"], displaced: ["Tom"], leaving_early: [], dropped_moves: [] }
  expect shelter.kennel_of("Rex") == "Run 1" and shelter.kennel_of("Ada") == "Iso"
  expect shelter.moves() == [adas_move]

  _ = too_late.advance_to(march(12))
  expect too_late.extend_quarantine("Tom", march(13)) fails refusal
    and "{refusal}" == "Tom has no quarantine left to extend"
}

test "a move for today is proposed only if the room is then free for the whole quarantine" {
  var shelter = tom_stays_on(), sooner = tom_stays_on()
  shelter.add_resident(cat("Kit", 21, 0), "Iso")
  expect choices_with_moves(shelter) == "Ada: Iso, Tom to Run 2 on 11, Ada to Run 1 on 21"
  sooner.add_resident(cat("Kit", 20, 0), "Iso")
  expect choices_with_moves(sooner) == no_room_for_ada
}

test "a plan moves nobody out of a room with as many places as the largest ward" {
  var shelter = rex_only(places_in_iso: 4, places_in_run_1: 3)
  shelter.add_resident(cat("Tom", 1, 10), "Iso")
  shelter.add_newcomer(dog("Ada", 11, 10))
  _ = shelter.advance_to(march(11))
  expect choices_with_moves(shelter) == no_room_for_ada
  shelter.house("Tom", "Run 2")
  expect choices(shelter.plan()) == "Ada: Iso"
}
