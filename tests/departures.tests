// Recording a departure, and removing an animal at once.

import kennels { DepartureChange }
import time { Date }
import ../fixtures {
  cat, dog, iso_and_run, leaving, leaving_pair, march, puppy, roomy_shelter, small_shelter,
}

test "an animal's kennel is free on the day after it leaves" {
  var shelter = small_shelter()
  shelter.add_resident(dog("Rex", 1, 10), "Iso 2")
  shelter.add_newcomer(cat("Tom", 5, 10))
  expect shelter.set_departure("Rex", march(5)).displaced.is_empty()
  expect shelter.house("Tom", "Iso 2") fails :conflict(_)
  expect shelter.set_departure("Rex", march(4)).displaced.is_empty()
  shelter.house("Tom", "Iso 2")
}

test "an animal that stays longer displaces the one that was to follow it" {
  var shelter = small_shelter()
  shelter.add_resident(cat("Tom", 5, 10), "Iso 2")
  shelter.add_resident(leaving(dog("Rex", 1, 0), 4), "Iso 2")
  expect shelter.set_departure("Rex", each(some(march(5)), none)).displaced == ["Tom"]
  expect shelter.kennel_of("Rex") == "Iso 2" and shelter.waiting == [cat("Tom", 5, 10)]
}

test "a departure before today is refused, and the animal keeps its kennel" {
  var shelter = iso_and_run()
  tom = leaving(cat("Tom", 1, 10), 10)
  shelter.add_resident(tom, "Iso")
  mistyped = Date.of(2026, 3, 10) else panic("that's a date")
  expect shelter.set_departure("Tom", each(mistyped, march(0))) fails :already_left("Tom")
  expect shelter.kennel_of("Tom") == "Iso" and shelter.animal("Tom") == tom

  expect shelter.set_departure("Tom", march(1)).displaced.is_empty()
  expect shelter.kennel_of("Tom") == "Iso" and shelter.animal("Tom") == leaving(tom, 1)
}

test "a departure before the arrival is refused" {
  var shelter = iso_and_run()
  shelter.add_newcomer(dog("Bo", 5, 3))
  expect shelter.set_departure("Bo", march(4)) fails :already_left("Bo")
  expect shelter.waiting == [dog("Bo", 5, 3)]
}

test "a departure that cuts a quarantine short is granted, and says so" {
  var shelter = roomy_shelter()
  shelter.add_resident(dog("Ada", 1, 10), "Iso")
  expect shelter.set_departure("Ada", march(9)) == DepartureChange { leaves_early: true }
  expect shelter.animal("Ada")?.leaves_on == march(9)

  // It goes by how things now stand, and not by what the call changed.
  expect shelter.set_departure("Ada", march(9)).leaves_early
  expect not shelter.set_departure("Ada", each(some(march(10)), none)).leaves_early
  expect not shelter.set_departure("Rex", march(1)).leaves_early
}

test "a departure says so of an animal that's waiting and still to come" {
  var shelter = roomy_shelter()
  shelter.add_newcomer(dog("Bo", 5, 3))
  expect shelter.set_departure("Bo", march(6)).leaves_early
  expect not shelter.set_departure("Bo", march(7)).leaves_early
}

test "an animal that has left, or will never come, is removed at once" {
  var shelter = small_shelter()
  shelter.add_resident(dog("Rex", -3, 10), "Iso 2")
  shelter.add_newcomer(cat("Tom", 5, 10))
  shelter.remove("Rex")
  shelter.remove("Tom")
  expect shelter.stays.is_empty() and shelter.waiting.is_empty()
  expect shelter.set_departure("Rex", none) fails :unknown_animal("Rex")
}

test "removing a littermate leaves the other as it was, and the approval on record" {
  var shelter = leaving_pair()
  bee = copy shelter.stays[1]
  shelter.remove("Ant")
  expect not shelter.has("Ant") and shelter.stays == [bee]
  expect shelter.kennel_of("Bee") == "Iso" and bee.approval == shelter.approvals[0]
  expect shelter.remove("Ant") fails :unknown_animal("Ant")

  shelter.add_newcomer(cat("Tom", 1, 10))
  expect shelter.house("Tom", "Iso") fails :conflict(_)
  shelter.remove("Bee")
  shelter.house("Tom", "Iso")
  expect shelter.approvals.map(approval => approval.littermates) == [["Ant", "Bee"]]
}

test "an animal that's removed and added again doesn't get its approval back" {
  var shelter = leaving_pair()
  shelter.remove("Ant")
  expect shelter.add_resident(puppy("Ant", 1, 10), "Iso") fails :conflict(_)
}
