// What a call says of an animal that may be let off a quarantine that it needs.

import kennels { Advance, Animal, DepartureChange, Extension, Shelter }
import ../fixtures { ant_and_bee, dog, kennel, leaving, march, puppy, roomy_shelter }

test "an extension names a littermate whose move took it in with the others that morning" {
  var shelter = ant_and_bee()
  for name in ["Ant", "Bee"] { shelter.book_move(name, "Run 1") }
  _ = shelter.advance_to(march(11))
  expect shelter.extend_quarantine("Ant", march(17)) == Extension {
    extended: ["Ant"],
    displaced: ["Ant"],
    leaving_early: [],
    finishing_first: ["Bee"],
  }

  expect shelter.kennel_of("Bee") == "Run 1"
  expect shelter.animal("Bee")?.last_quarantine_day() == march(10)
  expect shelter.extend_quarantine("Bee", march(17))
    == Extension { extended: ["Bee"], displaced: ["Bee"], leaving_early: [], finishing_first: [] }
}

test "a littermate that's extended too doesn't finish first" {
  var shelter = ant_and_bee()
  _ = shelter.advance_to(march(11))
  expect shelter.extend_quarantine("Ant", march(17))
    == Extension { extended: ["Ant", "Bee"], displaced: [], leaving_early: [], finishing_first: [] }
}

test "an extension names a littermate that was parted from the animal, even if it adds no day" {
  var shelter = ant_and_bee([kennel("Iso 2", 1, "iso 2"), kennel("Iso 3", 1, "iso 3")])
  shelter.add_resident(puppy("Cy", 1, 10), "Iso 3")
  _ = shelter.advance_to(march(8))
  shelter.house("Ant", "Iso 2")
  first = shelter.extend_quarantine("Ant", march(17))
  expect first.extended == ["Ant"] and first.finishing_first == ["Bee"]
  again = shelter.extend_quarantine("Ant", march(17))
  expect again.extended.is_empty() and again.finishing_first == ["Bee"]
  shelter.remove("Bee")
  expect shelter.extend_quarantine("Ant", march(17)).finishing_first.is_empty()
}

test "those that finish first are named once and in order, whichever approval they were in" {
  var shelter = roomy_shelter([kennel("Iso 2", 2, "iso 2")])
  for name in ["Zed", "Ant", "Bee"] { shelter.add_newcomer(puppy(name, 1, 10)) }
  for _ in 0..2 {
    shelter.house_littermates_together(["Zed", "Ant"], "Iso", "Dr. Osei")
  }

  shelter.house_littermates_together(["Ant", "Bee"], "Iso 2", "Dr. Osei")

  // Bee is now waiting.
  shelter.remove("Bee")
  shelter.add_newcomer(puppy("Bee", 1, 10))
  expect shelter.extend_quarantine("Ant", march(17)).finishing_first == ["Bee", "Zed"]

  // Bee was never approved with Zed.
  expect shelter.extend_quarantine("Zed", march(20)).finishing_first == ["Ant"]
}

test "an animal that only has an approved littermate's name isn't named" {
  var shelter = ant_and_bee()
  shelter.remove("Bee")
  bee = puppy("Bee", 1, 10)
  shelter.add_newcomer(
    each(puppy("Bee", 2, 10), Animal { ..bee, litter: "winter" }, Animal { ..bee, species: :cat })
  )
  expect shelter.extend_quarantine("Ant", march(17)).finishing_first.is_empty()
}

test "a departure that cuts a quarantine short is granted, and says so" {
  var shelter = roomy_shelter()
  shelter.add_resident(dog("Ada", 1, 10), "Iso")
  expect shelter.set_departure("Ada", march(9)) == DepartureChange { leaves_early: true }
  expect shelter.animal("Ada")?.leaves_on == march(9)

  // It goes by how things now stand, and not by what the call changed.
  expect shelter.set_departure("Ada", march(9)).leaves_early
  expect not shelter.set_departure("Ada", each(some(march(10)), none)).leaves_early
  expect not shelter.set_departure("Rex", march(1)).leaves_early
}

test "a departure says so of an animal that's waiting and still to come" {
  var shelter = roomy_shelter()
  shelter.add_newcomer(dog("Bo", 5, 3))
  expect shelter.set_departure("Bo", march(6)).leaves_early
  expect not shelter.set_departure("Bo", march(7)).leaves_early
}

// Ada has Iso and leaves on March 2. The others wait, and leave by then.
fn four_leaving(days_for_ada: Size) -> Shelter {
  var shelter = roomy_shelter()
  shelter.add_resident(leaving(dog("Ada", 1, days_for_ada), 2), "Iso")
  shelter.add_newcomer(leaving(dog("Di", 1, 1), 1))
  shelter.add_newcomer(leaving(dog("Cy", 1, 0), 1))
  shelter.add_newcomer(leaving(dog("Bo", 1, 2), 2))
  shelter
}

test "moving on names those that left in quarantine, housed or waiting" {
  var shelter = four_leaving(days_for_ada: 10)
  expect shelter.advance_to(march(3))
    == Advance { extended: [], leaving_early: [], left_in_quarantine: ["Ada", "Bo", "Di"] }
}

test "one day at a time names each on the day after it left" {
  var shelter = four_leaving(days_for_ada: 10)
  expect shelter.advance_to(march(2))
    == Advance { extended: ["Bo"], leaving_early: ["Bo"], left_in_quarantine: ["Di"] }
  expect shelter.advance_to(march(3))
    == Advance { extended: [], leaving_early: [], left_in_quarantine: ["Ada", "Bo"] }
}

test "an animal that has a kennel through its last day of quarantine has served it" {
  var shelter = four_leaving(days_for_ada: 2)
  if each(false, true) {
    expect shelter.advance_to(march(2)).left_in_quarantine == ["Di"]
  }

  expect not shelter.advance_to(march(3)).left_in_quarantine.has("Ada")
}

test "a waiting animal is named however long it stayed, unless it had finished already" {
  var shelter = roomy_shelter()
  shelter.add_newcomer(leaving(dog("Bo", 5, 1), 30))
  shelter.add_newcomer(leaving(dog("Di", -9, 10), 30))
  expect shelter.advance_to(march(40)).left_in_quarantine == ["Bo"]
}

test "those extended are in the order of the waiting list, and those that left in order of name" {
  var shelter = roomy_shelter()
  names: List<kennels.Name> = ["ada", "Zed", "Bo"]
  for name in names { shelter.add_newcomer(leaving(dog(name, 1, 5), 2)) }
  expect shelter.advance_to(march(2)) == Advance { extended: names, leaving_early: names }
  expect shelter.advance_to(march(3)).left_in_quarantine == ["Bo", "Zed", "ada"]
}

test "a displaced animal leaves in quarantine only if it waits too long" {
  var shelter = roomy_shelter()
  shelter.add_resident(leaving(dog("Gus", -4, 5), 6), "Run 2")
  expect shelter.extend_quarantine("Gus", march(4))
    == Extension { extended: ["Gus"], displaced: ["Gus"], leaving_early: [] }

  var longer = copy shelter
  expect shelter.advance_to(march(3)).leaving_early.is_empty()
  shelter.house("Gus", "Iso")
  expect shelter.animal("Gus")?.last_quarantine_day() == march(6)
  expect shelter.advance_to(march(7)) == Advance { extended: [], leaving_early: [] }

  expect longer.advance_to(march(4)).leaving_early == ["Gus"]
  longer.house("Gus", "Iso")
  expect longer.advance_to(march(7)).left_in_quarantine == ["Gus"]
}
