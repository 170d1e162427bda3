// Moving today forward: what waiting does to a quarantine, and who is named for leaving in one.

import kennels { Advance, Extension, Name, Shelter }
import ../fixtures {
  cat, dog, iso_and_run, last_december, leaving, march, roomy_shelter, shelter_with_litter,
}

test "as days pass, those who have left are forgotten, but their approvals aren't" {
  var shelter = shelter_with_litter()
  shelter.house_littermates_together(["Ant", "Bee"], "Iso 1", "Dr. Osei")
  for name in ["Ant", "Bee", "Cub"] {
    expect shelter.set_departure(name, march(12)).displaced.is_empty()
  }

  expect shelter.advance_to(march(12)).extended == ["Cub"]
  expect shelter.stays.size == 2 and shelter.waiting.size == 1
  expect shelter.advance_to(march(13)).extended.is_empty()
  expect shelter.stays.is_empty() and shelter.waiting.is_empty() and shelter.approvals.size == 1
  expect shelter.advance_to(march(12)) fails :date_in_past(_)
}

test "a dog that waited ten days for a kennel still has ten days of quarantine to serve" {
  var shelter = iso_and_run()
  shelter.add_resident(leaving(cat("Tom", 1, 10), 10), "Iso")
  shelter.add_resident(dog("Rex", 1, 0), "Run")
  shelter.add_newcomer(dog("Ada", 1, 10))

  var day_by_day = copy shelter
  for day in 2..=11 { expect day_by_day.advance_to(march(day)).extended == ["Ada"] }
  expect shelter.advance_to(march(11)).extended == ["Ada"]
  expect shelter == day_by_day
  expect "{shelter.plan()}" == """
    Ada: Iso
      not Run: it would be shared with Rex during a quarantine, on 2027-03-11
    """
  expect shelter.waiting == [dog("Ada", 1, 20)]
  expect shelter.animal("Ada")?.last_quarantine_day() == march(20)
}

test "waiting lengthens only a quarantine that has begun and isn't over" {
  var shelter = iso_and_run()
  for animal in [dog("Bo", 5, 3), dog("Cy", 1, 0), dog("Di", -8, 5), leaving(dog("Ed", 1, 1), 3)] {
    shelter.add_newcomer(animal)
  }

  expect shelter.advance_to(march(7)).extended == ["Bo"]
  expect shelter.animal("Bo")?.last_quarantine_day() == march(9)
  expect shelter.waiting == [dog("Bo", 5, 5), dog("Cy", 1, 0), dog("Di", -8, 5)]
}

test "the days before an animal was added count, and so do its days in a kennel" {
  var shelter = iso_and_run()
  shelter.add_newcomer(dog("Flo", -1, 5))
  expect shelter.advance_to(march(1)).extended.is_empty()
  expect shelter.animal("Flo")?.last_quarantine_day() == march(3)
  expect shelter.advance_to(march(3)).extended == ["Flo"]
  expect shelter.animal("Flo")?.last_quarantine_day() == march(5)
  shelter.house("Flo", "Iso")
  expect shelter.advance_to(march(6)).extended.is_empty()
  expect shelter.animal("Flo")?.last_quarantine_day() == march(5)
}

test "a displaced animal serves no quarantine until it's housed again" {
  var shelter = iso_and_run()
  shelter.add_resident(dog("Rex", 1, 0), "Run")
  shelter.add_resident(dog("Gus", -4, 5), "Run")
  expect shelter.extend_quarantine("Gus", march(4)).displaced == ["Gus"]
  expect shelter.advance_to(march(3)).extended == ["Gus"]
  expect shelter.animal("Gus")?.last_quarantine_day() == march(6)
}

test "waiting lengthens a quarantine to the end of the calendar at most" {
  end = last_december(31)
  var shelter = iso_and_run()
  shelter.add_newcomer(dog("Ada", 1, 10))
  expect shelter.advance_to(last_december(28)).extended == ["Ada"]
  expect shelter.animal("Ada")?.last_quarantine_day() == end
  expect shelter.advance_to(end).extended.is_empty()
  expect shelter.animal("Ada")?.last_quarantine_day() == end
}

test "a waiting animal is named as leaving early once it has missed a day too many" {
  var shelter = iso_and_run()
  shelter.add_newcomer(leaving(dog("Ed", 1, 3), 4))
  expect shelter.advance_to(march(2)) == Advance { extended: ["Ed"], leaving_early: [] }
  expect shelter.advance_to(march(3)) == Advance { extended: ["Ed"], leaving_early: ["Ed"] }
  expect shelter.animal("Ed")?.last_quarantine_day() == march(5)
}

test "moving on names those that waiting takes past their departures, in the same order" {
  var shelter = iso_and_run()
  for animal in [
    leaving(dog("Flo", 1, 2), 3),
    dog("Bo", 1, 3),
    leaving(dog("Ed", 1, 3), 4),
    leaving(dog("Late", 5, 10), 6),
  ] {
    shelter.add_newcomer(animal)
  }

  extended: List<Name> = ["Flo", "Bo", "Ed"]
  expect shelter.advance_to(march(2)) == Advance { extended, leaving_early: [] }
  expect shelter.advance_to(march(3)) == Advance { extended, leaving_early: ["Flo", "Ed"] }
  expect shelter.advance_to(march(3)) == Advance { extended: [], leaving_early: [] }
  expect shelter.advance_to(march(4))
    == Advance { extended: ["Bo", "Ed"], leaving_early: ["Ed"], left_in_quarantine: ["Flo"] }
}

// Ada has Iso and leaves on March 2. The others wait, and leave by then.
fn four_leaving(days_for_ada: Size) -> Shelter {
  var shelter = roomy_shelter()
  shelter.add_resident(leaving(dog("Ada", 1, days_for_ada), 2), "Iso")
  shelter.add_newcomer(leaving(dog("Di", 1, 1), 1))
  shelter.add_newcomer(leaving(dog("Cy", 1, 0), 1))
  shelter.add_newcomer(leaving(dog("Bo", 1, 2), 2))
  shelter
}

test "moving on names those that left in quarantine, housed or waiting" {
  var shelter = four_leaving(days_for_ada: 10)
  expect shelter.advance_to(march(3))
    == Advance { extended: [], leaving_early: [], left_in_quarantine: ["Ada", "Bo", "Di"] }
}

test "one day at a time names each on the day after it left" {
  var shelter = four_leaving(days_for_ada: 10)
  expect shelter.advance_to(march(2))
    == Advance { extended: ["Bo"], leaving_early: ["Bo"], left_in_quarantine: ["Di"] }
  expect shelter.advance_to(march(3))
    == Advance { extended: [], leaving_early: [], left_in_quarantine: ["Ada", "Bo"] }
}

test "an animal that has a kennel through its last day of quarantine has served it" {
  var shelter = four_leaving(days_for_ada: 2)
  if each(false, true) {
    expect shelter.advance_to(march(2)).left_in_quarantine == ["Di"]
  }

  expect not shelter.advance_to(march(3)).left_in_quarantine.has("Ada")
}

test "a waiting animal is named however long it stayed, unless it had finished already" {
  var shelter = roomy_shelter()
  shelter.add_newcomer(leaving(dog("Bo", 5, 1), 30))
  shelter.add_newcomer(leaving(dog("Di", -9, 10), 30))
  expect shelter.advance_to(march(40)).left_in_quarantine == ["Bo"]
}

test "those extended are in the order of the waiting list, and those that left in order of name" {
  var shelter = roomy_shelter()
  names: List<kennels.Name> = ["ada", "Zed", "Bo"]
  for name in names { shelter.add_newcomer(leaving(dog(name, 1, 5), 2)) }
  expect shelter.advance_to(march(2)) == Advance { extended: names, leaving_early: names }
  expect shelter.advance_to(march(3)).left_in_quarantine == ["Bo", "Zed", "ada"]
}

test "a displaced animal leaves in quarantine only if it waits too long" {
  var shelter = roomy_shelter()
  shelter.add_resident(leaving(dog("Gus", -4, 5), 6), "Run 2")
  expect shelter.extend_quarantine("Gus", march(4))
    == Extension { extended: ["Gus"], displaced: ["Gus"], leaving_early: [] }

  var longer = copy shelter
  expect shelter.advance_to(march(3)).leaving_early.is_empty()
  shelter.house("Gus", "Iso")
  expect shelter.animal("Gus")?.last_quarantine_day() == march(6)
  expect shelter.advance_to(march(7)) == Advance { extended: [], leaving_early: [] }

  expect longer.advance_to(march(4)).leaving_early == ["Gus"]
  longer.house("Gus", "Iso")
  expect longer.advance_to(march(7)).left_in_quarantine == ["Gus"]
}
