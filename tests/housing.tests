// Giving an animal a kennel by hand.

import ../fixtures { dog, march, refusal_of, small_shelter }

test "a newcomer waits until it's housed" {
  var shelter = small_shelter()
  rex = dog("Rex", 2, 10)
  shelter.add_newcomer(rex)
  expect shelter.waiting == [rex] and shelter.kennel_of("Rex") is none
  shelter.house("Rex", "Iso 1")
  expect shelter.waiting.is_empty() and shelter.kennel_of("Rex") == "Iso 1"
  expect shelter.animal("Rex") == rex
}

test "moving an animal frees its kennel, and it isn't in its own way" {
  var shelter = small_shelter()
  shelter.add_resident(dog("Rex", 1, 10), "Iso 2")
  shelter.house("Rex", "Iso 2")
  shelter.house("Rex", "Iso 1")
  shelter.add_resident(dog("Bo", 1, 10), "Iso 2")
  expect shelter.stays.size == 2
}

test "an animal whose move is refused keeps its kennel" {
  var shelter = small_shelter()
  shelter.add_resident(dog("Rex", 1, 10), "Iso 1")
  shelter.add_resident(dog("Bo", 1, 10), "Iso 2")
  expect refusal_of(() => shelter.house("Bo", "Iso 1"))
    == "Bo can't have Iso 1: it would be shared with Rex during a quarantine, on 2027-03-01"
  expect shelter.kennel_of("Bo") == "Iso 2"
}

test "an animal can join the others once its quarantine is over" {
  var shelter = small_shelter()
  shelter.add_resident(dog("Rex", 1, 10), "Iso 2")
  shelter.add_resident(dog("Bo", 1, 0), "Run 1")
  expect shelter.advance_to(march(10)).extended.is_empty()
  expect shelter.house("Rex", "Run 1") fails :conflict(_)
  expect shelter.advance_to(march(11)).extended.is_empty()
  shelter.house("Rex", "Run 1")
}
