// The marked call, which lets littermates share a kennel during quarantine.

import kennels { Animal, Approval, Clash }
import time { Date }
import ../fixtures { dog, march, puppy, refusal_of, shelter_with_litter }

test "littermates share a kennel by the marked call, which records who allowed it" {
  var shelter = shelter_with_litter()
  shelter.house("Ant", "Iso 1")
  expect shelter.house("Bee", "Iso 1") fails :conflict(_)
  shelter.house_littermates_together(["Ant", "Bee"], "Iso 1", allowed_by: "Dr. Osei")
  expect shelter.kennel_of("Ant") == "Iso 1" and shelter.kennel_of("Bee") == "Iso 1"
  expect shelter.approvals == [
    Approval {
      allowed_by: "Dr. Osei",
      date: march(1),
      kennel: "Iso 1",
      littermates: ["Ant", "Bee"],
    },
  ]
}

test "an approval covers only the littermates and the kennel that it names" {
  var shelter = shelter_with_litter()
  shelter.house_littermates_together(["Ant", "Bee"], "Iso 1", "Dr. Osei")
  expect shelter.house("Cub", "Iso 1") fails :conflict(_)
  expect shelter.house_littermates_together(["Ant", "Cub"], "Iso 1", "Dr. Osei") fails :conflict(_)
  shelter.house("Ant", "Run 1")
  expect shelter.house("Bee", each("Run 1", "Run 2")) fails :conflict(_)
  expect shelter.house("Ant", "Iso 1") fails :conflict(_)
  shelter.house_littermates_together(["Ant", "Bee", "Cub"], "Iso 1", "Dr. Lund")
  expect shelter.approvals.map(approval => approval.allowed_by) == ["Dr. Osei", "Dr. Lund"]
}

test "an approval doesn't list a housed littermate that wasn't named" {
  var shelter = shelter_with_litter()
  shelter.house("Cub", "Iso 2")
  shelter.house_littermates_together(["Bee", "Ant"], "Iso 1", "Dr. Osei")
  expect shelter.approvals[0].littermates == ["Bee", "Ant"] and shelter.kennel_of("Cub") == "Iso 2"
}

test "moving a litter takes a new approval, and frees its old kennel" {
  var shelter = shelter_with_litter()
  shelter.house_littermates_together(["Ant", "Bee"], "Iso 1", "Dr. Osei")
  shelter.house_littermates_together(["Ant", "Bee"], "Run 1", "Dr. Lund")
  expect shelter.approvals.map(approval => approval.kennel) == ["Iso 1", "Run 1"]
  expect shelter.stays.all(stay => stay.approval == shelter.approvals[1])
  shelter.house("Cub", "Iso 1")
}

test "an approval doesn't stretch a kennel, or let the litter share air with others" {
  var shelter = shelter_with_litter()
  expect refusal_of(() => shelter.house_littermates_together(["Ant", "Bee", "Cub"], "Run 1", "Jo"))
    == "Cub can't have Run 1: it's full on 2027-03-01"
  shelter.house("Cub", "Run 2")
  expect refusal_of(() => shelter.house_littermates_together(["Ant", "Bee"], "Run 1", "Jo"))
    == "Ant can't have Run 1: it shares air with Cub on 2027-03-01, when both are in quarantine"
  expect shelter.approvals.is_empty() and shelter.waiting.size == 2
}

test "littermates can't share if one would finish quarantine before the other" {
  var shelter = shelter_with_litter()
  shelter.add_newcomer(puppy("Doe", 1, 12))
  expect shelter.house_littermates_together(["Ant", "Doe"], "Iso 1", "Jo") fails :conflict(Clash {
    conflict: :mixed_air("Ant", Date { day: 11, .. }),
    ..,
  })
}

test "only littermates that arrived together can be approved, by someone with a name" {
  var shelter = shelter_with_litter()
  shelter.add_newcomer(puppy("Late", 2, 9))
  shelter.add_newcomer(Animal { ..puppy("Other", 1, 10), litter: "winter" })
  shelter.add_newcomer(Animal { ..puppy("Kitten", 1, 10), species: :cat })
  for name in ["Rex", "Bo"] { shelter.add_newcomer(dog(name, 1, 10)) }

  expect shelter.house_littermates_together(
    ["Ant", each("Other", "Kitten", "Rex")],
    "Iso 1",
    "Jo",
  ) fails :not_littermates("Ant", _)
  expect shelter.house_littermates_together(["Rex", "Bo"], "Iso 1", "Jo") fails :not_littermates(
    "Rex",
    "Bo",
  )
  expect shelter.house_littermates_together(["Ant", "Late"], "Iso 1", "Jo") fails :arrived_apart(
    "Ant",
    "Late",
  )
  expect shelter.house_littermates_together(["Ant"], "Iso 1", "Jo") fails :too_few_littermates
  expect shelter.house_littermates_together(["Ant", "Ant"], "Iso 1", "Jo") fails :named_twice("Ant")
  expect shelter.house_littermates_together(["Ant", "Bee"], "Iso 1", " ") fails :no_approver
}
