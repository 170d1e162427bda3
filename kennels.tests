import ./fixtures {
  cat, dog, kennel, leaving, last_december, march, puppy, refusal_of, sharing_iso, small_shelter,
}

test "two kennels can't have one name" {
  kennels = [kennel("A", 1, "east"), kennel("B", 1, "east"), kennel("A", 2, "west")]
  expect Shelter.new(march(1), kennels) fails :duplicate_kennel("A")
}

test "a newcomer waits until it's housed" {
  var shelter = small_shelter()
  rex = dog("Rex", 2, 10)
  shelter.add_newcomer(rex)
  expect shelter.waiting == [rex] and shelter.kennel_of("Rex") is none
  shelter.house("Rex", "Iso 1")
  expect shelter.waiting.is_empty() and shelter.kennel_of("Rex") == "Iso 1"
  expect shelter.animal("Rex") == rex
}

test "a resident that breaks a rule isn't loaded" {
  var shelter = small_shelter()
  shelter.add_resident(dog("Rex", -20, 0), "Run 1")
  expect refusal_of(() => shelter.add_resident(cat("Tom", -2, 10), "Run 2"))
    == "Tom can't have Run 2: it shares air with Rex on 2027-03-01, when only one of the two is in quarantine"
  expect not shelter.has("Tom")
}

test "moving an animal frees its kennel, and it isn't in its own way" {
  var shelter = small_shelter()
  shelter.add_resident(dog("Rex", 1, 10), "Iso 2")
  shelter.house("Rex", "Iso 2")
  shelter.house("Rex", "Iso 1")
  shelter.add_resident(dog("Bo", 1, 10), "Iso 2")
  expect shelter.stays.size == 2
}

test "an animal whose move is refused keeps its kennel" {
  var shelter = small_shelter()
  shelter.add_resident(dog("Rex", 1, 10), "Iso 1")
  shelter.add_resident(dog("Bo", 1, 10), "Iso 2")
  expect refusal_of(() => shelter.house("Bo", "Iso 1"))
    == "Bo can't have Iso 1: it would be shared with Rex during a quarantine, on 2027-03-01"
  expect shelter.kennel_of("Bo") == "Iso 2"
}

test "names have to be known, or new" {
  var shelter = small_shelter()
  shelter.add_newcomer(dog("Rex", 1, 0))
  shelter.add_resident(dog("Bo", 1, 0), "Run 1")
  taken = each("Rex", "Bo")
  expect shelter.add_newcomer(cat(taken, 1, 0)) fails :duplicate_animal(_)
  expect shelter.add_resident(cat(taken, 1, 0), "Run 2") fails :duplicate_animal(_)
  expect shelter.house("Max", "Run 1") fails :unknown_animal("Max")
  expect shelter.house("Rex", "Run 9") fails :unknown_kennel("Run 9")
}

test "an animal with no day left in the shelter isn't added" {
  var shelter = small_shelter()
  expect shelter.add_newcomer(leaving(dog("Rex", -5, 0), 0)) fails :already_left("Rex")
  expect shelter.add_newcomer(leaving(dog("Rex", 5, 0), 4)) fails :already_left("Rex")
  shelter.add_newcomer(leaving(dog("Rex", -5, 0), 1))
}

// Ant, Bee and Cub are littermates that arrive today for ten days of quarantine.
fn shelter_with_litter() -> Shelter {
  var shelter = small_shelter()
  for name in ["Ant", "Bee", "Cub"] { shelter.add_newcomer(puppy(name, 1, 10)) }
  shelter
}

test "littermates share a kennel by the marked call, which records who allowed it" {
  var shelter = shelter_with_litter()
  shelter.house("Ant", "Iso 1")
  expect shelter.house("Bee", "Iso 1") fails :conflict(_)
  shelter.house_littermates_together(["Ant", "Bee"], "Iso 1", allowed_by: "Dr. Osei")
  expect shelter.kennel_of("Ant") == "Iso 1" and shelter.kennel_of("Bee") == "Iso 1"
  expect shelter.approvals == [
    Approval {
      allowed_by: "Dr. Osei",
      date: march(1),
      kennel: "Iso 1",
      littermates: ["Ant", "Bee"],
    },
  ]
}

test "an approval covers only the littermates and the kennel that it names" {
  var shelter = shelter_with_litter()
  shelter.house_littermates_together(["Ant", "Bee"], "Iso 1", "Dr. Osei")
  expect shelter.house("Cub", "Iso 1") fails :conflict(_)
  expect shelter.house_littermates_together(["Ant", "Cub"], "Iso 1", "Dr. Osei") fails :conflict(_)
  shelter.house("Ant", "Run 1")
  expect shelter.house("Bee", each("Run 1", "Run 2")) fails :conflict(_)
  expect shelter.house("Ant", "Iso 1") fails :conflict(_)
  shelter.house_littermates_together(["Ant", "Bee", "Cub"], "Iso 1", "Dr. Lund")
  expect shelter.approvals.map(approval => approval.allowed_by) == ["Dr. Osei", "Dr. Lund"]
}

test "an approval doesn't list a housed littermate that wasn't named" {
  var shelter = shelter_with_litter()
  shelter.house("Cub", "Iso 2")
  shelter.house_littermates_together(["Bee", "Ant"], "Iso 1", "Dr. Osei")
  expect shelter.approvals[0].littermates == ["Bee", "Ant"] and shelter.kennel_of("Cub") == "Iso 2"
}

test "moving a litter takes a new approval, and frees its old kennel" {
  var shelter = shelter_with_litter()
  shelter.house_littermates_together(["Ant", "Bee"], "Iso 1", "Dr. Osei")
  shelter.house_littermates_together(["Ant", "Bee"], "Run 1", "Dr. Lund")
  expect shelter.approvals.map(approval => approval.kennel) == ["Iso 1", "Run 1"]
  expect shelter.stays.all(stay => stay.approval == shelter.approvals[1])
  shelter.house("Cub", "Iso 1")
}

test "an approval doesn't stretch a kennel, or let the litter share air with others" {
  var shelter = shelter_with_litter()
  expect refusal_of(() => shelter.house_littermates_together(["Ant", "Bee", "Cub"], "Run 1", "Jo"))
    == "Cub can't have Run 1: it's full on 2027-03-01"
  shelter.house("Cub", "Run 2")
  expect refusal_of(() => shelter.house_littermates_together(["Ant", "Bee"], "Run 1", "Jo"))
    == "Ant can't have Run 1: it shares air with Cub on 2027-03-01, when both are in quarantine"
  expect shelter.approvals.is_empty() and shelter.waiting.size == 2
}

test "littermates can't share if one would finish quarantine before the other" {
  var shelter = shelter_with_litter()
  shelter.add_newcomer(puppy("Doe", 1, 12))
  expect shelter.house_littermates_together(["Ant", "Doe"], "Iso 1", "Jo") fails :conflict(Clash {
    conflict: :mixed_air("Ant", Date { day: 11, .. }),
    ..,
  })
}

test "only littermates that arrived together can be approved, by someone with a name" {
  var shelter = shelter_with_litter()
  shelter.add_newcomer(puppy("Late", 2, 9))
  shelter.add_newcomer(Animal { ..puppy("Other", 1, 10), litter: "winter" })
  shelter.add_newcomer(Animal { ..puppy("Kitten", 1, 10), species: :cat })
  for name in ["Rex", "Bo"] { shelter.add_newcomer(dog(name, 1, 10)) }

  expect shelter.house_littermates_together(
    ["Ant", each("Other", "Kitten", "Rex")],
    "Iso 1",
    "Jo",
  ) fails :not_littermates("Ant", _)
  expect shelter.house_littermates_together(["Rex", "Bo"], "Iso 1", "Jo") fails :not_littermates(
    "Rex",
    "Bo",
  )
  expect shelter.house_littermates_together(["Ant", "Late"], "Iso 1", "Jo") fails :arrived_apart(
    "Ant",
    "Late",
  )
  expect shelter.house_littermates_together(["Ant"], "Iso 1", "Jo") fails :too_few_littermates
  expect shelter.house_littermates_together(["Ant", "Ant"], "Iso 1", "Jo") fails :named_twice("Ant")
  expect shelter.house_littermates_together(["Ant", "Bee"], "Iso 1", " ") fails :no_approver
}

test "an animal's kennel is free on the day after it leaves" {
  var shelter = small_shelter()
  shelter.add_resident(dog("Rex", 1, 10), "Iso 2")
  shelter.add_newcomer(cat("Tom", 5, 10))
  expect shelter.set_departure("Rex", march(5)).displaced.is_empty()
  expect shelter.house("Tom", "Iso 2") fails :conflict(_)
  expect shelter.set_departure("Rex", march(4)).displaced.is_empty()
  shelter.house("Tom", "Iso 2")
}

test "an animal that stays longer displaces the one that was to follow it" {
  var shelter = small_shelter()
  shelter.add_resident(cat("Tom", 5, 10), "Iso 2")
  shelter.add_resident(leaving(dog("Rex", 1, 0), 4), "Iso 2")
  expect shelter.set_departure("Rex", each(some(march(5)), none)).displaced == ["Tom"]
  expect shelter.kennel_of("Rex") == "Iso 2" and shelter.waiting == [cat("Tom", 5, 10)]
}

test "an animal that has left, or will never come, is removed at once" {
  var shelter = small_shelter()
  shelter.add_resident(dog("Rex", -3, 10), "Iso 2")
  shelter.add_newcomer(cat("Tom", 5, 10))
  shelter.remove("Rex")
  shelter.remove("Tom")
  expect shelter.stays.is_empty() and shelter.waiting.is_empty()
  expect shelter.set_departure("Rex", none) fails :unknown_animal("Rex")
}

test "as days pass, those who have left are forgotten, but their approvals aren't" {
  var shelter = shelter_with_litter()
  shelter.house_littermates_together(["Ant", "Bee"], "Iso 1", "Dr. Osei")
  for name in ["Ant", "Bee", "Cub"] {
    expect shelter.set_departure(name, march(12)).displaced.is_empty()
  }

  expect shelter.advance_to(march(12)).extended == ["Cub"]
  expect shelter.stays.size == 2 and shelter.waiting.size == 1
  expect shelter.advance_to(march(13)).extended.is_empty()
  expect shelter.stays.is_empty() and shelter.waiting.is_empty() and shelter.approvals.size == 1
  expect shelter.advance_to(march(12)) fails :date_in_past(_)
}

test "an animal can join the others once its quarantine is over" {
  var shelter = small_shelter()
  shelter.add_resident(dog("Rex", 1, 10), "Iso 2")
  shelter.add_resident(dog("Bo", 1, 0), "Run 1")
  expect shelter.advance_to(march(10)).extended.is_empty()
  expect shelter.house("Rex", "Run 1") fails :conflict(_)
  expect shelter.advance_to(march(11)).extended.is_empty()
  shelter.house("Rex", "Run 1")
}

test "an extension displaces whoever was to arrive in the added days, and nobody else" {
  var shelter = small_shelter()
  shelter.add_resident(dog("Bo", 12, 0), "Run 2")
  shelter.add_resident(dog("Max", 13, 0), "Run 2")
  shelter.add_resident(dog("Rex", 1, 10), "Run 1")
  expect shelter.extend_quarantine("Rex", march(11))
    == Extension { extended: ["Rex"], displaced: [], leaving_early: [] }
  expect shelter.extend_quarantine("Rex", march(12)).displaced == ["Bo"]
  expect shelter.animal("Rex") == dog("Rex", 1, 12) and shelter.waiting == [dog("Bo", 12, 0)]
  expect shelter.kennel_of("Rex") == "Run 1" and shelter.kennel_of("Max") == "Run 2"
}

test "an animal that joined the others today gives way when it's extended" {
  var shelter = small_shelter()
  shelter.add_resident(dog("Rex", -9, 10), "Run 1")
  shelter.add_resident(dog("Bo", 0, 0), "Run 2")
  expect shelter.extend_quarantine("Rex", march(5)).displaced == ["Rex"]
  expect shelter.waiting == [dog("Rex", -9, 15)] and shelter.kennel_of("Bo") == "Run 2"
}

test "of two animals that arrive on one day, the one that's changed gives way" {
  var shelter = small_shelter()
  shelter.add_resident(dog("Rex", 5, 0), "Run 1")
  shelter.add_resident(dog("Bo", 5, 0), "Run 2")
  changed = each("Rex", "Bo")
  expect shelter.extend_quarantine(changed, march(5)).displaced == [changed]
}

test "littermates that share a kennel are extended together" {
  var shelter = shelter_with_litter()
  shelter.house_littermates_together(["Ant", "Bee"], "Iso 1", "Dr. Osei")
  expect shelter.extend_quarantine("Bee", march(14))
    == Extension { extended: ["Bee", "Ant"], displaced: [], leaving_early: [] }
  expect shelter.stays.map(stay => stay.animal.quarantine_days) == [14, 14]
  expect shelter.animal("Cub") == puppy("Cub", 1, 10)

  // So a caller that extends each in turn does no harm.
  expect shelter.extend_quarantine("Ant", march(14))
    == Extension { extended: [], displaced: [], leaving_early: [] }
}

test "an animal that's waiting can be extended, even if it needed no quarantine" {
  var shelter = small_shelter()
  shelter.add_newcomer(cat("Tom", 3, 0))
  expect shelter.extend_quarantine("Tom", march(3)).extended == ["Tom"]
  expect shelter.waiting == [cat("Tom", 3, 1)]
}

test "a quarantine can't be shortened, or reopened after a day of mixing" {
  var shelter = small_shelter()
  shelter.add_resident(dog("Rex", 1, 10), "Iso 1")
  expect shelter.extend_quarantine("Rex", march(9)) fails :would_shorten("Rex")
  expect shelter.advance_to(march(12)).extended.is_empty()
  expect shelter.extend_quarantine("Rex", march(20)) fails :not_in_quarantine("Rex")
}

test "extending an animal doesn't reopen the quarantine of a littermate in its kennel" {
  var shelter = small_shelter()
  ant = puppy("Ant", 1, each(0, 4))
  shelter.add_resident(ant, "Run 1")
  shelter.add_resident(puppy("Bee", 1, 5), "Iso 2")
  expect shelter.advance_to(march(6)).extended.is_empty()
  shelter.house_littermates_together(["Ant", "Bee"], "Iso 1", "Dr. Osei")
  expect shelter.extend_quarantine("Bee", march(9)) == Extension {
    extended: ["Bee"],
    displaced: ["Bee"],
    leaving_early: [],
    finishing_first: ["Ant"],
  }

  expect shelter.animal("Ant") == ant and shelter.kennel_of("Ant") == "Iso 1"
}

fn wording(refusal: Refusal) -> Text { "{refusal}" }

test wording {
  :duplicate_kennel("Iso")       => "there are two kennels named Iso"
  :duplicate_animal("Rex")       => "there's already an animal named Rex"
  :unknown_kennel("Iso")         => "there's no kennel named Iso"
  :unknown_animal("Rex")         => "there's no animal named Rex"
  :already_left("Rex")           => "Rex leaves before today, or before it arrives"
  :date_in_past(march(1))        => "2027-03-01 is before today"
  :not_in_quarantine("Rex")      => "Rex has no quarantine left to extend"
  :would_shorten("Rex")          => "Rex's quarantine already ends later than that"
  :not_waiting("Rex")            => "Rex isn't waiting for a kennel, so the plan is out of date"
  :no_approver                   => "the name of the person who allowed it is blank"
  :too_few_littermates           => "it takes at least two littermates to share a kennel"
  :named_twice("Ant")            => "Ant is named twice"
  :not_littermates("Ant", "Rex") => "Ant and Rex aren't littermates"
  :arrived_apart("Ant", "Bee")   => "Ant and Bee didn't arrive on the same day"
}

test "a refusal names the animal of another species" {
  var shelter = small_shelter()
  shelter.add_resident(cat("Tom", 1, 0), "Run 1")
  expect refusal_of(() => shelter.add_resident(dog("Rex", 2, 0), "Run 1"))
    == "Rex can't have Run 1: it holds Tom, of another species, on 2027-03-02"
}

// One isolation room, and a run with other air. Today is March 1.
fn iso_and_run(places_in_iso: Size = 1) -> Shelter {
  Shelter.new(march(1), [kennel("Iso", places_in_iso, "isolation"), kennel("Run", 2, "main")])
}

test "a dog that waited ten days for a kennel still has ten days of quarantine to serve" {
  var shelter = iso_and_run()
  shelter.add_resident(leaving(cat("Tom", 1, 10), 10), "Iso")
  shelter.add_resident(dog("Rex", 1, 0), "Run")
  shelter.add_newcomer(dog("Ada", 1, 10))

  var day_by_day = copy shelter
  for day in 2..=11 { expect day_by_day.advance_to(march(day)).extended == ["Ada"] }
  expect shelter.advance_to(march(11)).extended == ["Ada"]
  expect shelter == day_by_day
  expect "{shelter.plan()}" == """
    Ada: Iso
      not Run: it would be shared with Rex during a quarantine, on 2027-03-11
    """
  expect shelter.waiting == [dog("Ada", 1, 20)]
  expect shelter.animal("Ada")?.last_quarantine_day() == march(20)
}

test "waiting lengthens only a quarantine that has begun and isn't over" {
  var shelter = iso_and_run()
  for animal in [dog("Bo", 5, 3), dog("Cy", 1, 0), dog("Di", -8, 5), leaving(dog("Ed", 1, 1), 3)] {
    shelter.add_newcomer(animal)
  }

  expect shelter.advance_to(march(7)).extended == ["Bo"]
  expect shelter.animal("Bo")?.last_quarantine_day() == march(9)
  expect shelter.waiting == [dog("Bo", 5, 5), dog("Cy", 1, 0), dog("Di", -8, 5)]
}

test "the days before an animal was added count, and so do its days in a kennel" {
  var shelter = iso_and_run()
  shelter.add_newcomer(dog("Flo", -1, 5))
  expect shelter.advance_to(march(1)).extended.is_empty()
  expect shelter.animal("Flo")?.last_quarantine_day() == march(3)
  expect shelter.advance_to(march(3)).extended == ["Flo"]
  expect shelter.animal("Flo")?.last_quarantine_day() == march(5)
  shelter.house("Flo", "Iso")
  expect shelter.advance_to(march(6)).extended.is_empty()
  expect shelter.animal("Flo")?.last_quarantine_day() == march(5)
}

test "a displaced animal serves no quarantine until it's housed again" {
  var shelter = iso_and_run()
  shelter.add_resident(dog("Rex", 1, 0), "Run")
  shelter.add_resident(dog("Gus", -4, 5), "Run")
  expect shelter.extend_quarantine("Gus", march(4)).displaced == ["Gus"]
  expect shelter.advance_to(march(3)).extended == ["Gus"]
  expect shelter.animal("Gus")?.last_quarantine_day() == march(6)
}

test "waiting lengthens a quarantine to the end of the calendar at most" {
  end = last_december(31)
  var shelter = iso_and_run()
  shelter.add_newcomer(dog("Ada", 1, 10))
  expect shelter.advance_to(last_december(28)).extended == ["Ada"]
  expect shelter.animal("Ada")?.last_quarantine_day() == end
  expect shelter.advance_to(end).extended.is_empty()
  expect shelter.animal("Ada")?.last_quarantine_day() == end
}

fn two_runs(first_group: Str, second_group: Str) -> Shelter fails Refusal {
  Shelter.new(march(1), [kennel("Run 1", 1, first_group), kennel("Run 2", 1, second_group)])
}

test "a capital letter or a stray space doesn't make another airflow group" {
  slip = each("Main", "main ")
  expect two_runs("main", slip) fails :similar_groups("main", second) and second == slip
}

test "kennels can be in one airflow group, or in two with different names" {
  expect two_runs("main", "main").kennels.size == 2
  expect two_runs("main 1", "main 2").kennels.size == 2
}

test "a refusal shows both spellings of a group, in quotes so that a space can be seen" {
  expect wording(:similar_groups("main", "main "))
    == `the airflow groups "main" and "main " differ only in letter case or outer white space`
}

// Ant and Bee share Iso for ten days of quarantine. Ant leaves on March 12, and Bee on March 14.
fn shelter_with_pair_leaving() -> Shelter {
  pair = [leaving(puppy("Ant", 1, 10), 12), leaving(puppy("Bee", 1, 10), 14)]
  sharing_iso(iso_and_run(places_in_iso: 2), pair)
}

test "an extension's result tells when it runs past a departure" {
  var within = shelter_with_pair_leaving(), past = shelter_with_pair_leaving()
  expect within.extend_quarantine("Ant", march(12))
    == Extension { extended: ["Ant", "Bee"], displaced: [], leaving_early: [] }
  expect past.extend_quarantine("Ant", march(14))
    == Extension { extended: ["Ant", "Bee"], displaced: [], leaving_early: ["Ant"] }
  expect past.animal("Ant") == leaving(puppy("Ant", 1, 14), 12)
  expect past.animal("Bee") == leaving(puppy("Bee", 1, 14), 14)
}

test "those that leave early are named in the order of those extended, and only if they were" {
  var shelter = shelter_with_pair_leaving()
  expect shelter.extend_quarantine("Bee", march(15)).leaving_early == ["Bee", "Ant"]
  expect shelter.extend_quarantine("Ant", march(15)).leaving_early.is_empty()
}

test "a departure before today is refused, and the animal keeps its kennel" {
  var shelter = iso_and_run()
  tom = leaving(cat("Tom", 1, 10), 10)
  shelter.add_resident(tom, "Iso")
  mistyped = Date.of(2026, 3, 10) else panic("that's a date")
  expect shelter.set_departure("Tom", each(mistyped, march(0))) fails :already_left("Tom")
  expect shelter.kennel_of("Tom") == "Iso" and shelter.animal("Tom") == tom

  expect shelter.set_departure("Tom", march(1)).displaced.is_empty()
  expect shelter.kennel_of("Tom") == "Iso" and shelter.animal("Tom") == leaving(tom, 1)
}

test "a departure before the arrival is refused" {
  var shelter = iso_and_run()
  shelter.add_newcomer(dog("Bo", 5, 3))
  expect shelter.set_departure("Bo", march(4)) fails :already_left("Bo")
  expect shelter.waiting == [dog("Bo", 5, 3)]
}

test "removing a littermate leaves the other as it was, and the approval on record" {
  var shelter = shelter_with_pair_leaving()
  bee = copy shelter.stays[1]
  shelter.remove("Ant")
  expect not shelter.has("Ant") and shelter.stays == [bee]
  expect shelter.kennel_of("Bee") == "Iso" and bee.approval == shelter.approvals[0]
  expect shelter.remove("Ant") fails :unknown_animal("Ant")

  shelter.add_newcomer(cat("Tom", 1, 10))
  expect shelter.house("Tom", "Iso") fails :conflict(_)
  shelter.remove("Bee")
  shelter.house("Tom", "Iso")
  expect shelter.approvals.map(approval => approval.littermates) == [["Ant", "Bee"]]
}

test "an animal that's removed and added again doesn't get its approval back" {
  var shelter = shelter_with_pair_leaving()
  shelter.remove("Ant")
  expect shelter.add_resident(puppy("Ant", 1, 10), "Iso") fails :conflict(_)
}

test "moving on names those that waiting takes past their departures, in the same order" {
  var shelter = iso_and_run()
  for animal in [
    leaving(dog("Flo", 1, 2), 3),
    dog("Bo", 1, 3),
    leaving(dog("Ed", 1, 3), 4),
    leaving(dog("Late", 5, 10), 6),
  ] {
    shelter.add_newcomer(animal)
  }

  extended: List<Name> = ["Flo", "Bo", "Ed"]
  expect shelter.advance_to(march(2)) == Advance { extended, leaving_early: [] }
  expect shelter.advance_to(march(3)) == Advance { extended, leaving_early: ["Flo", "Ed"] }
  expect shelter.advance_to(march(3)) == Advance { extended: [], leaving_early: [] }
  expect shelter.advance_to(march(4))
    == Advance { extended: ["Bo", "Ed"], leaving_early: ["Ed"], left_in_quarantine: ["Flo"] }
}
