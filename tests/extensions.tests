// Extending a quarantine: who is extended, who gives way, and who is named.

import kennels { Animal, Extension }
import ../fixtures {
  ada_follows_tom, ant_and_bee, booked_pair, cat, dog, kennel, last_december, leaving, leaving_pair,
  march, move, puppy, rex_and_tom, roomy_shelter, shelter_with_litter, small_shelter,
}

test "an extension displaces whoever was to arrive in the added days, and nobody else" {
  var shelter = small_shelter()
  shelter.add_resident(dog("Bo", 12, 0), "Run 2")
  shelter.add_resident(dog("Max", 13, 0), "Run 2")
  shelter.add_resident(dog("Rex", 1, 10), "Run 1")
  expect shelter.extend_quarantine("Rex", march(11))
    == Extension { extended: ["Rex"], displaced: [], leaving_early: [] }
  expect shelter.extend_quarantine("Rex", march(12)).displaced == ["Bo"]
  expect shelter.animal("Rex") == dog("Rex", 1, 12) and shelter.waiting == [dog("Bo", 12, 0)]
  expect shelter.kennel_of("Rex") == "Run 1" and shelter.kennel_of("Max") == "Run 2"
}

test "an animal that joined the others today gives way when it's extended" {
  var shelter = small_shelter()
  shelter.add_resident(dog("Rex", -9, 10), "Run 1")
  shelter.add_resident(dog("Bo", 0, 0), "Run 2")
  expect shelter.extend_quarantine("Rex", march(5)).displaced == ["Rex"]
  expect shelter.waiting == [dog("Rex", -9, 15)] and shelter.kennel_of("Bo") == "Run 2"
}

test "of two animals that arrive on one day, the one that's changed gives way" {
  var shelter = small_shelter()
  shelter.add_resident(dog("Rex", 5, 0), "Run 1")
  shelter.add_resident(dog("Bo", 5, 0), "Run 2")
  changed = each("Rex", "Bo")
  expect shelter.extend_quarantine(changed, march(5)).displaced == [changed]
}

test "littermates that share a kennel are extended together" {
  var shelter = shelter_with_litter()
  shelter.house_littermates_together(["Ant", "Bee"], "Iso 1", "Dr. Osei")
  expect shelter.extend_quarantine("Bee", march(14))
    == Extension { extended: ["Bee", "Ant"], displaced: [], leaving_early: [] }
  expect shelter.stays.map(stay => stay.animal.quarantine_days) == [14, 14]
  expect shelter.animal("Cub") == puppy("Cub", 1, 10)

  // So a caller that extends each in turn does no harm.
  expect shelter.extend_quarantine("Ant", march(14))
    == Extension { extended: [], displaced: [], leaving_early: [] }
}

test "an animal that's waiting can be extended, even if it needed no quarantine" {
  var shelter = small_shelter()
  shelter.add_newcomer(cat("Tom", 3, 0))
  expect shelter.extend_quarantine("Tom", march(3)).extended == ["Tom"]
  expect shelter.waiting == [cat("Tom", 3, 1)]
}

test "a quarantine can't be shortened, or reopened after a day of mixing" {
  var shelter = small_shelter()
  shelter.add_resident(dog("Rex", 1, 10), "Iso 1")
  expect shelter.extend_quarantine("Rex", march(9)) fails :would_shorten("Rex")
  expect shelter.advance_to(march(12)).extended.is_empty()
  expect shelter.extend_quarantine("Rex", march(20)) fails :not_in_quarantine("Rex")
}

test "extending an animal doesn't reopen the quarantine of a littermate in its kennel" {
  var shelter = small_shelter()
  ant = puppy("Ant", 1, each(0, 4))
  shelter.add_resident(ant, "Run 1")
  shelter.add_resident(puppy("Bee", 1, 5), "Iso 2")
  expect shelter.advance_to(march(6)).extended.is_empty()
  shelter.house_littermates_together(["Ant", "Bee"], "Iso 1", "Dr. Osei")
  expect shelter.extend_quarantine("Bee", march(9)) == Extension {
    extended: ["Bee"],
    displaced: ["Bee"],
    leaving_early: [],
    finishing_first: ["Ant"],
  }

  expect shelter.animal("Ant") == ant and shelter.kennel_of("Ant") == "Iso 1"
}

test "an extension's result tells when it runs past a departure" {
  var within = leaving_pair(), past = leaving_pair()
  expect within.extend_quarantine("Ant", march(12))
    == Extension { extended: ["Ant", "Bee"], displaced: [], leaving_early: [] }
  expect past.extend_quarantine("Ant", march(14))
    == Extension { extended: ["Ant", "Bee"], displaced: [], leaving_early: ["Ant"] }
  expect past.animal("Ant") == leaving(puppy("Ant", 1, 14), 12)
  expect past.animal("Bee") == leaving(puppy("Bee", 1, 14), 14)
}

test "those that leave early are named in the order of those extended, and only if they were" {
  var shelter = leaving_pair()
  expect shelter.extend_quarantine("Bee", march(15)).leaving_early == ["Bee", "Ant"]
  expect shelter.extend_quarantine("Ant", march(15)).leaving_early.is_empty()
}

test "an extension carries a move, and displaces whoever was to follow" {
  var shelter = ada_follows_tom()
  expect shelter.extend_quarantine("Tom", march(12))
    == Extension { extended: ["Tom"], displaced: ["Ada"], leaving_early: [], dropped_moves: [] }
  expect shelter.moves() == [move("Tom", 13, "Iso", "Run 2")]
}

test "an extension carries the moves of a whole litter" {
  var shelter = booked_pair()
  expect shelter.extend_quarantine("Ant", march(14)).dropped_moves.is_empty()
  expect shelter.moves() == [move("Ant", 15, "Iso", "Run 1"), move("Bee", 15, "Iso", "Run 2")]

  expect shelter.advance_to(march(14)).moves.is_empty()
  expect shelter.advance_to(march(15)).moves.map(made => made.animal) == ["Ant", "Bee"]
  expect shelter.stays.all(stay => stay.approval is none) and shelter.approvals.size == 1
}

test "an extension to the end of the calendar drops the move" {
  end = last_december(31)
  var shelter = rex_and_tom()
  shelter.book_move("Tom", "Run 2")
  _ = shelter.extend_quarantine("Tom", last_december(30))
  expect shelter.moves().map(booked => booked.day) == [end]
  expect shelter.extend_quarantine("Tom", end).dropped_moves == ["Tom"]
}

test "an extension names a littermate whose move took it in with the others that morning" {
  var shelter = ant_and_bee()
  for name in ["Ant", "Bee"] { shelter.book_move(name, "Run 1") }
  _ = shelter.advance_to(march(11))
  expect shelter.extend_quarantine("Ant", march(17)) == Extension {
    extended: ["Ant"],
    displaced: ["Ant"],
    leaving_early: [],
    finishing_first: ["Bee"],
  }

  expect shelter.kennel_of("Bee") == "Run 1"
  expect shelter.animal("Bee")?.last_quarantine_day() == march(10)
  expect shelter.extend_quarantine("Bee", march(17))
    == Extension { extended: ["Bee"], displaced: ["Bee"], leaving_early: [], finishing_first: [] }
}

test "a littermate that's extended too doesn't finish first" {
  var shelter = ant_and_bee()
  _ = shelter.advance_to(march(11))
  expect shelter.extend_quarantine("Ant", march(17))
    == Extension { extended: ["Ant", "Bee"], displaced: [], leaving_early: [], finishing_first: [] }
}

test "an extension names a littermate that was parted from the animal, even if it adds no day" {
  var shelter = ant_and_bee([kennel("Iso 2", 1, "iso 2"), kennel("Iso 3", 1, "iso 3")])
  shelter.add_resident(puppy("Cy", 1, 10), "Iso 3")
  _ = shelter.advance_to(march(8))
  shelter.house("Ant", "Iso 2")
  first = shelter.extend_quarantine("Ant", march(17))
  expect first.extended == ["Ant"] and first.finishing_first == ["Bee"]
  again = shelter.extend_quarantine("Ant", march(17))
  expect again.extended.is_empty() and again.finishing_first == ["Bee"]
  shelter.remove("Bee")
  expect shelter.extend_quarantine("Ant", march(17)).finishing_first.is_empty()
}

test "those that finish first are named once and in order, whichever approval they were in" {
  var shelter = roomy_shelter([kennel("Iso 2", 2, "iso 2")])
  for name in ["Zed", "Ant", "Bee"] { shelter.add_newcomer(puppy(name, 1, 10)) }
  for _ in 0..2 {
    shelter.house_littermates_together(["Zed", "Ant"], "Iso", "Dr. Osei")
  }

  shelter.house_littermates_together(["Ant", "Bee"], "Iso 2", "Dr. Osei")

  // Bee is now waiting.
  shelter.remove("Bee")
  shelter.add_newcomer(puppy("Bee", 1, 10))
  expect shelter.extend_quarantine("Ant", march(17)).finishing_first == ["Bee", "Zed"]

  // Bee was never approved with Zed.
  expect shelter.extend_quarantine("Zed", march(20)).finishing_first == ["Ant"]
}

test "an animal that only has an approved littermate's name isn't named" {
  var shelter = ant_and_bee()
  shelter.remove("Bee")
  bee = puppy("Bee", 1, 10)
  shelter.add_newcomer(
    each(puppy("Bee", 2, 10), Animal { ..bee, litter: "winter" }, Animal { ..bee, species: :cat })
  )
  expect shelter.extend_quarantine("Ant", march(17)).finishing_first.is_empty()
}
