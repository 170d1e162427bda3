// Changing the day that an animal is due.

import kennels { Animal, ArrivalChange, Move, Shelter }
import time { Date }
import ../fixtures {
  cat, choices, dog, last_december, leaving, march, move, puppy, refusal_of, rex_only, sharing_iso,
}

const no_trouble = ArrivalChange { leaves_early: false, displaced: [], dropped_moves: [] }

// Ada is due on March 5 for ten days in Iso, and is booked to move to Run 1 on March 15.
fn ada_is_due() -> Shelter {
  var shelter = rex_only()
  shelter.add_resident(dog("Ada", 5, 10), "Iso")
  shelter.book_move("Ada", "Run 1")
  shelter
}

fn adas_move(day: Int) -> Move { move("Ada", day, "Iso", "Run 1") }

fn last_quarantine_day(shelter: Shelter) -> Date? {
  (try shelter.animal("Ada")).last_quarantine_day()
}

test "the quarantine, the kennel and the move follow an arrival that's later or earlier" {
  var shelter = ada_is_due()
  expect shelter.set_arrival("Ada", march(8)) == no_trouble
  expect shelter.kennel_of("Ada") == "Iso" and last_quarantine_day(shelter) == march(17)
  expect shelter.moves() == [adas_move(18)]

  expect shelter.set_arrival("Ada", march(1)) == no_trouble
  expect last_quarantine_day(shelter) == march(10) and shelter.moves() == [adas_move(11)]

  before = copy shelter
  expect shelter.set_arrival("Ada", march(1)) == no_trouble and shelter == before
}

test "the day that an animal already has changes nothing, not even the order of the stays" {
  var shelter = ada_is_due()
  shelter.add_resident(dog("Bo", 2, 0), "Run 2")
  before = copy shelter
  expect shelter.set_arrival("Ada", march(5)) == no_trouble and shelter == before
}

test "the days that come free are left for the next plan" {
  var shelter = ada_is_due()
  tom = leaving(cat("Tom", 1, 7), 7)
  shelter.add_newcomer(tom)
  expect shelter.plan().unplaced() == ["Tom"]
  expect shelter.set_arrival("Ada", march(8)) == no_trouble
  expect shelter.waiting == [tom] and choices(shelter.plan()) == "Tom: Iso"
}

test "an arrival can be changed on its day, but not once that has passed" {
  var shelter = ada_is_due()
  _ = shelter.advance_to(march(5))
  expect shelter.set_arrival("Ada", march(6)) == no_trouble
  expect last_quarantine_day(shelter) == march(15)

  _ = shelter.advance_to(march(7))
  expect shelter.set_arrival("Ada", march(each(9, 6))) fails refusal
    and "{refusal}" == "Ada's arrival day has passed, so it can't be changed"
  expect shelter.advance_to(march(16)).moves == [adas_move(16)]
  expect shelter.kennel_of("Ada") == "Run 1"
}

// What a change says when it's refused, which has to leave the shelter as it was.
fn arrival_refusal(name: Str, day: Date, leaves_on: Date?) -> Text? {
  var shelter = ada_is_due()
  _ = shelter.set_departure("Ada", leaves_on)
  before = copy shelter
  refusal = refusal_of(() => { _ = shelter.set_arrival(name, day) })
  expect refusal is none or shelter == before
  refusal
}

test arrival_refusal {
  "Zed", march(8), none          => "there's no animal named Zed"
  "Ada", march(0), none          => "2027-02-28 is before today"
  "Ada", last_december(25), none => "Ada's quarantine would run past the end of the calendar"
  "Ada", last_december(23), none => "Ada's quarantine would run past the end of the calendar"
  "Ada", last_december(22), none => none
  "Ada", march(21), march(20)    => "Ada would arrive after its last day in the shelter"
  "Ada", march(20), march(20)    => none
}

test "a waiting animal keeps its place on the list, and takes its turn by the new day" {
  var shelter = ada_is_due()
  shelter.remove("Ada")
  shelter.add_newcomer(dog("Bo", 3, 10))
  shelter.add_newcomer(dog("Di", 4, 10))
  expect choices(shelter.plan()) == "Bo: Iso, Di: NO KENNEL, as there's no safe room"

  expect shelter.set_arrival("Bo", march(6)) == no_trouble
  expect shelter.waiting == [dog("Bo", 6, 10), dog("Di", 4, 10)]
  expect choices(shelter.plan()) == "Di: Iso, Bo: NO KENNEL, as there's no safe room"
}

test "the result says whether the animal leaves before its last day of quarantine" {
  var shelter = ada_is_due()
  _ = shelter.cancel_move("Ada")
  _ = shelter.set_departure("Ada", march(16))
  expect shelter.set_arrival("Ada", march(7)) == no_trouble
  expect last_quarantine_day(shelter) == march(16)

  early = ArrivalChange { ..no_trouble, leaves_early: true }
  expect shelter.set_arrival("Ada", march(8)) == early
  expect last_quarantine_day(shelter) == march(17)
  expect shelter.animal("Ada") == leaving(dog("Ada", 8, 10), 16)

  // It says so even if this call isn't the cause.
  expect shelter.set_arrival("Ada", march(each(8, 9))) == early
}

test "a quarantine keeps its extension" {
  var shelter = ada_is_due()
  _ = shelter.extend_quarantine("Ada", march(16))
  expect shelter.set_arrival("Ada", march(6)) == no_trouble
  expect last_quarantine_day(shelter) == march(17) and shelter.moves() == [adas_move(18)]
}

test "in a clash, an animal's turn goes by its new day, and it gives way in a tie" {
  var shelter = rex_only()
  shelter.add_resident(leaving(dog("Ada", 5, 0), 9), "Run 2")
  shelter.add_resident(dog("Bo", 10, 0), "Run 2")
  day = each(4, 5, 6)
  expect shelter.set_arrival("Bo", march(day)).displaced == [if day == 4 { "Ada" } else { "Bo" }]
}

fn costs(displaced: [kennels.Name], dropped_moves: [kennels.Name]) -> ArrivalChange {
  ArrivalChange { ..no_trouble, displaced, dropped_moves }
}

test "a late animal displaces the one that was to follow it, unless it's now due no sooner" {
  var shelter = ada_is_due()
  shelter.add_resident(dog("Bo", 15, 10), "Iso")
  shelter.add_newcomer(cat("Tom", 1, 30))

  var very_late = copy shelter
  expect shelter.set_arrival("Ada", march(each(6, 14))) == costs(["Bo"], [])
  expect shelter.kennel_of("Ada") == "Iso" and shelter.moves().size == 1
  expect very_late.set_arrival("Ada", march(15)) == costs(["Ada"], ["Ada"])
  expect very_late.waiting == [cat("Tom", 1, 30), dog("Ada", 15, 10)]
}

test "an animal that comes sooner can't take the kennel of one that's already here" {
  var shelter = ada_is_due()
  shelter.add_resident(leaving(cat("Tom", each(-2, 1), 7), 4), "Iso")
  expect shelter.set_arrival("Ada", march(each(1, 4))) == costs(["Ada"], ["Ada"])
  expect shelter.kennel_of("Tom") == "Iso"
}

test "a move that's brought forward is dropped if its kennel isn't free yet" {
  var shelter = ada_is_due()
  shelter.add_resident(leaving(dog("Gus", 1, 0), 14), "Run 1")
  shelter.add_resident(dog("Bo", 15, 10), "Iso")
  expect shelter.set_arrival("Ada", march(4)) == costs(["Bo"], ["Ada"])
  expect shelter.kennel_of("Ada") == "Iso" and shelter.kennel_of("Gus") == "Run 1"
}

test "an animal that comes sooner takes a kennel from a move, unless the move is earlier" {
  var shelter = ada_is_due()
  _ = shelter.set_departure("Ada", march(20))
  shelter.add_resident(dog("Bo", 21, 0), "Run 1")
  day = each(14, 15, 16)
  expect shelter.set_arrival("Bo", march(day))
    == if day == 16 { costs(["Bo"], []) } else { costs([], ["Ada"]) }
}

test "a move is dropped if its animal will now leave before it" {
  var shelter = ada_is_due()
  _ = shelter.set_departure("Ada", march(16))
  expect shelter.set_arrival("Ada", march(6)) == no_trouble and shelter.moves() == [adas_move(16)]
  expect shelter.set_arrival("Ada", march(7)) == costs([], ["Ada"])
  expect shelter.kennel_of("Ada") == "Iso" and shelter.moves().is_empty()
}

test "a move is dropped if the quarantine now runs to the end of the calendar" {
  var shelter = ada_is_due()
  expect shelter.set_arrival("Ada", last_december(21)) == no_trouble
  expect shelter.moves().map(move => move.day) == [last_december(31)]
  expect shelter.set_arrival("Ada", last_december(22)) == costs([], ["Ada"])
}

test "an animal that needs no quarantine never leaves early, and can come on the last day of all" {
  var shelter = rex_only()
  shelter.add_newcomer(Animal { ..dog("Bo", 5, 0), leaves_on: last_december(31) })
  expect shelter.set_arrival("Bo", last_december(31)) == no_trouble
}

// The littermates Ant and Bee are due on March 5, and are approved to share Iso for ten days. Bee
// is booked to move to Run 2.
fn pair_is_due() -> Shelter {
  var shelter = sharing_iso(rex_only(places_in_iso: 2), [puppy("Ant", 5, 10), puppy("Bee", 5, 10)])
  shelter.book_move("Bee", "Run 2")
  shelter
}

test "littermates that no longer arrive together can't share, and the later one gives way" {
  var later = pair_is_due(), sooner = pair_is_due()
  expect later.set_arrival("Ant", march(6)) == costs(["Ant"], [])
  expect later.animal("Bee") == puppy("Bee", 5, 10) and later.kennel_of("Bee") == "Iso"
  expect sooner.set_arrival("Ant", march(4)) == costs(["Bee"], ["Bee"])
  expect sooner.waiting == [puppy("Bee", 5, 10)] and sooner.kennel_of("Ant") == "Iso"
}

test "a whole litter that's late needs the marked call again" {
  var shelter = pair_is_due()
  expect shelter.set_arrival("Ant", march(8)) == costs(["Ant"], [])
  expect shelter.set_arrival("Bee", march(8)) == no_trouble
  expect shelter.house("Ant", "Iso") fails :conflict(_)
  shelter.house_littermates_together(["Ant", "Bee"], "Iso", "Dr. Lund")
}

test "littermates that both keep the kennel are under their approval only while their days agree" {
  var shelter = pair_is_due()
  expect shelter.set_arrival("Ant", march(20)) == no_trouble
  expect shelter.extend_quarantine("Bee", march(15)).extended == ["Bee"]
  expect shelter.extend_quarantine("Ant", march(30)).extended == ["Ant"]

  expect shelter.set_arrival("Bee", march(20)) == no_trouble
  expect shelter.extend_quarantine("Ant", march(31)).extended == ["Ant", "Bee"]
  expect shelter.waiting.is_empty() and shelter.approvals.size == 1
}

test "a plan that a new arrival day has made unsafe is refused" {
  var shelter = ada_is_due()
  shelter.add_newcomer(dog("Bo", 15, 10))
  plan = shelter.plan()
  expect shelter.set_arrival(each("Ada", "Bo"), march(10)) == no_trouble
  expect shelter.accept(plan) fails :conflict(_)
}
