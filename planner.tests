import ./fixtures { cat, choices, dog, kennel, leaving, march, puppy, rex_and_tom, small_shelter }
import ./kennels { Shelter }

test "a plan places each newcomer, and explains every other kennel" {
  var shelter = small_shelter()
  shelter.add_newcomer(dog("Bo", 3, 0))
  shelter.add_newcomer(cat("Tom", 2, 10))
  expect "{shelter.plan()}" == """
    Tom: Iso 2
      not Iso 1: it's safe, but a quarantine there would close a larger airflow group
      not Run 1: it would be shared with Bo during a quarantine, on 2027-03-03
      not Run 2: it shares air with Bo on 2027-03-03, when only one of the two is in quarantine
    Bo: Run 1
      not Iso 1: it's safe, but is better kept for a quarantine
      not Iso 2: it's full on 2027-03-03
      not Run 2: it's just as good, but is listed later
    """
}

test "an animal that needs no quarantine joins an open group before it opens a larger one" {
  var shelter = small_shelter()
  shelter.add_resident(dog("Rex", -20, 10), "Iso 1")
  shelter.add_newcomer(dog("Bo", 1, 0))
  expect choices(shelter.plan()) == "Bo: Iso 1"
}

test "a plan never puts littermates together" {
  var shelter = small_shelter()
  for name in ["Ant", "Bee", "Cub", "Doe"] { shelter.add_newcomer(puppy(name, 1, 10)) }
  proposed = shelter.plan()
  expect choices(proposed)
    == "Ant: Iso 2, Bee: Iso 1, Cub: Run 1, Doe: NO KENNEL, as there's no safe room"
  expect proposed.unplaced() == ["Doe"] and proposed.proposals[3].rejected.size == 4
  shelter.accept(proposed)
  expect shelter.stays.size == 3 and shelter.waiting == [puppy("Doe", 1, 10)]
}

test "the earlier arrival gets the last room, and quarantine breaks a tie" {
  var shelter = Shelter.new(march(1), [kennel("Only", 1, "air")])
  shelter.add_newcomer(dog("Late", 3, 10))
  shelter.add_newcomer(dog("Well", 2, 0))
  shelter.add_newcomer(dog("Sick", 2, 10))
  expect shelter.plan().unplaced() == ["Well", "Late"]
}

test "all who are already here tie, however long ago they arrived" {
  var shelter = Shelter.new(march(5), [kennel("Only", 1, "air")])
  shelter.add_newcomer(dog("Tomorrow", 6, 10))
  shelter.add_newcomer(dog("Well today", 5, 0))
  shelter.add_newcomer(dog("Recovered", 1, 4))
  shelter.add_newcomer(dog("Sick today", 5, 10))
  shelter.add_newcomer(dog("Sick earlier", 2, 10))
  proposed = shelter.plan()
  expect proposed.proposals[0].animal == "Sick today"
  expect proposed.unplaced() == ["Sick earlier", "Well today", "Recovered", "Tomorrow"]
}

test "a shelter with no kennels, or nobody waiting, still has a plan" {
  var shelter = Shelter.new(march(1), [])
  expect shelter.plan().proposals.is_empty()
  shelter.add_newcomer(dog("Rex", 1, 0))
  expect shelter.plan().unplaced() == ["Rex"]
}

test "planning again after an extension rehouses the displaced, and a departure makes room" {
  var shelter = Shelter.new(march(1), [kennel("A", 2, "east"), kennel("B", 1, "west")])
  shelter.add_resident(dog("Rex", 1, 10), "A")
  shelter.add_resident(cat("Tom", 1, 0), "B")
  shelter.add_newcomer(dog("Bo", 11, 0))
  shelter.accept(shelter.plan())
  expect shelter.kennel_of("Bo") == "A"
  expect shelter.extend_quarantine("Rex", march(14)).displaced == ["Bo"]
  expect shelter.plan().unplaced() == ["Bo"]
  expect shelter.set_departure("Tom", march(10)).displaced.is_empty()
  expect choices(shelter.plan()) == "Bo: B"
}

test "a plan that's out of date is refused as a whole" {
  var shelter = small_shelter()
  shelter.add_newcomer(dog("Bo", 1, 0))
  shelter.add_newcomer(cat("Tom", 2, 10))
  proposed = shelter.plan()

  var moved = copy shelter
  moved.house("Tom", "Iso 1")
  expect moved.accept(proposed) fails :not_waiting("Tom")

  shelter.add_resident(dog("Rex", 1, 10), "Iso 2")
  expect shelter.accept(proposed) fails :conflict(_)
  expect shelter.waiting.size == 2
}

// The cat's first choice is the only kennel that can hold both dogs.
fn shelter_that_needs_a_search() -> Shelter {
  var shelter = Shelter.new(march(1), [kennel("Double", 2, "main"), kennel("Single", 1, "main")])
  shelter.add_newcomer(cat("Tom", 1, 0))
  for name in ["Rex", "Bo"] { shelter.add_newcomer(dog(name, 2, 0)) }
  shelter
}

test "earlier choices are changed to make room for a later animal" {
  expect choices(shelter_that_needs_a_search().plan()) == "Tom: Single, Rex: Double, Bo: Double"
}

// The dogs need every double, but the cat comes first and is given one.
test "an early choice is changed, however many animals were placed after it" {
  doubles = each(5, 30)
  runs = List.filled_by(doubles, n => kennel("Double {n}", 2, "main"))
  var shelter = Shelter.new(march(1), runs + [kennel("Single", 1, "main")])
  shelter.add_newcomer(cat("Tom", 1, 0))
  for n in 0..2 * doubles { shelter.add_newcomer(dog("Dog {n}", 1, 0)) }

  // Kit would fit beside Tom, but only at the cost of a dog whose turn is earlier.
  shelter.add_newcomer(cat("Kit", 5, 0))
  proposed = shelter.plan()
  expect proposed.unplaced() == ["Kit"]
  shelter.accept(proposed)
  expect shelter.kennel_of("Tom") == "Single"
}

test "a search that's cut short doesn't say that there's no room" {
  proposed = shelter_that_needs_a_search().plan(max_tries: 2)
  expect choices(proposed)
    == "Tom: Double, Rex: Single, Bo: NO KENNEL, as none was found within max_tries"
  expect proposed.unplaced() == ["Bo"]
}

test "running out of places is found with no search" {
  var shelter = Shelter.new(march(1), List.filled_by(30, n => kennel("Run {n}", 2, "main")))
  shelter.add_resident(dog("Rex", 1, 0), "Run 0")
  for n in 0..60 { shelter.add_newcomer(dog("Dog {n}", 1, 0)) }
  proposed = shelter.plan(max_tries: 0)
  expect proposed.unplaced() == ["Dog 59"] and proposed.proposals[59].outcome == :no_room
}

test "running out of isolation rooms is found with no search" {
  var shelter = Shelter.new(march(1), List.filled_by(30, n => kennel("Iso {n}", 2, "air {n}")))
  for n in 0..31 { shelter.add_newcomer(dog("Dog {n}", 1, 10)) }
  proposed = shelter.plan(max_tries: 0)
  expect proposed.unplaced() == ["Dog 30"] and proposed.proposals[30].outcome == :no_room
}

test "a full shelter has no room, even if its animals have days to leave" {
  var shelter = Shelter.new(march(1), List.filled_by(12, n => kennel("Run {n}", 1, "air {n}")))
  quarantine = each(0, 10)
  for n in 0..13 {
    shelter.add_newcomer(leaving(dog("Dog {n}", 1, quarantine), 30))
  }

  proposed = shelter.plan()
  expect proposed.unplaced() == ["Dog 12"] and proposed.proposals[12].outcome == :no_room
}

// Bo's search runs out of tries. Kit's then moves Tom and Rex, and that leaves room for Bo too.
test "an animal whose search was cut short gets a kennel that a later search frees" {
  var shelter =
    Shelter.new(march(1), [kennel("A", 2, "east"), kennel("B", 1, "east"), kennel("C", 1, "west")])
  for animal in [cat("Tom", 1, 1), dog("Rex", 2, 2), dog("Bo", 2, 0), cat("Kit", 3, 0)] {
    shelter.add_newcomer(animal)
  }

  proposed = shelter.plan(max_tries: 13)
  expect proposed.unplaced().is_empty()
  shelter.accept(proposed)
}

test "a plan gives a room from the day that its animal is booked to move" {
  var shelter = rex_and_tom(), sooner = rex_and_tom()
  shelter.add_newcomer(dog("Ada", 11, 10))
  expect shelter.plan().unplaced() == ["Ada"]
  shelter.book_move("Tom", "Run 2")
  expect choices(shelter.plan()) == "Ada: Iso"

  sooner.add_newcomer(dog("Ada", 10, 10))
  sooner.book_move("Tom", "Run 2")
  expect sooner.plan().unplaced() == ["Ada"]
}

test "a booked move holds its new kennel against a plan, and opens that airflow group" {
  var shelter = small_shelter()
  shelter.add_resident(dog("Rex", 1, 10), "Iso 2")
  shelter.book_move("Rex", "Iso 1")
  shelter.add_newcomer(dog("Bo", 1, 0))
  shelter.add_newcomer(cat("Tom", 1, 0))
  expect choices(shelter.plan()) == "Bo: Iso 1, Tom: Run 1"
  expect shelter.plan().proposals[1].rejected[0].reason
    == :conflict(:mixed_species("Rex", march(11)))
}
