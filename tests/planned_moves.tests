// Plans that propose moves too.

import kennels { Plan, Shelter }
import ../fixtures { cat, dog, kennel, leaving, march, puppy, rex_and_tom, rex_only }

// The plan's choices, as in "Ada: Iso, Tom to Run 2 on 11, Bo stays".
fn choices(proposed: Plan) -> Text {
  housed = proposed.proposals.map(proposal => "{proposal.animal}: {proposal.outcome}")
  moved = proposed.moves.map(move => match move.to {
    some(to) => "{move.animal} to {to} on {move.day.day}"
    none => "{move.animal} stays"
  })

  (housed + moved).join(", ")
}

fn planned(shelter: Shelter) -> Text { choices(shelter.plan(with_moves: true)) }

test "a plan proposes moves only if it's asked to, and explains every other kennel" {
  var shelter = Shelter.new(march(1), [
    kennel("Iso 1", 1, "iso 1"),
    kennel("Iso 2", 1, "iso 2"),
    kennel("Ward", 9, "ward"),
    kennel("Run 1", 2, "main"),
    kennel("Run 2", 1, "main"),
    kennel("Run 3", 1, "main"),
  ])

  shelter.add_resident(dog("Rex", 1, 0), "Run 1")
  shelter.add_resident(cat("Tom", 1, 10), "Iso 1")
  expect shelter.plan() == Plan { proposals: [] }
  expect "{shelter.plan(with_moves: true)}" == """
    Tom on 2027-03-11: from Iso 1 to Run 2
      not Iso 1: it's the kennel to be left
      not Iso 2: it's safe, but its airflow group has no more places than the one to be left
      not Ward: it's safe, but is better kept for a quarantine
      not Run 1: it holds Rex, of another species, on 2027-03-11
      not Run 3: it's just as good, but is listed later
    """
}

test "a waiting animal comes before a move" {
  var shelter = rex_and_tom()
  shelter.add_newcomer(cat("Cleo", 1, 0))
  expect planned(shelter) == "Cleo: Run 2, Tom stays"
  expect shelter.plan(with_moves: true).unmoved() == ["Tom"]
}

test "a move can follow an animal that the plan places" {
  var shelter = rex_and_tom()
  shelter.add_newcomer(leaving(cat("Cleo", 1, 0), 10))
  expect planned(shelter) == "Cleo: Run 2, Tom to Run 2 on 11"
}

test "a plan offers no move to a group that's no larger, though one can be booked" {
  var shelter = Shelter.new(march(1), rex_only().kennels + [kennel("Iso 2", 1, "isolation 2")])
  shelter.add_resident(dog("Rex", 1, 0), "Run 1")
  shelter.add_resident(cat("Tom", 1, 10), "Iso")
  shelter.add_resident(cat("Cleo", 1, 0), "Run 2")
  expect "{shelter.plan(with_moves: true)}".lines()[0] == "Tom on 2027-03-11: NO MOVE from Iso"
  shelter.book_move("Tom", "Iso 2")

  // It then leaves that move alone.
  shelter.remove("Cleo")
  expect planned(shelter) == ""
}

test "no move is sought for an animal that's left out, or couldn't be booked one" {
  var shelter = rex_only()
  shelter.add_newcomer(leaving(cat("Tom", 1, 10), 10))
  shelter.add_newcomer(dog("Ada", 1, 10))
  proposed = shelter.plan(with_moves: true)
  expect proposed.unplaced() == ["Ada"] and proposed.moves.is_empty()
}

test "moves choose by day, and then by name" {
  var pair = rex_only(places_in_iso: 2)
  for name in ["Bee", "Ant"] { pair.add_newcomer(puppy(name, 1, 10)) }
  pair.house_littermates_together(["Bee", "Ant"], "Iso", "Dr. Osei")
  expect planned(pair) == "Ant to Run 1 on 11, Bee to Run 2 on 11"

  var shelter = rex_only()
  shelter.add_resident(dog("Ada", 15, 10), "Iso")
  shelter.add_newcomer(leaving(dog("Di", 1, 10), 14))
  shelter.add_newcomer(dog("Bo", 1, 0))
  expect planned(shelter) == "Di: Iso, Bo: Run 1, Di to Run 2 on 11, Ada to Run 2 on 25"
}
