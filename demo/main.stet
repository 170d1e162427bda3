// Two weeks at a small shelter: an intake, a longer quarantine and an adoption.

import kennels { Animal, Kennel, Shelter }
import time { Date }

fn march(day: Int) -> Date { Date.of(2027, 3, day) else panic("March has that day") }

fn main() {
  var shelter = Shelter.new(march(1), [
    Kennel { name: "Iso 1", capacity: 2, airflow_group: "iso 1" },
    Kennel { name: "Iso 2", capacity: 2, airflow_group: "iso 2" },
    Kennel { name: "Run", capacity: 1, airflow_group: "main" },
  ])

  shelter.add_resident(
    Animal { name: "Rex", species: :dog, arrival: march(1), quarantine_days: 0 },
    "Run",
  )
  for name in ["Ant", "Bee"] {
    shelter.add_newcomer(Animal {
      name,
      species: :dog,
      arrival: march(1),
      quarantine_days: 14,
      litter: "barn",
    })
  }

  shelter.house_littermates_together(["Ant", "Bee"], "Iso 1", allowed_by: "Dr. Osei")

  shelter.add_newcomer(Animal {
    name: "Tom",
    species: :cat,
    arrival: march(2),
    quarantine_days: 10,
  })

  shelter.add_newcomer(Animal {
    name: "Kit",
    species: :cat,
    arrival: march(12),
    quarantine_days: 0,
  })

  replan(edit shelter, "Two cats are on their way.")

  for name in shelter.advance_to(march(9)).extended {
    Console.print("{name} had no kennel, so its quarantine is longer.")
  }

  extension = shelter.extend_quarantine("Tom", last_day: march(16))
  replan(
    edit shelter,
    "Tom's quarantine is extended, which displaces {extension.displaced.join(", ")}.",
  )

  for name in extension.leaving_early {
    Console.print("{name} is due to leave before its quarantine ends.")
  }

  _ = shelter.set_departure("Rex", last_day: march(11))
  replan(edit shelter, "Rex is adopted, and leaves on {march(11)}.")

  for approval in shelter.approvals {
    Console.print(
      "{approval.allowed_by} let {approval.littermates.join(" and ")} share {approval.kennel} on {approval.date}."
    )
  }
}

fn replan(edit shelter: Shelter, news: Str) {
  plan = shelter.plan()
  Console.print("{news}\n{plan}\n")
  shelter.accept(plan)
}
