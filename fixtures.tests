// Helpers that the tests share.

import time { Date }
import ./animal { Animal }
import ./rules { Kennel }

// Day 1 is March 1, 2027.
pub fn march(day: Int) -> Date {
  first = Date.of(2027, 3, 1) else panic("that's a date")
  first.plus_days(day - 1) else panic("a test's days are inside the calendar")
}

pub fn dog(name: Str, arrives: Int, quarantine: Size) -> Animal {
  Animal { name, species: :dog, arrival: march(arrives), quarantine_days: quarantine }
}

pub fn cat(name: Str, arrives: Int, quarantine: Size) -> Animal {
  Animal { ..dog(name, arrives, quarantine), species: :cat }
}

// A dog of the litter "spring".
pub fn puppy(name: Str, arrives: Int, quarantine: Size) -> Animal {
  Animal { ..dog(name, arrives, quarantine), litter: "spring" }
}

pub fn leaving(animal: Animal, day: Int) -> Animal { Animal { ..animal, leaves_on: march(day) } }

pub fn kennel(name: Str, capacity: Size, airflow_group: Str) -> Kennel {
  Kennel { name, capacity, airflow_group }
}
