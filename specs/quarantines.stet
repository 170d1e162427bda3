part of kennels

// The terms in which the claims say how a quarantine may change.

// How many days of its quarantine are today or later.
spec fn days_to_serve(animal: Animal, today: Date) -> Int {
  max(0, animal.quarantine_days - max(0, time.days_between(animal.arrival, today)))
}

// Whether its quarantine runs to the end of the calendar.
spec fn never_finishes(animal: Animal) -> Bool {
  every date: Date {
    time.days_between(animal.arrival, date) < animal.quarantine_days
  }
}

// Whether it's still in quarantine on the day after it leaves.
spec fn leaves_early(animal: Animal) -> Bool {
  animal.leaves_on is some(last)
    and time.days_between(animal.arrival, last) + 1 < animal.quarantine_days
}

// Whether every day of quarantine is still one, and no day that had passed has become one.
spec fn keeps_quarantines(before: Shelter, after: Shelter) -> Bool {
  every name: Text {
    if before.animal(name) is some(was) and after.animal(name) is some(now) {
      every date: Date {
        if was.is_in_quarantine_on(date) or time.days_between(before.today, date) < 0 {
          now.is_in_quarantine_on(date) == was.is_in_quarantine_on(date)
        }
      }
    }
  }
}

// Whether each animal has as many days of quarantine ahead of it as it had, and the same ones
// behind it.
spec fn keeps_days_to_serve(before: Shelter, after: Shelter) -> Bool {
  every name: Text {
    if before.animal(name) is some(was) {
      after.animal(name) is some(now)
        and days_to_serve(now, after.today) == days_to_serve(was, before.today)
        and every date: Date {
          if time.days_between(before.today, date) < 0 {
            now.is_in_quarantine_on(date) == was.is_in_quarantine_on(date)
          }
        }
    }
  }
}

// Whether each animal that was waiting has as many days of quarantine ahead of it as it had, or
// else all the days that the calendar has left.
spec fn waiting_serves_nothing(before: Shelter, after: Shelter) -> Bool {
  every was in before.waiting {
    if after.animal(was.name) is some(now) {
      days_to_serve(now, after.today) >= days_to_serve(was, before.today) or never_finishes(now)
    }
  }
}

// Whether its arrival hasn't passed, and `day` is from today to its departure and leaves room in
// the calendar for its quarantine.
spec fn can_be_due(animal: Animal, day: Date, today: Date) -> Bool {
  time.days_between(today, animal.arrival) >= 0
    and time.days_between(today, day) >= 0
    and (animal.leaves_on is not some(last) or time.days_between(day, last) >= 0)
    and (animal.quarantine_days == 0 or day.plus_days(animal.quarantine_days - 1) is not none)
}

// The same animal, with a quarantine that lasts at least through `last_day`.
spec fn lengthened(animal: Animal, last_day: Date) -> Animal {
  Animal {
    ..animal,
    quarantine_days: max(animal.quarantine_days, time.days_between(animal.arrival, last_day) + 1),
  }
}

// Whether an extension for `patient` covers `other`. It covers the animal itself, and each
// littermate that one approval put in its kennel, unless that one has had a whole day out of
// quarantine.
spec fn Shelter.is_extended_with(self, patient: Str, other: Str) -> Bool {
  if other == patient { return true }
  own = @stay_of(patient) else return false
  mate = @stay_of(other) else return false
  own.approval is not none
    and mate.approval == own.approval
    and mate.kennel == own.kennel
    and own.animal.litter is not none
    and mate.animal.litter == own.animal.litter
    and mate.animal.species == own.animal.species
    and mate.animal.arrival == own.animal.arrival
    and time.days_between(mate.animal.arrival, @today) <= mate.animal.quarantine_days
}

// Whether the two are littermates on the books that arrived together and are named in one approval,
// and `name` has the shorter quarantine.
spec fn Shelter.finishes_before_its_mate(self, name: Str, patient: Str) -> Bool {
  own = @animal(patient) else return false
  mate = @animal(name) else return false
  own.litter is not none
    and mate.litter == own.litter
    and mate.species == own.species
    and mate.arrival == own.arrival
    and mate.quarantine_days < own.quarantine_days
    and any approval in @approvals {
      approval.littermates.has(own.name) and approval.littermates.has(mate.name)
    }
}

// Whether `names` has just the animals on the books whose details have changed.
spec fn lists_the_extended(names: [Name], before: Shelter, after: Shelter) -> Bool {
  every name: Text {
    names.any(each => each == name)
      == (after.has(name) and after.animal(name) != before.animal(name))
  }
}

// Whether `names` has just those of them that now leave before their last day of quarantine.
spec fn lists_those_leaving_early(names: [Name], before: Shelter, after: Shelter) -> Bool {
  every name: Text {
    names.any(each => each == name)
      == (after.animal(name) != before.animal(name)
        and after.animal(name) is some(now)
        and leaves_early(now))
  }
}
