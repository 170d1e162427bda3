// This file is only here for its proofs. It says what must never happen to an animal, in terms of
// what a caller can see, and its claims use none of the definitions in rules.stet.

import time { Date }
import ./kennels { Kennel, Shelter, Stay }
import ./rules

// Whether these are two different animals that are both in the shelter on a day, today or later.
spec fn meet_on(date: Date, shelter: Shelter, a: Stay, b: Stay) -> Bool {
  shelter.stays.has(a)
    and shelter.stays.has(b)
    and a.animal.name != b.animal.name
    and time.days_between(shelter.today, date) >= 0
    and a.animal.is_present_on(date)
    and b.animal.is_present_on(date)
}

pub proof fn only_approved_littermates_meet_in_quarantine(
  shelter: Shelter,
  a: Stay,
  b: Stay,
  date: Date,
) {
  require meet_on(date, shelter, a, b) and a.animal.is_in_quarantine_on(date)
  claim if a.kennel.name == b.kennel.name or a.kennel.airflow_group == b.kennel.airflow_group {
    a.kennel.name == b.kennel.name
      and a.animal.litter is not none
      and a.animal.litter == b.animal.litter
      and a.animal.arrival == b.animal.arrival
      and any approval in shelter.approvals {
        approval.kennel == a.kennel.name
          and approval.littermates.has(a.animal.name)
          and approval.littermates.has(b.animal.name)
      }
  }
}

pub proof fn no_air_is_mixed(shelter: Shelter, a: Stay, b: Stay, date: Date) {
  require meet_on(date, shelter, a, b) and a.kennel.airflow_group == b.kennel.airflow_group
  claim a.animal.is_in_quarantine_on(date) == b.animal.is_in_quarantine_on(date)
}

pub proof fn no_dog_is_with_a_cat(shelter: Shelter, a: Stay, b: Stay, date: Date) {
  require meet_on(date, shelter, a, b) and a.kennel.name == b.kennel.name
  claim a.animal.species == b.animal.species
}

pub proof fn no_kennel_is_overfull(shelter: Shelter, kennel: Kennel, date: Date) {
  require shelter.kennels.has(kennel) and time.days_between(shelter.today, date) >= 0
  claim shelter.stays.count(
    stay => stay.kennel.name == kennel.name and stay.animal.is_present_on(date)
  ) <= kennel.capacity

  count_same(
    shelter.stays,
    stay => stay.kennel.name == kennel.name and stay.animal.is_present_on(date),
    stay => stay.kennel == kennel and stay.animal.is_present(date.day_number()),
  )
  day = date.day_number()
  if shelter.stays.first_where(stay => stay.kennel == kennel) is some(stay) {
    prove rules.occupancy(shelter.stays, stay.kennel, day) <= kennel.capacity
  }
}
