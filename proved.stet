// This file is only here for its proofs. It says what must never happen to an animal, in terms of
// what a caller can see, and its claims use none of the definitions in rules.stet.

import time { Date }
import ./kennels { Animal, Kennel, Refusal, Shelter, Stay }
import ./rules

// Whether these are two different animals that are both in the shelter on a day, today or later.
spec fn meet_on(date: Date, shelter: Shelter, a: Stay, b: Stay) -> Bool {
  shelter.stays.has(a)
    and shelter.stays.has(b)
    and a.animal.name != b.animal.name
    and time.days_between(shelter.today, date) >= 0
    and a.animal.is_present_on(date)
    and b.animal.is_present_on(date)
}

// The kennel that an animal is in on a day when it's in the shelter.
spec fn kennel_for(stay: Stay, date: Date) -> Kennel {
  if stay.animal.is_in_quarantine_on(date) { stay.kennel } else { stay.moves_to else stay.kennel }
}

pub proof fn only_approved_littermates_meet_in_quarantine(
  shelter: Shelter,
  a: Stay,
  b: Stay,
  date: Date,
) {
  require meet_on(date, shelter, a, b) and a.animal.is_in_quarantine_on(date)
  claim if a.kennel.name == kennel_for(b, date).name
      or a.kennel.airflow_group == kennel_for(b, date).airflow_group {
    a.kennel.name == kennel_for(b, date).name
      and a.animal.litter is not none
      and a.animal.litter == b.animal.litter
      and a.animal.arrival == b.animal.arrival
      and any approval in shelter.approvals {
        approval.kennel == a.kennel.name
          and approval.littermates.has(a.animal.name)
          and approval.littermates.has(b.animal.name)
      }
  }
}

pub proof fn no_air_is_mixed(shelter: Shelter, a: Stay, b: Stay, date: Date) {
  require meet_on(date, shelter, a, b)
  require kennel_for(a, date).airflow_group == kennel_for(b, date).airflow_group
  claim a.animal.is_in_quarantine_on(date) == b.animal.is_in_quarantine_on(date)
}

pub proof fn no_dog_is_with_a_cat(shelter: Shelter, a: Stay, b: Stay, date: Date) {
  require meet_on(date, shelter, a, b) and kennel_for(a, date).name == kennel_for(b, date).name
  claim a.animal.species == b.animal.species
}

pub proof fn no_kennel_is_overfull(shelter: Shelter, kennel: Kennel, date: Date) {
  require shelter.kennels.has(kennel) and time.days_between(shelter.today, date) >= 0
  claim shelter.stays.count(
    stay => kennel_for(stay, date).name == kennel.name and stay.animal.is_present_on(date)
  ) <= kennel.capacity

  count_same(
    shelter.stays,
    stay => kennel_for(stay, date).name == kennel.name and stay.animal.is_present_on(date),
    stay => stay.kennel_on(date.day_number()) == kennel
      and stay.animal.is_present(date.day_number()),
  )
}

// A listed move is on the first day out of quarantine, and its animal is in the shelter then.
pub proof fn no_move_is_in_quarantine(shelter: Shelter) {
  claim every move in shelter.moves() {
    shelter.animal(move.animal) is some(mover)
      and mover.is_present_on(move.day)
      and not mover.is_in_quarantine_on(move.day)
      and mover.last_quarantine_day() is some(last)
      and time.days_between(last, move.day) == 1
      and time.days_between(shelter.today, move.day) > 0
  }
}

// Stopping at a day on the way makes no difference, so a move equals its days taken one at a time.
pub fn one_move_is_as_good_as_two(shelter: Shelter, stop: Date, date: Date) -> Bool fails Refusal {
  require time.days_between(shelter.today, stop) >= 0 and time.days_between(stop, date) >= 0
  claim succeeds and result

  var direct = copy shelter, stepped = copy shelter
  _ = direct.advance_to(date)
  _ = stepped.advance_to(stop)
  _ = stepped.advance_to(date)
  proof stays_in_two_moves(shelter.stays, stop, date)
  proof waiting_in_two_moves(shelter.waiting, shelter.today, stop, date)
  direct == stepped
}

// Nor does it change who is named as having left in quarantine.
pub fn one_move_names_the_same_as_two(shelter: Shelter, stop: Date, date: Date, name: Str) -> Bool
    fails Refusal {
  require time.days_between(shelter.today, stop) >= 0 and time.days_between(stop, date) >= 0
  claim succeeds and result

  var direct = copy shelter, stepped = copy shelter
  at_once = direct.advance_to(date).left_in_quarantine
  first = stepped.advance_to(stop).left_in_quarantine
  spec at_stop = stepped
  second = stepped.advance_to(date).left_in_quarantine
  prove direct.has(name) == (shelter.animal(name) is some(was) and not was.is_gone_by(date))
  prove at_stop.has(name) == (shelter.animal(name) is some(was) and not was.is_gone_by(stop))
  prove stepped.has(name) == (at_stop.animal(name) is some(was) and not was.is_gone_by(date))
  prove direct.has(name) == stepped.has(name)
  at_once.any(each => each == name)
    == (first.any(each => each == name) or second.any(each => each == name))
}

proof fn stays_in_two_moves(stays: [Stay], stop: Date, date: Date) {
  require time.days_between(stop, date) >= 0
  claim stays
      .filter(stay => not stay.animal.is_gone_by(stop))
      .map(stay => stay.as_of(stop.day_number()))
      .filter(stay => not stay.animal.is_gone_by(date))
      .map(stay => stay.as_of(date.day_number()))
    == stays
      .filter(stay => not stay.animal.is_gone_by(date))
      .map(stay => stay.as_of(date.day_number()))
}

proof fn waiting_in_two_moves(waiting: [Animal], today: Date, stop: Date, date: Date) {
  require time.days_between(today, stop) >= 0 and time.days_between(stop, date) >= 0
  claim waiting
      .filter(other => not other.is_gone_by(stop))
      .map(other => other.after_waiting(today, stop))
      .filter(other => not other.is_gone_by(date))
      .map(other => other.after_waiting(stop, date))
    == waiting
      .filter(other => not other.is_gone_by(date))
      .map(other => other.after_waiting(today, date))
}
