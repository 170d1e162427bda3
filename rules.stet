// The housing rules, and the check that says whether one more animal can be housed without breaking
// them. Days are counted as numbers here, and only today and later days matter.

import time { Date, DayNumber }
import ./animal { Animal, Name }

part proofs/rules

pub data Kennel {
  name: Name,
  // A kennel that's out of use has 0.
  capacity: Size,
  // Kennels that have the same name here share their air.
  airflow_group: Name,
}

// The record of who let littermates share a kennel during quarantine, and when.
pub data Approval { allowed_by: Name, date: Date, kennel: Name, littermates: List<Name> }

// An animal has its kennel from today, or from its arrival if that's later, until it leaves or
// moves.
pub data Stay {
  animal: Animal,
  kennel: Kennel,
  approval: Approval? = none,
  // Its kennel from its first day out of quarantine, if a move is booked. The move has no day of
  // its own, so it can't be left behind when the quarantine gets longer.
  moves_to: Kennel? = none,
}

// Its kennel on a day when it's in the shelter.
internal fn Stay.kennel_on(self, day: Int) -> read Kennel {
  if @moves_to is some(next) and day >= @animal.clear_day() { next } else { @kennel }
}

// Whether it has a move on `day` or before.
internal fn Stay.moves_by(self, day: Int) -> Bool {
  @moves_to is not none and day >= @animal.clear_day()
}

// The stay as it is once today has reached `day`. An approval doesn't move with its animal.
internal fn Stay.as_of(take self, day: Int) -> Stay {
  if @moves_to is some(next) and day >= @animal.clear_day() {
    return Stay { animal: @animal, kennel: next }
  }

  self
}

// To the rules, a stay with a move is the same as this stay and `after_move`, which have none.
internal fn Stay.before_move(self) -> Stay {
  if @moves_to is none { return self }
  Stay { animal: @animal.until_clear(), kennel: @kennel, approval: @approval }
}

internal fn Stay.after_move(self, today: Int) -> Stay? {
  kennel = try @moves_to
  Stay { animal: @animal.once_clear(today), kennel }
}

// Whether a plan may move it at once. It has finished a quarantine, and shares its air today with
// none of `stays` but littermates.
internal fn Stay.can_move_today(self, stays: [Stay], today: Int) -> Bool {
  @animal.has_finished_quarantine(today)
    and stays.all(
      other => other.kennel.airflow_group != @kennel.airflow_group
        or not other.animal.is_present(today)
        or other.animal.name == @animal.name
        or other.animal.is_littermate_of(@animal)
    )
}

// Whether the two have an airflow group in common, on any days.
internal fn Stay.may_meet(self, other: Stay) -> Bool {
  other.uses_air(@kennel.airflow_group)
    or @moves_to is some(next) and other.uses_air(next.airflow_group)
}

// Whether it's to be in this airflow group, before its move or after.
fn Stay.uses_air(self, group: Str) -> Bool {
  @kennel.airflow_group == group or @moves_to is some(next) and next.airflow_group == group
}

// Why an animal can't have a kennel, with the other animal and a day on which the rule would break.
pub type Conflict =
  | full(Date)
  // At least one of the two is in quarantine.
  | shared_kennel(Name, Date)
  // One is in quarantine, and the other has finished it or never needed it.
  | mixed_air(Name, Date)
  // Both are in quarantine.
  | shared_air(Name, Date)
  | mixed_species(Name, Date)

internal fn Conflict.date(self) -> Date {
  match self {
    :full(day) => day
    :shared_kennel(_, day) | :mixed_air(_, day) | :shared_air(_, day) => day
    :mixed_species(_, day) => day
  }
}

Conflict is Shown {
  fn text(self) -> Text {
    match self {
      :full(day) => "it's full on {day}"
      :shared_kennel(other, day) => "it would be shared with {other} during a quarantine, on {day}"
      :mixed_air(other, day) =>
        "it shares air with {other} on {day}, when only one of the two is in quarantine"
      :shared_air(other, day) => "it shares air with {other} on {day}, when both are in quarantine"
      :mixed_species(other, day) => "it holds {other}, of another species, on {day}"
    }
  }
}

// Returns a reason why `stay` can't be added to `others`, or none if it can.
pub fn find_conflict(stay: Stay, others: [Stay], today: DayNumber) -> Conflict? {
  claim if result is none and is_safe(others, today) { is_safe(others + [stay], today) }
  claim if result is some(conflict) { is_real(conflict, stay, others, today) }

  if find_full_day(stay, others, today) is some(day) { return :full(Date.from_day_number(day)) }

  // An animal in the kennel itself is a plainer reason than one that only shares its air.
  var air_conflict: Conflict? = none
  for at, other in others {
    invariant if air_conflict is none {
      every seen in others[..at] { always_apart(stay, seen, today) }
    }

    conflict = conflict_between(stay, other, today) else continue
    day = conflict.date().day_number()
    if other.kennel_on(day) == stay.kennel_on(day) { return conflict }
    if air_conflict is none { air_conflict = conflict }
  }

  if air_conflict is none {
    proof adding_is_safe(stay, others, today)
  }

  air_conflict
}

fn conflict_between(stay: Stay, other: Stay, today: DayNumber) -> Conflict? {
  claim if result is none { always_apart(stay, other, today) }
  claim if result is some(conflict) { is_real_between(conflict, stay, other, today) }

  if not stay.may_meet(other) { return none }

  // A quarantine starts on arrival, and a move is made as it ends. So a clash can only begin on the
  // day that two animals meet, or when one of them finishes.
  met = max(today, max(stay.animal.first_day(), other.animal.first_day()))
  sooner = min(stay.animal.clear_day(), other.animal.clear_day())
  later = max(stay.animal.clear_day(), other.animal.clear_day())

  // This settles most pairs, and is only here for speed.
  if later <= met and stay.kennel_on(met) != other.kennel_on(met) { return none }

  if conflict_on(met, stay, other) is some(conflict) { return conflict }
  if sooner > met and conflict_on(sooner, stay, other) is some(conflict) { return conflict }
  if later > met { conflict_on(later, stay, other) } else { none }
}

fn conflict_on(day: Int, stay: Stay, other: Stay) -> Conflict? {
  claim (result is none) == are_apart(stay, other, day)
  claim if result is some(conflict) { is_real_between(conflict, stay, other, day) }

  if not stay.animal.is_present(day) or not other.animal.is_present(day) { return none }
  kennel = stay.kennel_on(day)
  other_kennel = other.kennel_on(day)
  if kennel.airflow_group != other_kennel.airflow_group { return none }

  name = other.animal.name
  is_quarantined = stay.animal.is_quarantined(day)
  is_other_quarantined = other.animal.is_quarantined(day)
  is_approved = may_share(stay, other)
  if kennel == other_kennel and not is_approved {
    if is_quarantined or is_other_quarantined {
      return :shared_kennel(name, Date.from_day_number(day))
    }

    if stay.animal.species != other.animal.species {
      return :mixed_species(name, Date.from_day_number(day))
    }
  }

  if is_quarantined != is_other_quarantined { return :mixed_air(name, Date.from_day_number(day)) }
  if is_quarantined and not is_approved { return :shared_air(name, Date.from_day_number(day)) }
  none
}

// Whether two animals are littermates that arrived together, and one approval put both in a kennel.
pub fn may_share(a: Stay, b: Stay) -> Bool {
  a.approval is not none
    and a.approval == b.approval
    and a.kennel == b.kennel
    and a.animal.is_littermate_of(b.animal)
    and a.animal.arrival == b.animal.arrival
}

// Returns a day of the stay on which its kennel has no place left.
fn find_full_day(stay: Stay, others: [Stay], today: DayNumber) -> Int? {
  claim if result is some(day) { day >= today and is_full_on(day, stay, others) }
  claim if result is none {
    every day: Int {
      if day >= today { not is_full_on(day, stay, others) }
    }
  }

  start = max(today, stay.animal.first_day())
  if find_full_day_from(start, stay, others) is some(day) { return day }
  if stay.moves_to is none { return none }
  find_full_day_from(max(start, stay.animal.clear_day()), stay, others)
}

// The same, for the kennel that the stay has on `start`. A kennel only gets fuller when an animal
// arrives or moves in, so those days and `start` are the only ones to try.
fn find_full_day_from(start: Int, stay: Stay, others: [Stay]) -> Int? {
  claim if result is some(day) { day >= start and is_full_on(day, stay, others) }
  claim if result is none and start >= stay.animal.first_day() {
    every day: Int {
      if day >= start and stay.kennel_on(day) == stay.kennel_on(start) {
        not is_full_on(day, stay, others)
      }
    }
  }

  if has_no_place(stay, others, start) { return start }
  kennel = stay.kennel_on(start)
  for at, other in others {
    invariant every seen in others[..at] {
      if seen.day_into(kennel) is some(entry) and entry > start {
        not is_full_on(entry, stay, others)
      }
    }

    day = other.day_into(kennel) else continue
    if day > start and has_no_place(stay, others, day) { return day }
  }

  prove every day: Int {
    if day >= start and start >= stay.animal.first_day() and stay.kennel_on(day) == kennel {
      not is_full_on(day, stay, others)
    }
  } by {
    if day >= start { fullest_on_an_entry(others, kennel, start, day) }
  }

  none
}

// The day on which it arrives in a kennel or moves into it, or none if it never does.
fn Stay.day_into(self, kennel: Kennel) -> Int? {
  if @kennel == kennel { return @animal.first_day() }
  if @moves_to == kennel { @animal.clear_day() } else { none }
}

fn has_no_place(stay: Stay, others: [Stay], day: Int) -> Bool {
  claim result == is_full_on(day, stay, others)

  if not stay.animal.is_present(day) { return false }
  kennel = stay.kennel_on(day)
  var free: Int = kennel.capacity
  for at, other in others {
    invariant free == kennel.capacity - occupancy(others[..at], kennel, day)

    if other.kennel_on(day) != kennel or not other.animal.is_present(day) { continue }
    free -= 1
    if free <= 0 { break }
  }

  free <= 0
}

// Taking animals out never breaks a rule.
pub fn without(stays: [Stay], is_out: pure fn(Animal) -> Bool) -> List<Stay> {
  claim every today: DayNumber {
    if is_safe(stays, today) { is_safe(result, today) }
  } by {
    removing_is_safe(stays, stay => not is_out(stay.animal), today)
  }

  stays.filter(stay => not is_out(stay.animal))
}

// The claims are written in terms of these definitions, which are never compiled.

// Every rule holds on every day from today on.
pub spec fn is_safe(stays: [Stay], today: Int) -> Bool {
  (every i in 0..stays.size {
    every j in 0..i { always_apart(stays[i], stays[j], today) }
  })
    and every stay in stays {
      every day: Int {
        if day >= today {
          occupancy(stays, stay.kennel_on(day), day) <= stay.kennel_on(day).capacity
        }
      }
    }
}

pub spec fn are_all_apart(stays: [Stay], today: Int) -> Bool {
  every i in 0..stays.size {
    every j in 0..i { always_apart(stays[i], stays[j], today) }
  }
}

pub spec fn occupancy(stays: [Stay], kennel: Kennel, day: Int) -> Int {
  stays.count(stay => stay.kennel_on(day) == kennel and stay.animal.is_present(day))
}

pub spec fn always_apart(a: Stay, b: Stay, today: Int) -> Bool {
  every day: Int {
    if day >= today { are_apart(a, b, day) }
  }
}

// Whether two animals are kept as far apart as they have to be on one day.
pub spec fn are_apart(a: Stay, b: Stay, day: Int) -> Bool {
  if not share_air(a, b, day) { return true }
  a.animal.is_quarantined(day) == b.animal.is_quarantined(day)
    and (not a.animal.is_quarantined(day) or may_share(a, b))
    and (a.kennel_on(day) != b.kennel_on(day) or a.animal.species == b.animal.species)
}

pub spec fn share_air(a: Stay, b: Stay, day: Int) -> Bool {
  a.kennel_on(day).airflow_group == b.kennel_on(day).airflow_group
    and a.animal.is_present(day)
    and b.animal.is_present(day)
}

pub spec fn is_full_on(day: Int, stay: Stay, others: [Stay]) -> Bool {
  kennel = stay.kennel_on(day)
  stay.animal.is_present(day) and occupancy(others, kennel, day) >= kennel.capacity
}

// Whether what a conflict says is true, and is against the rules.
pub spec fn is_real(conflict: Conflict, stay: Stay, others: [Stay], today: Int) -> Bool {
  if conflict is :full(date) {
    date.day_number() >= today and is_full_on(date.day_number(), stay, others)
  } else {
    any other in others { is_real_between(conflict, stay, other, today) }
  }
}

pub spec fn is_real_between(conflict: Conflict, a: Stay, b: Stay, today: Int) -> Bool {
  (name, date) = match conflict {
    :full(_) => return false
    :shared_kennel(n, d) | :mixed_air(n, d) | :shared_air(n, d) | :mixed_species(n, d) => (n, d)
  }

  day = date.day_number()
  in_quarantine = Int(a.animal.is_quarantined(day)) + Int(b.animal.is_quarantined(day))
  share_kennel = a.kennel_on(day) == b.kennel_on(day)
  name == b.animal.name and day >= today and not are_apart(a, b, day) and match conflict {
    :full(_) => false
    :shared_kennel(_, _) => share_kennel and in_quarantine > 0
    :mixed_air(_, _) => in_quarantine == 1
    :shared_air(_, _) => in_quarantine == 2
    :mixed_species(_, _) => share_kennel and a.animal.species != b.animal.species
  }
}
