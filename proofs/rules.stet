part of rules

// The last day up to `day` on which one of the stays enters the kennel, or else `start`.
spec fn latest_entry(stays: [Stay], kennel: Kennel, start: Int, day: Int) -> Int {
  claim result >= start and (result == start or result <= day)
  claim result == start
    or any stay in stays { stay.day_into(kennel) is some(entry) and entry == result }
  claim every stay in stays {
    if stay.day_into(kennel) is some(entry) and entry <= day { entry <= result }
  }

  last = stays.last() else return start
  before = latest_entry(stays[..stays.size - 1], kennel, start, day)
  if last.day_into(kennel) is some(entry) and before < entry <= day { entry } else { before }
}

// A kennel is no fuller on any day than it was when the latest animal entered it.
proof fn fullest_on_an_entry(stays: [Stay], kennel: Kennel, start: Int, day: Int) {
  require Int.min_value() <= start <= day <= Int.max_value()
  claim occupancy(stays, kennel, day)
    <= occupancy(stays, kennel, latest_entry(stays, kennel, start, day))

  no_fuller_without_entries(stays, kennel, latest_entry(stays, kennel, start, day), day)
}

proof fn no_fuller_without_entries(stays: [Stay], kennel: Kennel, since: Int, day: Int) {
  require Int.min_value() <= since <= day <= Int.max_value()
  require every stay in stays {
    if stay.day_into(kennel) is some(entry) and entry <= day { entry <= since }
  }

  claim occupancy(stays, kennel, day) <= occupancy(stays, kennel, since)
}

proof fn adding_is_safe(stay: Stay, others: [Stay], today: DayNumber) {
  require every other in others { always_apart(stay, other, today) }
  require every day: Int {
    if day >= today { not is_full_on(day, stay, others) }
  }

  claim if is_safe(others, today) { is_safe(others + [stay], today) }
}

proof fn removing_is_safe(stays: [Stay], is_kept: fn(Stay) -> Bool, today: DayNumber) {
  claim if is_safe(stays, today) { is_safe(stays.filter(is_kept), today) }

  kept = stays.filter(is_kept)
  prove every kennel: Kennel {
    every day: Int {
      occupancy(kept, kennel, day) <= occupancy(stays, kennel, day)
    }
  }
}

pub proof fn a_real_conflict_is_unsafe(
  conflict: Conflict,
  stay: Stay,
  others: [Stay],
  today: DayNumber,
) {
  require is_real(conflict, stay, others, today)
  claim not is_safe(others + [stay], today)
}

// A move changes nothing about the days from its own on, which already had it in the new kennel.
pub proof fn moving_on_is_safe(stays: [Stay], today: DayNumber, later: DayNumber) {
  require today <= later and is_safe(stays, today)
  claim is_safe(stays.map(stay => stay.as_of(later)), later)

  moved = stays.map(stay => stay.as_of(later))
  prove every kennel: Kennel {
    every day: Int {
      if day >= later {
        occupancy(moved, kennel, day) == occupancy(stays, kennel, day)
      }
    }
  }

  prove are_all_apart(moved, later)
}
