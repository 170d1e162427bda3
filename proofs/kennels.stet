part of kennels

proof fn dropping_adds_no_entry(stays: [Stay], waiting: [Animal], date: Date, name: Str) {
  claim stays
      .filter(stay => not stay.animal.is_gone_by(date))
      .count(stay => stay.animal.name == name)
    <= stays.count(stay => stay.animal.name == name)
  claim waiting.filter(other => not other.is_gone_by(date)).count(other => other.name == name)
    <= waiting.count(other => other.name == name)
}

proof fn waiting_keeps_entries(waiting: [Animal], today: Date, date: Date, name: Str) {
  claim waiting.map(other => other.after_waiting(today, date)).count(other => other.name == name)
    == waiting.count(other => other.name == name)
}

proof fn moving_keeps_entries(stays: [Stay], date: Date, name: Str) {
  claim stays.map(stay => stay.as_of(date.day_number())).count(stay => stay.animal.name == name)
    == stays.count(stay => stay.animal.name == name)
}

// The stays that `advance_to` leaves meet a Shelter's claims.
proof fn moving_on(before: Shelter, date: Date) {
  spec housed = before.stays.filter(stay => not stay.animal.is_gone_by(date))
  spec moved = housed.map(stay => stay.as_of(date.day_number()))

  require time.days_between(before.today, date) >= 0
  require rules.is_safe(housed, before.today.day_number())

  claim rules.is_safe(moved, date.day_number())
  claim every stay in moved {
    before.kennels.has(stay.kennel)
      and has_sound_move(stay, before.kennels, date)
      and not stay.animal.is_gone_by(date)
      and is_on_record(stay, before.approvals)
  }

  rules.moving_on_is_safe(housed, before.today.day_number(), date.day_number())
}

// What `advance_to` does to the two lists, said of each name.
proof fn passing_days(before: Shelter, after: Shelter) {
  require after.stays == before.stays
    .filter(stay => not stay.animal.is_gone_by(after.today))
    .map(stay => stay.as_of(after.today.day_number()))
  require after.waiting == before.waiting
    .filter(other => not other.is_gone_by(after.today))
    .map(other => other.after_waiting(before.today, after.today))
  claim every name: Text {
    after.stay_of(name)
      == if before.stay_of(name) is some(stay) and not stay.animal.is_gone_by(after.today) {
        stay.as_of(after.today.day_number())
      } else {
        none
      }
  }

  claim have_days_passed(before, after)
}

spec fn have_days_passed(before: Shelter, after: Shelter) -> Bool {
  every name: Text {
    after.animal(name)
      == if before.animal(name) is some(was) and not was.is_gone_by(after.today) {
        if before.stay_of(name) is none {
          was.after_waiting(before.today, after.today)
        } else {
          was
        }
      } else {
        none
      }
  }
}

proof fn passing_days_keeps_the_rules(before: Shelter, after: Shelter) {
  require time.days_between(before.today, after.today) >= 0 and have_days_passed(before, after)
  claim keeps_quarantines(before, after)
  claim waiting_serves_nothing(before, after)
  claim drops_only_the_departed(before, after)

  prove every was in before.waiting {
    before.animal(was.name) == was and before.stay_of(was.name) is none
  }

  prove every was in before.waiting {
    has_waited(was, was.after_waiting(before.today, after.today), before.today, after.today)
  } by {
    waiting_is_made_up(was, before.today, after.today)
  }
}

proof fn keeps_those_unserved(before: Shelter, after: Shelter) {
  require time.days_between(before.today, after.today) >= 0 and have_days_passed(before, after)
  require every name: Text {
    not after.has(name) or (after.stay_of(name) is none) == (before.stay_of(name) is none)
  }

  claim every name: Text {
    not after.has(name) or after.leaves_unserved(name) == before.leaves_unserved(name)
  }
}

proof fn names_those_set_back(
  before: Shelter,
  after: Shelter,
  set_back: [Animal],
  leaving: [Animal],
) {
  require have_days_passed(before, after)
  require set_back == before.waiting
    .filter(other => not other.is_gone_by(after.today))
    .filter(other => other.after_waiting(before.today, after.today) != other)
  require leaving == set_back.filter(
    other => other.after_waiting(before.today, after.today).leaves_in_quarantine()
  )
  claim every name: Text {
    set_back.map(other => other.name).any(each => each == name)
      == (after.has(name) and after.animal(name) != before.animal(name))
  }

  claim every name: Text {
    leaving.map(other => other.name).any(each => each == name)
      == (after.animal(name) != before.animal(name)
        and after.animal(name) is some(now)
        and leaves_early(now))
  }

  prove every was in set_back { before.waiting.has(was) and before.stay_of(was.name) is none }
  prove every was in set_back {
    before.animal(was.name) == was
      and after.animal(was.name) == was.after_waiting(before.today, after.today)
  }

  names_those_changed(before, after, set_back)
  prove every was in leaving {
    set_back.has(was) and was.after_waiting(before.today, after.today).leaves_in_quarantine()
  }

  prove every was in leaving { after.animal(was.name) is some(now) and leaves_early(now) }
  prove every name in leaving.map(other => other.name) {
    after.animal(name) != before.animal(name)
      and after.animal(name) is some(now)
      and leaves_early(now)
  }
}

proof fn names_those_changed(before: Shelter, after: Shelter, changed: [Animal]) {
  require every was in changed {
    after.has(was.name) and after.animal(was.name) != before.animal(was.name)
  }

  require every name: Text {
    if before.animal(name) is some(was) {
      not after.has(name) or after.animal(name) == was or changed.has(was)
    } else {
      not after.has(name)
    }
  }

  claim every name: Text {
    changed.map(other => other.name).any(each => each == name)
      == (after.has(name) and after.animal(name) != before.animal(name))
  }
}

proof fn revising_keeps_entries(waiting: [Animal], revised: [Animal], name: Str) {
  claim waiting.map(other => latest(other, revised)).count(other => other.name == name)
    == waiting.count(other => other.name == name)
}

proof fn has_one_stay(stays: [Stay], name: Str) {
  require stays.count(stay => stay.animal.name == name) <= 1
  claim every stay in stays {
    stay.animal.name != name or stays.first_where(each => each.animal.name == name) == stay
  }
}

proof fn revising_the_waiting(before: Shelter, after: Shelter, revised: [Animal]) {
  require every other in revised { before.stay_of(other.name) is none }
  require after.stays == before.stays
  require after.waiting == before.waiting.map(other => latest(other, revised))
  claim is_revised(before, after, revised)
}

proof fn has_no_name_twice(stays: [Stay]) {
  require every name: Text { stays.count(stay => stay.animal.name == name) <= 1 }
  claim every i in 0..stays.size {
    every j in 0..i { stays[i].animal.name != stays[j].animal.name }
  } by {
    counts_both(stays, j, i, stays[i].animal.name)
  }
}

proof fn counts_both(stays: [Stay], first: Int, second: Int, name: Str) {
  require 0 <= first < second < stays.size
  claim if stays[first].animal.name == name and stays[second].animal.name == name {
    stays.count(stay => stay.animal.name == name) >= 2
  }
}

// If `revised` has just the covered animals that an extension lengthens, `latest` does the right
// thing for every animal.
proof fn extends_those_covered(shelter: Shelter, name: Str, last_day: Date, revised: [Animal]) {
  require every mate in revised {
    shelter.is_extended_with(name, mate.name)
      and shelter.animal(mate.name) is some(before)
      and before.extended_through(last_day) == mate
  }

  require every other: Text {
    if shelter.animal(other) is some(before) and shelter.is_extended_with(name, other) {
      before.extended_through(last_day) is not some(longer) or revised.has(longer)
    }
  }

  claim every other: Text {
    if shelter.animal(other) is some(before) {
      latest(before, revised)
        == if shelter.is_extended_with(name, other) { lengthened(before, last_day) } else { before }
    }
  }

  claim every other: Text {
    revised.map(mate => mate.name).any(each => each == other)
      == (shelter.animal(other) is some(before) and latest(before, revised) != before)
  }
}

proof fn names_those_leaving(before: Shelter, after: Shelter, revised: [Animal], last_day: Date) {
  require is_revised(before, after, revised)
  require every mate in revised {
    before.animal(mate.name) is some(was) and was.extended_through(last_day) == mate
  }

  claim every other: Text {
    revised
        .filter(mate => mate.has_left(last_day.day_number()))
        .map(mate => mate.name)
        .any(each => each == other)
      == (after.animal(other) != before.animal(other)
        and after.animal(other) is some(now)
        and leaves_early(now))
  }

  prove every mate in revised {
    after.animal(mate.name) == mate
      and before.animal(mate.name) != mate
      and leaves_early(mate) == mate.has_left(last_day.day_number())
  }

  prove every other: Text {
    after.animal(other) == before.animal(other) or any mate in revised { mate.name == other }
  }

  names = revised.filter(mate => mate.has_left(last_day.day_number())).map(mate => mate.name)
  prove every mate in revised {
    not leaves_early(mate) or names.any(each => each == mate.name)
  }
}

proof fn names_those_dropped(
  before: Shelter,
  after: Shelter,
  change: Change,
  affected: [Stay],
  movers: [Name],
  dropped: [Name],
) {
  require changes_only(before, after, change, affected)
  require every stay in affected { before.stays.has(stay) }
  require every name in movers {
    any stay in affected { stay.animal.name == name and stay.moves_to is not none }
  }

  require every stay in affected {
    stay.moves_to is none or any name in movers { name == stay.animal.name }
  }

  require dropped == movers.filter(name => not after.has_move(name))
  claim only_drops(before, after, dropped)

  prove every name in dropped {
    before.destination_of(name) is not none and after.destination_of(name) is none
  }

  prove every stay in affected {
    stay.moves_to is none
      or after.has_move(stay.animal.name)
      or any name in dropped { name == stay.animal.name }
  }
}

proof fn waiting_is_made_up(was: Animal, today: Date, date: Date) {
  require time.days_between(today, date) >= 0
  claim has_waited(was, was.after_waiting(today, date), today, date)
}
