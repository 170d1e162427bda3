part of kennels

proof fn dropping_adds_no_entry(stays: [Stay], waiting: [Animal], date: Date, name: Str) {
  claim stays
      .filter(stay => not stay.animal.is_gone_by(date))
      .count(stay => stay.animal.name == name)
    <= stays.count(stay => stay.animal.name == name)
  claim waiting.filter(other => not other.is_gone_by(date)).count(other => other.name == name)
    <= waiting.count(other => other.name == name)
}

proof fn waiting_keeps_entries(waiting: [Animal], today: Date, date: Date, name: Str) {
  claim waiting.map(other => other.after_waiting(today, date)).count(other => other.name == name)
    == waiting.count(other => other.name == name)
}

proof fn moving_keeps_entries(stays: [Stay], date: Date, name: Str) {
  claim stays.map(stay => stay.as_of(date.day_number())).count(stay => stay.animal.name == name)
    == stays.count(stay => stay.animal.name == name)
}

// The stays that `pass_days` leaves meet a Shelter's claims.
proof fn moving_on(before: Shelter, date: Date) {
  spec housed = before.stays.filter(stay => not stay.animal.is_gone_by(date))
  spec moved = housed.map(stay => stay.as_of(date.day_number()))

  require time.days_between(before.today, date) >= 0
  require rules.is_safe(housed, before.today.day_number())

  claim rules.is_safe(moved, date.day_number())
  claim every stay in moved {
    before.kennels.has(stay.kennel)
      and has_sound_move(stay, before.kennels, date)
      and not stay.animal.is_gone_by(date)
      and is_on_record(stay, before.approvals)
  }

  rules.moving_on_is_safe(housed, before.today.day_number(), date.day_number())
}

// What `pass_days` does to the two lists, said of each name.
proof fn passing_days(before: Shelter, after: Shelter) {
  require after.stays == before.stays
    .filter(stay => not stay.animal.is_gone_by(after.today))
    .map(stay => stay.as_of(after.today.day_number()))
  require after.waiting == before.waiting
    .filter(other => not other.is_gone_by(after.today))
    .map(other => other.after_waiting(before.today, after.today))
  claim every name: Text {
    after.stay_of(name)
      == if before.stay_of(name) is some(stay) and not stay.animal.is_gone_by(after.today) {
        stay.as_of(after.today.day_number())
      } else {
        none
      }
  }

  claim have_days_passed(before, after)
}

spec fn have_days_passed(before: Shelter, after: Shelter) -> Bool {
  every name: Text {
    after.animal(name)
      == if before.animal(name) is some(was) and not was.is_gone_by(after.today) {
        if before.stay_of(name) is none {
          was.after_waiting(before.today, after.today)
        } else {
          was
        }
      } else {
        none
      }
  }
}

proof fn the_waiting_have_no_stay(shelter: Shelter) {
  claim every was in shelter.waiting {
    shelter.animal(was.name) == was and shelter.stay_of(was.name) is none
  }
}

proof fn passing_days_keeps_the_rules(before: Shelter, after: Shelter) {
  require time.days_between(before.today, after.today) >= 0 and have_days_passed(before, after)
  claim keeps_quarantines(before, after)
  claim waiting_serves_nothing(before, after)
  claim drops_only_the_departed(before, after)

  the_waiting_have_no_stay(before)
  prove every was in before.waiting {
    has_waited(was, was.after_waiting(before.today, after.today), before.today, after.today)
  } by {
    waiting_is_made_up(was, before.today, after.today)
  }
}

proof fn keeps_those_unserved(before: Shelter, after: Shelter) {
  require time.days_between(before.today, after.today) >= 0 and have_days_passed(before, after)
  require every name: Text {
    not after.has(name) or (after.stay_of(name) is none) == (before.stay_of(name) is none)
  }

  claim keeps_the_unserved(before, after)
}

// If `extended` has just the animals that changed, as they are now, both lists of names are right.
proof fn names_those_extended(before: Shelter, after: Shelter, extended: [Animal]) {
  spec leaving = extended.filter(other => other.leaves_in_quarantine())

  require every now in extended {
    after.animal(now.name) == now and before.animal(now.name) != now
  }

  require every name: Text {
    after.animal(name) is not some(now) or before.animal(name) == now or extended.has(now)
  }

  claim lists_the_extended(extended.map(other => other.name), before, after)
  claim lists_those_leaving_early(leaving.map(other => other.name), before, after)

  prove every now in extended { leaves_early(now) == now.leaves_in_quarantine() }
  prove every now in extended {
    not leaves_early(now) or leaving.map(other => other.name).any(each => each == now.name)
  }
}

proof fn revising_keeps_entries(waiting: [Animal], revised: [Animal], name: Str) {
  claim waiting.map(other => latest(other, revised)).count(other => other.name == name)
    == waiting.count(other => other.name == name)
}

proof fn has_one_stay(stays: [Stay], name: Str) {
  require stays.count(stay => stay.animal.name == name) <= 1
  claim every stay in stays {
    stay.animal.name != name or stays.first_where(each => each.animal.name == name) == stay
  }
}

proof fn revising_the_waiting(before: Shelter, after: Shelter, revised: [Animal]) {
  require every other in revised { before.stay_of(other.name) is none }
  require after.stays == before.stays
  require after.waiting == before.waiting.map(other => latest(other, revised))
  claim is_revised(before, after, revised)
}

proof fn has_no_name_twice(stays: [Stay]) {
  require every name: Text { stays.count(stay => stay.animal.name == name) <= 1 }
  claim every i in 0..stays.size {
    every j in 0..i { stays[i].animal.name != stays[j].animal.name }
  } by {
    counts_both(stays, j, i, stays[i].animal.name)
  }
}

proof fn counts_both(stays: [Stay], first: Int, second: Int, name: Str) {
  require 0 <= first < second < stays.size
  claim if stays[first].animal.name == name and stays[second].animal.name == name {
    stays.count(stay => stay.animal.name == name) >= 2
  }
}

// If `revised` has just the covered animals that an extension lengthens, `latest` does the right
// thing for every animal.
proof fn extends_those_covered(shelter: Shelter, name: Str, last_day: Date, revised: [Animal]) {
  require every mate in revised {
    shelter.is_extended_with(name, mate.name)
      and shelter.animal(mate.name) is some(before)
      and before.extended_through(last_day) == mate
  }

  require every other: Text {
    if shelter.animal(other) is some(before) and shelter.is_extended_with(name, other) {
      before.extended_through(last_day) is not some(longer) or revised.has(longer)
    }
  }

  claim every other: Text {
    if shelter.animal(other) is some(before) {
      latest(before, revised)
        == if shelter.is_extended_with(name, other) { lengthened(before, last_day) } else { before }
    }
  }
}

proof fn names_those_dropped(
  before: Shelter,
  after: Shelter,
  change: Change,
  affected: [Stay],
  movers: [Name],
  dropped: [Name],
) {
  require changes_only(before, after, change, affected)
  require every stay in affected { before.stays.has(stay) }
  require every name in movers {
    any stay in affected { stay.animal.name == name and stay.moves_to is not none }
  }

  require every stay in affected {
    stay.moves_to is none or any name in movers { name == stay.animal.name }
  }

  require dropped == movers.filter(name => not after.has_move(name))
  claim only_drops(before, after, dropped)

  prove every name in dropped {
    before.destination_of(name) is not none and after.destination_of(name) is none
  }

  prove every stay in affected {
    stay.moves_to is none
      or after.has_move(stay.animal.name)
      or any name in dropped { name == stay.animal.name }
  }
}

proof fn waiting_is_made_up(was: Animal, today: Date, date: Date) {
  require time.days_between(today, date) >= 0
  claim has_waited(was, was.after_waiting(today, date), today, date)
}
