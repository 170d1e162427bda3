part of kennels

proof fn dropping_adds_no_entry(stays: [Stay], waiting: [Animal], date: Date, name: Str) {
  claim stays
      .filter(stay => not stay.animal.is_gone_by(date))
      .count(stay => stay.animal.name == name)
    <= stays.count(stay => stay.animal.name == name)
  claim waiting.filter(other => not other.is_gone_by(date)).count(other => other.name == name)
    <= waiting.count(other => other.name == name)
}

proof fn waiting_keeps_entries(waiting: [Animal], today: Date, date: Date, name: Str) {
  claim waiting.map(other => other.after_waiting(today, date)).count(other => other.name == name)
    == waiting.count(other => other.name == name)
}

// What `advance_to` does to the two lists, said of each name.
proof fn passing_days(before: Shelter, after: Shelter) {
  require after.stays == before.stays.filter(stay => not stay.animal.is_gone_by(after.today))
  require after.waiting == before.waiting
    .filter(other => not other.is_gone_by(after.today))
    .map(other => other.after_waiting(before.today, after.today))
  claim every name: Text {
    after.stay_of(name)
      == if before.stay_of(name) is some(stay) and not stay.animal.is_gone_by(after.today) {
        stay
      } else {
        none
      }
  }

  claim every name: Text {
    after.animal(name)
      == if before.animal(name) is some(was) and not was.is_gone_by(after.today) {
        if before.stay_of(name) is none {
          was.after_waiting(before.today, after.today)
        } else {
          was
        }
      } else {
        none
      }
  }
}

proof fn names_those_changed(before: Shelter, after: Shelter, changed: [Animal]) {
  require every was in changed {
    after.has(was.name) and after.animal(was.name) != before.animal(was.name)
  }

  require every name: Text {
    if before.animal(name) is some(was) {
      not after.has(name) or after.animal(name) == was or changed.has(was)
    } else {
      not after.has(name)
    }
  }

  claim every name: Text {
    changed.map(other => other.name).any(each => each == name)
      == (after.has(name) and after.animal(name) != before.animal(name))
  }
}

proof fn revising_keeps_entries(waiting: [Animal], revised: [Animal], name: Str) {
  claim waiting.map(other => latest(other, revised)).count(other => other.name == name)
    == waiting.count(other => other.name == name)
}

proof fn has_one_stay(stays: [Stay], name: Str) {
  require stays.count(stay => stay.animal.name == name) <= 1
  claim every stay in stays {
    stay.animal.name != name or stays.first_where(each => each.animal.name == name) == stay
  }
}

proof fn revising_the_waiting(before: Shelter, after: Shelter, revised: [Animal]) {
  require every other in revised { before.stay_of(other.name) is none }
  require after.stays == before.stays
  require after.waiting == before.waiting.map(other => latest(other, revised))
  claim is_revised(before, after, revised)
}

proof fn has_no_name_twice(stays: [Stay]) {
  require every name: Text { stays.count(stay => stay.animal.name == name) <= 1 }
  claim every i in 0..stays.size {
    every j in 0..i { stays[i].animal.name != stays[j].animal.name }
  } by {
    counts_both(stays, j, i, stays[i].animal.name)
  }
}

proof fn counts_both(stays: [Stay], first: Int, second: Int, name: Str) {
  require 0 <= first < second < stays.size
  claim if stays[first].animal.name == name and stays[second].animal.name == name {
    stays.count(stay => stay.animal.name == name) >= 2
  }
}

// If `revised` has just the covered animals that an extension lengthens, `latest` does the right
// thing for every animal.
proof fn extends_those_covered(shelter: Shelter, name: Str, last_day: Date, revised: [Animal]) {
  require every mate in revised {
    shelter.is_extended_with(name, mate.name)
      and shelter.animal(mate.name) is some(before)
      and before.extended_through(last_day) == mate
  }

  require every other: Text {
    if shelter.animal(other) is some(before) and shelter.is_extended_with(name, other) {
      before.extended_through(last_day) is not some(longer) or revised.has(longer)
    }
  }

  claim every other: Text {
    if shelter.animal(other) is some(before) {
      latest(before, revised)
        == if shelter.is_extended_with(name, other) { lengthened(before, last_day) } else { before }
    }
  }

  claim every other: Text {
    revised.map(mate => mate.name).any(each => each == other)
      == (shelter.animal(other) is some(before) and latest(before, revised) != before)
  }
}

proof fn names_those_leaving(before: Shelter, after: Shelter, revised: [Animal], last_day: Date) {
  require is_revised(before, after, revised)
  require every mate in revised {
    before.animal(mate.name) is some(was) and was.extended_through(last_day) == mate
  }

  claim every other: Text {
    revised
        .filter(mate => mate.has_left(last_day.day_number()))
        .map(mate => mate.name)
        .any(each => each == other)
      == (after.animal(other) != before.animal(other)
        and after.animal(other) is some(now)
        and leaves_early(now))
  }

  prove every mate in revised { latest(mate, revised) == mate }
  prove every mate in revised {
    after.animal(mate.name) == mate
      and before.animal(mate.name) != mate
      and leaves_early(mate) == mate.has_left(last_day.day_number())
  }
}
