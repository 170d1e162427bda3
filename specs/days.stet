part of kennels

// The terms in which the claims say what moving today forward does.

// Whether `after` has those of `before` that are still here on `date`, in the same order, and each
// has only made a move that was due or had its days of waiting made up.
spec fn has_advanced(before: Shelter, after: Shelter, date: Date) -> Bool {
  housed = before.stays.filter(stay => not stay.animal.is_gone_by(date))
  waiting = before.waiting.filter(other => not other.is_gone_by(date))
  after.today == date
    and after.stays.size == housed.size
    and after.waiting.size == waiting.size
    and (every at, was in housed { has_moved_on(was, after.stays[at], date) })
    and every at, was in waiting { has_waited(was, after.waiting[at], before.today, date) }
}

// Whether `now` is `was` with its move made if that's due, which ends any approval.
spec fn has_moved_on(was: Stay, now: Stay, date: Date) -> Bool {
  if not is_due(was, date) { return now == was }
  now.animal == was.animal
    and was.moves_to == now.kennel
    and now.moves_to is none
    and now.approval is none
}

// Whether it has a move, and its quarantine is over by `date`.
spec fn is_due(stay: Stay, date: Date) -> Bool {
  stay.moves_to is not none
    and time.days_between(stay.animal.arrival, date) >= stay.animal.quarantine_days
}

// Whether `now` is `was` with just the days of quarantine that it had ahead of it before it waited,
// or as many of them as the calendar has room for.
spec fn has_waited(was: Animal, now: Animal, today: Date, date: Date) -> Bool {
  owed = days_to_serve(was, today)
  if owed == 0 { return now == was }
  now == Animal { ..was, quarantine_days: now.quarantine_days }
    and (days_to_serve(now, date) == owed
      or days_to_serve(now, date) < owed and never_finishes(now))
}

// Whether `moves` has just the moves that are due by `date`, of the animals that are still here.
spec fn lists_moves_made(moves: [Move], stays: [Stay], date: Date) -> Bool {
  housed = stays.filter(stay => not stay.animal.is_gone_by(date))
  lists_moves(moves, housed.filter(stay => is_due(stay, date)))
}

// Whether an animal that's to leave has more days of quarantine ahead of it than days in a kennel.
internal spec fn Shelter.leaves_unserved(self, name: Str) -> Bool {
  own = @animal(name) else return false
  last = own.leaves_on else return false
  days_left = min(time.days_between(@today, last), time.days_between(own.arrival, last)) + 1
  days_to_serve(own, @today) > if @stay_of(name) is none { 0 } else { days_left }
}

// Whether `names` has just the animals that went off the books with quarantine unserved.
spec fn lists_the_unserved(names: [Name], before: Shelter, after: Shelter) -> Bool {
  every name: Text {
    names.any(each => each == name) == (not after.has(name) and before.leaves_unserved(name))
  }
}

// Whether, of the animals still on the books, the same ones are to leave with quarantine unserved.
spec fn keeps_the_unserved(before: Shelter, after: Shelter) -> Bool {
  every name: Text {
    not after.has(name) or after.leaves_unserved(name) == before.leaves_unserved(name)
  }
}
