part of kennels

// Moves today forward.

// Makes `date` today, and returns the moves that were made on the way.
fn Shelter.pass_days(edit self, date: Date) -> List<Move> {
  spec still_housed = (old @stays).filter(stay => not stay.animal.is_gone_by(date))
  spec still_waiting = (old @waiting).filter(other => not other.is_gone_by(date))

  proved require time.days_between(@today, date) >= 0

  claim @today == date and @kennels == old @kennels and @approvals == old @approvals
  claim @stays == still_housed.map(stay => stay.as_of(date.day_number()))
  claim @waiting == still_waiting.map(other => other.after_waiting(old @today, date))
  claim have_days_passed(old self, self) and keeps_the_unserved(old self, self)
  claim lists_moves_made(result, old @stays, date)

  today = @today
  @stays = rules.without(@stays, other => other.is_gone_by(date))
  moves = make_moves(edit @stays, date)
  @waiting.retain(other => not other.is_gone_by(date))
  @waiting = @waiting.map(other => other.after_waiting(today, date))
  @today = date
  proof moving_on(old self, date)
  prove every name: Text {
    entries(@stays, @waiting, name) <= entries(old @stays, old @waiting, name)
  } by {
    dropping_adds_no_entry(old @stays, old @waiting, date, name)
    moving_keeps_entries(still_housed, date, name)
    waiting_keeps_entries(still_waiting, today, date, name)
  }

  proof passing_days(old self, self)
  proof keeps_those_unserved(old self, self)
  moves
}

// Makes the moves that are due by `date`, and returns them.
fn make_moves(edit stays: List<Stay>, date: Date) -> List<Move> {
  claim stays == (old stays).map(stay => stay.as_of(date.day_number()))
  claim lists_moves(result, (old stays).filter(stay => is_due(stay, date)))

  day = date.day_number()
  moves = moves_of(stays.filter(stay => stay.moves_by(day)))
  for edit stay in stays {
    if stay.moves_by(day) { stay = stay.as_of(day) }
  }

  moves
}

// The waiting animals whose quarantines will be longer by `date`, as they'll be then.
fn Shelter.set_back_by(self, date: Date) -> List<Animal> {
  claim every now in result {
    @stay_of(now.name) is none
      and @animal(now.name) is some(was)
      and not was.is_gone_by(date)
      and now == was.after_waiting(@today, date)
      and now != was
  }

  claim every was in @waiting {
    now = was.after_waiting(@today, date)
    was.is_gone_by(date) or now == was or result.has(now)
  }

  proof the_waiting_have_no_stay(self)
  @waiting.filter_map(was => {
    now = was.after_waiting(@today, date)
    if now.quarantine_days == was.quarantine_days or was.is_gone_by(date) { none } else { now }
  })
}

// The animals that will be gone by `date` with days of quarantine unserved, by name.
fn Shelter.leaving_unserved_by(self, date: Date) -> List<Name> {
  claim every name: Text {
    result.any(each => each == name)
      == (@animal(name) is some(found) and found.is_gone_by(date) and @leaves_unserved(name))
  }

  @animals()
    .filter(other => other.is_gone_by(date) and not @will_finish_quarantine(other))
    .map(other => other.name)
    .sorted()
}

// An animal that's waiting serves none of its quarantine, however long it stays.
fn Shelter.will_finish_quarantine(self, own: Animal) -> Bool {
  claim if @animal(own.name) == own and own.leaves_on is not none {
    result == not @leaves_unserved(own.name)
  }

  if @stay_named(own.name) is none { return not own.needs_isolation(@today.day_number()) }
  not own.leaves_in_quarantine()
}
