part of kennels

// Moves today forward.

// Makes the moves that are due by `date`, and returns them.
fn make_moves(edit stays: List<Stay>, date: Date) -> List<Move> {
  claim stays == (old stays).map(stay => stay.as_of(date.day_number()))
  claim lists_moves(result, (old stays).filter(stay => is_due(stay, date)))

  day = date.day_number()
  moves = moves_of(stays.filter(stay => stay.moves_by(day)))
  for edit stay in stays {
    if stay.moves_by(day) { stay = stay.as_of(day) }
  }

  moves
}

// The animals that will be gone by `date` with days of quarantine unserved, by name.
fn Shelter.leaving_in_quarantine_before(self, date: Date) -> List<Name> {
  claim every name: Text {
    result.any(each => each == name)
      == (@animal(name) is some(found) and found.is_gone_by(date) and @leaves_unserved(name))
  }

  @animals()
    .filter(other => other.is_gone_by(date) and not @will_finish_quarantine(other))
    .map(other => other.name)
    .sorted()
}

// An animal that's waiting serves none of its quarantine, however long it stays.
fn Shelter.will_finish_quarantine(self, own: Animal) -> Bool {
  claim if @animal(own.name) == own and own.leaves_on is not none {
    result == not @leaves_unserved(own.name)
  }

  if @kennel_of(own.name) is none { return not own.needs_isolation(@today.day_number()) }
  not own.leaves_in_quarantine()
}
