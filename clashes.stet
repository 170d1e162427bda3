// Decides which booked moves give way when a change makes stays clash. It only proposes: the
// shelter checks each stay again before it keeps it.

import time { DayNumber }
import ./animal { Animal, Name }
import ./rules { Stay }

// What a call changes.
pub data Change {
  // The animal that the call was given.
  animal: Name,
  // The new details of each animal that has any.
  revised: List<Animal> = [],
  // The animals whose moves are cancelled, or have to give way.
  staying_put: List<Name> = [],
}

pub fn latest(original: Animal, revised: [Animal]) -> Animal {
  claim result.name == original.name

  revised.first_where(other => other.name == original.name) else original
}

// The stay as it is after the change, if it keeps its kennel.
pub fn Change.applied_to(self, stay: Stay, today: DayNumber) -> Stay {
  animal = latest(stay.animal, @revised)
  keeps_move = animal.can_be_booked_a_move(today) and not @staying_put.has(animal.name)
  Stay { ..stay, animal, moves_to: if keeps_move { stay.moves_to } else { none } }
}

// Whoever needs a kennel first keeps it. In a tie, an animal that was changed gives way.
pub fn Change.turn_of(self, animal: Animal, today: DayNumber) -> (Int, Bool) {
  (
    max(animal.first_day(), today),
    @revised.any(other => other.name == animal.name) or @staying_put.has(animal.name),
  )
}

// The stays that the change could bring into a clash. They're those that share an airflow group
// with its animal or with one that's staying put, before or after a move.
pub fn Change.neighbors(self, stays: [Stay]) -> List<Stay> {
  claim every stay in result { stays.has(stay) }
  claim every name: Text {
    result.count(stay => stay.animal.name == name) <= stays.count(stay => stay.animal.name == name)
  }

  claim every changed in stays {
    if changed.animal.name == @animal or @staying_put.has(changed.animal.name) {
      every stay in stays { not changed.may_meet(stay) or result.has(stay) }
    }
  }

  own = stays.filter(stay => stay.animal.name == @animal or @staying_put.has(stay.animal.name))
  stays.filter(stay => own.any(other => other.may_meet(stay)))
}

// Adds to `staying_put` each animal whose move has to give way.
pub fn Change.drop_clashing_moves(edit self, stays: [Stay], today: DayNumber) {
  claim @animal == old @animal and @revised == old @revised
  claim every name in old @staying_put { @staying_put.has(name) }

  if stays.all(stay => stay.moves_to is none) { return }

  // An animal that stays put is ahead of those that were to follow it, so the turns start again.
  while @first_to_give_way(stays, today) is some(name) { @staying_put.push(name) }
}

// Gives each arrival and each move its turn, and returns the animal of the first move that clashes.
fn Change.first_to_give_way(self, stays: [Stay], today: DayNumber) -> Name? {
  changed = @neighbors(stays).map(stay => @applied_to(stay, today))
  arrivals = changed.map(stay => (stay.before_move(), false))
  moves = changed
    .filter_map(stay => stay.after_move(today))
    .sorted_by(stay => stay.animal.name[..])
    .map(stay => (stay, true))
  in_turn = (arrivals + moves).sorted_by(((stay, is_move)) => {
    (day, was_changed) = @turn_of(stay.animal, today)
    (day, is_move, was_changed)
  })

  var kept = List<Stay>(), displaced = Set<Name>()
  for (stay, is_move) in in_turn {
    if displaced.has(stay.animal.name) { continue }
    if rules.find_conflict(stay, kept, today) is none {
      kept.push(stay)
    } else if is_move {
      return stay.animal.name
    } else {
      displaced.add(stay.animal.name)
    }
  }

  none
}
