part of kennels

// Changes an animal's dates or cancels its move, and settles the clashes that follow.

// Gives one animal a new arrival or departure. A DepartureChange has the same fields as the result.
fn Shelter.change_dates(edit self, revised: Animal) -> ArrivalChange {
  proved require not revised.is_gone_by(@today)

  disruption = @apply(Change { animal: revised.name, revised: [revised] })
  ArrivalChange {
    leaves_early: revised.leaves_in_quarantine(),
    displaced: disruption.displaced,
    dropped_moves: disruption.dropped_moves,
  }
}

// Makes a change, and settles the clashes that it causes.
fn Shelter.apply(edit self, asked: Change) -> Disruption {
  proved require every other in asked.revised { not other.is_gone_by(@today) }
  proved require every other in asked.revised { @is_extended_with(asked.animal, other.name) }

  claim keeps_books(old self, self)
  claim is_revised(old self, self, asked.revised)
  claim only_displaces(old self, self, result.displaced)
  claim only_drops(old self, self, result.dropped_moves)
  claim every name in asked.staying_put { @destination_of(name) is none }

  var change = copy asked
  change.drop_clashing_moves(@stays, @today.day_number())
  affected = change.neighbors(@stays)
  displaced = @revise(change, affected)
  movers = moves_of(affected).map(move => move.animal)
  dropped_moves = movers.filter(name => not @has_move(name))
  proof names_those_dropped(old self, self, change, affected, movers, dropped_moves)
  Disruption { displaced, dropped_moves }
}

// Changes some animals, whose stays are among `affected`. Each of those stays is then checked
// again, and the names of the animals that lost theirs are returned.
fn Shelter.revise(edit self, change: Change, affected: [Stay]) -> List<Name> {
  proved require every other in change.revised { not other.is_gone_by(@today) }
  proved require every stay in affected { @stays.has(stay) }
  proved require every name: Text { affected.count(stay => stay.animal.name == name) <= 1 }
  proved require every other in change.revised {
    @stay_of(other.name) is not some(stay) or affected.has(stay)
  }

  claim keeps_books(old self, self)
  claim is_revised(old self, self, change.revised)
  claim only_displaces(old self, self, result)
  claim changes_only(old self, self, change, affected)

  revised = change.revised
  today = @today.day_number()
  for at, stay in affected {
    invariant keeps_animals(old self, self)
    invariant every name: Text {
      @stay_of(name)
        == if affected[..at].any(seen => seen.animal.name == name) {
          none
        } else {
          (old self).stay_of(name)
        }
    }

    @unhouse(stay.animal.name)
  }

  prove every name: Text {
    @waiting.map(other => latest(other, revised)).count(other => other.name == name)
      == @waiting.count(other => other.name == name)
  } by {
    revising_keeps_entries(@waiting, revised, name)
  }

  prove every other in revised { @stay_of(other.name) is none }
  spec unhoused = self
  @waiting = @waiting.map(other => latest(other, revised))
  prove is_revised(unhoused, self, revised) by { revising_the_waiting(unhoused, self, revised) }

  in_turn = affected.sorted_by(stay => change.turn_of(latest(stay.animal, revised), today))
  proof has_no_name_twice(in_turn)
  var displaced = List<Name>()
  for at, stay in in_turn {
    invariant keeps_books(old self, self)
    invariant is_revised(old self, self, revised)
    invariant changes_only(old self, self, change, affected)
    invariant every name in displaced {
      in_turn[..at].any(seen => seen.animal.name == name)
        and @stay_of(name) is none
        and (old self).stay_of(name) is not none
    }

    invariant every i in at..in_turn.size { @stay_of(in_turn[i].animal.name) is none }
    invariant every name: Text {
      displaced.any(other => other == name)
        or (any i in at..in_turn.size { in_turn[i].animal.name == name })
        or is_same_place((old self).stay_of(name), @stay_of(name))
    }

    prove (old @stays).has(stay)
    prove entries(old @stays, old @waiting, stay.animal.name) > 0

    // A conflict is the only way that this fails.
    @place(change.applied_to(stay, today)) catch _ { displaced.push(stay.animal.name) }
  }

  displaced
}

// The littermates that are approved to share an animal's kennel, and can be extended with it.
fn Shelter.extendable_mates_of(self, name: Str) -> List<Animal> {
  claim every mate in result {
    @is_extended_with(name, mate.name) and @animal(mate.name) == mate and mate.name != name
  }

  claim every other: Text {
    other == name or not @is_extended_with(name, other) or any mate in result { mate.name == other }
  }

  own = @stay_named(name) else return []
  @stays
    .filter(
      stay => stay.animal.name != name
        and rules.may_share(own, stay)
        and stay.animal.can_be_extended_on(@today)
    )
    .map(stay => stay.animal)
}

// An approval ends when its animal moves, so this goes by the record and not by the stays.
fn Shelter.mates_finishing_before(self, name: Str) -> List<Name> {
  claim every other: Text {
    result.any(each => each == other) == @finishes_before_its_mate(other, name)
  }

  patient = @animal(name) else return []
  @animals()
    .filter(
      mate => mate.is_littermate_of(patient)
        and mate.arrival == patient.arrival
        and mate.clear_day() < patient.clear_day()
        and @approvals.any(
          approval => approval.littermates.has(patient.name) and approval.littermates.has(mate.name)
        )
    )
    .map(mate => mate.name)
    .sorted()
}
