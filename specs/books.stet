part of kennels

// The terms in which the claims say who is on the books, and in which kennel.

// An animal's stay, or none if it's waiting or isn't known.
spec fn Shelter.stay_of(self, name: Str) -> Stay? {
  claim if result is some(stay) { @stays.has(stay) and stay.animal.name == name }
  claim every stay in @stays { stay.animal.name != name or result == stay } by {
    has_one_stay(@stays, name)
  }

  @stays.first_where(stay => stay.animal.name == name)
}

// How many times a name is on the books.
spec fn entries(stays: [Stay], waiting: [Animal], name: Str) -> Int {
  stays.count(stay => stay.animal.name == name) + waiting.count(other => other.name == name)
}

// Whether there's such a kennel, and every rule would hold with the animal in it.
spec fn Shelter.is_safe_for(self, entrant: Animal, name: Str) -> Bool {
  @kennels.first_where(each => each.name == name) is some(kennel)
    and @can_take(Stay { animal: entrant, kennel })
}

// Whether every rule would hold with this stay in place of any that its animal has.
spec fn Shelter.can_take(self, stay: Stay) -> Bool {
  others = @stays.filter(other => other.animal.name != stay.animal.name)
  rules.is_safe(others + [stay], @today.day_number())
}

// Whether no two airflow groups differ only in letter case or outer white space.
spec fn spells_groups_one_way(kennels: [Kennel]) -> Bool {
  every a in kennels {
    every b in kennels { not are_two_spellings(a.airflow_group, b.airflow_group) }
  }
}

spec fn are_two_spellings(a: Str, b: Str) -> Bool {
  a != b and unicode.fold_full(unicode.trim(a)) == unicode.fold_full(unicode.trim(b))
}

// Whether a change did nothing but move animals between the kennels and the waiting list.
spec fn keeps_books(before: Shelter, after: Shelter) -> Bool {
  after.today == before.today
    and after.kennels == before.kennels
    and after.approvals == before.approvals
    and every name: Text {
      entries(after.stays, after.waiting, name) == entries(before.stays, before.waiting, name)
    }
}

// Whether the same animals are on the books, with the same details.
spec fn keeps_animals(before: Shelter, after: Shelter) -> Bool {
  every name: Text { after.animal(name) == before.animal(name) }
}

// The same, for every animal but one.
spec fn keeps_other_animals(before: Shelter, after: Shelter, name: Str) -> Bool {
  every other: Text { other == name or after.animal(other) == before.animal(other) }
}

// Whether every animal but one has the kennel, the approval and the move that it had.
spec fn keeps_other_stays(before: Shelter, after: Shelter, name: Str) -> Bool {
  every other: Text {
    other == name or after.stay_of(other) == before.stay_of(other)
  }
}

// Whether each animal is still on the books, unless today has just moved past its last day.
spec fn drops_only_the_departed(before: Shelter, after: Shelter) -> Bool {
  every name: Text {
    if before.animal(name) is some(was) and not after.has(name) {
      was.leaves_on is some(last)
        and time.days_between(before.today, last) >= 0
        and time.days_between(last, after.today) > 0
    }
  }
}

// Whether the same animals are on the books, with those in `revised` replaced.
spec fn is_revised(before: Shelter, after: Shelter, revised: [Animal]) -> Bool {
  every name: Text {
    after.animal(name)
      == if before.animal(name) is some(original) { latest(original, revised) } else { none }
  }
}

// Whether each of the affected stays is changed or lost, and the other stays are as they were.
spec fn changes_only(before: Shelter, after: Shelter, change: Change, affected: [Stay]) -> Bool {
  every name: Text {
    if before.stay_of(name) is some(was) and affected.has(was) {
      after.stay_of(name) is none
        or after.stay_of(name) == change.applied_to(was, before.today.day_number())
    } else {
      after.stay_of(name) == before.stay_of(name)
    }
  }
}

// Whether `displaced` has just the animals that lost their kennels, and the rest are where they
// were.
spec fn only_displaces(before: Shelter, after: Shelter, displaced: [Name]) -> Bool {
  every name: Text {
    if displaced.any(other => other == name) {
      before.stay_of(name) is not none and after.stay_of(name) is none
    } else {
      is_same_place(before.stay_of(name), after.stay_of(name))
    }
  }
}

// Whether they're in the same kennel with the same approval, or neither is in one.
spec fn is_same_place(a: Stay?, b: Stay?) -> Bool {
  if a is some(one) and b is some(other) {
    one.kennel == other.kennel and one.approval == other.approval
  } else {
    a is none and b is none
  }
}

// Whether each animal that has an approval already had that one, in the same kennel.
spec fn gives_no_approval(before: Shelter, after: Shelter) -> Bool {
  every name: Text {
    if after.stay_of(name) is some(stay) and stay.approval is not none {
      is_same_place(before.stay_of(name), stay)
    }
  }
}

spec fn is_on_record(stay: Stay, approvals: [Approval]) -> Bool {
  stay.approval is not some(approval)
    or approvals.has(approval)
      and approval.kennel == stay.kennel.name
      and approval.littermates.has(stay.animal.name)
}
