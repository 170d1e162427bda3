part of kennels

// Puts animals in kennels and takes them out.

// Gives an animal this stay, in place of its old one or its place on the waiting list.
fn Shelter.place(edit self, stay: Stay) fails Refusal {
  proved require @has(stay.animal.name)
    and @kennels.has(stay.kennel)
    and has_sound_move(stay, @kennels, @today)
    and is_on_record(stay, @approvals)
    and not stay.animal.is_gone_by(@today)
  claim if fails { self == old self }
  claim succeeds == (old self).can_take(stay)
  claim if succeeds { @stay_of(stay.animal.name) == stay }
  claim keeps_other_stays(old self, self, stay.animal.name)
  claim if succeeds { @animal(stay.animal.name) == stay.animal }
  claim keeps_other_animals(old self, self, stay.animal.name)
  claim keeps_books(old self, self)

  if @stay_named(stay.animal.name) is not none {
    var stays = rules.without(@stays, other => other.name == stay.animal.name)
    add_stay(edit stays, stay, @today)
    @stays = stays
  } else {
    // There's no old stay to keep if this one is refused, which saves copying them all.
    prove @stays.filter(other => other.animal.name != stay.animal.name) == @stays
    add_stay(edit @stays, stay, @today)
  }

  @waiting.retain(other => other.name != stay.animal.name)
}

// Moves an animal to the waiting list, if it has a kennel.
fn Shelter.unhouse(edit self, name: Str) {
  claim every other: Text {
    @stay_of(other) == if other == name { none } else { (old self).stay_of(other) }
  }

  claim keeps_animals(old self, self)
  claim keeps_books(old self, self)

  stay = @stay_named(name) else return
  @waiting.push(stay.animal)
  @stays = rules.without(@stays, other => other.name == name)
}

// Every stay is added here.
fn add_stay(edit stays: List<Stay>, stay: Stay, today: Date) fails Refusal {
  claim stays == if succeeds { old stays + [stay] } else { old stays }
  claim if rules.is_safe(old stays, today.day_number()) { rules.is_safe(stays, today.day_number()) }
  claim if fails { not rules.is_safe(old stays + [stay], today.day_number()) }

  if rules.find_conflict(stay, stays, today.day_number()) is some(conflict) {
    // This is why a stay is refused only if it's unsafe.
    proof rules.a_real_conflict_is_unsafe(conflict, stay, stays, today.day_number())
    kennel = stay.kennel_on(conflict.date().day_number())
    fail :conflict(Clash { animal: stay.animal.name, kennel: kennel.name, conflict })
  }

  stays.push(stay)
}
