part of kennels

// Finds what a call was given by name, and refuses names that won't do.

// Returns none if the animal is waiting, or isn't known.
fn Shelter.stay_named(self, name: Str) -> read Stay? {
  claim result == @stay_of(name)

  @stays.first_where(stay => stay.animal.name == name)
}

// Every animal on the books.
fn Shelter.animals(self) -> List<Animal> {
  claim every each in result { @animal(each.name) == each }
  claim every name: Text { @animal(name) is not some(found) or result.has(found) }

  @stays.map(stay => stay.animal) + @waiting
}

fn Shelter.find_animal(self, name: Str) -> Animal fails Refusal {
  @animal(name) else fail :unknown_animal(name)
}

fn Shelter.find_kennel(self, name: Str) -> Kennel fails Refusal {
  @kennels.first_where(kennel => kennel.name == name) else fail :unknown_kennel(name)
}

fn Shelter.find_stay(self, name: Str) -> Stay fails Refusal {
  claim succeeds == (@stay_of(name) is not none)
  claim if succeeds { @stay_of(name) == result }

  @stay_named(name) else fail :still_waiting(@find_animal(name).name)
}

fn Shelter.find_litter(self, names: [Str]) -> List<Animal> fails Refusal {
  claim if succeeds {
    every mate in result { @has(mate.name) and @animal(mate.name) == mate }
  }

  claim if succeeds {
    result.size == names.size and every at, mate in result { mate.name == names[at] }
  }

  if names.size < 2 { fail :too_few_littermates }
  var litter = List<Animal>()
  for name in names {
    mate = @find_animal(name)
    if litter.has(mate) { fail :named_twice(mate.name) }
    if litter.first() is some(first) {
      if not first.is_littermate_of(mate) { fail :not_littermates(first.name, mate.name) }
      if first.arrival != mate.arrival { fail :arrived_apart(first.name, mate.name) }
    }

    litter.push(mate)
  }

  litter
}

fn Shelter.check_is_new(self, entrant: Animal) fails Refusal {
  if @has(entrant.name) { fail :duplicate_animal(entrant.name) }
  if entrant.is_gone_by(@today) { fail :already_left(entrant.name) }
}

// A group that's spelled in two ways would pass for two with separate air.
fn check_group_names(kennels: [Kennel]) fails Refusal {
  claim succeeds == spells_groups_one_way(kennels)

  var spellings = Map<Text, Name>()
  for at, kennel in kennels {
    invariant every seen in kennels[..at] {
      spellings.get(group_key(seen.airflow_group)) == seen.airflow_group
    }

    invariant every key, spelling in spellings {
      group_key(spelling) == key and any seen in kennels[..at] { seen.airflow_group == spelling }
    }

    group = kennel.airflow_group
    first = spellings.get_or_insert(group_key(group), group)
    if first != group { fail :similar_groups(first, group) }
  }
}

// `unicode.name_key` would also match two ways of typing an accent, which isn't part of the rule.
fn group_key(group: Str) -> Text { unicode.fold_full(unicode.trim(group)) }
