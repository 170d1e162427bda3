part of planner

// The kennels as they would be with the choices so far, and how well each suits an animal.

// The shelter as it would be with the choices so far. A kennel is known by its index.
type Board { today: DayNumber, kennels: List<Kennel>, group_of: List<Int>, groups: List<Group> }

// No rule reaches from one airflow group to another, so each is checked by itself.
type Group {
  // Those that had their kennels before the planning began, and then legs in the order added.
  stays: List<Stay> = [],
  resident_count: Int = 0,
  // The total capacity of its kennels.
  places: i128 = 0,
  // Whether it had an animal that needs no isolation before the planning began.
  is_open: Bool = false,
}

fn Group.residents(self) -> [Stay] { @stays[..@resident_count] }

fn Board.new(today: DayNumber, kennels: [Kennel], stays: [Stay]) -> Board {
  var indexes = Map<Text, Int>(), group_of = List<Int>(), groups = List<Group>()
  for kennel in kennels {
    index = indexes.get_or_insert(kennel.airflow_group, groups.size)
    if index == groups.size { groups.push(Group {}) }
    groups[index].places += kennel.capacity
    group_of.push(index)
  }

  for stay in stays.map(each => each.before_move())
      + stays.filter_map(each => each.after_move(today)) {
    index = indexes.get(stay.kennel.airflow_group) else panic("a stay is in one of the kennels")
    groups[index].stays.push(stay)
    groups[index].resident_count += 1
    if not stay.animal.needs_isolation(today) { groups[index].is_open = true }
  }

  Board { today, kennels, group_of, groups }
}

// Lower is better. A quarantine closes a whole airflow group, so it takes the smallest. Other
// animals keep out of its way, in a group that's open already, or else in the largest.
fn Board.cost(self, animal: Animal, kennel: Int) -> i128 {
  group = @groups[@group_of[kennel]]
  if animal.needs_isolation(@today) { return group.places }
  if group.is_open { i128.min_value() } else { -group.places }
}

fn Board.options_for(self, animal: Animal) -> List<Int> {
  var options = List<Int>()
  for kennel in 0..@kennels.size {
    if @fits(animal, kennel) { options.push(kennel) }
  }

  options.sorted_by(kennel => @cost(animal, kennel))
}

fn Board.conflict(self, animal: Animal, kennel: Int) -> Conflict? {
  rules.find_conflict(
    Stay { animal, kennel: @kennels[kennel] },
    @groups[@group_of[kennel]].stays,
    @today,
  )
}

fn Board.fits(self, animal: Animal, kennel: Int) -> Bool { @conflict(animal, kennel) is none }

fn Board.add(edit self, animal: Animal, kennel: Int) {
  @groups[@group_of[kennel]].stays.push(Stay { animal, kennel: @kennels[kennel] })
}

fn Board.remove(edit self, animal: Animal, kennel: Int) {
  @groups[@group_of[kennel]].stays.retain(stay => stay.animal != animal)
}

// The places in a kennel's whole airflow group.
fn Board.places_around(self, kennel: Int) -> i128 { @groups[@group_of[kennel]].places }

// A move is only offered to an airflow group with more places.
fn Board.is_offered(self, from: Int, to: Int) -> Bool { @places_around(to) > @places_around(from) }

fn Board.may_follow(self, from: Int, to: Int) -> Bool { to == from or @is_offered(from, to) }

fn Board.has_exit(self, from: Int, exits: [Int]) -> Bool { exits.any(to => @may_follow(from, to)) }
