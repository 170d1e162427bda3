// Chooses kennels for the animals that are waiting. It only proposes: the shelter checks each stay
// again before it takes it.

import time { DayNumber }
import ./animal { Animal }
import ./plan { Outcome, Plan, Proposal, Reason, Rejection }
import ./rules { Conflict, Kennel, Stay }

// No rule reaches from one airflow group to another, so each is checked by itself.
type Group {
  stays: List<Stay> = [],
  // The total capacity of its kennels.
  places: i128 = 0,
  // Whether it had an animal that needs no isolation before the planning began.
  is_open: Bool = false,
}

// The shelter as it would be with the choices so far. A kennel is known by its index.
type Board { today: DayNumber, kennels: List<Kennel>, group_of: List<Int>, groups: List<Group> }

type Newcomer {
  animal: Animal,
  // The kennels that it could have if it were the only newcomer, best first.
  options: List<Int>,
  kennel: Int? = none,
  was_cut_short: Bool = false,
}

type Search = found(List<Int>) | impossible | cut_short

pub fn propose(
  today: DayNumber,
  kennels: [Kennel],
  stays: [Stay],
  waiting: [Animal],
  max_tries: Size,
) -> Plan {
  var board = Board.new(today, kennels, stays)
  in_turn = waiting.sorted_by(
    animal => (max(animal.first_day(), today), not needs_isolation(animal, today))
  )
  var newcomers = in_turn.map(animal => Newcomer { animal, options: board.options_for(animal) })
  for at in 0..newcomers.size {
    if not board.place(edit newcomers[at]) { board.make_room(edit newcomers, at, max_tries) }
  }

  // A later rearrangement may have left room for an animal whose own search was cut short.
  for edit newcomer in newcomers {
    if newcomer.was_cut_short { _ = board.place(edit newcomer) }
  }

  var proposals = List<Proposal>()
  for newcomer in newcomers { proposals.push(board.explain(newcomer)) }
  Plan { proposals }
}

fn needs_isolation(animal: Animal, today: DayNumber) -> Bool {
  animal.is_quarantined(max(animal.first_day(), today))
}

fn Board.new(today: DayNumber, kennels: [Kennel], stays: [Stay]) -> Board {
  var indexes = Map<Text, Int>(), group_of = List<Int>(), groups = List<Group>()
  for kennel in kennels {
    index = indexes.get_or_insert(kennel.airflow_group, groups.size)
    if index == groups.size { groups.push(Group {}) }
    groups[index].places += kennel.capacity
    group_of.push(index)
  }

  for stay in stays {
    index = indexes.get(stay.kennel.airflow_group) else panic("a stay is in one of the kennels")
    groups[index].stays.push(stay)
    if not needs_isolation(stay.animal, today) { groups[index].is_open = true }
  }

  Board { today, kennels, group_of, groups }
}

// Lower is better. A quarantine closes a whole airflow group, so it takes the smallest. Other
// animals keep out of its way, in a group that's open already, or else in the largest.
fn Board.cost(self, animal: Animal, kennel: Int) -> i128 {
  group = @groups[@group_of[kennel]]
  if needs_isolation(animal, @today) { return group.places }
  if group.is_open { i128.min_value() } else { -group.places }
}

fn Board.options_for(self, animal: Animal) -> List<Int> {
  var options = List<Int>()
  for kennel in 0..@kennels.size {
    if @conflict(animal, kennel) is none { options.push(kennel) }
  }

  options.sorted_by(kennel => @cost(animal, kennel))
}

fn Board.conflict(self, animal: Animal, kennel: Int) -> Conflict? {
  rules.find_conflict(
    Stay { animal, kennel: @kennels[kennel] },
    @groups[@group_of[kennel]].stays,
    @today,
  )
}

fn Board.add(edit self, animal: Animal, kennel: Int) {
  @groups[@group_of[kennel]].stays.push(Stay { animal, kennel: @kennels[kennel] })
}

fn Board.remove(edit self, animal: Animal, kennel: Int) {
  @groups[@group_of[kennel]].stays.retain(stay => stay.animal.name != animal.name)
}

// Gives a newcomer the best kennel that's left, or returns false if there's none.
fn Board.place(edit self, edit newcomer: Newcomer) -> Bool {
  kennel = newcomer.options.first_where(option => @conflict(newcomer.animal, option) is none)
    else return false
  @add(newcomer.animal, kennel)
  newcomer.kennel = kennel
  true
}

// Tries to fit in the newcomer at `at` by choosing again for all that were placed before it. None
// of those ends up without a kennel.
fn Board.make_room(edit self, edit newcomers: List<Newcomer>, at: Int, max_tries: Size) {
  if newcomers[at].options.is_empty() { return }
  var order = List<Int>()
  for index in 0..=at {
    if index == at or newcomers[index].kennel is not none { order.push(index) }
  }

  // Quarantines are the hardest to fit, so a search that starts with them fails soonest.
  order.sort_by(index => not needs_isolation(newcomers[index].animal, @today))
  if @is_short_of_air(newcomers, order) { return }

  var trial = copy self
  for newcomer in newcomers {
    if newcomer.kennel is some(kennel) { trial.remove(newcomer.animal, kennel) }
  }

  if trial.is_short_of_places(newcomers, order) { return }
  match trial.search(newcomers, order, max_tries) {
    :found(kennels) => {
      for position, index in order { newcomers[index].kennel = kennels[position] }
      self = trial
    }
    :impossible => {}
    :cut_short => newcomers[at].was_cut_short = true
  }
}

// Two quarantined animals with no day to leave can never have the same airflow group. Running out
// of groups is the usual way to be full, and a search would try every order of them to find that
// out.
fn Board.is_short_of_air(self, newcomers: [Newcomer], order: [Int]) -> Bool {
  var needed = 0, available = Set<Int>()
  for index in order {
    newcomer = newcomers[index]
    if needs_isolation(newcomer.animal, @today) and newcomer.animal.leaves_on is none {
      needed += 1
      for kennel in newcomer.options { available.add(@group_of[kennel]) }
    }
  }

  needed > available.size
}

// The same shortcut for a shelter that's simply full. Animals with no day to leave all end up in it
// at once, so each needs a place of its own. None of the newcomers may be on the board.
fn Board.is_short_of_places(self, newcomers: [Newcomer], order: [Int]) -> Bool {
  var needed = 0, available = Set<Int>()
  for index in order {
    if newcomers[index].animal.leaves_on is none {
      needed += 1
      available.extend(newcomers[index].options)
    }
  }

  var free: i128 = 0
  for index in available {
    kennel = @kennels[index]
    stays = @groups[@group_of[index]].stays
    free += kennel.capacity
      - stays.count(stay => stay.kennel == kennel and stay.animal.leaves_on is none)
  }

  needed > free
}

// Places the newcomers in `order`, each in its best option, and backtracks at a dead end. A try is
// one check of an animal against a kennel.
fn Board.search(edit self, newcomers: [Newcomer], order: [Int], max_tries: Size) -> Search {
  // For each animal that's placed, its kennel and the first of its options that it hasn't tried.
  var kennels = List<Int>(), untried = List<Int>()
  var next_option = 0, tries_left = max_tries
  while kennels.size < order.size {
    decreases 2 * tries_left + kennels.size

    newcomer = newcomers[order[kennels.size]]
    if next_option == newcomer.options.size {
      undone = kennels.pop() else return :impossible
      @remove(newcomers[order[kennels.size]].animal, undone)
      next_option = untried.pop() else panic("the two lists are the same size")
      continue
    }

    if tries_left == 0 { return :cut_short }
    tries_left -= 1
    kennel = newcomer.options[next_option]
    next_option += 1
    if @conflict(newcomer.animal, kennel) is none {
      @add(newcomer.animal, kennel)
      kennels.push(kennel)
      untried.push(next_option)
      next_option = 0
    }
  }

  :found(kennels)
}

fn Board.explain(edit self, newcomer: Newcomer) -> Proposal {
  animal = newcomer.animal

  // It's lifted off the board meanwhile, so that it isn't found to be in its own way.
  if newcomer.kennel is some(chosen) { @remove(animal, chosen) }
  var rejected = List<Rejection>()
  for index, kennel in @kennels {
    if newcomer.kennel == index { continue }
    rejected.push(Rejection { kennel: kennel.name, reason: @reason_against(index, newcomer) })
  }

  if newcomer.kennel is some(chosen) { @add(animal, chosen) }
  outcome: Outcome = match newcomer.kennel {
    some(chosen) => :kennel(@kennels[chosen].name)
    none => if newcomer.was_cut_short { :none_found } else { :no_room }
  }

  Proposal { animal: animal.name, outcome, rejected }
}

fn Board.reason_against(self, kennel: Int, newcomer: Newcomer) -> Reason {
  animal = newcomer.animal
  if @conflict(animal, kennel) is some(conflict) { return :conflict(conflict) }

  chosen = newcomer.kennel else panic("an animal is only left out if no kennel is safe for it")
  if @cost(animal, kennel) == @cost(animal, chosen) { return :listed_later }
  if needs_isolation(animal, @today) { :closes_larger_group } else { :better_for_quarantine }
}
