// Chooses kennels for the animals that are waiting. It only proposes: the shelter checks each stay
// again before it takes it.

import random
import time { DayNumber }
import ./animal { Animal }
import ./plan { MoveProposal, Outcome, Plan, Proposal, Reason, Rejection }
import ./rules { Conflict, Kennel, Stay }

part relocation

// No rule reaches from one airflow group to another, so each is checked by itself.
type Group {
  // Those that had their kennels before the planning began, and then newcomers in the order added.
  stays: List<Stay> = [],
  resident_count: Int = 0,
  // The total capacity of its kennels.
  places: i128 = 0,
  // Whether it had an animal that needs no isolation before the planning began.
  is_open: Bool = false,
}

// The shelter as it would be with the choices so far. A kennel is known by its index.
type Board { today: DayNumber, kennels: List<Kennel>, group_of: List<Int>, groups: List<Group> }

type Newcomer {
  // In a plan with moves, its dates may be those of one leg of its stay.
  animal: Animal,
  leg: Leg = :whole,
  // The kennels that it could have if it were the only newcomer, best first.
  options: List<Int>,
  kennel: Int? = none,
  was_cut_short: Bool = false,
}

type Search = found(List<Int>) | impossible | cut_short

// A reshuffle compares from one to this many kennels for an animal that's stuck. Comparing them all
// would always pick the least upheaval, and so never swap two full kennels.
const most_compared = 12

pub fn propose(
  today: DayNumber,
  kennels: [Kennel],
  stays: [Stay],
  waiting: [Animal],
  max_tries: Size,
) -> Plan {
  var board = Board.new(today, kennels, stays)
  newcomers = board.house_all(turns_of(waiting, today), max_tries)

  var proposals = List<Proposal>()
  for at in 0..newcomers.size { proposals.push(board.explain(newcomers, at)) }
  Plan { proposals }
}

fn turns_of(waiting: [Animal], today: DayNumber) -> List<Animal> {
  waiting.sorted_by(animal => (max(animal.first_day(), today), not animal.needs_isolation(today)))
}

fn Board.house_all(edit self, in_turn: [Animal], max_tries: Size) -> List<Newcomer> {
  var newcomers = in_turn.map(animal => Newcomer { animal, options: @options_for(animal) })
  for at in 0..newcomers.size {
    if not @place(edit newcomers, at) { @make_room(edit newcomers, at, max_tries) }
  }

  if newcomers.any(newcomer => newcomer.was_cut_short) { _ = @settle(edit newcomers) }
  newcomers
}

fn Group.residents(self) -> [Stay] { @stays[..@resident_count] }

fn Board.new(today: DayNumber, kennels: [Kennel], stays: [Stay]) -> Board {
  var indexes = Map<Text, Int>(), group_of = List<Int>(), groups = List<Group>()
  for kennel in kennels {
    index = indexes.get_or_insert(kennel.airflow_group, groups.size)
    if index == groups.size { groups.push(Group {}) }
    groups[index].places += kennel.capacity
    group_of.push(index)
  }

  for stay in stays.map(each => each.before_move())
      + stays.filter_map(each => each.after_move(today)) {
    index = indexes.get(stay.kennel.airflow_group) else panic("a stay is in one of the kennels")
    groups[index].stays.push(stay)
    groups[index].resident_count += 1
    if not stay.animal.needs_isolation(today) { groups[index].is_open = true }
  }

  Board { today, kennels, group_of, groups }
}

// Lower is better. A quarantine closes a whole airflow group, so it takes the smallest. Other
// animals keep out of its way, in a group that's open already, or else in the largest.
fn Board.cost(self, animal: Animal, kennel: Int) -> i128 {
  group = @groups[@group_of[kennel]]
  if animal.needs_isolation(@today) { return group.places }
  if group.is_open { i128.min_value() } else { -group.places }
}

fn Board.options_for(self, animal: Animal) -> List<Int> {
  var options = List<Int>()
  for kennel in 0..@kennels.size {
    if @fits(animal, kennel) { options.push(kennel) }
  }

  options.sorted_by(kennel => @cost(animal, kennel))
}

fn Board.conflict(self, animal: Animal, kennel: Int) -> Conflict? {
  rules.find_conflict(
    Stay { animal, kennel: @kennels[kennel] },
    @groups[@group_of[kennel]].stays,
    @today,
  )
}

fn Board.fits(self, animal: Animal, kennel: Int) -> Bool { @conflict(animal, kennel) is none }

fn Board.add(edit self, animal: Animal, kennel: Int) {
  @groups[@group_of[kennel]].stays.push(Stay { animal, kennel: @kennels[kennel] })
}

fn Board.remove(edit self, animal: Animal, kennel: Int) {
  @groups[@group_of[kennel]].stays.retain(stay => stay.animal != animal)
}

fn Board.lift(edit self, edit newcomer: Newcomer) {
  if newcomer.kennel.take() is some(kennel) { @remove(newcomer.animal, kennel) }
}

fn Board.put(edit self, edit newcomer: Newcomer, kennel: Int) {
  @lift(edit newcomer)
  @add(newcomer.animal, kennel)
  newcomer.kennel = kennel
}

// Gives a newcomer the best kennel that's left, or returns false if there's none. A quarantine is
// placed along with the leg after it, which stays put if it can.
fn Board.place(edit self, edit newcomers: List<Newcomer>, at: Int) -> Bool {
  for index in at..=last_leg(newcomers, at) {
    kennel = @best_kennel(newcomers, index) else return false
    @put(edit newcomers[index], kennel)
  }

  true
}

fn Board.best_kennel(self, newcomers: [Newcomer], at: Int) -> Int? {
  newcomer = newcomers[at]
  if origin(newcomers, at) is some(from) {
    return if @fits(newcomer.animal, from) { from } else { @best_move(newcomer, from) }
  }

  if newcomer.leg is :whole {
    return try newcomer.options.first_where(option => @fits(newcomer.animal, option))
  }

  exits = @free_options(newcomers[at + 1])
  try newcomer.options.first_where(
    option => @fits(newcomer.animal, option) and @has_exit(option, exits)
  )
}

// Tries to fit in the newcomer at `at` by choosing again for all that have been placed. None of
// those ends up without a kennel.
fn Board.make_room(edit self, edit newcomers: List<Newcomer>, at: Int, max_tries: Size) {
  if newcomers[at].options.is_empty() { return }
  last = last_leg(newcomers, at)
  var order = List<Int>()
  for index, newcomer in newcomers {
    if at <= index <= last or newcomer.kennel is not none { order.push(index) }
  }

  // Quarantines are the hardest to fit, so a search that starts with them fails soonest. Those that
  // have to stay where they are leave nothing to choose, and go ahead even of them.
  order.sort_by(
    index => (
      not newcomers[index].has_to_stay(),
      not newcomers[index].animal.needs_isolation(@today),
    )
  )

  // The others all fit, so any shortage is during this animal's stay.
  for day in newcomers[at..last + 1].flat_map(leg => first_and_last_days(leg.animal, @today)) {
    present = order.filter(index => newcomers[index].animal.is_present(day))
    if @is_short_of_air(newcomers, present) or @is_short_of_places(newcomers, present, day) {
      return
    }
  }

  var trial = copy self
  for edit group in trial.groups { group.stays.truncate(group.resident_count) }
  match trial.search(newcomers, order, max_tries) {
    :found(kennels) => {
      for position, index in order { newcomers[index].kennel = kennels[position] }
      self = trial
    }
    :impossible => {}
    :cut_short => {
      newcomers[at].was_cut_short = true
      @reshuffle(edit newcomers, at, max_tries)
    }
  }
}

fn first_and_last_days(animal: Animal, today: DayNumber) -> List<Int> {
  last_day: Int = animal.leaves_on?.day_number() else Int.max_value()
  [max(animal.first_day(), today), last_day]
}

// `present` has newcomers that are all in the shelter on one day. No two of them that need
// isolation can have the same airflow group, since the later one would be in quarantine when they
// met. Running out of groups is the usual way to be full, and a search would try every order of
// them to find that out.
fn Board.is_short_of_air(self, newcomers: [Newcomer], present: [Int]) -> Bool {
  var needed = 0, available = Set<Int>()
  for index in present {
    newcomer = newcomers[index]
    if newcomer.animal.needs_isolation(@today) {
      needed += 1
      for kennel in newcomer.options { available.add(@group_of[kennel]) }
    }
  }

  needed > available.size
}

// The same shortcut for a shelter that's simply full, since each needs a place of its own that day.
fn Board.is_short_of_places(self, newcomers: [Newcomer], present: [Int], day: Int) -> Bool {
  var available = Set<Int>()
  for index in present { available.extend(newcomers[index].options) }

  var free: i128 = 0
  for index in available {
    kennel = @kennels[index]
    free += kennel.capacity - @groups[@group_of[index]].residents()
      .count(stay => stay.kennel == kennel and stay.animal.is_present(day))
  }

  present.size > free
}

// Places the newcomers in `order`, each in its best option, and backtracks at a dead end. A try is
// one check of an animal against a kennel.
fn Board.search(edit self, newcomers: [Newcomer], order: [Int], max_tries: Int) -> Search {
  // For each animal that's placed, its kennel and the first of its options that it hasn't tried.
  var kennels = List<Int>(), untried = List<Int>()
  var next_option = 0, tries_left = max_tries

  // The latest choice for each newcomer. A quarantine is ahead of the leg that follows it.
  var chosen = List.filled(newcomers.size, 0)
  while kennels.size < order.size {
    decreases 2 * tries_left + kennels.size

    at = order[kennels.size]
    newcomer = newcomers[at]
    if next_option == newcomer.options.size {
      undone = kennels.pop() else return :impossible
      @remove(newcomers[order[kennels.size]].animal, undone)
      next_option = untried.pop() else panic("the two lists are the same size")
      continue
    }

    if tries_left <= 0 { return :cut_short }
    tries_left -= 1
    kennel = newcomer.options[next_option]
    next_option += 1
    if newcomer.leg is :after_quarantine and not @may_follow(chosen[at - 1], kennel) { continue }
    if @fits(newcomer.animal, kennel) {
      @add(newcomer.animal, kennel)
      chosen[at] = kennel
      kennels.push(kennel)
      untried.push(next_option)
      next_option = 0
    }
  }

  :found(kennels)
}

// `search` undoes its latest choices first, so it seldom gets back to an early mistake. This goes
// straight to the newcomers that are in the way: it gives their kennel to the one that's stuck, and
// then houses them likewise. It changes nothing unless they all end up with a kennel.
fn Board.reshuffle(edit self, edit newcomers: List<Newcomer>, at: Int, max_tries: Size) {
  var board = copy self, shuffled = copy newcomers
  var unhoused = Deque<Int>(), times_stuck = Map<Text, Int>(), tries_left = max_tries
  unhoused.push_back(at)

  // The seed is fixed, so that the same shelter always gets the same plan.
  var rng = random.new(0)
  while unhoused.pop_front() is some(index) {
    decreases tries_left

    tries = max(shuffled[index].options.size, 1)
    if tries > tries_left { return }
    tries_left -= tries
    if not is_next_to_place(shuffled, index) or board.place(edit shuffled, index) { continue }

    // An animal that's often stuck is hard to house, so it's the last to be turned out again.
    animal = copy shuffled[index].animal
    times_stuck.increment(animal.name)
    from = origin(shuffled, index)
    options =
      shuffled[index].options.filter(to => from is not some(its) or board.may_follow(its, to))
    compared = rng.sample(options, 1 + rng.below(most_compared))
    kennel = compared.min_by(
      option => board.in_the_way(animal, option)
        .sum(other => 1 + (times_stuck.get(other.name) else 0))
    ) else panic("only an animal that has options gets here")

    turned_out = board.in_the_way(animal, kennel)
    for other in 0..shuffled.size {
      if not turned_out.has(shuffled[other].animal) { continue }
      for leg in other..=last_leg(shuffled, other) { board.lift(edit shuffled[leg]) }
      unhoused.push_back(other)
    }

    board.put(edit shuffled[index], kennel)
    if shuffled[index].leg is :quarantine { unhoused.push_back(index + 1) }
  }

  self = board
  newcomers = shuffled
}

// The newcomers that have to go for an animal to have one of its options. Where either of two could
// stay, the one that was added later does, so that two animals don't keep turning each other out.
fn Board.in_the_way(self, animal: Animal, kennel: Int) -> List<Animal> {
  group = @groups[@group_of[kennel]]
  var kept = group.residents().filter(stay => stay.kennel == @kennels[kennel])
  kept.push(Stay { animal, kennel: @kennels[kennel] })

  var animals = List<Animal>()
  for stay in reverse group.stays[group.resident_count..] {
    if rules.find_conflict(stay, kept, @today) is not none {
      animals.push(stay.animal)
    } else if stay.kennel == @kennels[kennel] {
      kept.push(stay)
    }
  }

  animals
}

// Gives each newcomer the best kennel that the others leave it, as the plan's reasons say it has.
// A reshuffle doesn't see to that, and any rearrangement may leave room for an animal whose own
// search was cut short. Returns whether anyone's kennel changed.
fn Board.settle(edit self, edit newcomers: List<Newcomer>) -> Bool {
  // An animal only ever moves to a better option, so there can't be more moves than options.
  for pass in 0..=newcomers.sum(newcomer => newcomer.options.size) {
    var has_moved = false
    for at in first_legs(newcomers) {
      if @place_again(edit newcomers, at) { has_moved = true }
    }

    if not has_moved { return pass > 0 }
  }

  true
}

// Returns whether the newcomer got a better kennel. If it didn't, it keeps any move that it had.
fn Board.place_again(edit self, edit newcomers: List<Newcomer>, at: Int) -> Bool {
  last = last_leg(newcomers, at)
  before = newcomers[at].kennel
  last_before = newcomers[last].kennel
  for index in at..=last { @lift(edit newcomers[index]) }
  if @place(edit newcomers, at) and newcomers[at].kennel != before { return true }
  if last != at and last_before is some(kennel) { @put(edit newcomers[last], kennel) }
  false
}

fn Board.explain(edit self, newcomers: [Newcomer], at: Int) -> Proposal {
  newcomer = newcomers[at]
  legs = newcomers[at..last_leg(newcomers, at) + 1]

  // It's lifted off the board meanwhile, so that it isn't found to be in its own way.
  for leg in legs {
    if leg.kennel is some(chosen) { @remove(leg.animal, chosen) }
  }

  exits: List<Int> = if legs is [_, rest] { @free_options(rest) } else { [] }
  var rejected = List<Rejection>()
  rejected.reserve(@kennels.size)
  for index, kennel in @kennels {
    if newcomer.kennel == index { continue }

    // A kennel that would do for the quarantine is no use if the animal can neither stay on nor
    // move.
    is_dead_end = legs.size == 2 and @fits(newcomer.animal, index) and not @has_exit(index, exits)
    reason = @reason_against(index, if is_dead_end { legs[1] } else { newcomer })
    rejected.push(Rejection { kennel: kennel.name, reason })
  }

  for leg in legs {
    if leg.kennel is some(chosen) { @add(leg.animal, chosen) }
  }

  outcome: Outcome = match newcomer.kennel {
    some(chosen) => :kennel(@kennels[chosen].name)
    none => if newcomer.was_cut_short { :none_found } else { :no_room }
  }

  Proposal { animal: newcomer.animal.name, outcome, rejected }
}

fn Board.reason_against(self, kennel: Int, newcomer: Newcomer) -> Reason {
  animal = newcomer.animal
  if @conflict(animal, kennel) is some(conflict) { return :conflict(conflict) }

  chosen = newcomer.kennel else panic("an animal is only left out if no kennel is safe for it")
  if @cost(animal, kennel) == @cost(animal, chosen) { return :listed_later }
  if animal.needs_isolation(@today) { :closes_larger_group } else { :better_for_quarantine }
}
