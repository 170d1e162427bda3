part of planner

// Makes room for an animal that has no kennel left, by choosing again for the others.

type Search = found(List<Int>) | impossible | cut_short

// A reshuffle compares from one to this many kennels for an animal that's stuck. Comparing them all
// would always pick the least upheaval, and so never swap two full kennels.
const most_compared = 12

// Tries to fit in the leg at `at` by choosing again for all that have been placed. None of those
// ends up without a kennel.
fn Draft.make_room(edit self, at: Int) {
  if @legs[at].options.is_empty() { return }
  own = @legs_from(at)
  order = @positions()
    .filter(index => own.has(index) or @legs[index].kennel is not none)
    .sorted_by(index => @search_rank(index))

  // The others all fit, so any shortage is during this animal's stay.
  for day in own.flat_map(index => first_and_last_days(@legs[index].animal, @board.today)) {
    present = order.filter(index => @legs[index].animal.is_present(day))
    if @board.is_short_of_air(@legs, present) or @board.is_short_of_places(@legs, present, day) {
      return
    }
  }

  var trial = copy @board
  for edit group in trial.groups { group.stays.truncate(group.resident_count) }
  match trial.search(@legs, order, @max_tries) {
    :found(kennels) => {
      for position, index in order { @legs[index].kennel = kennels[position] }
      @board = trial
    }
    :impossible => {}
    :cut_short => {
      @legs[at].was_cut_short = true
      @reshuffle(at)
    }
  }
}

// A search fails soonest if it starts with the legs that are hardest to fit. First come those that
// could move today but have nowhere else to go, and then the quarantines.
fn Draft.search_rank(self, at: Int) -> Int {
  if @would_move_today(at) and @legs[at].options.size == 1 { return 0 }
  if @legs[at].animal.needs_isolation(@board.today) { 1 } else { 2 }
}

fn first_and_last_days(animal: Animal, today: DayNumber) -> List<Int> {
  last_day: Int = animal.leaves_on?.day_number() else Int.max_value()
  [max(animal.first_day(), today), last_day]
}

// `present` has legs that are all in the shelter on one day. No two of them that need
// isolation can have the same airflow group, since the later one would be in quarantine when they
// met. Running out of groups is the usual way to be full, and a search would try every order of
// them to find that out.
fn Board.is_short_of_air(self, legs: [Leg], present: [Int]) -> Bool {
  var needed = 0, available = Set<Int>()
  for index in present {
    leg = legs[index]
    if leg.animal.needs_isolation(@today) {
      needed += 1
      for kennel in leg.options { available.add(@group_of[kennel]) }
    }
  }

  needed > available.size
}

// The same shortcut for a shelter that's simply full, since each needs a place of its own that day.
fn Board.is_short_of_places(self, legs: [Leg], present: [Int], day: Int) -> Bool {
  var available = Set<Int>()
  for index in present { available.extend(legs[index].options) }

  var free: i128 = 0
  for index in available {
    kennel = @kennels[index]
    free += kennel.capacity - @groups[@group_of[index]].residents()
      .count(stay => stay.kennel == kennel and stay.animal.is_present(day))
  }

  present.size > free
}

// Places the legs in `order`, each in its best option, and backtracks at a dead end. A try is
// one check of an animal against a kennel.
fn Board.search(edit self, legs: [Leg], order: [Int], max_tries: Int) -> Search {
  // For each animal that's placed, its kennel and the first of its options that it hasn't tried.
  var kennels = List<Int>(), untried = List<Int>()
  var next_option = 0, tries_left = max_tries

  // The latest choice for each leg. A quarantine is ahead of the rest of its stay.
  var chosen = List.filled(legs.size, 0)
  while kennels.size < order.size {
    decreases 2 * tries_left + kennels.size

    at = order[kennels.size]
    leg = legs[at]
    if next_option == leg.options.size {
      undone = kennels.pop() else return :impossible
      @remove(legs[order[kennels.size]].animal, undone)
      next_option = untried.pop() else panic("the two lists are the same size")
      continue
    }

    if tries_left <= 0 { return :cut_short }
    tries_left -= 1
    kennel = leg.options[next_option]
    next_option += 1
    if leg.kind is :after_quarantine(quarantine) and not @may_follow(chosen[quarantine], kennel) {
      continue
    }

    if @fits(leg.animal, kennel) {
      @add(leg.animal, kennel)
      chosen[at] = kennel
      kennels.push(kennel)
      untried.push(next_option)
      next_option = 0
    }
  }

  :found(kennels)
}

// `search` undoes its latest choices first, so it seldom gets back to an early mistake. This goes
// straight to the legs that are in the way: it gives their kennel to the one that's stuck, and then
// places them likewise. It changes nothing unless they all end up with a kennel.
fn Draft.reshuffle(edit self, at: Int) {
  var trial = copy self
  var unhoused = Deque<Int>(), times_stuck = Map<Text, Int>(), tries_left = @max_tries
  unhoused.push_back(at)

  // The seed is fixed, so that the same shelter always gets the same plan.
  var rng = random.new(0)
  while unhoused.pop_front() is some(index) {
    decreases tries_left

    tries = max(trial.legs[index].options.size, 1)
    if tries > tries_left { return }
    tries_left -= tries
    if not trial.is_next_to_place(index) or trial.place(index) { continue }

    // An animal that's often stuck is hard to house, so it's the last to be turned out again.
    animal = copy trial.legs[index].animal
    times_stuck.increment(animal.name)
    from = trial.origin(index)
    options = trial.legs[index].options.filter(
      to => from is not some(its) or trial.board.may_follow(its, to)
    )
    compared = rng.sample(options, 1 + rng.below(most_compared))
    kennel = compared.min_by(
      option => trial.board.in_the_way(animal, option)
        .sum(other => 1 + (times_stuck.get(other.name) else 0))
    ) else panic("only an animal that has options gets here")

    turned_out = trial.board.in_the_way(animal, kennel)
    for other in 0..trial.legs.size {
      if not turned_out.has(trial.legs[other].animal) { continue }
      for leg in trial.legs_from(other) { trial.lift(leg) }
      unhoused.push_back(other)
    }

    trial.put(index, kennel)
    if trial.legs[index].kind is :quarantine(rest) { unhoused.push_back(rest) }
  }

  self = trial
}

// Whether a leg has no kennel, and any quarantine before it has one.
fn Draft.is_next_to_place(self, at: Int) -> Bool {
  @legs[at].kennel is none
    and (@legs[at].kind is not :after_quarantine(_) or @origin(at) is not none)
}

// The legs that have to go for an animal to have one of its options. Where either of two could
// stay, the one that was added later does, so that two animals don't keep turning each other out.
fn Board.in_the_way(self, animal: Animal, kennel: Int) -> List<Animal> {
  group = @groups[@group_of[kennel]]
  var kept = group.residents().filter(stay => stay.kennel == @kennels[kennel])
  kept.push(Stay { animal, kennel: @kennels[kennel] })

  var animals = List<Animal>()
  for stay in reverse group.stays[group.resident_count..] {
    if rules.find_conflict(stay, kept, @today) is not none {
      animals.push(stay.animal)
    } else if stay.kennel == @kennels[kennel] {
      kept.push(stay)
    }
  }

  animals
}
