part of planner

// What the planner places, and how it gives each the best kennel that's left.

type Newcomer {
  // In a plan with moves, its dates may be those of one leg of its stay.
  animal: Animal,
  leg: Leg = :whole,
  // The kennels that it could have if it were the only newcomer, best first.
  options: List<Int>,
  kennel: Int? = none,
  was_cut_short: Bool = false,
}

type Leg =
  // An animal that won't move.
  | whole
  // A waiting animal's quarantine. The next newcomer in the list is the rest of its stay.
  | quarantine
  | after_quarantine
  // The rest of the stay of an animal that already has this kennel for its quarantine.
  | after_staying_in(Int)
  // The days from today of an animal that has finished its quarantine, and has this kennel.
  | finished_in(Int)

// The position of each waiting animal's first leg, in turn.
fn first_legs(legs: [Newcomer]) -> List<Int> {
  positions(legs).filter(at => legs[at].leg is :whole | :quarantine)
}

fn positions(legs: [Newcomer]) -> List<Int> { List.filled_by(legs.size, at => at) }

fn last_leg(legs: [Newcomer], at: Int) -> Int {
  if legs[at].leg is :quarantine { at + 1 } else { at }
}

// The kennel that a leg would move from, if it comes after a quarantine that has one.
fn origin(legs: [Newcomer], at: Int) -> Int? {
  match legs[at].leg {
    :whole | :quarantine => none
    :after_quarantine => legs[at - 1].kennel
    :after_staying_in(kennel) | :finished_in(kennel) => kennel
  }
}

// Whether a leg has no kennel, and any quarantine before it has one.
fn is_next_to_place(legs: [Newcomer], at: Int) -> Bool {
  legs[at].kennel is none
    and (legs[at].leg is not :after_quarantine or legs[at - 1].kennel is not none)
}

fn Newcomer.is_moving_today(self) -> Bool {
  @leg is :finished_in(from) and @kennel is some(to) and to != from
}

fn Newcomer.has_to_stay(self) -> Bool { @leg is :finished_in(from) and @options == [from] }

fn Board.lift(edit self, edit newcomer: Newcomer) {
  if newcomer.kennel.take() is some(kennel) { @remove(newcomer.animal, kennel) }
}

fn Board.put(edit self, edit newcomer: Newcomer, kennel: Int) {
  @lift(edit newcomer)
  @add(newcomer.animal, kennel)
  newcomer.kennel = kennel
}

// Gives a newcomer the best kennel that's left, or returns false if there's none. A quarantine is
// placed along with the leg after it, which stays put if it can.
fn Board.place(edit self, edit newcomers: List<Newcomer>, at: Int) -> Bool {
  for index in at..=last_leg(newcomers, at) {
    kennel = @best_kennel(newcomers, index) else return false
    @put(edit newcomers[index], kennel)
  }

  true
}

fn Board.best_kennel(self, newcomers: [Newcomer], at: Int) -> Int? {
  newcomer = newcomers[at]
  if origin(newcomers, at) is some(from) {
    return if @fits(newcomer.animal, from) { from } else { @best_move(newcomer, from) }
  }

  if newcomer.leg is :whole {
    return try newcomer.options.first_where(option => @fits(newcomer.animal, option))
  }

  exits = @free_options(newcomers[at + 1])
  try newcomer.options.first_where(
    option => @fits(newcomer.animal, option) and @has_exit(option, exits)
  )
}

fn Board.best_move(self, newcomer: Newcomer, from: Int) -> Int? {
  try newcomer.options.first_where(to => @is_offered(from, to) and @fits(newcomer.animal, to))
}

// The options that are still safe for a newcomer that's off the board.
fn Board.free_options(self, newcomer: Newcomer) -> List<Int> {
  newcomer.options.filter(kennel => @fits(newcomer.animal, kennel))
}

// Gives each newcomer the best kennel that the others leave it, as the plan's reasons say it has.
// A reshuffle doesn't see to that, and any rearrangement may leave room for an animal whose own
// search was cut short. Returns whether anyone's kennel changed.
fn Board.settle(edit self, edit newcomers: List<Newcomer>) -> Bool {
  // An animal only ever moves to a better option, so there can't be more moves than options.
  for pass in 0..=newcomers.sum(newcomer => newcomer.options.size) {
    var has_moved = false
    for at in first_legs(newcomers) {
      if @place_again(edit newcomers, at) { has_moved = true }
    }

    if not has_moved { return pass > 0 }
  }

  true
}

// Returns whether the newcomer got a better kennel. If it didn't, it keeps any move that it had.
fn Board.place_again(edit self, edit newcomers: List<Newcomer>, at: Int) -> Bool {
  last = last_leg(newcomers, at)
  before = newcomers[at].kennel
  last_before = newcomers[last].kennel
  for index in at..=last { @lift(edit newcomers[index]) }
  if @place(edit newcomers, at) and newcomers[at].kennel != before { return true }
  if last != at and last_before is some(kennel) { @put(edit newcomers[last], kennel) }
  false
}
