part of planner

// What the planner places, and how it gives each the best kennel that's left.

// A stretch of one animal's stay that's spent in one kennel. In an ordinary plan, it's all of it.
type Leg {
  // The animal, with the dates of just this leg.
  animal: Animal,
  kind: LegKind = :whole,
  // The kennels that it could have if it were the only leg, best first.
  options: List<Int>,
  kennel: Int? = none,
  // Whether the search for its kennel ran out of tries.
  was_cut_short: Bool = false,
}

// A leg that comes after a quarantine is a move if it has another kennel, and otherwise its animal
// stays put. The two legs of a waiting animal each hold the other's position.
type LegKind =
  // The stay of a waiting animal that won't move.
  | whole
  | quarantine(rest: Int)
  | after_quarantine(quarantine: Int)
  // The rest of the stay of an animal that already has this kennel. It starts on the first day out
  // of quarantine, or today if that has passed.
  | after_staying_in(kennel: Int)

// A plan in the making. A leg is known by its position, and is on the board if it has a kennel.
type Draft {
  board: Board,
  legs: List<Leg> = [],
  // The position of each waiting animal's first leg, in the order of their turns.
  turns: List<Int> = [],
  max_tries: Size,
  // Whether its kennels came from another draft, and so not from its own searches.
  is_taken_over: Bool = false,
}

// The planner works around the `fixed` stays, and never changes them.
fn Draft.new(request: Request, fixed: [Stay]) -> Draft {
  Draft { board: Board.new(request.today, request.kennels, fixed), max_tries: request.max_tries }
}

fn Draft.add_whole_stay(edit self, animal: Animal) {
  @turns.push(@legs.size)
  @legs.push(Leg { animal, options: @board.options_for(animal) })
}

fn Draft.positions(self) -> List<Int> { List.filled_by(@legs.size, at => at) }

// For each waiting animal, in turn, whether there may be room for it even if it has no kennel.
// Otherwise it has no option at all, or its search here tried every way.
fn Draft.may_have_room(self) -> List<Bool> {
  if @is_taken_over { @who_has_options() } else { @turns.map(at => @legs[at].was_cut_short) }
}

fn Draft.who_has_options(self) -> List<Bool> { @turns.map(at => not @legs[at].options.is_empty()) }

// A leg, and any that follows it in the same stay.
fn Draft.legs_from(self, at: Int) -> List<Int> {
  if @legs[at].kind is :quarantine(rest) { [at, rest] } else { [at] }
}

// The kennel that a leg would move from, if it comes after a quarantine that has one.
fn Draft.origin(self, at: Int) -> Int? {
  match @legs[at].kind {
    :whole | :quarantine(_) => none
    :after_quarantine(quarantine) => @legs[quarantine].kennel
    :after_staying_in(kennel) => kennel
  }
}

// Whether the leg follows a quarantine that's over, so that its move would be made today.
fn Draft.would_move_today(self, at: Int) -> Bool {
  @legs[at].kind is :after_staying_in(_) and @legs[at].animal.first_day() == @board.today
}

fn Draft.lift(edit self, at: Int) {
  if @legs[at].kennel.take() is some(kennel) { @board.remove(@legs[at].animal, kennel) }
}

fn Draft.put(edit self, at: Int, kennel: Int) {
  @lift(at)
  @board.add(@legs[at].animal, kennel)
  @legs[at].kennel = kennel
}

// Gives a leg the best kennel that's left, or returns false if there's none. A quarantine is placed
// along with the leg after it, which stays put if it can.
fn Draft.place(edit self, at: Int) -> Bool {
  for leg in @legs_from(at) {
    kennel = @best_kennel(leg) else return false
    @put(leg, kennel)
  }

  true
}

fn Draft.best_kennel(self, at: Int) -> Int? {
  leg = @legs[at]
  if @origin(at) is some(from) {
    return if @board.fits(leg.animal, from) { from } else { @best_move(at, from) }
  }

  :quarantine(rest) =
    leg.kind else return try leg.options.first_where(option => @board.fits(leg.animal, option))
  exits = @free_options(rest)
  try leg.options.first_where(
    option => @board.fits(leg.animal, option) and @board.has_exit(option, exits)
  )
}

fn Draft.best_move(self, at: Int, from: Int) -> Int? {
  leg = @legs[at]
  try leg.options.first_where(to => @board.is_offered(from, to) and @board.fits(leg.animal, to))
}

// The options that are still safe for a leg that's off the board.
fn Draft.free_options(self, at: Int) -> List<Int> {
  @legs[at].options.filter(kennel => @board.fits(@legs[at].animal, kennel))
}

// A reshuffle doesn't give each animal its best kennel, and any rearrangement may leave room for
// one whose own search was cut short.
fn Draft.settle_if_cut_short(edit self) {
  if @legs.any(leg => leg.was_cut_short) { _ = @settle() }
}

// Gives each waiting animal the best kennel that the others leave it, as the plan's reasons say it
// has. Returns whether anyone's kennel changed.
fn Draft.settle(edit self) -> Bool {
  // An animal only ever moves to a better option, so there can't be more moves than options.
  for pass in 0..=@legs.sum(leg => leg.options.size) {
    var has_moved = false
    for at in copy @turns {
      if @place_again(at) { has_moved = true }
    }

    if not has_moved { return pass > 0 }
  }

  true
}

// Returns whether the animal got a better kennel. If it didn't, it keeps any move that it had.
fn Draft.place_again(edit self, at: Int) -> Bool {
  before = @legs[at].kennel
  rest_before = if @legs[at].kind is :quarantine(rest) { @legs[rest].kennel } else { none }
  for leg in @legs_from(at) { @lift(leg) }
  if @place(at) and @legs[at].kennel != before { return true }
  if @legs[at].kind is :quarantine(rest) and rest_before is some(kennel) { @put(rest, kennel) }
  false
}
