part of planner

// The three stages of a draft with moves: it houses the waiting animals, moves as few others today
// as that allows, and then gives everyone the best kennel and move that are left.

// Gives each waiting animal its turn. Between turns, the only moves on the board are those that one
// of them depends on, so that no other takes a place from an animal whose turn is later.
fn Draft.house_the_waiting(edit self, request: Request) {
  for at in copy @turns {
    // A quarantine takes the smallest group that a move can free. Other animals seldom need one.
    if not @legs[at].animal.needs_isolation(@board.today) and @place(at) { continue }

    // A move for today is only made for an animal that has no kennel without one.
    ahead = @movers_ahead_of(at)
    after_today = ahead.filter(other => not @would_move_today(other))
    if @place_after_moves(at, after_today) { continue }
    if ahead != after_today and @place_after_moves(at, ahead) { continue }

    @make_room(at)
    @withdraw_spare_moves()
  }

  @settle_if_cut_short()

  // A search that gave up may have been kept from a kennel by the moves of earlier animals.
  if @turns.any(at => @legs[at].kennel is none and @legs[at].was_cut_short) {
    ordinary = Draft.ordinary(request)
    if ordinary.who_is_housed() > @who_is_housed() { @take_over(ordinary) }
  }
}

// The movers that are staying put, and choose before a waiting animal's own move. If it can have
// none, they're those that could be out of their kennels by its arrival.
fn Draft.movers_ahead_of(self, at: Int) -> List<Int> {
  @possible_movers().filter(other => {
    is_ahead = if @legs[at].kind is :quarantine(rest) {
      @legs[other].move_turn() < @legs[rest].move_turn()
    } else {
      @legs[other].animal.first_day() <= @legs[at].animal.first_day()
    }

    is_ahead and not @is_moving(other)
  })
}

// Places a waiting animal, and keeps whichever of these movers' moves it depends on. They're tried
// in their own order, so that those are the earliest ones.
fn Draft.place_after_moves(edit self, at: Int, in_turn: [Int]) -> Bool {
  _ = @offer_moves(in_turn)
  is_placed = @place(at)
  @withdraw_spare_moves()
  is_placed or @place(at)
}

// Takes over the choices of an ordinary draft, in which everyone stays put.
fn Draft.take_over(edit self, ordinary: Draft) {
  @start_over()
  @is_taken_over = true
  for turn, at in copy @turns {
    kennel = ordinary.legs[ordinary.turns[turn]].kennel else continue
    for leg in @legs_from(at) { @put(leg, kennel) }
  }
}

// A search takes the first way that it finds, which may move more animals today than it has to. So
// each stays put, if the others can all be housed around it with no new move for today.
fn Draft.move_fewest_today(edit self) {
  for at in @movers() {
    if not @is_moving_today(at) { continue }
    var trial = copy self
    trial.lift(at)
    for index in 0..trial.legs.size {
      if trial.would_move_today(index) and not trial.is_moving(index) {
        trial.legs[index].options = [trial.origin(index) else panic("its animal is housed")]
      }
    }

    if not trial.place(at) { trial.make_room(at) }
    if trial.legs[at].kennel is none { continue }

    // The trial's options were narrowed, so only its choices are kept.
    for index, edit leg in @legs { leg.kennel = trial.legs[index].kennel }
    @board = take trial.board
  }
}

// Each pass but the last gives a waiting animal a kennel or a better one, or does without a move
// for today.
fn Draft.choose_the_best(edit self) {
  loop {
    @choose_moves()
    if not @settle() and not @give_up_spare_moves() { return }
  }
}

// Chooses every move again, earliest first, around the kennels that the waiting animals have. A
// mover only goes without its best choice to leave a kennel for a later one that can't stay put.
fn Draft.choose_moves(edit self) {
  in_turn = @movers()
  var trial = copy self
  for at in in_turn { trial.lift(at) }
  choosers = in_turn.map(at => {
    leg = @legs[at]
    from = @origin(at) else panic("it's a mover")
    options = leg.options.filter(to => @board.is_offered(from, to)) + [from]
    Leg { animal: leg.animal, options: options.filter(to => trial.board.fits(leg.animal, to)) }
  })

  // Only the tries that go beyond a first choice for each count against the limit.
  tries = @max_tries + choosers.sum(chooser => chooser.options.size)
  order = List.filled_by(choosers.size, turn => turn)
  if trial.board.search(choosers, order, tries) is :found(kennels) {
    for turn, at in in_turn { trial.legs[at].kennel = kennels[turn] }
    self = trial
    return
  }

  // The moves that are needed keep their kennels, and the rest choose from what's left.
  @withdraw_spare_moves()
  while @offer_moves(@movers()) {}
}

// Withdraws the moves that nobody depends on, if that houses an animal that there may be room for,
// or does without a move for today. Returns whether it did, and otherwise changes nothing.
fn Draft.give_up_spare_moves(edit self) -> Bool {
  var trial = copy self
  trial.withdraw_spare_moves()
  may_have_room = @may_have_room()
  for turn, at in @turns {
    if may_have_room[turn] and @legs[at].kennel is none { _ = trial.place(at) }
  }

  is_better = trial.who_is_housed() != @who_is_housed()
    or @positions().any(at => @is_moving_today(at) and not trial.is_moving_today(at))
  if is_better { self = trial }
  is_better
}
