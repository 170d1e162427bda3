part of planner

// Plans with moves. An animal that could move is split into two legs, its quarantine and its days
// after that, and the planner places each as it would a newcomer. The second always needs a kennel
// too: it's a move if that's another one, and otherwise the animal stays put.

pub fn propose_with_moves(
  today: DayNumber,
  kennels: [Kennel],
  stays: [Stay],
  waiting: [Animal],
  max_tries: Size,
) -> Plan {
  in_turn = turns_of(waiting, today)
  seeking = stays.filter(stay => stay.moves_to is none and stay.animal.can_be_booked_a_move(today))
  var (board, legs) = arrange(today, kennels, stays, seeking, in_turn, max_tries)

  // Moves for today are a last resort, so they're only tried if that leaves an animal out.
  finished = stays.filter(stay => stay.can_move_today(stays, today))
  if who_is_housed(legs).has(false) and not finished.is_empty() {
    (other_board, other_legs) =
      arrange(today, kennels, stays, seeking + finished, in_turn, max_tries)
    if who_is_housed(other_legs) > who_is_housed(legs) {
      board = other_board
      legs = other_legs
    } else {
      take_verdicts(edit legs, other_legs)
    }
  }

  var proposals = List<Proposal>(), moves = List<MoveProposal>()
  for at in first_legs(legs) { proposals.push(board.explain(legs, at)) }
  for at in movers(legs) { moves.push(board.explain_move(legs, at)) }
  Plan { proposals, moves }
}

// Chooses the kennels and the moves. Of `stays`, only those in `movable` may be given one.
fn arrange(
  today: DayNumber,
  kennels: [Kennel],
  stays: [Stay],
  movable: [Stay],
  in_turn: [Animal],
  max_tries: Size,
) -> (Board, List<Newcomer>) {
  fixed = stays.map(stay => {
    if movable.has(stay) { Stay { ..stay, animal: stay.animal.until_clear() } } else { stay }
  })

  var board = Board.new(today, kennels, fixed)
  var legs = board.split(movable, in_turn)

  board.house_with_moves(edit legs, max_tries)

  // A search that gave up may have been kept from a kennel by the moves of earlier animals.
  if first_legs(legs).any(at => legs[at].kennel is none and legs[at].was_cut_short) {
    var ordinary = Board.new(today, kennels, stays)
    newcomers = ordinary.house_all(in_turn, max_tries)
    if who_is_housed(newcomers) > who_is_housed(legs) { board.follow(edit legs, newcomers) }
  }

  // A search takes the first way that it finds, which may move more animals today than it has to.
  for at in movers(legs) {
    if legs[at].is_moving_today() { board.try_staying_put(edit legs, at, max_tries) }
  }

  // Each pass but the last gives a waiting animal a kennel or a better one, or does without a move
  // for today.
  loop {
    board.choose_moves(edit legs, max_tries)
    if not board.settle(edit legs)
        and not board.house_in_place_of_moves(edit legs)
        and not board.spare_the_finished(edit legs) {
      break
    }
  }

  (board, legs)
}

// Whether each waiting animal has a kennel, in turn. Of two such lists, the greater houses the
// first animal that only one of them does.
fn who_is_housed(legs: [Newcomer]) -> List<Bool> {
  first_legs(legs).map(at => legs[at].kennel is not none)
}

// Only the search that had every move to choose from can tell that there's no room, and only if it
// housed the same animals.
fn take_verdicts(edit legs: List<Newcomer>, with_every_move: [Newcomer]) {
  is_same = who_is_housed(legs) == who_is_housed(with_every_move)
  verdicts = first_legs(with_every_move)
  for turn, at in first_legs(legs) {
    other = with_every_move[verdicts[turn]]
    legs[at].was_cut_short = if is_same {
      other.was_cut_short
    } else {
      not other.options.is_empty()
    }
  }
}

// Makes the legs of the housed animals, who start by staying put, and then those of the waiting.
fn Board.split(edit self, housed: [Stay], in_turn: [Animal]) -> List<Newcomer> {
  var legs = List<Newcomer>()
  for stay in housed {
    from = @kennels.find(stay.kennel) else panic("a stay is in one of the kennels")
    is_finished = stay.animal.has_finished_quarantine(@today)
    animal = stay.animal.once_clear(@today)
    options = @options_for(animal).filter(kennel => @may_follow(from, kennel))
    leg: Leg = if is_finished { :finished_in(from) } else { :after_staying_in(from) }
    legs.push(Newcomer { animal, options, leg })
  }

  for animal in in_turn {
    if not animal.can_be_booked_a_move(@today) {
      legs.push(Newcomer { animal, options: @options_for(animal) })
      continue
    }

    exits = @options_for(animal.once_clear(@today))
    options = @options_for(animal.until_clear()).filter(kennel => @has_exit(kennel, exits))
    legs.push(Newcomer { animal: animal.until_clear(), options, leg: :quarantine })
    legs.push(Newcomer {
      animal: animal.once_clear(@today),
      options: exits,
      leg: :after_quarantine,
    })
  }

  for edit newcomer in legs {
    if newcomer.leg is :after_staying_in(from) | :finished_in(from) { @put(edit newcomer, from) }
  }

  legs
}

// The positions of the legs that the plan seeks a move for, by day and then name. It seeks none for
// an animal that has finished its quarantine and is staying put.
fn movers(legs: [Newcomer]) -> List<Int> {
  possible_movers(legs)
    .filter(at => legs[at].leg is not :finished_in(_) or legs[at].is_moving_today())
}

// The positions of the legs that have a kennel and could be moves, by day and then name.
fn possible_movers(legs: [Newcomer]) -> List<Int> {
  positions(legs).filter(at => origin(legs, at) is not none).sorted_by(at => legs[at].move_turn())
}

fn Newcomer.move_turn(self) -> (Int, Str) { (@animal.first_day(), @animal.name) }

// Gives each waiting animal its turn. Between turns, the only moves on the board are those that one
// of them depends on, so that no other takes a place from an animal whose turn is later.
fn Board.house_with_moves(edit self, edit legs: List<Newcomer>, max_tries: Size) {
  for at in first_legs(legs) {
    // A quarantine takes the smallest group that a move can free. Other animals seldom need one.
    if not legs[at].animal.needs_isolation(@today) and @place(edit legs, at) { continue }

    // A move for today is only made for an animal that has no kennel without one.
    ahead = movers_ahead_of(legs, at)
    after_today = ahead.filter(other => legs[other].leg is not :finished_in(_))
    if @place_after_moves(edit legs, at, after_today) { continue }
    if ahead != after_today and @place_after_moves(edit legs, at, ahead) { continue }

    @make_room(edit legs, at, max_tries)
    @withdraw_spare_moves(edit legs)
  }

  if legs.any(leg => leg.was_cut_short) { _ = @settle(edit legs) }
}

// Places a waiting animal, and keeps whichever of these movers' moves it depends on. They're tried
// in their own order, so that those are the earliest ones.
fn Board.place_after_moves(edit self, edit legs: List<Newcomer>, at: Int, in_turn: [Int]) -> Bool {
  _ = @offer_moves(edit legs, in_turn)
  is_placed = @place(edit legs, at)
  @withdraw_spare_moves(edit legs)
  is_placed or @place(edit legs, at)
}

// The movers that are staying put, and choose before a waiting animal's own move. If it can have
// none, they're those that could be out of their kennels by its arrival.
fn movers_ahead_of(legs: [Newcomer], at: Int) -> List<Int> {
  possible_movers(legs).filter(other => {
    is_ahead = if legs[at].leg is :quarantine {
      legs[other].move_turn() < legs[at + 1].move_turn()
    } else {
      legs[other].animal.first_day() <= legs[at].animal.first_day()
    }

    is_ahead and legs[other].kennel == origin(legs, other)
  })
}

// Houses those whose searches gave up, if only spare moves are in their way. Returns whether it
// housed any, and otherwise changes nothing.
fn Board.house_in_place_of_moves(edit self, edit legs: List<Newcomer>) -> Bool {
  var board = copy self, trial = copy legs, has_housed = false
  board.withdraw_spare_moves(edit trial)
  for at in first_legs(legs) {
    if legs[at].was_cut_short and legs[at].kennel is none and board.place(edit trial, at) {
      has_housed = true
    }
  }

  if has_housed {
    self = board
    legs = trial
  }

  has_housed
}

// Has an animal that moves today stay put, if the others can all be housed around it without
// anyone else's having to move today.
fn Board.try_staying_put(edit self, edit legs: List<Newcomer>, at: Int, max_tries: Size) {
  var board = copy self, trial = copy legs
  board.lift(edit trial[at])
  for edit newcomer in trial {
    if newcomer.leg is :finished_in(from) and not newcomer.is_moving_today() {
      newcomer.options = [from]
    }
  }

  if not board.place(edit trial, at) { board.make_room(edit trial, at, max_tries) }
  if trial[at].kennel is none { return }
  for index, edit newcomer in legs { newcomer.kennel = trial[index].kennel }
  self = board
}

// Withdraws the moves for today that no waiting animal depends on any longer. Returns whether there
// were any, and otherwise changes nothing.
fn Board.spare_the_finished(edit self, edit legs: List<Newcomer>) -> Bool {
  var board = copy self, trial = copy legs
  board.withdraw_spare_moves(edit trial)
  if movers(trial) == movers(legs) { return false }
  self = board
  legs = trial
  true
}

// Takes over the choices of an ordinary plan, in which everyone stays put.
fn Board.follow(edit self, edit legs: List<Newcomer>, ordinary: [Newcomer]) {
  for edit newcomer in legs {
    @lift(edit newcomer)
    if newcomer.leg is :after_staying_in(from) | :finished_in(from) { @put(edit newcomer, from) }
  }

  for turn, at in first_legs(legs) {
    // That plan can't tell whether there's room with moves.
    legs[at].was_cut_short = not legs[at].options.is_empty()
    kennel = ordinary[turn].kennel else continue
    for index in at..=last_leg(legs, at) { @put(edit legs[index], kennel) }
  }
}

// Chooses every move again, earliest first, around the kennels that the waiting animals have. A
// mover only goes without its best choice to leave a kennel for a later one that can't stay put.
fn Board.choose_moves(edit self, edit legs: List<Newcomer>, max_tries: Size) {
  in_turn = movers(legs)
  var trial = copy self, choosers = in_turn.map(at => legs[at])
  for edit chooser in choosers { trial.lift(edit chooser) }
  for turn, edit chooser in choosers {
    from = origin(legs, in_turn[turn]) else panic("it's a mover")
    options = chooser.options.filter(to => @is_offered(from, to)) + [from]
    chooser = Newcomer {
      animal: chooser.animal,
      options: options.filter(to => trial.fits(chooser.animal, to)),
    }
  }

  // Only the tries that go beyond a first choice for each count against the limit.
  tries = max_tries + choosers.sum(chooser => chooser.options.size)
  if trial.search(choosers, positions(choosers), tries) is :found(kennels) {
    for turn, at in in_turn { legs[at].kennel = kennels[turn] }
    self = trial
    return
  }

  // The moves that are needed keep their kennels, and the rest choose from what's left.
  @withdraw_spare_moves(edit legs)
  while @offer_moves(edit legs, movers(legs)) {}
}

// Gives each of these movers the best kennel that the others leave it. Returns whether any changed.
fn Board.offer_moves(edit self, edit legs: List<Newcomer>, in_turn: [Int]) -> Bool {
  var has_changed = false
  for at in in_turn {
    from = origin(legs, at) else panic("it's a mover")
    before = legs[at].kennel
    @lift(edit legs[at])
    @put(edit legs[at], @best_move(legs[at], from) else from)
    if legs[at].kennel != before { has_changed = true }
  }

  has_changed
}

// Has every mover stay put that safely can.
fn Board.withdraw_spare_moves(edit self, edit legs: List<Newcomer>) {
  moving = positions(legs).filter_map(at => {
    from = try origin(legs, at)
    if legs[at].kennel == from { none } else { (at, from) }
  })

  // Whoever has moved into an animal's group came from a smaller one, and so goes back first.
  for (at, from) in moving.sorted_by(((_, kennel)) => @groups[@group_of[kennel]].places) {
    if @fits(legs[at].animal, from) { @put(edit legs[at], from) }
  }
}
