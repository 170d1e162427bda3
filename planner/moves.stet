part of planner

// Plans with moves. An animal that could move has a leg for its days after quarantine, and the
// planner places that as it would a waiting animal.

pub fn propose_with_moves(request: Request) -> Plan {
  today = request.today
  stays = request.stays
  seeking = stays.filter(stay => stay.moves_to is none and stay.animal.can_be_booked_a_move(today))
  var draft = Draft.with_moves(request, seeking)
  housed = draft.who_is_housed()

  // Moves for today are a last resort, so they're only tried if that leaves an animal out.
  finished = stays.filter(stay => stay.can_move_today(stays, today))
  if not housed.has(false) or finished.is_empty() {
    return draft.plan_with_moves(draft.may_have_room())
  }

  var wider = Draft.with_moves(request, seeking + finished)
  if wider.who_is_housed() > housed { return wider.plan_with_moves(wider.may_have_room()) }

  // Only the draft that had every move to choose from can tell that there's no room, and its
  // searches only tell if it housed the same animals.
  is_same = wider.who_is_housed() == housed
  draft.plan_with_moves(if is_same { wider.may_have_room() } else { wider.who_has_options() })
}

fn Draft.plan_with_moves(edit self, may_have_room: [Bool]) -> Plan {
  proposals = @proposals(may_have_room)
  var moves = List<MoveProposal>()
  for at in @movers() { moves.push(@explain_move(at)) }
  Plan { proposals, moves }
}

// Chooses the kennels and the moves. Of the housed, only those in `movable` may be given one.
fn Draft.with_moves(request: Request, movable: [Stay]) -> Draft {
  var draft = Draft.split(request, movable)
  draft.house_the_waiting()

  // A search that gave up may have been kept from a kennel by the moves of earlier animals.
  if draft.turns.any(at => draft.legs[at].kennel is none and draft.legs[at].was_cut_short) {
    ordinary = Draft.ordinary(request)
    if ordinary.who_is_housed() > draft.who_is_housed() { draft.take_over(ordinary) }
  }

  // A search takes the first way that it finds, which may move more animals today than it has to.
  for at in draft.movers() {
    if draft.legs[at].is_moving_today() { draft.try_staying_put(at) }
  }

  // Each pass but the last gives a waiting animal a kennel or a better one, or does without a move
  // for today.
  loop {
    draft.choose_moves()
    if not draft.settle()
        and not draft.house_in_place_of_moves()
        and not draft.spare_the_finished() {
      break
    }
  }

  draft
}

// Makes the legs of the movable animals, who start by staying put, and then those of the waiting.
fn Draft.split(request: Request, movable: [Stay]) -> Draft {
  fixed = request.stays.map(stay => {
    if movable.has(stay) { Stay { ..stay, animal: stay.animal.until_clear() } } else { stay }
  })

  var draft = Draft.new(request, fixed)
  for stay in movable { draft.add_rest_of_stay(stay) }
  for animal in request.in_turn() {
    if animal.can_be_booked_a_move(request.today) {
      draft.add_two_legs(animal)
    } else {
      draft.add_whole_stay(animal)
    }
  }

  draft.start_over()
  draft
}

fn Draft.add_rest_of_stay(edit self, stay: Stay) {
  from = @board.kennels.find(stay.kennel) else panic("a stay is in one of the kennels")
  is_finished = stay.animal.has_finished_quarantine(@board.today)
  animal = stay.animal.once_clear(@board.today)
  options = @board.options_for(animal).filter(kennel => @board.may_follow(from, kennel))
  kind: LegKind = if is_finished { :finished_in(from) } else { :after_staying_in(from) }
  @legs.push(Leg { animal, kind, options })
}

fn Draft.add_two_legs(edit self, animal: Animal) {
  until_clear = animal.until_clear()
  once_clear = animal.once_clear(@board.today)
  exits = @board.options_for(once_clear)
  options = @board.options_for(until_clear).filter(kennel => @board.has_exit(kennel, exits))

  (quarantine, rest) = (@legs.size, @legs.size + 1)
  @turns.push(quarantine)
  @legs.push(Leg { animal: until_clear, kind: :quarantine(rest), options })
  @legs.push(Leg { animal: once_clear, kind: :after_quarantine(quarantine), options: exits })
}

// Has every housed animal stay put, and leaves the waiting with no kennels.
fn Draft.start_over(edit self) {
  for at in 0..@legs.size {
    if @legs[at].kind is :after_staying_in(from) | :finished_in(from) {
      @put(at, from)
    } else {
      @lift(at)
    }
  }
}

// Whether each waiting animal has a kennel, in turn. Of two such lists, the greater houses the
// first animal that only one of them does.
fn Draft.who_is_housed(self) -> List<Bool> { @turns.map(at => @legs[at].kennel is not none) }

// The legs that the plan seeks a move for, by day and then name. It seeks none for an animal that
// has finished its quarantine and is staying put.
fn Draft.movers(self) -> List<Int> {
  @possible_movers()
    .filter(at => @legs[at].kind is not :finished_in(_) or @legs[at].is_moving_today())
}

// The legs that have a kennel and could be moves, by day and then name.
fn Draft.possible_movers(self) -> List<Int> {
  @positions().filter(at => @origin(at) is not none).sorted_by(at => @legs[at].move_turn())
}

fn Leg.move_turn(self) -> (Int, Str) { (@animal.first_day(), @animal.name) }

// Gives each waiting animal its turn. Between turns, the only moves on the board are those that one
// of them depends on, so that no other takes a place from an animal whose turn is later.
fn Draft.house_the_waiting(edit self) {
  for at in copy @turns {
    // A quarantine takes the smallest group that a move can free. Other animals seldom need one.
    if not @legs[at].animal.needs_isolation(@board.today) and @place(at) { continue }

    // A move for today is only made for an animal that has no kennel without one.
    ahead = @movers_ahead_of(at)
    after_today = ahead.filter(other => @legs[other].kind is not :finished_in(_))
    if @place_after_moves(at, after_today) { continue }
    if ahead != after_today and @place_after_moves(at, ahead) { continue }

    @make_room(at)
    @withdraw_spare_moves()
  }

  @settle_if_cut_short()
}

// The movers that are staying put, and choose before a waiting animal's own move. If it can have
// none, they're those that could be out of their kennels by its arrival.
fn Draft.movers_ahead_of(self, at: Int) -> List<Int> {
  @possible_movers().filter(other => {
    is_ahead = if @legs[at].kind is :quarantine(rest) {
      @legs[other].move_turn() < @legs[rest].move_turn()
    } else {
      @legs[other].animal.first_day() <= @legs[at].animal.first_day()
    }

    is_ahead and @legs[other].kennel == @origin(other)
  })
}

// Places a waiting animal, and keeps whichever of these movers' moves it depends on. They're tried
// in their own order, so that those are the earliest ones.
fn Draft.place_after_moves(edit self, at: Int, in_turn: [Int]) -> Bool {
  _ = @offer_moves(in_turn)
  is_placed = @place(at)
  @withdraw_spare_moves()
  is_placed or @place(at)
}

// Takes over the choices of an ordinary draft, in which everyone stays put.
fn Draft.take_over(edit self, ordinary: Draft) {
  @start_over()
  @is_taken_over = true
  for turn, at in copy @turns {
    kennel = ordinary.legs[ordinary.turns[turn]].kennel else continue
    for leg in @legs_from(at) { @put(leg, kennel) }
  }
}

// Has an animal that moves today stay put, if the others can all be housed around it without
// anyone else's having to move today.
fn Draft.try_staying_put(edit self, at: Int) {
  var trial = copy self
  trial.lift(at)
  for edit leg in trial.legs {
    if leg.kind is :finished_in(from) and not leg.is_moving_today() { leg.options = [from] }
  }

  if not trial.place(at) { trial.make_room(at) }
  if trial.legs[at].kennel is none { return }
  for index, edit leg in @legs { leg.kennel = trial.legs[index].kennel }
  @board = take trial.board
}

// Houses those that there may be room for, if only spare moves are in their way. Returns whether it
// housed any, and otherwise changes nothing.
fn Draft.house_in_place_of_moves(edit self) -> Bool {
  var trial = copy self, has_housed = false
  trial.withdraw_spare_moves()
  may_have_room = @may_have_room()
  for turn, at in @turns {
    if may_have_room[turn] and @legs[at].kennel is none and trial.place(at) { has_housed = true }
  }

  if has_housed { self = trial }
  has_housed
}

// Withdraws the moves for today that no waiting animal depends on any longer. Returns whether there
// were any, and otherwise changes nothing.
fn Draft.spare_the_finished(edit self) -> Bool {
  var trial = copy self
  trial.withdraw_spare_moves()
  if trial.movers() == @movers() { return false }
  self = trial
  true
}

// Chooses every move again, earliest first, around the kennels that the waiting animals have. A
// mover only goes without its best choice to leave a kennel for a later one that can't stay put.
fn Draft.choose_moves(edit self) {
  in_turn = @movers()
  var trial = copy self
  for at in in_turn { trial.lift(at) }
  choosers = in_turn.map(at => {
    leg = @legs[at]
    from = @origin(at) else panic("it's a mover")
    options = leg.options.filter(to => @board.is_offered(from, to)) + [from]
    Leg { animal: leg.animal, options: options.filter(to => trial.board.fits(leg.animal, to)) }
  })

  // Only the tries that go beyond a first choice for each count against the limit.
  tries = @max_tries + choosers.sum(chooser => chooser.options.size)
  order = List.filled_by(choosers.size, turn => turn)
  if trial.board.search(choosers, order, tries) is :found(kennels) {
    for turn, at in in_turn { trial.legs[at].kennel = kennels[turn] }
    self = trial
    return
  }

  // The moves that are needed keep their kennels, and the rest choose from what's left.
  @withdraw_spare_moves()
  while @offer_moves(@movers()) {}
}

// Gives each of these movers the best kennel that the others leave it. Returns whether any changed.
fn Draft.offer_moves(edit self, in_turn: [Int]) -> Bool {
  var has_changed = false
  for at in in_turn {
    from = @origin(at) else panic("it's a mover")
    before = @legs[at].kennel
    @lift(at)
    @put(at, @best_move(at, from) else from)
    if @legs[at].kennel != before { has_changed = true }
  }

  has_changed
}

// Has every mover stay put that safely can.
fn Draft.withdraw_spare_moves(edit self) {
  moving = @positions().filter_map(at => {
    from = try @origin(at)
    if @legs[at].kennel == from { none } else { (at, from) }
  })

  // Whoever has moved into an animal's group came from a smaller one, and so goes back first.
  for (at, from) in moving.sorted_by(((_, kennel)) => @board.places_around(kennel)) {
    if @board.fits(@legs[at].animal, from) { @put(at, from) }
  }
}
