part of planner

// Plans with moves. An animal that could move has a leg for its days after quarantine, and the
// planner places that as it would a waiting animal.

pub fn propose_with_moves(request: Request) -> Plan {
  today = request.today
  stays = request.stays
  seeking = stays.filter(stay => stay.moves_to is none and stay.animal.can_be_booked_a_move(today))
  var draft = Draft.with_moves(request, seeking)
  housed = draft.who_is_housed()

  // Moves for today are a last resort, so they're only tried if that leaves an animal out.
  finished = stays.filter(stay => stay.can_move_today(stays, today))
  if not housed.has(false) or finished.is_empty() {
    return draft.plan_with_moves(draft.may_have_room())
  }

  var wider = Draft.with_moves(request, seeking + finished)
  if wider.who_is_housed() > housed { return wider.plan_with_moves(wider.may_have_room()) }

  // Only the draft that had every move to choose from can tell that there's no room, and its
  // searches only tell if it housed the same animals.
  is_same = wider.who_is_housed() == housed
  draft.plan_with_moves(if is_same { wider.may_have_room() } else { wider.who_has_options() })
}

fn Draft.plan_with_moves(edit self, may_have_room: [Bool]) -> Plan {
  proposals = @proposals(may_have_room)
  var moves = List<MoveProposal>()
  for at in @movers() { moves.push(@explain_move(at)) }
  Plan { proposals, moves }
}

// Chooses the kennels and the moves. Of the housed, only those in `movable` may be given one. Each
// stage keeps what the one before it gained.
fn Draft.with_moves(request: Request, movable: [Stay]) -> Draft {
  var draft = Draft.split(request, movable)
  draft.house_the_waiting(request)
  draft.move_fewest_today()
  draft.choose_the_best()
  draft
}

// Makes the legs of the movable animals, who start by staying put, and then those of the waiting.
fn Draft.split(request: Request, movable: [Stay]) -> Draft {
  fixed = request.stays.map(stay => {
    if movable.has(stay) { Stay { ..stay, animal: stay.animal.until_clear() } } else { stay }
  })

  var draft = Draft.new(request, fixed)
  for stay in movable { draft.add_rest_of_stay(stay) }
  for animal in request.in_turn() {
    if animal.can_be_booked_a_move(request.today) {
      draft.add_two_legs(animal)
    } else {
      draft.add_whole_stay(animal)
    }
  }

  draft.start_over()
  draft
}

fn Draft.add_rest_of_stay(edit self, stay: Stay) {
  from = @board.kennels.find(stay.kennel) else panic("a stay is in one of the kennels")
  animal = stay.animal.once_clear(@board.today)
  options = @board.options_for(animal).filter(kennel => @board.may_follow(from, kennel))
  @legs.push(Leg { animal, kind: :after_staying_in(from), options })
}

fn Draft.add_two_legs(edit self, animal: Animal) {
  until_clear = animal.until_clear()
  once_clear = animal.once_clear(@board.today)
  exits = @board.options_for(once_clear)
  options = @board.options_for(until_clear).filter(kennel => @board.has_exit(kennel, exits))

  (quarantine, rest) = (@legs.size, @legs.size + 1)
  @turns.push(quarantine)
  @legs.push(Leg { animal: until_clear, kind: :quarantine(rest), options })
  @legs.push(Leg { animal: once_clear, kind: :after_quarantine(quarantine), options: exits })
}

// Has every housed animal stay put, and leaves the waiting with no kennels.
fn Draft.start_over(edit self) {
  for at in 0..@legs.size {
    if @legs[at].kind is :after_staying_in(from) { @put(at, from) } else { @lift(at) }
  }
}

// Whether each waiting animal has a kennel, in turn. Of two such lists, the greater houses the
// first animal that only one of them does.
fn Draft.who_is_housed(self) -> List<Bool> { @turns.map(at => @legs[at].kennel is not none) }

// The legs that the plan seeks a move for, by day and then name. It seeks none for an animal that
// has finished its quarantine and is staying put.
fn Draft.movers(self) -> List<Int> {
  @possible_movers().filter(at => not @would_move_today(at) or @is_moving(at))
}

// The legs that have a kennel and could be moves, by day and then name.
fn Draft.possible_movers(self) -> List<Int> {
  @positions().filter(at => @origin(at) is not none).sorted_by(at => @legs[at].move_turn())
}

fn Leg.move_turn(self) -> (Int, Str) { (@animal.first_day(), @animal.name) }

fn Draft.is_moving(self, at: Int) -> Bool {
  @origin(at) is some(from) and @legs[at].kennel is some(to) and to != from
}

fn Draft.is_moving_today(self, at: Int) -> Bool { @would_move_today(at) and @is_moving(at) }

// Gives each of these movers the best kennel that the others leave it. Returns whether any changed.
fn Draft.offer_moves(edit self, in_turn: [Int]) -> Bool {
  var has_changed = false
  for at in in_turn {
    from = @origin(at) else panic("it's a mover")
    before = @legs[at].kennel
    @lift(at)
    @put(at, @best_move(at, from) else from)
    if @legs[at].kennel != before { has_changed = true }
  }

  has_changed
}

// Has every mover stay put that safely can.
fn Draft.withdraw_spare_moves(edit self) {
  moving = @positions().filter_map(at => {
    from = try @origin(at)
    if @legs[at].kennel == from { none } else { (at, from) }
  })

  // Whoever has moved into an animal's group came from a smaller one, and so goes back first.
  for (at, from) in moving.sorted_by(((_, kennel)) => @board.places_around(kennel)) {
    if @board.fits(@legs[at].animal, from) { @put(at, from) }
  }
}
