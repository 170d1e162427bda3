// Checks a plan against a search of every possibility, and then accepts it.

import kennels { Plan, Shelter }
import ../../fixtures { march }
import ./state { Model, Pet, horizon, room_number }

// The positions of the waiting pets, in the order that they take their turns.
fn Model.turns(self) -> List<Int> {
  var turns = List<Int>()
  for day in @today..=horizon {
    for needs_quarantine in [true, false] {
      for at, pet in @pets {
        is_due = if day == @today { pet.arrival <= day } else { pet.arrival == day }
        if pet.room is none and is_due and @needs_quarantine(pet) == needs_quarantine {
          turns.push(at)
        }
      }
    }
  }

  turns
}

// How well a room suits a pet, where lower is better.
fn Model.rank(self, at: Int, room: Int) -> (Bool, Int) {
  if @needs_quarantine(@pets[at]) { (true, @places(room)) } else { @rank_when_clear(room) }
}

fn Model.rank_when_clear(self, room: Int) -> (Bool, Int) {
  is_open = @pets.any(pet => {
    clear_in = if @needs_quarantine(pet) { pet.next_room } else { pet.room }
    clear_in is some(its) and @rooms[its].air == @rooms[room].air
  })

  if is_open { (false, 0) } else { (true, -@places(room)) }
}

// What comes of giving each pet in turn the best room that's left, and never choosing again.
fn Model.with_first_choices(self) -> Model {
  var next = copy self
  for at in @turns() {
    safe = @room_numbers().filter(room => next.with_pet_in(at, room).is_valid())
    next = next.with_pet_in(at, safe.sorted_by(room => @rank(at, room)).first())
  }

  next
}

// With `max_tries`, the search may give up on a pet.
pub fn check_and_accept_plan(edit model: Model, edit shelter: Shelter, max_tries: Size? = none) {
  proposed = if max_tries is some(tries) { shelter.plan(tries) } else { shelter.plan() }
  before = copy model
  _ = model.take_kennels(proposed, with_moves: false, may_give_up: max_tries is not none)

  // The preferences only yield to fit another pet in.
  preferred = before.with_first_choices().pets.map(pet => pet.room)
  chosen = model.pets.map(pet => pet.room)
  if preferred.map(room => room is none) == chosen.map(room => room is none) {
    expect chosen == preferred
  }

  for proposal in proposed.proposals { model.check_reasons(proposal, before, with_moves: false) }
  shelter.accept(proposed)
}

// Gives each pet in turn the room that's proposed for it, and checks the outcome of each that has
// none. Returns the positions of those that were placed.
fn Model.take_kennels(edit self, proposed: Plan, with_moves: Bool, may_give_up: Bool) -> List<Int> {
  expect proposed.proposals.map(proposal => @position(proposal.animal)) == @turns()

  before = copy self
  var placed = List<Int>()
  for proposal in proposed.proposals {
    at = @position(proposal.animal)
    match proposal.outcome {
      :kennel(name) => {
        self = @with_pet_in(at, room_number(name))
        placed.push(at)
      }
      :no_room if with_moves => { expect not before.can_house_with_moves(placed + [at]) }
      :no_room => { expect not before.can_house(placed + [at]) }
      :none_found => { expect may_give_up }
    }
  }

  placed
}

// Whether the pets at these positions can all be housed, by trying every way.
fn Model.can_house(self, positions: [Int]) -> Bool {
  at = positions.first() else return true
  for room in 0..@rooms.size {
    next = @with_pet_in(at, room)
    if next.is_valid() and next.can_house(positions[1..]) { return true }
  }

  false
}

// This model has followed the whole plan, and `before` has followed none of it.
fn Model.check_reasons(self, proposal: kennels.Proposal, before: Model, with_moves: Bool) {
  at = @position(proposal.animal)
  others = @room_numbers().filter(room => @pets[at].room != room)
  expect proposal.rejected.map(rejection => room_number(rejection.kennel)) == others
  for rejection in proposal.rejected {
    room = room_number(rejection.kennel)
    expect @has_room(at, room, with_moves) == (rejection.reason is not :conflict(_))
    if rejection.reason is :conflict(_) { continue }

    chosen = @pets[at].room else panic("{proposal.animal} was left out, though {room} is safe")
    is_worse = before.rank(at, room) > before.rank(at, chosen)
    match rejection.reason {
      :conflict(_) | :present_kennel | :no_more_places =>
        panic("that's no reason against a safe room")
      :listed_later => {
        expect before.rank(at, room) == before.rank(at, chosen) and room > chosen
      }
      :closes_larger_group => { expect is_worse and @needs_quarantine(@pets[at]) }
      :better_for_quarantine => { expect is_worse and not @needs_quarantine(@pets[at]) }
    }
  }
}

// Whether a pet could have a room, if need be with a move of its own.
fn Model.has_room(self, at: Int, room: Int, with_moves: Bool) -> Bool {
  next = @with_pet_in(at, room)
  next.is_valid() or with_moves and next.offers(at).any(to => next.with_move(at, to).is_valid())
}

// The rooms that a plan may move a pet to.
fn Model.offers(self, at: Int) -> List<Int> {
  pet = @pets[at]
  from = pet.room else return []
  @room_numbers().filter(room => @may_be_moved(pet) and @places(room) > @places(from))
}

fn Model.may_be_moved(self, pet: Pet) -> Bool { @could_move(pet) or @free_to_move.has(pet.name) }

// Whether it has a room and has finished a quarantine, and only its siblings have its air today.
fn Model.could_move_today(self, pet: Pet) -> Bool {
  room = pet.room else return false
  pet.arrival <= pet.through < @today and @pets.all(other => {
    has_its_air = other.room is some(its) and @rooms[its].air == @rooms[room].air
    other.name == pet.name
      or other.is_sibling_of(pet)
      or not (has_its_air and other.is_here(@today))
  })
}

fn Model.day_of_move(self, at: Int) -> Int { max(@pets[at].through + 1, @today) }

// The positions of the housed pets that have no move and may be given one, by day and then name.
fn Model.movers(self) -> List<Int> {
  List
    .filled_by(@pets.size, at => at)
    .filter(
      at => @pets[at].room is not none and @pets[at].next_room is none and @may_be_moved(@pets[at])
    )
    .sorted_by(at => (@day_of_move(at), @pets[at].name[..]))
}

// Whether the pets at these positions can all be housed, by trying every room and every move.
fn Model.can_house_with_moves(self, positions: [Int]) -> Bool {
  at = positions.first() else return @with_best_moves(@movers(), self) is not none
  for room in 0..@rooms.size {
    next = @with_pet_in(at, room)
    if next.up_to_moves_of(next.movers()).is_valid() and next.can_house_with_moves(positions[1..]) {
      return true
    }
  }

  false
}

// The same pets, as if these left at the end of their quarantines.
fn Model.up_to_moves_of(self, movers: [Int]) -> Model {
  var next = copy self
  for at in movers { next.pets[at].leaves = next.pets[at].through }
  next
}

// Gives each mover in turn the best move that leaves a way for the rest, going by the rooms that
// were open `before`. Returns none if there's no way for them all to move or stay put.
fn Model.with_best_moves(self, movers: [Int], before: Model) -> Model? {
  if not @up_to_moves_of(movers).is_valid() { return none }
  at = movers.first() else return self
  for room in @offers(at).sorted_by(room => before.rank_when_clear(room)) {
    if @with_move(at, room).with_best_moves(movers[1..], before) is some(best) { return best }
  }

  @with_best_moves(movers[1..], before)
}

// With `max_tries`, the search may give up on a pet, or on the order of the moves.
pub fn check_and_accept_moves(edit model: Model, edit shelter: Shelter, max_tries: Size? = none) {
  tries = max_tries else 10_000_000
  proposed = shelter.plan(tries, with_moves: true)

  // However soon it gives up, it only leaves out a pet that an ordinary plan houses for an earlier
  // one.
  expect who_is_housed(proposed) >= who_is_housed(shelter.plan(tries))

  model.free_to_move = model.pets.filter(pet => model.could_move_today(pet)).map(pet => pet.name)
  before = copy model
  placed = model.take_kennels(proposed, with_moves: true, may_give_up: max_tries is not none)

  // A pet that could be moved today is only mentioned if it is.
  model.free_to_move.retain(
    name => proposed.moves.any(move => move.animal == name and move.to is not none)
  )
  unmoved = copy model
  movers = model.movers()
  expect proposed.moves.map(move => model.position(move.animal)) == movers
  for turn, move in proposed.moves {
    at = movers[turn]
    expect move.day == march(model.day_of_move(at))
      and room_number(move.from) == model.pets[at].room
    room = room_number(move.to else continue)
    expect model.offers(at).has(room)
    model = model.with_move(at, room)
  }

  if max_tries is none {
    expect unmoved.with_best_moves(movers, before)?.moves() == model.moves()
  }

  for proposal in proposed.proposals { model.check_reasons(proposal, before, with_moves: true) }
  for move in proposed.moves { model.check_move_reasons(move, before) }
  bare = model.without_spare_moves(movers)
  for name in proposed.unplaced() {
    expect not model.room_numbers()
      .any(room => bare.has_room(model.position(name), room, with_moves: true))
  }

  // Each move for today is needed, and no other choice of rooms would do without it.
  for name in model.free_to_move {
    expect bare.pets[model.position(name)].next_room is not none
    if max_tries is none {
      others = model.free_to_move.filter(other => other != name)
      expect not Model { ..before, free_to_move: others }.can_house_with_moves(placed)
    }
  }

  for name in replace(edit model.free_to_move, []) {
    model = model.with_pet_in(model.position(name), model.pets[model.position(name)].next_room)
  }

  shelter.accept(proposed)
}

fn who_is_housed(proposed: Plan) -> List<Bool> {
  proposed.proposals.map(proposal => proposal.outcome is :kennel(_))
}

fn Model.without_spare_moves(self, movers: [Int]) -> Model {
  var next = copy self
  for _ in movers {
    for at in movers {
      if next.with_move(at, none).is_valid() { next = next.with_move(at, none) }
    }
  }

  next
}

fn Model.check_move_reasons(self, move: kennels.MoveProposal, before: Model) {
  at = @position(move.animal)
  others = @room_numbers().filter(room => @pets[at].next_room != room)
  expect move.rejected.map(rejection => room_number(rejection.kennel)) == others
  for rejection in move.rejected {
    room = room_number(rejection.kennel)
    if @pets[at].room == room {
      expect rejection.reason == :present_kennel
    } else if not @with_move(at, room).is_valid() {
      expect rejection.reason is :conflict(_)
    } else if not @offers(at).has(room) {
      expect rejection.reason == :no_more_places
    } else {
      chosen = @pets[at].next_room else panic("{move.animal} stays put, though {room} is safe")
      rank = before.rank_when_clear(room)
      expect (rank, room) > (before.rank_when_clear(chosen), chosen)
      is_as_good = rank == before.rank_when_clear(chosen)
      expect rejection.reason == if is_as_good { :listed_later } else { :better_for_quarantine }
    }
  }
}

fn Model.room_numbers(self) -> List<Int> { List.filled_by(@rooms.size, room => room) }

// The capacity of a room's whole airflow group.
fn Model.places(self, room: Int) -> Int {
  @rooms.filter(other => other.air == @rooms[room].air).sum(other => other.capacity)
}
