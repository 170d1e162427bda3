// Compares the package with a slow model that looks at each day in turn. The model is written from
// SPEC.md and NOTES.md, and calls none of the package's rules.

import kennels { Animal, Approval, Disruption, Kennel, Move, Shelter, Species }
import random
import ../fixtures { march }

// Few values of each, so that animals often meet. A run starts on day 1, after some have arrived.
type Day = Int where -1 <= it <= 6
type Few = Int where 0 <= it <= 3
type Pick = Int where 0 <= it <= 11
type AddedDays = Int where -1 <= it <= 4

// From too few to place anyone, to enough for a reshuffle.
type Tries = Int where 0 <= it <= 40

// No run goes past this day, and nobody arrives or leaves after it.
const horizon = 14

data Room { capacity: Few, air: Few }
type Litter = barn | porch
data Intake { species: Species, litter: Litter?, arrival: Day, quarantine: Few, stays_for: Few? }

// A littermate of an intake. Only one kind has dates of its own, since few such can share.
data Sibling { kind: Few, quarantine: Few, stays_for: Few? }
const own_dates = 3

type Pet {
  name: Text,
  species: Species,
  litter: Litter?,
  arrival: Int,
  // Its last day of quarantine, which is before its arrival if it needs none.
  through: Int,
  leaves: Int?,
  room: Int? = none,
  // The number of the marked call that housed it.
  permit: Int? = none,
  // Its room from the day after `through`, if it has a move.
  next_room: Int? = none,
}

type Model {
  today: Int = 1,
  rooms: List<Room>,
  // Those that have no room are in the order of the waiting list.
  pets: List<Pet> = [],
  approvals: List<Approval> = [],
  intakes: Int = 0,
  // While a plan with moves is checked, the pets that it may move today.
  free_to_move: List<Text> = [],
}

fn Pet.is_here(self, day: Int) -> Bool { @arrival <= day <= (@leaves else day) }

fn Pet.room_on(self, day: Int) -> Int {
  if @next_room is some(next) and day > @through { return next }
  @room else panic("it's housed")
}

fn Pet.move(self) -> Move? {
  Move { animal: @name, day: march(@through + 1), from: "{try @room}", to: "{try @next_room}" }
}

// The same pet, as if it left the shelter in place of making any move that it has.
fn Pet.up_to_its_move(self) -> Pet {
  if @next_room is none { self } else { Pet { ..self, leaves: @through, next_room: none } }
}

fn Pet.is_sibling_of(self, other: Pet) -> Bool {
  @litter is not none and @litter == other.litter and @species == other.species
}

// Whether one marked call housed the two, and they still arrive together.
fn Pet.is_permitted_with(self, other: Pet) -> Bool {
  @permit is not none and @permit == other.permit and @arrival == other.arrival
}

fn Pet.as_animal(self) -> Animal {
  Animal {
    name: @name,
    species: @species,
    arrival: march(@arrival),
    quarantine_days: @through - @arrival + 1,
    litter: @litter.map(litter => "{litter.name}"),
    leaves_on: @leaves.map(day => march(day)),
  }
}

fn Model.is_valid(self) -> Bool {
  all_clear = @pets.map(pet => pet.through + 1).max() else horizon
  for day in @today..=max(horizon, all_clear) {
    if not @is_valid_on(day) { return false }
  }

  true
}

fn Model.is_valid_on(self, day: Int) -> Bool {
  here = @pets.filter(pet => pet.room is not none and pet.is_here(day))
  for a in here {
    room = @rooms[a.room_on(day)]
    if here.count(b => b.room_on(day) == a.room_on(day)) > room.capacity { return false }
    for b in here {
      if a.name == b.name or @rooms[b.room_on(day)].air != room.air { continue }
      if a.room_on(day) == b.room_on(day) and a.species != b.species { return false }
      if day > a.through { continue }
      if day > b.through or not a.is_permitted_with(b) { return false }
    }
  }

  true
}

fn Model.with_pet_in(self, at: Int, room: Int?) -> Model {
  var next = copy self
  next.pets[at].room = room
  next.pets[at].permit = none
  next.pets[at].next_room = none
  next
}

fn Model.with_move(self, at: Int, room: Int?) -> Model {
  var next = copy self
  next.pets[at].next_room = room
  next
}

fn Model.moves(self) -> List<Move> {
  @pets.sorted_by(pet => (pet.through, pet.name[..])).filter_map(pet => pet.move())
}

// Whether it could be booked a move, if it had a room.
fn Model.could_move(self, pet: Pet) -> Bool {
  @needs_quarantine(pet) and pet.is_here(pet.through + 1)
}

fn Model.book(edit self, edit shelter: Shelter, at: Int, room: Int) {
  pet = copy @pets[at]
  if pet.room is none {
    expect shelter.book_move(pet.name, "{room}") fails :still_waiting(_)
  } else if not @needs_quarantine(pet) {
    expect shelter.book_move(pet.name, "{room}") fails :no_quarantine_left(_)
  } else if not @could_move(pet) {
    expect shelter.book_move(pet.name, "{room}") fails :leaves_before_move(_)
  } else if pet.room == room {
    expect shelter.book_move(pet.name, "{room}") fails :already_there(_, _)
  } else {
    @try_change(@with_move(at, room), () => shelter.book_move(pet.name, "{room}"))
  }
}

// Books the first move that's granted, trying the rooms from `first` on.
fn Model.book_any(edit self, edit shelter: Shelter, at: Int, first: Int) {
  for n in 0..@rooms.size {
    if @pets[at].next_room is none { @book(edit shelter, at, (first + n) % @rooms.size) }
  }
}

fn Model.cancel(edit self, edit shelter: Shelter, at: Int) {
  name = copy @pets[at].name
  if @pets[at].next_room is none {
    expect shelter.cancel_move(name) fails :no_move(_)
    return
  }

  booked = @moves()
  @pets[at].next_room = none
  @disrupt(shelter.cancel_move(name), [name], booked, shelter)
}

fn Model.position(self, name: Str) -> Int {
  @pets.find_where(pet => pet.name == name) else panic("the package made up {name}")
}

// Whether the pets at these positions can all be housed, by trying every way.
fn Model.can_house(self, positions: [Int]) -> Bool {
  at = positions.first() else return true
  for room in 0..@rooms.size {
    next = @with_pet_in(at, room)
    if next.is_valid() and next.can_house(positions[1..]) { return true }
  }

  false
}

// Adds a newcomer, or with a room, loads a resident.
fn Model.admit(edit self, edit shelter: Shelter, intake: Intake, room: Int? = none) {
  pet = Pet {
    name: "pet {@intakes}",
    species: intake.species,
    litter: intake.litter,
    arrival: intake.arrival,
    through: intake.arrival + intake.quarantine - 1,
    leaves: intake.stays_for.map(days => intake.arrival + days),
    room,
  }

  @intakes += 1
  if pet.leaves is some(last) and last < @today {
    expect add(edit shelter, pet) fails :already_left(_)
  } else {
    @try_change(Model { ..self, pets: @pets + [pet] }, () => add(edit shelter, pet))
  }
}

fn add(edit shelter: Shelter, pet: Pet) fails kennels.Refusal {
  match pet.room {
    some(room) => shelter.add_resident(pet.as_animal(), "{room}")
    none => shelter.add_newcomer(pet.as_animal())
  }
}

// Adds an intake and its siblings as newcomers, and returns their positions.
fn Model.admit_litter(
  edit self,
  edit shelter: Shelter,
  intake: Intake,
  siblings: [Sibling],
) -> List<Int> {
  start = @pets.size
  eldest = Intake { ..intake, litter: intake.litter else Litter.barn }
  @admit(edit shelter, eldest)
  for sibling in siblings {
    unlike = Intake { ..eldest, quarantine: sibling.quarantine, stays_for: sibling.stays_for }
    @admit(edit shelter, if sibling.kind == own_dates { unlike } else { eldest })
  }

  List.filled_by(@pets.size - start, n => start + n)
}

// Makes the marked call for the pets at these positions, whoever and wherever they are.
fn Model.approve(edit self, edit shelter: Shelter, positions: [Int], room: Int) {
  named = positions.map(at => @pets[at])
  names = named.map(pet => pet.name[..])
  allowed_by = "Vet {@approvals.size % 2}"
  if refusal_of_litter(named) is some(expected) {
    expect shelter.house_littermates_together(names, "{room}", allowed_by) fails refusal
      and refusal == expected
    return
  }

  var next = copy self
  next.approvals.push(Approval {
    allowed_by,
    date: march(@today),
    kennel: "{room}",
    littermates: named.map(pet => pet.as_animal().name),
  })

  for at in positions {
    next.pets[at].room = room
    next.pets[at].permit = next.approvals.size
    next.pets[at].next_room = none
  }

  @try_change(next, () => shelter.house_littermates_together(names, "{room}", allowed_by))
}

// Why these pets can't be approved in any room, going by the first that's at fault.
fn refusal_of_litter(named: [Pet]) -> kennels.Refusal? {
  if named.size < 2 { return :too_few_littermates }
  for at, pet in named {
    for other in named[..at] {
      if other.name == pet.name { return :named_twice(pet.name) }
      if not other.is_sibling_of(pet) { return :not_littermates(other.name, pet.name) }
      if other.arrival != pet.arrival { return :arrived_apart(other.name, pet.name) }
    }
  }

  none
}

// The positions of a pet and of the siblings that arrived with it.
fn Model.litter_of(self, at: Int) -> List<Int> {
  var litter: List<Int> = [at]
  for other, pet in @pets {
    if other != at and pet.is_sibling_of(@pets[at]) and pet.arrival == @pets[at].arrival {
      litter.push(other)
    }
  }

  litter
}

// A call has to succeed exactly if the state that it asks for is valid.
fn Model.try_change(edit self, next: Model, call: fn() fails kennels.Refusal) {
  if next.is_valid() {
    call()
    self = next
  } else {
    expect call() fails :conflict(_)
  }
}

// When pets clash, the one with the lowest of these keeps its room.
fn Model.priority(self, pet: Pet, changed: [Text]) -> (Int, Bool) {
  (max(pet.arrival, @today), changed.has(pet.name))
}

// Checks who the package displaced and which moves it dropped, once the model has the changed pets'
// new dates. Each has to clash with what was kept and doesn't have to yield to it. `expect_same`
// then finds any clash that's left, so the package's only choice is between pets that tie in every
// way.
fn Model.disrupt(edit self, losses: Disruption, revised: [Text], booked: [Move], shelter: Shelter) {
  names = losses.displaced.map(name => "{name}")
  dropped = losses.dropped_moves.map(name => "{name}")
  expect Set.of(names).size == names.size
  for edit pet in @pets {
    if not pet.is_here(pet.through + 1) { pet.next_room = none }
  }

  before = copy self
  for name in dropped { self = @with_move(@position(name), none) }
  for name in names { self = @with_pet_in(@position(name), none) }
  expect losses.dropped_moves
    == booked.map(move => move.animal).filter(name => @pets[@position(name)].next_room is none)

  changed = revised + dropped
  for name in names { @check_displaced(before.pets[@position(name)], changed) }
  displaced = before.pets.filter(pet => names.has(pet.name))
  for loser in before.pets {
    if loser.next_room is not none and dropped.has(loser.name) and not names.has(loser.name) {
      @check_dropped(loser, revised, displaced)
    }
  }

  // They go to the end of the waiting list. No rule orders them among themselves.
  for animal in shelter.waiting {
    if names.has(animal.name) {
      pet = @pets.remove(@position(animal.name))
      @pets.push(pet)
    }
  }
}

fn Model.check_displaced(self, loser: Pet, changed: [Text]) {
  ahead = @pets
    .filter(pet => @priority(pet, changed) <= @priority(loser, changed))
    .map(pet => if pet.through + 1 < loser.arrival { pet } else { pet.up_to_its_move() })
  if not Model { ..self, pets: ahead + [loser.up_to_its_move()] }.is_valid() { return }

  // Otherwise it lost its move first, and then clashed with a littermate by staying put.
  mates = ahead.filter(pet => pet.is_permitted_with(loser))
  expect not Model { ..self, pets: mates + [Pet { ..loser, next_room: none }] }.is_valid()
}

fn Model.check_dropped(self, loser: Pet, revised: [Text], displaced: [Pet]) {
  day = loser.through + 1
  ahead = @pets.filter(pet => pet.name != loser.name).map(pet => {
    is_behind = (pet.through, revised.has(pet.name), pet.name[..])
      > (loser.through, revised.has(loser.name), loser.name[..])
    if is_behind { pet.up_to_its_move() } else { pet }
  })

  // It may have given way to an arrival, and then displaced that by staying put.
  expect not Model { ..self, pets: ahead + [loser] }.is_valid_on(day)
    or displaced.any(
      pet => pet.arrival == day and not Model { ..self, pets: [pet, loser] }.is_valid_on(day)
    )
}

// The positions of the waiting pets, in the order that they take their turns.
fn Model.turns(self) -> List<Int> {
  var turns = List<Int>()
  for day in @today..=horizon {
    for needs_quarantine in [true, false] {
      for at, pet in @pets {
        is_due = if day == @today { pet.arrival <= day } else { pet.arrival == day }
        if pet.room is none and is_due and @needs_quarantine(pet) == needs_quarantine {
          turns.push(at)
        }
      }
    }
  }

  turns
}

fn Model.needs_quarantine(self, pet: Pet) -> Bool {
  pet.through >= @today and pet.through >= pet.arrival
}

// How well a room suits a pet, where lower is better.
fn Model.rank(self, at: Int, room: Int) -> (Bool, Int) {
  if @needs_quarantine(@pets[at]) { (true, @places(room)) } else { @rank_when_clear(room) }
}

fn Model.rank_when_clear(self, room: Int) -> (Bool, Int) {
  is_open = @pets.any(pet => {
    clear_in = if @needs_quarantine(pet) { pet.next_room } else { pet.room }
    clear_in is some(its) and @rooms[its].air == @rooms[room].air
  })

  if is_open { (false, 0) } else { (true, -@places(room)) }
}

// What comes of giving each pet in turn the best room that's left, and never choosing again.
fn Model.with_first_choices(self) -> Model {
  var next = copy self
  for at in @turns() {
    safe = @room_numbers().filter(room => next.with_pet_in(at, room).is_valid())
    next = next.with_pet_in(at, safe.sorted_by(room => @rank(at, room)).first())
  }

  next
}

// With `max_tries`, the search may give up on a pet.
fn Model.check_and_accept_plan(edit self, edit shelter: Shelter, max_tries: Size? = none) {
  proposed = if max_tries is some(tries) { shelter.plan(tries) } else { shelter.plan() }
  expect proposed.proposals.map(proposal => @position(proposal.animal)) == @turns()

  before = copy self
  var placed = List<Int>()
  for proposal in proposed.proposals {
    at = @position(proposal.animal)
    match proposal.outcome {
      :kennel(name) => {
        self = @with_pet_in(at, room_number(name))
        placed.push(at)
      }
      :no_room => { expect not before.can_house(placed + [at]) }
      :none_found => { expect max_tries is not none }
    }
  }

  // The preferences only yield to fit another pet in.
  preferred = before.with_first_choices().pets.map(pet => pet.room)
  chosen = @pets.map(pet => pet.room)
  if preferred.map(room => room is none) == chosen.map(room => room is none) {
    expect chosen == preferred
  }

  for proposal in proposed.proposals { @check_reasons(proposal, before, with_moves: false) }
  shelter.accept(proposed)
}

// This model has followed the whole plan, and `before` has followed none of it.
fn Model.check_reasons(self, proposal: kennels.Proposal, before: Model, with_moves: Bool) {
  at = @position(proposal.animal)
  others = @room_numbers().filter(room => @pets[at].room != room)
  expect proposal.rejected.map(rejection => room_number(rejection.kennel)) == others
  for rejection in proposal.rejected {
    room = room_number(rejection.kennel)
    expect @has_room(at, room, with_moves) == (rejection.reason is not :conflict(_))
    if rejection.reason is :conflict(_) { continue }

    chosen = @pets[at].room else panic("{proposal.animal} was left out, though {room} is safe")
    is_worse = before.rank(at, room) > before.rank(at, chosen)
    match rejection.reason {
      :conflict(_) | :present_kennel | :no_more_places =>
        panic("that's no reason against a safe room")
      :listed_later => {
        expect before.rank(at, room) == before.rank(at, chosen) and room > chosen
      }
      :closes_larger_group => { expect is_worse and @needs_quarantine(@pets[at]) }
      :better_for_quarantine => { expect is_worse and not @needs_quarantine(@pets[at]) }
    }
  }
}

// Whether a pet could have a room, if need be with a move of its own.
fn Model.has_room(self, at: Int, room: Int, with_moves: Bool) -> Bool {
  next = @with_pet_in(at, room)
  next.is_valid() or with_moves and next.offers(at).any(to => next.with_move(at, to).is_valid())
}

// The rooms that a plan may move a pet to.
fn Model.offers(self, at: Int) -> List<Int> {
  pet = @pets[at]
  from = pet.room else return []
  @room_numbers().filter(room => @may_be_moved(pet) and @places(room) > @places(from))
}

fn Model.may_be_moved(self, pet: Pet) -> Bool { @could_move(pet) or @free_to_move.has(pet.name) }

// Whether it has a room and has finished a quarantine, and only its siblings have its air today.
fn Model.could_move_today(self, pet: Pet) -> Bool {
  room = pet.room else return false
  pet.arrival <= pet.through < @today and @pets.all(other => {
    has_its_air = other.room is some(its) and @rooms[its].air == @rooms[room].air
    other.name == pet.name
      or other.is_sibling_of(pet)
      or not (has_its_air and other.is_here(@today))
  })
}

fn Model.day_of_move(self, at: Int) -> Int { max(@pets[at].through + 1, @today) }

// The positions of the housed pets that have no move and may be given one, by day and then name.
fn Model.movers(self) -> List<Int> {
  List
    .filled_by(@pets.size, at => at)
    .filter(
      at => @pets[at].room is not none and @pets[at].next_room is none and @may_be_moved(@pets[at])
    )
    .sorted_by(at => (@day_of_move(at), @pets[at].name[..]))
}

// Whether the pets at these positions can all be housed, by trying every room and every move.
fn Model.can_house_with_moves(self, positions: [Int]) -> Bool {
  at = positions.first() else return @with_best_moves(@movers(), self) is not none
  for room in 0..@rooms.size {
    next = @with_pet_in(at, room)
    if next.up_to_moves_of(next.movers()).is_valid() and next.can_house_with_moves(positions[1..]) {
      return true
    }
  }

  false
}

// The same pets, as if these left at the end of their quarantines.
fn Model.up_to_moves_of(self, movers: [Int]) -> Model {
  var next = copy self
  for at in movers { next.pets[at].leaves = next.pets[at].through }
  next
}

// Gives each mover in turn the best move that leaves a way for the rest, going by the rooms that
// were open `before`. Returns none if there's no way for them all to move or stay put.
fn Model.with_best_moves(self, movers: [Int], before: Model) -> Model? {
  if not @up_to_moves_of(movers).is_valid() { return none }
  at = movers.first() else return self
  for room in @offers(at).sorted_by(room => before.rank_when_clear(room)) {
    if @with_move(at, room).with_best_moves(movers[1..], before) is some(best) { return best }
  }

  @with_best_moves(movers[1..], before)
}

// With `max_tries`, the search may give up on a pet, or on the order of the moves.
fn Model.check_and_accept_moves(edit self, edit shelter: Shelter, max_tries: Size? = none) {
  tries = max_tries else 10_000_000
  proposed = shelter.plan(tries, with_moves: true)
  expect proposed.proposals.map(proposal => @position(proposal.animal)) == @turns()

  // However soon it gives up, it only leaves out a pet that an ordinary plan houses for an earlier
  // one.
  expect who_is_housed(proposed) >= who_is_housed(shelter.plan(tries))

  @free_to_move = @pets.filter(pet => @could_move_today(pet)).map(pet => pet.name)
  before = copy self
  var placed = List<Int>()
  for proposal in proposed.proposals {
    at = @position(proposal.animal)
    match proposal.outcome {
      :kennel(name) => {
        self = @with_pet_in(at, room_number(name))
        placed.push(at)
      }
      :no_room => { expect not before.can_house_with_moves(placed + [at]) }
      :none_found => { expect max_tries is not none }
    }
  }

  // A pet that could be moved today is only mentioned if it is.
  @free_to_move.retain(
    name => proposed.moves.any(move => move.animal == name and move.to is not none)
  )
  unmoved = copy self
  movers = @movers()
  expect proposed.moves.map(move => @position(move.animal)) == movers
  for turn, move in proposed.moves {
    at = movers[turn]
    expect move.day == march(@day_of_move(at)) and room_number(move.from) == @pets[at].room
    room = room_number(move.to else continue)
    expect @offers(at).has(room)
    self = @with_move(at, room)
  }

  if max_tries is none {
    expect unmoved.with_best_moves(movers, before)?.moves() == @moves()
  }

  for proposal in proposed.proposals { @check_reasons(proposal, before, with_moves: true) }
  for move in proposed.moves { @check_move_reasons(move, before) }
  bare = @without_spare_moves(movers)
  for name in proposed.unplaced() {
    expect not @room_numbers().any(room => bare.has_room(@position(name), room, with_moves: true))
  }

  // Each move for today is needed, and no other choice of rooms would do without it.
  for name in @free_to_move {
    expect bare.pets[@position(name)].next_room is not none
    if max_tries is none {
      others = @free_to_move.filter(other => other != name)
      expect not Model { ..before, free_to_move: others }.can_house_with_moves(placed)
    }
  }

  for name in replace(edit @free_to_move, []) {
    self = @with_pet_in(@position(name), @pets[@position(name)].next_room)
  }

  shelter.accept(proposed)
}

fn who_is_housed(proposed: kennels.Plan) -> List<Bool> {
  proposed.proposals.map(proposal => proposal.outcome is :kennel(_))
}

fn Model.without_spare_moves(self, movers: [Int]) -> Model {
  var next = copy self
  for _ in movers {
    for at in movers {
      if next.with_move(at, none).is_valid() { next = next.with_move(at, none) }
    }
  }

  next
}

fn Model.check_move_reasons(self, move: kennels.MoveProposal, before: Model) {
  at = @position(move.animal)
  others = @room_numbers().filter(room => @pets[at].next_room != room)
  expect move.rejected.map(rejection => room_number(rejection.kennel)) == others
  for rejection in move.rejected {
    room = room_number(rejection.kennel)
    if @pets[at].room == room {
      expect rejection.reason == :present_kennel
    } else if not @with_move(at, room).is_valid() {
      expect rejection.reason is :conflict(_)
    } else if not @offers(at).has(room) {
      expect rejection.reason == :no_more_places
    } else {
      chosen = @pets[at].next_room else panic("{move.animal} stays put, though {room} is safe")
      rank = before.rank_when_clear(room)
      expect (rank, room) > (before.rank_when_clear(chosen), chosen)
      is_as_good = rank == before.rank_when_clear(chosen)
      expect rejection.reason == if is_as_good { :listed_later } else { :better_for_quarantine }
    }
  }
}

fn Model.room_numbers(self) -> List<Int> { List.filled_by(@rooms.size, room => room) }

// The capacity of a room's whole airflow group.
fn Model.places(self, room: Int) -> Int {
  @rooms.filter(other => other.air == @rooms[room].air).sum(other => other.capacity)
}

fn Model.expect_same(self, shelter: Shelter) {
  expect @is_valid()
  expect shelter.stays.size + shelter.waiting.size == @pets.size
  expect shelter.waiting == @pets.filter(pet => pet.room is none).map(pet => pet.as_animal())
  expect shelter.approvals == @approvals and shelter.today == march(@today)
  expect shelter.moves() == @moves()
  for pet in @pets {
    expect shelter.animal(pet.name) == pet.as_animal()
    expect shelter.kennel_of(pet.name).map(name => room_number(name)) == pet.room
    stay = shelter.stays.first_where(each => each.animal.name == pet.name) else continue
    expect stay.approval == pet.permit.map(number => @approvals[number - 1])
  }
}

fn room_number(name: Str) -> Int { name.to_int() else panic("rooms are named by their numbers") }

fn shelter_of(rooms: [Room]) -> Shelter {
  Shelter.new(
    march(1),
    List.filled_by(rooms.size, at => Kennel {
      name: "{at}",
      capacity: rooms[at].capacity,
      airflow_group: "air {rooms[at].air}",
    }),
  )
}

fn Model.extend(edit self, edit shelter: Shelter, at: Int, days: Int) {
  patient = copy @pets[at]
  through = patient.through + days
  if patient.through < @today - 1 {
    expect shelter.extend_quarantine(patient.name, march(through)) fails :not_in_quarantine(_)
    return
  }

  if days < 0 {
    expect shelter.extend_quarantine(patient.name, march(through)) fails :would_shorten(_)
    return
  }

  booked = @moves()
  var extended = List<Text>()
  for edit pet in @pets {
    is_mate = pet.is_permitted_with(patient) and pet.through >= @today - 1
    if (pet.name == patient.name or is_mate) and pet.through < through {
      pet.through = through
      extended.push(pet.name)
    }
  }

  extension = shelter.extend_quarantine(patient.name, march(through))
  expect extension.extended.map(name => "{name}").sorted() == extended.sorted()
  expect extension.leaving_early == extension.extended.filter(
    name => @pets[@position(name)].leaves is some(last) and last < through
  )
  exposed = @pets.filter(pet => pet.through < through and @were_approved(pet, patient))
  expect extension.finishing_first.map(name => "{name}") == exposed.map(pet => pet.name).sorted()
  losses = Disruption { displaced: extension.displaced, dropped_moves: extension.dropped_moves }
  @disrupt(losses, extended, booked, shelter)
}

// Whether the two are siblings that arrived together, and any marked call named both.
fn Model.were_approved(self, a: Pet, b: Pet) -> Bool {
  a.is_sibling_of(b)
    and a.arrival == b.arrival
    and @approvals.any(
      approval => approval.littermates.has(a.name) and approval.littermates.has(b.name)
    )
}

fn Model.leave(edit self, edit shelter: Shelter, at: Int, last: Int?) {
  name = copy @pets[at].name
  if last is some(day) and day < max(@today, @pets[at].arrival) {
    expect shelter.set_departure(name, march(day)) fails :already_left(_)
    return
  }

  booked = @moves()
  @pets[at].leaves = last
  change = shelter.set_departure(name, last.map(day => march(day)))
  expect change.leaves_early == (last is some(day) and day < @pets[at].through)
  losses = Disruption { displaced: change.displaced, dropped_moves: change.dropped_moves }
  @disrupt(losses, [name], booked, shelter)
}

fn Model.reschedule(edit self, edit shelter: Shelter, at: Int, day: Int) {
  pet = copy @pets[at]
  before = copy shelter
  if @refusal_of_arrival(pet, day) is some(expected) {
    expect shelter.set_arrival(pet.name, march(day)) fails refusal and refusal == expected
    expect shelter == before
    return
  }

  booked = @moves()
  @pets[at].arrival = day
  @pets[at].through += day - pet.arrival
  change = shelter.set_arrival(pet.name, march(day))
  expect change.leaves_early == (pet.leaves is some(last) and last < @pets[at].through)
  expect day != pet.arrival or shelter == before
  losses = Disruption { displaced: change.displaced, dropped_moves: change.dropped_moves }
  @disrupt(losses, [pet.name], booked, shelter)
}

fn Model.refusal_of_arrival(self, pet: Pet, day: Int) -> kennels.Refusal? {
  if pet.arrival < @today { return :arrival_passed(pet.name) }
  if day < @today { return :date_in_past(march(day)) }
  if pet.leaves is some(last) and last < day { return :arrives_after_leaving(pet.name) }
  none
}

// The model moves a day at a time, and the shelter all at once.
fn Model.advance(edit self, edit shelter: Shelter, days: Int) {
  booked = @moves()
  var longer = Set<Text>(), moved = Set<Text>(), unserved = List<Text>()
  for day in @today..min(@today + days, horizon) {
    for edit pet in @pets {
      if pet.room is none and pet.arrival <= day <= pet.through {
        pet.through += 1
        longer.add(pet.name)
      }
    }

    unserved += @pets.filter(pet => pet.leaves == day and pet.through > day).map(pet => pet.name)
    @pets.retain(pet => pet.leaves != day)
    @today = day + 1
    for edit pet in @pets {
      if pet.next_room is some(room) and pet.through == day {
        moved.add(pet.name)
        pet = Pet { ..pet, room, permit: none, next_room: none }
      }
    }
  }

  advance = shelter.advance_to(march(@today))
  expect advance.moves
    == booked.filter(move => moved.has(move.animal) and @pets.any(pet => pet.name == move.animal))

  expect advance.left_in_quarantine.map(name => "{name}") == unserved.sorted()

  set_back = @pets.filter(pet => longer.has(pet.name))
  expect advance.extended.map(name => "{name}") == set_back.map(pet => pet.name)
  expect advance.leaving_early.map(name => "{name}")
    == set_back.filter(pet => pet.leaves is some(last) and last < pet.through).map(pet => pet.name)
}

type Step =
  | arrive(Intake)
  | load_resident(Intake, Pick)
  | arrive_as_litter(Intake, Sibling, Sibling?, Pick)
  // Approves a pet, and up to this many of its littermates.
  | approve_litter(Pick, Few, Pick)
  | approve_any(Pick, Pick, Pick?, Pick)
  | house(Pick, Pick)
  | book(Pick, Pick)
  | book_any(Pick, Pick)
  | cancel(Pick)
  | extend(Pick, AddedDays)
  | leave(Pick, Day?)
  | reschedule(Pick, Day)
  | remove(Pick)
  | next_day
  | advance(Few)
  | plan
  | plan_with_moves

fn Model.take_step(edit self, edit shelter: Shelter, step: Step) {
  match step {
    :arrive(intake) => if @pets.size < 7 { @admit(edit shelter, intake) }
    :load_resident(intake, room_pick) => if @pets.size < 7 {
      @admit(edit shelter, intake, room_pick % @rooms.size)
    }
    :arrive_as_litter(intake, second, third, room_pick) => {
      if @pets.size >= 6 { return }
      siblings: List<Sibling> = if third is some(sibling) { [second, sibling] } else { [second] }
      litter = @admit_litter(edit shelter, intake, siblings)
      @approve(edit shelter, litter, room_pick % @rooms.size)
    }
    :approve_litter(pick, mates, room_pick) => {
      if @pets.is_empty() { return }
      litter = @litter_of(pick % @pets.size)
      @approve(edit shelter, litter.first_items(1 + mates), room_pick % @rooms.size)
    }
    :approve_any(first, second, third, room_pick) => {
      if @pets.is_empty() { return }
      picks: List<Int> = if third is some(pick) { [first, second, pick] } else { [first, second] }
      @approve(edit shelter, picks.map(pick => pick % @pets.size), room_pick % @rooms.size)
    }
    :house(pick, room_pick) => {
      if @pets.is_empty() { return }
      at = pick % @pets.size
      room = room_pick % @rooms.size
      name = copy @pets[at].name
      @try_change(@with_pet_in(at, room), () => shelter.house(name, "{room}"))
    }
    :book(pick, room_pick) => if not @pets.is_empty() {
      @book(edit shelter, pick % @pets.size, room_pick % @rooms.size)
    }
    :book_any(pick, room_pick) => if not @pets.is_empty() {
      @book_any(edit shelter, pick % @pets.size, room_pick)
    }
    :cancel(pick) => if not @pets.is_empty() { @cancel(edit shelter, pick % @pets.size) }
    :extend(pick, days) => if not @pets.is_empty() {
      @extend(edit shelter, pick % @pets.size, days)
    }
    :leave(pick, last) => if not @pets.is_empty() { @leave(edit shelter, pick % @pets.size, last) }
    :reschedule(pick, day) => if not @pets.is_empty() {
      @reschedule(edit shelter, pick % @pets.size, day)
    }
    :remove(pick) => if not @pets.is_empty() {
      pet = @pets.remove(pick % @pets.size)
      shelter.remove(pet.name)
    }
    :next_day => @advance(edit shelter, 1)
    :advance(days) => @advance(edit shelter, days)
    :plan => @check_and_accept_plan(edit shelter)
    :plan_with_moves => @check_and_accept_moves(edit shelter)
  }
}

test "any run of calls agrees with the model" (rooms: [Room; 4], steps: List<Step>) {
  var shelter = shelter_of(rooms), model = Model { rooms: rooms.list() }
  for step in steps {
    model.take_step(edit shelter, step)
    model.expect_same(shelter)
  }
}

// Few of those runs have a litter and the room for it, so these start with both.
test "any run of calls on a litter agrees with the model" (
  intake: Intake,
  siblings: [Sibling; 3],
  steps: List<Step>,
) {
  rooms = [Room { capacity: 3, air: 0 }, Room { capacity: 3, air: 1 }, Room { capacity: 2, air: 1 }]
  var shelter = shelter_of(rooms), model = Model { rooms: rooms.list() }
  litter = model.admit_litter(edit shelter, intake, siblings)
  model.approve(edit shelter, litter.first_items(2), 0)
  for step in steps {
    model.take_step(edit shelter, step)
    model.expect_same(shelter)
  }
}

// What an extension does depends on who has finished by then, which random runs seldom line up.
test "a pair that's approved on any day, and extended on any later one, agrees with the model" {
  rooms = [Room { capacity: 2, air: 0 }]
  var shelter = shelter_of(rooms), model = Model { rooms: rooms.list() }
  intake = Intake {
    species: :dog,
    litter: :barn,
    arrival: 1,
    quarantine: each(0..=3),
    stays_for: none,
  }

  sibling = Sibling { kind: own_dates, quarantine: each(0..=3), stays_for: each(none, some(1)) }
  pair = model.admit_litter(edit shelter, intake, [sibling])
  for _ in 0..each(0..=3) { model.take_step(edit shelter, :next_day) }
  model.take_step(edit shelter, :approve_litter(pair[0], 1, 0))
  for _ in 0..each(0..=2) { model.take_step(edit shelter, :next_day) }
  model.take_step(edit shelter, :extend(each(0, 1), each(0, 2)))
  model.expect_same(shelter)
}

test "a plan leaves an animal out only if it can't be housed" (
  rooms: [Room; 4],
  intakes: [Intake; 6],
) {
  var shelter = shelter_of(rooms), model = Model { rooms: rooms.list() }
  for intake in intakes { model.admit(edit shelter, intake) }
  model.check_and_accept_plan(edit shelter)
  model.expect_same(shelter)
}

test "a plan is safe and explained wherever its search is cut short" (
  rooms: [Room; 4],
  intakes: [Intake; 8],
  max_tries: Tries,
) {
  var shelter = shelter_of(rooms), model = Model { rooms: rooms.list() }
  for intake in intakes { model.admit(edit shelter, intake) }
  model.check_and_accept_plan(edit shelter, max_tries)
  model.expect_same(shelter)
}

// With few tries, this shows whether a full shelter is recognized without a search.
test "a plan is the same whether everyone stays, or leaves on one distant day" (
  rooms: [Room; 4],
  intakes: [Intake; 8],
  max_tries: Tries,
) {
  var shelter = shelter_of(rooms), model = Model { rooms: rooms.list() }
  for intake in intakes {
    model.admit(edit shelter, Intake { ..intake, stays_for: none })
  }

  var leaving = copy shelter
  for animal in shelter.waiting { _ = leaving.set_departure(animal.name, march(horizon)) }
  expect leaving.plan(max_tries) == shelter.plan(max_tries)
}

// The runs above seldom fill an airflow group, so here every pet is put in the same one.
test "when a change makes stays clash, the right pets give way" (
  intakes: [Intake; 6],
  rooms: [Pick; 6],
  days_passed: Few,
) {
  ward = [Room { capacity: 2, air: 0 }, Room { capacity: 1, air: 0 }]
  var shelter = shelter_of(ward), model = Model { rooms: ward.list() }
  for at, intake in intakes {
    model.admit(edit shelter, intake)
    model.take_step(edit shelter, :house(max(model.pets.size - 1, 0), rooms[at]))
  }

  for _ in 0..days_passed { model.take_step(edit shelter, :next_day) }
  for at in 0..model.pets.size {
    for change in [Step.extend(at, 1), :extend(at, 4), :leave(at, 6), :leave(at, none)] {
      var changed_shelter = copy shelter, changed_model = copy model
      changed_model.take_step(edit changed_shelter, change)
      changed_model.expect_same(changed_shelter)
    }
  }
}

// Three isolation rooms and a ward, in which each pet gets the first room and move that are
// granted. Generated values lean toward none and 0, which book nothing, so a seed picks these.
fn busy_shelter(seed: Int) -> (Model, Shelter) {
  var rng = random.new(seed)
  rooms = List.filled_by(5, n => Room { capacity: 1 + rng.below(2), air: min(n, 3) })
  var shelter = shelter_of(rooms), model = Model { rooms }
  if rng.chance(0.5) {
    sibling = Sibling { kind: 2 + rng.below(2), quarantine: 3, stays_for: rng.below(3) }
    litter = model.admit_litter(edit shelter, random_intake(edit rng), [sibling])
    model.approve(edit shelter, litter, 0)
    for at in litter { model.book_any(edit shelter, at, rng.below(5)) }
  }

  for _ in 0..10 {
    model.admit(edit shelter, random_intake(edit rng))
    at = model.pets.size - 1
    first = if model.needs_quarantine(model.pets[at]) { 0 } else { 3 }
    for n in 0..5 {
      if model.pets[at].room is none { model.take_step(edit shelter, :house(at, (first + n) % 5)) }
    }

    model.book_any(edit shelter, at, rng.below(5))
  }

  (model, shelter)
}

fn random_intake(edit rng: random.Rng) -> Intake {
  Intake {
    species: if rng.chance(0.7) { :dog } else { :cat },
    litter: none,
    arrival: 1 + rng.below(6),
    quarantine: rng.below(4),
    stays_for: if rng.chance(0.6) { rng.below(4) } else { none },
  }
}

test "when a change makes moves clash, the right ones give way" {
  set_time_limit(120s)
  (model, shelter) = busy_shelter(each(0..300))
  model.expect_same(shelter)
  for at in 0..model.pets.size {
    for change in [
      Step.extend(at, 1),
      :extend(at, 3),
      :leave(at, 4),
      :leave(at, none),
      :cancel(at),
    ] {
      var changed_shelter = copy shelter, changed_model = copy model
      changed_model.take_step(edit changed_shelter, change)
      changed_model.expect_same(changed_shelter)
    }
  }
}

test "when a new arrival day makes stays and moves clash, the right ones give way" {
  set_time_limit(120s)
  (model, shelter) = busy_shelter(each(0..200))
  for at in 0..model.pets.size {
    for day in 1..=9 {
      var changed_shelter = copy shelter, changed_model = copy model
      changed_model.reschedule(edit changed_shelter, at, day)
      changed_model.expect_same(changed_shelter)
    }
  }
}

// Random runs seldom part a pair and leave both in the kennel, or bring the two together again.
test "a pair whose arrivals are changed in turn, and is then extended, agrees with the model" {
  set_time_limit(120s)
  rooms = [Room { capacity: 2, air: 0 }, Room { capacity: 2, air: 1 }]
  var shelter = shelter_of(rooms), model = Model { rooms: rooms.list() }
  intake = Intake {
    species: :dog,
    litter: :barn,
    arrival: 3,
    quarantine: each(0..=2),
    stays_for: none,
  }

  pair =
    model.admit_litter(edit shelter, intake, [Sibling { kind: 0, quarantine: 0, stays_for: none }])
  model.approve(edit shelter, pair, 0)
  for at in pair.first_items(each(0..=2)) { model.book(edit shelter, at, 1) }
  for step in [
    Step.reschedule(0, each(1..=6)),
    :reschedule(1, each(1..=6)),
    :extend(each(0, 1), 2),
  ] {
    model.take_step(edit shelter, step)
    model.expect_same(shelter)
  }
}

test "any run of calls on a shelter full of moves agrees with the model" (
  seed: Int,
  steps: List<Step>,
) {
  var (model, shelter) = busy_shelter(seed)
  for step in steps {
    model.take_step(edit shelter, step)
    model.expect_same(shelter)
  }
}

// Rooms of several sizes, a few residents, some of them with moves, and more pets than there's room
// for unless they move.
fn crowded_shelter(seed: Int) -> (Model, Shelter) {
  var rng = random.new(seed)
  rooms = List.filled_by(4, n => Room { capacity: 1 + rng.below(2), air: min(n, 1 + rng.below(2)) })
  var shelter = shelter_of(rooms), model = Model { rooms }
  for n in 0..7 {
    intake = random_intake(edit rng)
    model.admit(edit shelter, Intake { ..intake, quarantine: max(intake.quarantine, rng.below(2)) })
    if n < 3 { model.take_step(edit shelter, :house(n, rng.below(4))) }
    if rng.chance(0.2) { model.book_any(edit shelter, n, rng.below(4)) }
  }

  (model, shelter)
}

test "a plan with moves leaves an animal out only if no moves would house it" {
  set_time_limit(120s)
  var (model, shelter) = crowded_shelter(each(0..1000))
  model.check_and_accept_moves(edit shelter)
  model.expect_same(shelter)
}

test "a plan with moves is safe and explained wherever its search is cut short" {
  set_time_limit(120s)
  var (model, shelter) = crowded_shelter(each(0..500))
  model.check_and_accept_moves(edit shelter, each(0, 8, 20, 60))
  model.expect_same(shelter)
}

// Few shelters come to this. The plan falls back on the ordinary one's kennels, and then a spare
// move has the place that a pet who's left out needs for its own.
test "a spare move gives way to a pet whose search was cut short" {
  var (model, shelter) = crowded_shelter(7349)
  model.check_and_accept_moves(edit shelter, 0)
}

// Most residents have just finished a quarantine and were never moved. Some are siblings.
fn overstayed_shelter(seed: Int) -> (Model, Shelter) {
  var rng = random.new(seed)
  rooms = List.filled_by(5, n => Room { capacity: 1 + rng.below(2), air: min(n, 2 + rng.below(2)) })
  var shelter = shelter_of(rooms), model = Model { rooms }
  for _ in 0..4 {
    litter: Litter? = if rng.chance(0.5) { :barn } else { none }
    intake = Intake { ..random_intake(edit rng), litter, arrival: -1, stays_for: none }
    model.admit(edit shelter, intake, rng.below(4))
  }

  for _ in 0..4 { model.admit(edit shelter, random_intake(edit rng)) }
  (model, shelter)
}

test "a plan moves pets today exactly when that houses one more" {
  set_time_limit(120s)
  var (model, shelter) = overstayed_shelter(each(0..500))
  model.check_and_accept_moves(edit shelter)
  model.expect_same(shelter)
}

test "a plan's moves for today are safe and needed wherever its search is cut short" {
  set_time_limit(120s)
  var (model, shelter) = overstayed_shelter(each(0..500))
  model.check_and_accept_moves(edit shelter, each(0, 8, 20, 60))
  model.expect_same(shelter)
}

// Few shelters come to this. The plan's last changes leave a move for today that nobody needs.
test "a move for today is withdrawn once the pet that needed it has another room" {
  var (model, shelter) = overstayed_shelter(8063)
  model.check_and_accept_moves(edit shelter, 0)
}
