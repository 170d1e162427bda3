// Makes each call on the package and on the model, and compares the answers.

import kennels { Approval, Disruption, Kennel, Shelter, Species }
import ../../fixtures { march }
import ./losses
import ./plans
import ./state { Few, Litter, Model, Pet, Room, horizon }

// A run starts on day 1, after some have arrived.
pub type Day = Int where -1 <= it <= 6
pub type Pick = Int where 0 <= it <= 11
pub type AddedDays = Int where -1 <= it <= 4

pub data Intake {
  species: Species,
  litter: Litter?,
  arrival: Day,
  quarantine: Few,
  stays_for: Few?,
}

// A littermate of an intake. Only one kind has dates of its own, since few such can share.
pub data Sibling { kind: Few, quarantine: Few, stays_for: Few? }
pub const own_dates = 3

// A shelter, and the model that has been through the same calls.
pub data Run { model: Model, shelter: Shelter }

pub fn Run.new(rooms: [Room]) -> Run {
  all = List.filled_by(rooms.size, at => Kennel {
    name: "{at}",
    capacity: rooms[at].capacity,
    airflow_group: "air {rooms[at].air}",
  })

  Run { model: Model { rooms: rooms.list() }, shelter: Shelter.new(march(1), all) }
}

pub fn Run.expect_same(self) { @model.expect_same(@shelter) }

// With `max_tries`, the search may give up.
pub fn Run.check_and_accept_plan(edit self, max_tries: Size? = none) {
  plans.check_and_accept_plan(edit @model, edit @shelter, max_tries)
}

pub fn Run.check_and_accept_moves(edit self, max_tries: Size? = none) {
  plans.check_and_accept_moves(edit @model, edit @shelter, max_tries)
}

pub fn Run.book(edit self, at: Int, room: Int) {
  pet = copy @model.pets[at]
  if pet.room is none {
    expect @shelter.book_move(pet.name, "{room}") fails :still_waiting(_)
  } else if not @model.needs_quarantine(pet) {
    expect @shelter.book_move(pet.name, "{room}") fails :no_quarantine_left(_)
  } else if not @model.could_move(pet) {
    expect @shelter.book_move(pet.name, "{room}") fails :leaves_before_move(_)
  } else if pet.room == room {
    expect @shelter.book_move(pet.name, "{room}") fails :already_there(_, _)
  } else {
    @model.try_change(@model.with_move(at, room), () => @shelter.book_move(pet.name, "{room}"))
  }
}

// Books the first move that's granted, trying the rooms from `first` on.
pub fn Run.book_any(edit self, at: Int, first: Int) {
  for n in 0..@model.rooms.size {
    if @model.pets[at].next_room is none { @book(at, (first + n) % @model.rooms.size) }
  }
}

fn Run.cancel(edit self, at: Int) {
  name = copy @model.pets[at].name
  if @model.pets[at].next_room is none {
    expect @shelter.cancel_move(name) fails :no_move(_)
    return
  }

  booked = @model.moves()
  @model.pets[at].next_room = none
  losses.check_and_apply(edit @model, @shelter.cancel_move(name), [name], booked, @shelter)
}

// Adds a newcomer, or with a room, loads a resident.
pub fn Run.admit(edit self, intake: Intake, room: Int? = none) {
  pet = Pet {
    name: "pet {@model.intakes}",
    species: intake.species,
    litter: intake.litter,
    arrival: intake.arrival,
    through: intake.arrival + intake.quarantine - 1,
    leaves: intake.stays_for.map(days => intake.arrival + days),
    room,
  }

  @model.intakes += 1
  if pet.leaves is some(last) and last < @model.today {
    expect add(edit @shelter, pet) fails :already_left(_)
  } else {
    @model.try_change(Model { ..@model, pets: @model.pets + [pet] }, () => add(edit @shelter, pet))
  }
}

fn add(edit shelter: Shelter, pet: Pet) fails kennels.Refusal {
  match pet.room {
    some(room) => shelter.add_resident(pet.as_animal(), "{room}")
    none => shelter.add_newcomer(pet.as_animal())
  }
}

// Adds an intake and its siblings as newcomers, and returns their positions.
pub fn Run.admit_litter(edit self, intake: Intake, siblings: [Sibling]) -> List<Int> {
  start = @model.pets.size
  eldest = Intake { ..intake, litter: intake.litter else Litter.barn }
  @admit(eldest)
  for sibling in siblings {
    unlike = Intake { ..eldest, quarantine: sibling.quarantine, stays_for: sibling.stays_for }
    @admit(if sibling.kind == own_dates { unlike } else { eldest })
  }

  List.filled_by(@model.pets.size - start, n => start + n)
}

// Makes the marked call for the pets at these positions, whoever and wherever they are.
pub fn Run.approve(edit self, positions: [Int], room: Int) {
  named = positions.map(at => @model.pets[at])
  names = named.map(pet => pet.name[..])
  allowed_by = "Vet {@model.approvals.size % 2}"
  if refusal_of_litter(named) is some(expected) {
    expect @shelter.house_littermates_together(names, "{room}", allowed_by) fails refusal
      and refusal == expected
    return
  }

  var next = copy @model
  next.approvals.push(Approval {
    allowed_by,
    date: march(@model.today),
    kennel: "{room}",
    littermates: named.map(pet => pet.as_animal().name),
  })

  for at in positions {
    next.pets[at].room = room
    next.pets[at].permit = next.approvals.size
    next.pets[at].next_room = none
  }

  @model.try_change(next, () => @shelter.house_littermates_together(names, "{room}", allowed_by))
}

// Why these pets can't be approved in any room, going by the first that's at fault.
fn refusal_of_litter(named: [Pet]) -> kennels.Refusal? {
  if named.size < 2 { return :too_few_littermates }
  for at, pet in named {
    for other in named[..at] {
      if other.name == pet.name { return :named_twice(pet.name) }
      if not other.is_sibling_of(pet) { return :not_littermates(other.name, pet.name) }
      if other.arrival != pet.arrival { return :arrived_apart(other.name, pet.name) }
    }
  }

  none
}

// The positions of a pet and of the siblings that arrived with it.
fn Model.litter_of(self, at: Int) -> List<Int> {
  var litter: List<Int> = [at]
  for other, pet in @pets {
    if other != at and pet.is_sibling_of(@pets[at]) and pet.arrival == @pets[at].arrival {
      litter.push(other)
    }
  }

  litter
}

// A call has to succeed exactly if the state that it asks for is valid.
fn Model.try_change(edit self, next: Model, call: fn() fails kennels.Refusal) {
  if next.is_valid() {
    call()
    self = next
  } else {
    expect call() fails :conflict(_)
  }
}

fn Run.extend(edit self, at: Int, days: Int) {
  patient = copy @model.pets[at]
  through = patient.through + days
  if patient.through < @model.today - 1 {
    expect @shelter.extend_quarantine(patient.name, march(through)) fails :not_in_quarantine(_)
    return
  }

  if days < 0 {
    expect @shelter.extend_quarantine(patient.name, march(through)) fails :would_shorten(_)
    return
  }

  booked = @model.moves()
  var extended = List<Text>()
  for edit pet in @model.pets {
    is_mate = pet.is_permitted_with(patient) and pet.through >= @model.today - 1
    if (pet.name == patient.name or is_mate) and pet.through < through {
      pet.through = through
      extended.push(pet.name)
    }
  }

  extension = @shelter.extend_quarantine(patient.name, march(through))
  expect extension.extended.map(name => "{name}").sorted() == extended.sorted()
  expect extension.leaving_early == extension.extended.filter(
    name => @model.pets[@model.position(name)].leaves is some(last) and last < through
  )
  exposed = @model.pets.filter(pet => pet.through < through and @model.were_approved(pet, patient))
  expect extension.finishing_first.map(name => "{name}") == exposed.map(pet => pet.name).sorted()
  lost = Disruption { displaced: extension.displaced, dropped_moves: extension.dropped_moves }
  losses.check_and_apply(edit @model, lost, extended, booked, @shelter)
}

// Whether the two are siblings that arrived together, and any marked call named both.
fn Model.were_approved(self, a: Pet, b: Pet) -> Bool {
  a.is_sibling_of(b)
    and a.arrival == b.arrival
    and @approvals.any(
      approval => approval.littermates.has(a.name) and approval.littermates.has(b.name)
    )
}

fn Run.leave(edit self, at: Int, last: Int?) {
  name = copy @model.pets[at].name
  if last is some(day) and day < max(@model.today, @model.pets[at].arrival) {
    expect @shelter.set_departure(name, march(day)) fails :already_left(_)
    return
  }

  booked = @model.moves()
  @model.pets[at].leaves = last
  change = @shelter.set_departure(name, last.map(day => march(day)))
  expect change.leaves_early == (last is some(day) and day < @model.pets[at].through)
  lost = Disruption { displaced: change.displaced, dropped_moves: change.dropped_moves }
  losses.check_and_apply(edit @model, lost, [name], booked, @shelter)
}

pub fn Run.reschedule(edit self, at: Int, day: Int) {
  pet = copy @model.pets[at]
  before = copy @shelter
  if @model.refusal_of_arrival(pet, day) is some(expected) {
    expect @shelter.set_arrival(pet.name, march(day)) fails refusal and refusal == expected
    expect @shelter == before
    return
  }

  booked = @model.moves()
  @model.pets[at].arrival = day
  @model.pets[at].through += day - pet.arrival
  change = @shelter.set_arrival(pet.name, march(day))
  expect change.leaves_early == (pet.leaves is some(last) and last < @model.pets[at].through)
  expect day != pet.arrival or @shelter == before
  lost = Disruption { displaced: change.displaced, dropped_moves: change.dropped_moves }
  losses.check_and_apply(edit @model, lost, [pet.name], booked, @shelter)
}

fn Model.refusal_of_arrival(self, pet: Pet, day: Int) -> kennels.Refusal? {
  if pet.arrival < @today { return :arrival_passed(pet.name) }
  if day < @today { return :date_in_past(march(day)) }
  if pet.leaves is some(last) and last < day { return :arrives_after_leaving(pet.name) }
  none
}

// The model moves a day at a time, and the shelter all at once.
fn Run.advance(edit self, days: Int) {
  booked = @model.moves()
  var longer = Set<Text>(), moved = Set<Text>(), unserved = List<Text>()
  for day in @model.today..min(@model.today + days, horizon) {
    for edit pet in @model.pets {
      if pet.room is none and pet.arrival <= day <= pet.through {
        pet.through += 1
        longer.add(pet.name)
      }
    }

    unserved += @model.pets
      .filter(pet => pet.leaves == day and pet.through > day)
      .map(pet => pet.name)
    @model.pets.retain(pet => pet.leaves != day)
    @model.today = day + 1
    for edit pet in @model.pets {
      if pet.next_room is some(room) and pet.through == day {
        moved.add(pet.name)
        pet = Pet { ..pet, room, permit: none, next_room: none }
      }
    }
  }

  advance = @shelter.advance_to(march(@model.today))
  expect advance.moves == booked.filter(
    move => moved.has(move.animal) and @model.pets.any(pet => pet.name == move.animal)
  )

  expect advance.left_in_quarantine.map(name => "{name}") == unserved.sorted()

  set_back = @model.pets.filter(pet => longer.has(pet.name))
  expect advance.extended.map(name => "{name}") == set_back.map(pet => pet.name)
  expect advance.leaving_early.map(name => "{name}")
    == set_back.filter(pet => pet.leaves is some(last) and last < pet.through).map(pet => pet.name)
}

pub type Step =
  | arrive(Intake)
  | load_resident(Intake, Pick)
  | arrive_as_litter(Intake, Sibling, Sibling?, Pick)
  // Approves a pet, and up to this many of its littermates.
  | approve_litter(Pick, Few, Pick)
  | approve_any(Pick, Pick, Pick?, Pick)
  | house(Pick, Pick)
  | book(Pick, Pick)
  | book_any(Pick, Pick)
  | cancel(Pick)
  | extend(Pick, AddedDays)
  | leave(Pick, Day?)
  | reschedule(Pick, Day)
  | remove(Pick)
  | next_day
  | advance(Few)
  | plan
  | plan_with_moves

pub fn Run.take_step(edit self, step: Step) {
  match step {
    :arrive(intake) => if @model.pets.size < 7 { @admit(intake) }
    :load_resident(intake, room_pick) => if @model.pets.size < 7 {
      @admit(intake, room_pick % @model.rooms.size)
    }
    :arrive_as_litter(intake, second, third, room_pick) => {
      if @model.pets.size >= 6 { return }
      siblings: List<Sibling> = if third is some(sibling) { [second, sibling] } else { [second] }
      litter = @admit_litter(intake, siblings)
      @approve(litter, room_pick % @model.rooms.size)
    }
    :approve_litter(pick, mates, room_pick) => {
      if @model.pets.is_empty() { return }
      litter = @model.litter_of(pick % @model.pets.size)
      @approve(litter.first_items(1 + mates), room_pick % @model.rooms.size)
    }
    :approve_any(first, second, third, room_pick) => {
      if @model.pets.is_empty() { return }
      picks: List<Int> = if third is some(pick) { [first, second, pick] } else { [first, second] }
      @approve(picks.map(pick => pick % @model.pets.size), room_pick % @model.rooms.size)
    }
    :house(pick, room_pick) => {
      if @model.pets.is_empty() { return }
      at = pick % @model.pets.size
      room = room_pick % @model.rooms.size
      name = copy @model.pets[at].name
      @model.try_change(@model.with_pet_in(at, room), () => @shelter.house(name, "{room}"))
    }
    :book(pick, room_pick) => if not @model.pets.is_empty() {
      @book(pick % @model.pets.size, room_pick % @model.rooms.size)
    }
    :book_any(pick, room_pick) => if not @model.pets.is_empty() {
      @book_any(pick % @model.pets.size, room_pick)
    }
    :cancel(pick) => if not @model.pets.is_empty() { @cancel(pick % @model.pets.size) }
    :extend(pick, days) => if not @model.pets.is_empty() { @extend(pick % @model.pets.size, days) }
    :leave(pick, last) => if not @model.pets.is_empty() { @leave(pick % @model.pets.size, last) }
    :reschedule(pick, day) => if not @model.pets.is_empty() {
      @reschedule(pick % @model.pets.size, day)
    }
    :remove(pick) => if not @model.pets.is_empty() {
      pet = @model.pets.remove(pick % @model.pets.size)
      @shelter.remove(pet.name)
    }
    :next_day => @advance(1)
    :advance(days) => @advance(days)
    :plan => @check_and_accept_plan()
    :plan_with_moves => @check_and_accept_moves()
  }
}
