// Compares the package with a slow model that looks at each day in turn. The model is written from
// SPEC.md and NOTES.md, and calls none of the package's rules.

import kennels { Animal, Approval, Kennel, Shelter, Species }
import ../fixtures { march }

// Few values of each, so that animals often meet. A run starts on day 1, after some have arrived.
type Day = Int where -1 <= it <= 6
type Few = Int where 0 <= it <= 3
type Pick = Int where 0 <= it <= 11
type AddedDays = Int where -1 <= it <= 4

// From too few to place anyone, to enough for a reshuffle.
type Tries = Int where 0 <= it <= 40

// No run goes past this day, and nobody arrives or leaves after it.
const horizon = 14

data Room { capacity: Few, air: Few }
type Litter = barn | porch
data Intake { species: Species, litter: Litter?, arrival: Day, quarantine: Few, stays_for: Few? }

// A littermate of an intake. Only one kind has dates of its own, since few such can share.
data Sibling { kind: Few, quarantine: Few, stays_for: Few? }
const own_dates = 3

type Pet {
  name: Text,
  species: Species,
  litter: Litter?,
  arrival: Int,
  // Its last day of quarantine, which is before its arrival if it needs none.
  through: Int,
  leaves: Int?,
  room: Int? = none,
  // The number of the marked call that housed it.
  permit: Int? = none,
}

type Model {
  today: Int = 1,
  rooms: List<Room>,
  // Those that have no room are in the order of the waiting list.
  pets: List<Pet> = [],
  approvals: List<Approval> = [],
  intakes: Int = 0,
}

fn Pet.is_here(self, day: Int) -> Bool { @arrival <= day <= (@leaves else day) }

fn Pet.is_sibling_of(self, other: Pet) -> Bool {
  @litter is not none and @litter == other.litter and @species == other.species
}

fn Pet.as_animal(self) -> Animal {
  Animal {
    name: @name,
    species: @species,
    arrival: march(@arrival),
    quarantine_days: @through - @arrival + 1,
    litter: @litter.map(litter => "{litter.name}"),
    leaves_on: @leaves.map(day => march(day)),
  }
}

fn Model.is_valid(self) -> Bool {
  all_clear = @pets.map(pet => pet.through + 1).max() else horizon
  for day in @today..=max(horizon, all_clear) {
    here = @pets.filter(pet => pet.room is not none and pet.is_here(day))
    for a in here {
      room = @rooms[a.room else panic("it's housed")]
      if here.count(b => b.room == a.room) > room.capacity { return false }
      for b in here {
        if a.name == b.name or @rooms[b.room else panic("it's housed")].air != room.air { continue }
        if a.room == b.room and a.species != b.species { return false }
        if day > a.through { continue }
        if day > b.through or a.permit is none or a.permit != b.permit { return false }
      }
    }
  }

  true
}

fn Model.with_pet_in(self, at: Int, room: Int?) -> Model {
  var next = copy self
  next.pets[at].room = room
  next.pets[at].permit = none
  next
}

fn Model.position(self, name: Str) -> Int {
  @pets.find_where(pet => pet.name == name) else panic("the package made up {name}")
}

// Whether the pets at these positions can all be housed, by trying every way.
fn Model.can_house(self, positions: [Int]) -> Bool {
  at = positions.first() else return true
  for room in 0..@rooms.size {
    next = @with_pet_in(at, room)
    if next.is_valid() and next.can_house(positions[1..]) { return true }
  }

  false
}

// Adds a newcomer, or with a room, loads a resident.
fn Model.admit(edit self, edit shelter: Shelter, intake: Intake, room: Int? = none) {
  pet = Pet {
    name: "pet {@intakes}",
    species: intake.species,
    litter: intake.litter,
    arrival: intake.arrival,
    through: intake.arrival + intake.quarantine - 1,
    leaves: intake.stays_for.map(days => intake.arrival + days),
    room,
  }

  @intakes += 1
  if pet.leaves is some(last) and last < @today {
    expect add(edit shelter, pet) fails :already_left(_)
  } else {
    @try_change(Model { ..self, pets: @pets + [pet] }, () => add(edit shelter, pet))
  }
}

fn add(edit shelter: Shelter, pet: Pet) fails kennels.Refusal {
  match pet.room {
    some(room) => shelter.add_resident(pet.as_animal(), "{room}")
    none => shelter.add_newcomer(pet.as_animal())
  }
}

// Adds an intake and its siblings as newcomers, and returns their positions.
fn Model.admit_litter(
  edit self,
  edit shelter: Shelter,
  intake: Intake,
  siblings: [Sibling],
) -> List<Int> {
  start = @pets.size
  eldest = Intake { ..intake, litter: intake.litter else Litter.barn }
  @admit(edit shelter, eldest)
  for sibling in siblings {
    unlike = Intake { ..eldest, quarantine: sibling.quarantine, stays_for: sibling.stays_for }
    @admit(edit shelter, if sibling.kind == own_dates { unlike } else { eldest })
  }

  List.filled_by(@pets.size - start, n => start + n)
}

// Makes the marked call for the pets at these positions, whoever and wherever they are.
fn Model.approve(edit self, edit shelter: Shelter, positions: [Int], room: Int) {
  named = positions.map(at => @pets[at])
  names = named.map(pet => pet.name[..])
  allowed_by = "Vet {@approvals.size % 2}"
  if refusal_of_litter(named) is some(expected) {
    expect shelter.house_littermates_together(names, "{room}", allowed_by) fails refusal
      and refusal == expected
    return
  }

  var next = copy self
  next.approvals.push(Approval {
    allowed_by,
    date: march(@today),
    kennel: "{room}",
    littermates: named.map(pet => pet.as_animal().name),
  })

  for at in positions {
    next.pets[at].room = room
    next.pets[at].permit = next.approvals.size
  }

  @try_change(next, () => shelter.house_littermates_together(names, "{room}", allowed_by))
}

// Why these pets can't be approved in any room, going by the first that's at fault.
fn refusal_of_litter(named: [Pet]) -> kennels.Refusal? {
  if named.size < 2 { return :too_few_littermates }
  for at, pet in named {
    for other in named[..at] {
      if other.name == pet.name { return :named_twice(pet.name) }
      if not other.is_sibling_of(pet) { return :not_littermates(other.name, pet.name) }
      if other.arrival != pet.arrival { return :arrived_apart(other.name, pet.name) }
    }
  }

  none
}

// The positions of a pet and of the siblings that arrived with it.
fn Model.litter_of(self, at: Int) -> List<Int> {
  var litter: List<Int> = [at]
  for other, pet in @pets {
    if other != at and pet.is_sibling_of(@pets[at]) and pet.arrival == @pets[at].arrival {
      litter.push(other)
    }
  }

  litter
}

// A call has to succeed exactly if the state that it asks for is valid.
fn Model.try_change(edit self, next: Model, call: fn() fails kennels.Refusal) {
  if next.is_valid() {
    call()
    self = next
  } else {
    expect call() fails :conflict(_)
  }
}

// When pets clash, the one with the lowest of these keeps its room.
fn Model.priority(self, pet: Pet, changed: [Text]) -> (Int, Bool) {
  (max(pet.arrival, @today), changed.has(pet.name))
}

// Checks who the package displaced, once the model has the changed pets' new dates. Each has to
// clash with pets that kept their rooms and don't have to yield to it. `expect_same` then finds any
// clash that's left, so the package's only choice is between pets that tie in every way.
fn Model.displace(edit self, names: [Text], changed: [Text], shelter: Shelter) {
  expect Set.of(names).size == names.size
  before = copy self
  for name in names { self = @with_pet_in(@position(name), none) }
  for name in names {
    loser = before.pets[@position(name)]
    ahead = @pets.filter(pet => @priority(pet, changed) <= @priority(loser, changed))
    expect not Model { ..self, pets: ahead + [loser] }.is_valid()
  }

  // They go to the end of the waiting list. No rule orders them among themselves.
  for animal in shelter.waiting {
    if names.has(animal.name) {
      pet = @pets.remove(@position(animal.name))
      @pets.push(pet)
    }
  }
}

// The positions of the waiting pets, in the order that they take their turns.
fn Model.turns(self) -> List<Int> {
  var turns = List<Int>()
  for day in @today..=horizon {
    for needs_quarantine in [true, false] {
      for at, pet in @pets {
        is_due = if day == @today { pet.arrival <= day } else { pet.arrival == day }
        if pet.room is none and is_due and @needs_quarantine(pet) == needs_quarantine {
          turns.push(at)
        }
      }
    }
  }

  turns
}

fn Model.needs_quarantine(self, pet: Pet) -> Bool {
  pet.through >= @today and pet.through >= pet.arrival
}

// How well a room suits a pet, where lower is better.
fn Model.rank(self, at: Int, room: Int) -> (Bool, Int) {
  if @needs_quarantine(@pets[at]) { return (true, @places(room)) }
  is_open = @pets.any(
    pet => pet.room is some(its)
      and @rooms[its].air == @rooms[room].air
      and not @needs_quarantine(pet)
  )
  if is_open { (false, 0) } else { (true, -@places(room)) }
}

// What comes of giving each pet in turn the best room that's left, and never choosing again.
fn Model.with_first_choices(self) -> Model {
  var next = copy self
  for at in @turns() {
    safe = @room_numbers().filter(room => next.with_pet_in(at, room).is_valid())
    next = next.with_pet_in(at, safe.sorted_by(room => @rank(at, room)).first())
  }

  next
}

// With `max_tries`, the search may give up on a pet.
fn Model.check_and_accept_plan(edit self, edit shelter: Shelter, max_tries: Size? = none) {
  proposed = if max_tries is some(tries) { shelter.plan(tries) } else { shelter.plan() }
  expect proposed.proposals.map(proposal => @position(proposal.animal)) == @turns()

  before = copy self
  var placed = List<Int>()
  for proposal in proposed.proposals {
    at = @position(proposal.animal)
    match proposal.outcome {
      :kennel(name) => {
        self = @with_pet_in(at, room_number(name))
        placed.push(at)
      }
      :no_room => { expect not before.can_house(placed + [at]) }
      :none_found => { expect max_tries is not none }
    }
  }

  // The preferences only yield to fit another pet in.
  preferred = before.with_first_choices().pets.map(pet => pet.room)
  chosen = @pets.map(pet => pet.room)
  if preferred.map(room => room is none) == chosen.map(room => room is none) {
    expect chosen == preferred
  }

  for proposal in proposed.proposals { @check_reasons(proposal, before) }
  shelter.accept(proposed)
}

// This model has followed the whole plan, and `before` has followed none of it.
fn Model.check_reasons(self, proposal: kennels.Proposal, before: Model) {
  at = @position(proposal.animal)
  others = @room_numbers().filter(room => @pets[at].room != room)
  expect proposal.rejected.map(rejection => room_number(rejection.kennel)) == others
  for rejection in proposal.rejected {
    room = room_number(rejection.kennel)
    expect @with_pet_in(at, room).is_valid() == (rejection.reason is not :conflict(_))
    if rejection.reason is :conflict(_) { continue }

    chosen = @pets[at].room else panic("{proposal.animal} was left out, though {room} is safe")
    is_worse = before.rank(at, room) > before.rank(at, chosen)
    match rejection.reason {
      :conflict(_) => {}
      :listed_later => {
        expect before.rank(at, room) == before.rank(at, chosen) and room > chosen
      }
      :closes_larger_group => { expect is_worse and @needs_quarantine(@pets[at]) }
      :better_for_quarantine => { expect is_worse and not @needs_quarantine(@pets[at]) }
    }
  }
}

fn Model.room_numbers(self) -> List<Int> { List.filled_by(@rooms.size, room => room) }

// The capacity of a room's whole airflow group.
fn Model.places(self, room: Int) -> Int {
  @rooms.filter(other => other.air == @rooms[room].air).sum(other => other.capacity)
}

fn Model.expect_same(self, shelter: Shelter) {
  expect @is_valid()
  expect shelter.stays.size + shelter.waiting.size == @pets.size
  expect shelter.waiting == @pets.filter(pet => pet.room is none).map(pet => pet.as_animal())
  expect shelter.approvals == @approvals and shelter.today == march(@today)
  for pet in @pets {
    expect shelter.animal(pet.name) == pet.as_animal()
    expect shelter.kennel_of(pet.name).map(name => room_number(name)) == pet.room
    stay = shelter.stays.first_where(each => each.animal.name == pet.name) else continue
    expect stay.approval == pet.permit.map(number => @approvals[number - 1])
  }
}

fn room_number(name: Str) -> Int { name.to_int() else panic("rooms are named by their numbers") }

fn shelter_of(rooms: [Room]) -> Shelter {
  Shelter.new(
    march(1),
    List.filled_by(rooms.size, at => Kennel {
      name: "{at}",
      capacity: rooms[at].capacity,
      airflow_group: "air {rooms[at].air}",
    }),
  )
}

fn Model.extend(edit self, edit shelter: Shelter, at: Int, days: Int) {
  patient = copy @pets[at]
  through = patient.through + days
  if patient.through < @today - 1 {
    expect shelter.extend_quarantine(patient.name, march(through)) fails :not_in_quarantine(_)
    return
  }

  if days < 0 {
    expect shelter.extend_quarantine(patient.name, march(through)) fails :would_shorten(_)
    return
  }

  var extended = List<Text>()
  for edit pet in @pets {
    is_mate =
      patient.permit is not none and pet.permit == patient.permit and pet.through >= @today - 1
    if (pet.name == patient.name or is_mate) and pet.through < through {
      pet.through = through
      extended.push(pet.name)
    }
  }

  extension = shelter.extend_quarantine(patient.name, march(through))
  expect extension.extended.map(name => "{name}").sorted() == extended.sorted()
  expect extension.leaving_early == extension.extended.filter(
    name => @pets[@position(name)].leaves is some(last) and last < through
  )
  @displace(extension.displaced, extended, shelter)
}

fn Model.leave(edit self, edit shelter: Shelter, at: Int, last: Int?) {
  name = copy @pets[at].name
  if last is some(day) and day < max(@today, @pets[at].arrival) {
    expect shelter.set_departure(name, march(day)) fails :already_left(_)
    return
  }

  displaced = shelter.set_departure(name, last.map(day => march(day))).displaced
  @pets[at].leaves = last
  @displace(displaced, [name], shelter)
}

// The model moves a day at a time, and the shelter all at once.
fn Model.advance(edit self, edit shelter: Shelter, days: Int) {
  var longer = Set<Text>()
  for day in @today..min(@today + days, horizon) {
    for edit pet in @pets {
      if pet.room is none and pet.arrival <= day <= pet.through {
        pet.through += 1
        longer.add(pet.name)
      }
    }

    @pets.retain(pet => pet.leaves != day)
    @today = day + 1
  }

  advance = shelter.advance_to(march(@today))
  set_back = @pets.filter(pet => longer.has(pet.name))
  expect advance.extended.map(name => "{name}") == set_back.map(pet => pet.name)
  expect advance.leaving_early.map(name => "{name}")
    == set_back.filter(pet => pet.leaves is some(last) and last < pet.through).map(pet => pet.name)
}

type Step =
  | arrive(Intake)
  | load_resident(Intake, Pick)
  | arrive_as_litter(Intake, Sibling, Sibling?, Pick)
  // Approves a pet, and up to this many of its littermates.
  | approve_litter(Pick, Few, Pick)
  | approve_any(Pick, Pick, Pick?, Pick)
  | house(Pick, Pick)
  | extend(Pick, AddedDays)
  | leave(Pick, Day?)
  | remove(Pick)
  | next_day
  | advance(Few)
  | plan

fn Model.take_step(edit self, edit shelter: Shelter, step: Step) {
  match step {
    :arrive(intake) => if @pets.size < 7 { @admit(edit shelter, intake) }
    :load_resident(intake, room_pick) => if @pets.size < 7 {
      @admit(edit shelter, intake, room_pick % @rooms.size)
    }
    :arrive_as_litter(intake, second, third, room_pick) => {
      if @pets.size >= 6 { return }
      siblings: List<Sibling> = if third is some(sibling) { [second, sibling] } else { [second] }
      litter = @admit_litter(edit shelter, intake, siblings)
      @approve(edit shelter, litter, room_pick % @rooms.size)
    }
    :approve_litter(pick, mates, room_pick) => {
      if @pets.is_empty() { return }
      litter = @litter_of(pick % @pets.size)
      @approve(edit shelter, litter.first_items(1 + mates), room_pick % @rooms.size)
    }
    :approve_any(first, second, third, room_pick) => {
      if @pets.is_empty() { return }
      picks: List<Int> = if third is some(pick) { [first, second, pick] } else { [first, second] }
      @approve(edit shelter, picks.map(pick => pick % @pets.size), room_pick % @rooms.size)
    }
    :house(pick, room_pick) => {
      if @pets.is_empty() { return }
      at = pick % @pets.size
      room = room_pick % @rooms.size
      name = copy @pets[at].name
      @try_change(@with_pet_in(at, room), () => shelter.house(name, "{room}"))
    }
    :extend(pick, days) => if not @pets.is_empty() {
      @extend(edit shelter, pick % @pets.size, days)
    }
    :leave(pick, last) => if not @pets.is_empty() { @leave(edit shelter, pick % @pets.size, last) }
    :remove(pick) => if not @pets.is_empty() {
      pet = @pets.remove(pick % @pets.size)
      shelter.remove(pet.name)
    }
    :next_day => @advance(edit shelter, 1)
    :advance(days) => @advance(edit shelter, days)
    :plan => @check_and_accept_plan(edit shelter)
  }
}

test "any run of calls agrees with the model" (rooms: [Room; 4], steps: List<Step>) {
  var shelter = shelter_of(rooms), model = Model { rooms: rooms.list() }
  for step in steps {
    model.take_step(edit shelter, step)
    model.expect_same(shelter)
  }
}

// Few of those runs have a litter and the room for it, so these start with both.
test "any run of calls on a litter agrees with the model" (
  intake: Intake,
  siblings: [Sibling; 3],
  steps: List<Step>,
) {
  rooms = [Room { capacity: 3, air: 0 }, Room { capacity: 3, air: 1 }, Room { capacity: 2, air: 1 }]
  var shelter = shelter_of(rooms), model = Model { rooms: rooms.list() }
  litter = model.admit_litter(edit shelter, intake, siblings)
  model.approve(edit shelter, litter.first_items(2), 0)
  for step in steps {
    model.take_step(edit shelter, step)
    model.expect_same(shelter)
  }
}

// What an extension does depends on who has finished by then, which random runs seldom line up.
test "a pair that's approved on any day, and extended on any later one, agrees with the model" {
  rooms = [Room { capacity: 2, air: 0 }]
  var shelter = shelter_of(rooms), model = Model { rooms: rooms.list() }
  intake = Intake {
    species: :dog,
    litter: :barn,
    arrival: 1,
    quarantine: each(0..=3),
    stays_for: none,
  }

  sibling = Sibling { kind: own_dates, quarantine: each(0..=3), stays_for: each(none, some(1)) }
  pair = model.admit_litter(edit shelter, intake, [sibling])
  for _ in 0..each(0..=3) { model.take_step(edit shelter, :next_day) }
  model.take_step(edit shelter, :approve_litter(pair[0], 1, 0))
  for _ in 0..each(0..=2) { model.take_step(edit shelter, :next_day) }
  model.take_step(edit shelter, :extend(each(0, 1), each(0, 2)))
  model.expect_same(shelter)
}

test "a plan leaves an animal out only if it can't be housed" (
  rooms: [Room; 4],
  intakes: [Intake; 6],
) {
  var shelter = shelter_of(rooms), model = Model { rooms: rooms.list() }
  for intake in intakes { model.admit(edit shelter, intake) }
  model.check_and_accept_plan(edit shelter)
  model.expect_same(shelter)
}

test "a plan is safe and explained wherever its search is cut short" (
  rooms: [Room; 4],
  intakes: [Intake; 8],
  max_tries: Tries,
) {
  var shelter = shelter_of(rooms), model = Model { rooms: rooms.list() }
  for intake in intakes { model.admit(edit shelter, intake) }
  model.check_and_accept_plan(edit shelter, max_tries)
  model.expect_same(shelter)
}

// With few tries, this shows whether a full shelter is recognized without a search.
test "a plan is the same whether everyone stays, or leaves on one distant day" (
  rooms: [Room; 4],
  intakes: [Intake; 8],
  max_tries: Tries,
) {
  var shelter = shelter_of(rooms), model = Model { rooms: rooms.list() }
  for intake in intakes {
    model.admit(edit shelter, Intake { ..intake, stays_for: none })
  }

  var leaving = copy shelter
  for animal in shelter.waiting { _ = leaving.set_departure(animal.name, march(horizon)) }
  expect leaving.plan(max_tries) == shelter.plan(max_tries)
}

// The runs above seldom fill an airflow group, so here every pet is put in the same one.
test "when a change makes stays clash, the right pets give way" (
  intakes: [Intake; 6],
  rooms: [Pick; 6],
  days_passed: Few,
) {
  ward = [Room { capacity: 2, air: 0 }, Room { capacity: 1, air: 0 }]
  var shelter = shelter_of(ward), model = Model { rooms: ward.list() }
  for at, intake in intakes {
    model.admit(edit shelter, intake)
    model.take_step(edit shelter, :house(max(model.pets.size - 1, 0), rooms[at]))
  }

  for _ in 0..days_passed { model.take_step(edit shelter, :next_day) }
  for at in 0..model.pets.size {
    for change in [Step.extend(at, 1), :extend(at, 4), :leave(at, 6), :leave(at, none)] {
      var changed_shelter = copy shelter, changed_model = copy model
      changed_model.take_step(edit changed_shelter, change)
      changed_model.expect_same(changed_shelter)
    }
  }
}
