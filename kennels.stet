// Assigns shelter animals to kennels, so that each serves its quarantine without sharing a kennel
// or air with another animal.
//
// This file has the Shelter, its rules and every call that an importer can make.

pub module

must be proved

import time { Date }
import unicode
import ./animal
import ./clashes { Change, latest }
import ./plan
import ./planner
import ./rules

// What the calls fail with and return.
part kennels/refusals, kennels/results

// Their private steps.
part kennels/lookups, kennels/housing, kennels/moves, kennels/plans, kennels/changes, kennels/days

// The terms that their claims use, and the lemmas that prove those.
part specs/books, specs/quarantines, specs/moves, specs/plans, specs/days, proofs/kennels

pub type Animal = animal.Animal
pub type Name = animal.Name
pub type Species = animal.Species
pub type Kennel = rules.Kennel
pub type Stay = rules.Stay
pub type Approval = rules.Approval
pub type Conflict = rules.Conflict
pub type Plan = plan.Plan
pub type Proposal = plan.Proposal
pub type MoveProposal = plan.MoveProposal
pub type Outcome = plan.Outcome
pub type Rejection = plan.Rejection
pub type Reason = plan.Reason

// Builds an animal from outside input. Building one with braces panics where this fails.
pub fn new_animal(
  name: Str,
  species: Species,
  arrival: Date,
  quarantine_days: Int,
  litter: Str? = none,
  leaves_on: Date? = none,
) -> Animal fails Refusal {
  claim never panics
  claim succeeds
    == (not name.is_blank()
      and (litter is not some(text) or not text.is_blank())
      and quarantine_days >= 0
      and (quarantine_days == 0 or arrival.plus_days(quarantine_days - 1) is not none))
  claim if succeeds {
    result.name == name
      and result.species == species
      and result.arrival == arrival
      and result.quarantine_days == quarantine_days
      and result.litter == litter
      and result.leaves_on == leaves_on
  }

  own_name = Name.of(name) else fail :blank_name
  litter_name: Name? = match litter {
    some(text) => Name.of(text) else fail :blank_litter(own_name)
    none => none
  }

  if quarantine_days < 0 { fail :negative_quarantine(own_name) }
  days = Size.of(quarantine_days) else fail :quarantine_past_calendar(own_name)
  if not animal.fits_calendar(arrival, days) { fail :quarantine_past_calendar(own_name) }
  Animal { name: own_name, species, arrival, quarantine_days: days, litter: litter_name, leaves_on }
}

// The kennels, and who has them from today on. A call that fails changes nothing.
pub type Shelter {
  pub readonly today: Date,
  pub readonly kennels: List<Kennel>,
  pub readonly stays: List<Stay> = [],
  // The animals that have no kennel.
  pub readonly waiting: List<Animal> = [],
  // Every approval that was ever given, oldest first, including those for animals that have left.
  pub readonly approvals: List<Approval> = [],
}
  claim rules.is_safe(@stays, @today.day_number())
  claim every stay in @stays { @kennels.has(stay.kennel) }
  // A move is to another of the kennels, on a day that's still to come and that its animal is here.
  claim every stay in @stays { has_sound_move(stay, @kennels, @today) }
  claim every i in 0..@kennels.size {
    every j in 0..i { @kennels[i].name != @kennels[j].name }
  }
  // The rules tell airflow groups apart by their spelling, so none may have two.
  claim spells_groups_one_way(@kennels)
  // No animal has two kennels, or has one and is also waiting.
  claim every name: Text { entries(@stays, @waiting, name) <= 1 }
  // Everyone on the books has a day in the shelter, today or later.
  claim every stay in @stays { not stay.animal.is_gone_by(@today) }
  claim every other in @waiting { not other.is_gone_by(@today) }
  // An animal's approval is on record, and only the marked call adds to the record.
  claim every stay in @stays { is_on_record(stay, @approvals) }
  claim every pub method except [house_littermates_together] { @approvals == old @approvals }
  // Nor does any other call give an animal an earlier approval, or carry one to another kennel.
  claim every pub method except [house_littermates_together] { gives_no_approval(old self, self) }
  // No call gets around a rule by changing a kennel or by skipping days.
  claim every pub method { @kennels == old @kennels }
  claim every pub method except [advance_to] { @today == old @today }
  // Housing an animal, in any way, leaves every animal's details as they were.
  claim every pub method except [
    add_newcomer,
    add_resident,
    extend_quarantine,
    set_arrival,
    set_departure,
    remove,
    advance_to,
  ] { keeps_animals(old self, self) }
  // No call shortens a quarantine, or reopens one. A new arrival day moves one that's all still to
  // come, and that call claims that it's as long as it was.
  claim every pub method except [set_arrival] { keeps_quarantines(old self, self) }
  // No animal serves any of its quarantine by waiting for a kennel.
  claim every pub method { waiting_serves_nothing(old self, self) }
  // An animal goes off the books only when today moves past its last day, or it's removed.
  claim every pub method except [remove] { drops_only_the_departed(old self, self) }
  // No booked move is lost in silence. The calls that are let off here each claim which moves they
  // make or drop, and that those are of animals that they were given or that they name.
  claim every pub method except [
    house,
    house_littermates_together,
    book_move,
    cancel_move,
    extend_quarantine,
    set_arrival,
    set_departure,
    remove,
    advance_to,
  ] { keeps_moves(old self, self) }

pub fn Shelter.new(today: Date, kennels: [Kennel]) -> Shelter fails Refusal {
  claim if succeeds {
    result.today == today
      and result.kennels == kennels
      and result.approvals.is_empty()
      and result.stays.is_empty()
      and result.waiting.is_empty()
  }

  claim succeeds
    == (spells_groups_one_way(kennels) and every i in 0..kennels.size {
      every j in 0..i { kennels[i].name != kennels[j].name }
    })

  for at, kennel in kennels {
    if kennels[..at].any(other => other.name == kennel.name) { fail :duplicate_kennel(kennel.name) }
  }

  check_group_names(kennels)
  Shelter { today, kennels }
}

// Puts an animal on the waiting list.
pub fn Shelter.add_newcomer(edit self, newcomer: Animal) fails Refusal {
  claim if succeeds {
    @waiting == old @waiting + [newcomer] and @stays == old @stays
  } else {
    self == old self
  }

  claim fails == ((old self).has(newcomer.name) or newcomer.is_gone_by(old @today))
  claim if succeeds { @animal(newcomer.name) == newcomer }
  claim keeps_other_animals(old self, self, newcomer.name)

  @check_is_new(newcomer)
  @waiting.push(newcomer)
}

// Loads an animal that already has a kennel. If that kennel breaks a rule, the call fails, and the
// animal can be added as a newcomer to find it a safe one.
pub fn Shelter.add_resident(edit self, resident: Animal, kennel: Str) fails Refusal {
  claim if fails { self == old self }
  claim if succeeds {
    @kennel_of(resident.name) == kennel and @waiting == old @waiting
  }

  claim succeeds
    == (not (old self).has(resident.name)
      and not resident.is_gone_by(old @today)
      and (old self).is_safe_for(resident, kennel))
  claim if succeeds { @animal(resident.name) == resident }
  claim keeps_other_animals(old self, self, resident.name)
  claim every stay in old @stays { @stays.has(stay) }

  @check_is_new(resident)
  prove @stays.filter(other => other.animal.name != resident.name) == @stays
  stay = Stay { animal: resident, kennel: @find_kennel(kennel) }
  add_stay(edit @stays, stay, @today)
}

// Proposes a kennel for each waiting animal, and says why it rejected each of the others. It takes
// no animal's kennel or booked move away, and changes nothing until the plan is accepted.
//
// If an animal doesn't fit, the planner searches for other choices that would let it: first through
// them all in order, and then by reshuffling the newcomers in its way. `max_tries` is how many
// kennels it may try in each of those searches, for each such animal.
//
// `with_moves` also proposes a move for each animal that has none and could be booked one, and
// gives waiting animals the rooms that those moves free. If one would still be left out, it may
// also move an animal today whose quarantine is over, and that has only littermates in its air.
pub fn Shelter.plan(self, max_tries: Size = 100_000, with_moves: Bool = false) -> Plan {
  request = planner.Request {
    today: @today.day_number(),
    kennels: @kennels,
    stays: @stays,
    waiting: @waiting,
    max_tries,
  }

  if with_moves { planner.propose_with_moves(request) } else { planner.propose(request) }
}

// Houses every animal that the plan has a kennel for, and books its moves. The rest go on waiting.
// If an animal's quarantine is over, and it shares its air today with nobody but littermates, its
// move is made at once. The rules are checked again, so a plan that's out of date, or was edited,
// is either safe or refused as a whole.
pub fn Shelter.accept(edit self, proposed: Plan) fails Refusal {
  claim if fails { self == old self }

  // Each animal gets the kennel and the move that were proposed. Nobody else gets one.
  claim if succeeds { has_followed(self, proposed.proposals) }
  claim if succeeds {
    every move in proposed.moves { (old self).can_follow(move, proposed) }
  }

  claim if succeeds { is_as_planned(old self, self, proposed) }

  // No plan moves an animal on a day of its quarantine, or before it, or one that never had one.
  claim every name: Text {
    if (old self).stay_of(name) is some(was) and @kennel_of(name) != was.kennel.name {
      was.animal.last_quarantine_day() is some(last) and time.days_between(last, @today) > 0
    }
  }

  @check_can_follow(proposed)
  var next = @with_housed_moved(proposed)
  for at, proposal in proposed.proposals {
    invariant keeps_books(self, next) and keeps_animals(self, next)
    invariant has_followed(next, proposed.proposals[..at])
    invariant is_as_planned(self, next, proposed)

    :kennel(kennel) = proposal.outcome else continue
    if not next.waiting.any(other => other.name == proposal.animal) {
      fail :not_waiting(proposal.animal)
    }

    stay = Stay { animal: next.find_animal(proposal.animal), kennel: next.find_kennel(kennel) }
    next.place(@with_planned_move(stay, proposed))
  }

  self = next
}

// Gives a kennel to an animal that's waiting, or moves one that has a kennel, as of today. That
// drops any move that it had booked.
pub fn Shelter.house(edit self, name: Str, kennel: Str) fails Refusal {
  claim if fails { self == old self }
  claim succeeds
    == ((old self).animal(name) is some(found) and (old self).is_safe_for(found, kennel))
  claim if succeeds { @kennel_of(name) == kennel }
  claim if succeeds {
    @stay_of(name) is some(stay) and stay.approval is none and stay.moves_to is none
  }

  claim keeps_other_stays(old self, self, name)

  @place(Stay { animal: @find_animal(name), kennel: @find_kennel(kennel) })
}

// Puts bonded littermates that arrived together in one kennel, even during quarantine, and records
// who allowed it. No other call does that. Every other rule still applies, so they have to fit, and
// finish quarantine on the same day. It drops any moves that they had booked.
pub restricted fn Shelter.house_littermates_together(
  edit self,
  names: [Str],
  kennel: Str,
  allowed_by: Str,
) fails Refusal {
  weakens "The littermates share a kennel during quarantine, so they can infect each other."

  claim if fails { self == old self }
  claim if succeeds {
    @approvals.size == old @approvals.size + 1
      and @approvals[..@approvals.size - 1] == old @approvals
      and @approvals.last() is some(approval)
      and approval.allowed_by == allowed_by
      and approval.date == @today
      and approval.kennel == kennel
      and approval.littermates.size == names.size
      and every at, name in names { approval.littermates[at] == name }
  }

  // Those that are named have that kennel under the new approval, and nobody else is moved.
  claim if succeeds {
    every name in names {
      @stay_of(name) is some(stay)
        and stay.kennel.name == kennel
        and stay.approval == @approvals.last()
        and stay.moves_to is none
    }
  }

  claim every other: Text {
    names.has(other) or @stay_of(other) == (old self).stay_of(other)
  }

  approver = Name.of(allowed_by) else fail :no_approver
  litter = @find_litter(names)
  shared_kennel = @find_kennel(kennel)
  approval = Approval {
    allowed_by: approver,
    date: @today,
    kennel: shared_kennel.name,
    littermates: litter.map(mate => mate.name),
  }

  var next = copy self
  next.approvals.push(approval)

  // They all come out first, so that none is in the way of another.
  for mate in litter { next.unhouse(mate.name) }

  for mate in litter {
    invariant keeps_animals(self, next)

    next.place(Stay { animal: mate, kennel: shared_kennel, approval: copy approval })
  }

  self = next
}

// Books an animal's move to another kennel on its first day out of quarantine, in place of any move
// that it had. Its present kennel is free for others from that day.
pub fn Shelter.book_move(edit self, name: Str, kennel: Str) fails Refusal {
  claim if fails { self == old self }
  claim succeeds == (old self).can_book(name, kennel)
  claim if succeeds { @destination_of(name) == kennel }
  claim is_same_place((old self).stay_of(name), @stay_of(name))
  claim keeps_other_stays(old self, self, name)

  @place(@with_booked_move(@find_stay(name), kennel))
}

// Cancels an animal's move. It stays where it is, so whoever was to follow it may lose their kennel
// or their move.
pub fn Shelter.cancel_move(edit self, name: Str) -> Disruption fails Refusal {
  claim fails == ((old self).destination_of(name) is none)
  claim if fails { self == old self }
  claim @destination_of(name) is none
  claim if succeeds { only_displaces(old self, self, result.displaced) }
  claim if succeeds { only_drops(old self, self, result.dropped_moves) }

  mover = @find_animal(name).name
  if not @has_move(name) { fail :no_move(mover) }
  @apply(Change { animal: mover, staying_put: [mover] })
}

// The booked moves, by day and then name.
pub fn Shelter.moves(self) -> List<Move> {
  claim lists_moves(result, @stays)

  moves_of(@stays)
}

// Makes `last_day` the last day of an animal's quarantine. Littermates that share its kennel are
// extended with it, since none may finish while another in the same air hasn't. Their booked moves
// are carried to their new first day out.
//
// It has to be called by the first day after the quarantine. Any later, and the window would take
// in days on which the animal was free to mix. For that reason, a littermate that finished any
// earlier isn't extended, and the two can't go on sharing. Nor is one that's now in another kennel,
// or no longer under the approval. The result names those, if they finish first.
pub fn Shelter.extend_quarantine(edit self, name: Str, last_day: Date) -> Extension fails Refusal {
  claim if fails { self == old self }
  claim every other: Text { @has(other) == (old self).has(other) }

  // It's granted unless it comes too late, or would make the quarantine shorter.
  claim succeeds
    == ((old self).animal(name) is some(before)
      and time.days_between(before.arrival, old @today) <= before.quarantine_days
      and time.days_between(before.arrival, last_day) + 1 >= before.quarantine_days)

  // Those that it covers are in quarantine through `last_day`, and nothing else about anyone
  // changes.
  claim if succeeds {
    every other: Text {
      if (old self).animal(other) is some(before) {
        @animal(other)
          == if (old self).is_extended_with(name, other) {
            lengthened(before, last_day)
          } else {
            before
          }
      }
    }
  }

  claim if succeeds { only_displaces(old self, self, result.displaced) }
  claim if succeeds { only_drops(old self, self, result.dropped_moves) }
  claim if succeeds { lists_the_extended(result.extended, old self, self) }
  claim if succeeds {
    lists_those_leaving_early(result.leaving_early, old self, self)
  }

  // No littermate that may have been exposed gets out of quarantine sooner without being named,
  // wherever it is now.
  claim if succeeds {
    every other: Text {
      result.finishing_first.any(each => each == other) == @finishes_before_its_mate(other, name)
    }
  }

  patient = @find_animal(name)
  if not patient.can_be_extended_on(@today) { fail :not_in_quarantine(patient.name) }
  if last_day.day_number() + 1 < patient.clear_day() { fail :would_shorten(patient.name) }

  revised = ([patient].list() + @extendable_mates_of(name)).filter_map(
    mate => mate.extended_through(last_day)
  )
  proof extends_those_covered(self, name, last_day, revised)
  disruption = @apply(Change { animal: patient.name, revised })
  leaving = revised.filter(mate => mate.leaves_in_quarantine())
  proof names_those_extended(old self, self, revised)
  Extension {
    extended: revised.map(mate => mate.name),
    displaced: disruption.displaced,
    leaving_early: leaving.map(mate => mate.name),
    dropped_moves: disruption.dropped_moves,
    finishing_first: @mates_finishing_before(name),
  }
}

// Changes the day that an animal is due, unless that day has passed. Its quarantine keeps its
// length and starts on the new day, and its kennel and its booked move follow. If that makes stays
// clash, whoever needs the kennel first keeps it, which may not be this animal. Its littermates are
// due when they were, so it can't share with them in quarantine.
pub fn Shelter.set_arrival(edit self, name: Str, day: Date) -> ArrivalChange fails Refusal {
  claim succeeds
    == ((old self).animal(name) is some(before) and can_be_due(before, day, old @today))
  claim if fails { self == old self }
  claim if (old self).animal(name)?.arrival == day { self == old self }
  claim keeps_other_animals(old self, self, name)
  claim if succeeds and (old self).animal(name) is some(before) {
    @animal(name) == Animal { ..before, arrival: day }
  }

  // Nobody is let off a day of quarantine, or given one.
  claim keeps_days_to_serve(old self, self)

  claim if succeeds {
    @animal(name) is some(now) and result.leaves_early == leaves_early(now)
  }

  claim if succeeds { only_displaces(old self, self, result.displaced) }
  claim if succeeds { only_drops(old self, self, result.dropped_moves) }

  due = @find_animal(name)
  if due.first_day() < @today.day_number() { fail :arrival_passed(due.name) }
  if day.day_number() < @today.day_number() { fail :date_in_past(day) }
  if due.has_left(day.day_number()) { fail :arrives_after_leaving(due.name) }
  revised = due.arriving_on(day) else fail :quarantine_past_calendar(due.name)

  // Applying even this change would put the stays in another order.
  if revised == due {
    return ArrivalChange { leaves_early: due.leaves_in_quarantine() }
  }

  @change_dates(revised)
}

// Records an animal's last day in the shelter, or with none, that it's no longer leaving. A day
// before today or before its arrival is refused. If it stays longer than was planned, whoever was
// to come after it may lose their kennel or their move. If it will now leave before its own move,
// that's dropped. A day that cuts its quarantine short is granted, and the result says so.
pub fn Shelter.set_departure(edit self, name: Str, last_day: Date?) -> DepartureChange
    fails Refusal {
  claim succeeds
    == ((old self).animal(name) is some(before)
      and (last_day is not some(last)
        or time.days_between(@today, last) >= 0 and time.days_between(before.arrival, last) >= 0))
  claim if fails { self == old self }
  claim keeps_other_animals(old self, self, name)
  claim if succeeds and (old self).animal(name) is some(before) {
    @animal(name) == Animal { ..before, leaves_on: last_day }
  }

  // No quarantine is cut short without a word.
  claim if succeeds {
    @animal(name) is some(now) and result.leaves_early == leaves_early(now)
  }

  claim if succeeds { only_displaces(old self, self, result.displaced) }
  claim if succeeds { only_drops(old self, self, result.dropped_moves) }

  revised = Animal { ..@find_animal(name), leaves_on: last_day }
  if revised.is_gone_by(@today) { fail :already_left(revised.name) }
  ArrivalChange { leaves_early, displaced, dropped_moves } = @change_dates(revised)
  DepartureChange { leaves_early, displaced, dropped_moves }
}

// Takes an animal off the books at once, because it has left, never came or was entered by mistake.
// Its place is free from today, its move is dropped, and any approval that names it stays on
// record.
pub fn Shelter.remove(edit self, name: Str) fails Refusal {
  claim fails == not (old self).has(name)
  claim if fails { self == old self }
  claim not @has(name)
  claim @stays == (old @stays).filter(stay => stay.animal.name != name)
  claim @waiting == (old @waiting).filter(other => other.name != name)

  if not @has(name) { fail :unknown_animal(name) }
  @stays = rules.without(@stays, other => other.name == name)
  @waiting.retain(other => other.name != name)
}

// Moves today forward, makes the moves that are due, and forgets the animals that have left by
// then. A day of quarantine doesn't count for an animal that spent it waiting, so its quarantine
// gets a day longer. Those that leave with any of it unserved are named.
pub fn Shelter.advance_to(edit self, date: Date) -> Advance fails Refusal {
  claim fails == (time.days_between(old @today, date) < 0)
  claim if succeeds { has_advanced(old self, self, date) } else { self == old self }
  claim if succeeds { lists_moves_made(result.moves, old @stays, date) }
  claim if succeeds { lists_the_extended(result.extended, old self, self) }
  claim if succeeds {
    lists_those_leaving_early(result.leaving_early, old self, self)
  }

  // Nobody goes off the books with quarantine unserved without being named. Anyone else who was
  // going to leave that way still is, and will be named then.
  claim if succeeds {
    lists_the_unserved(result.left_in_quarantine, old self, self)
  }

  claim keeps_the_unserved(old self, self)

  if date.day_number() < @today.day_number() { fail :date_in_past(date) }
  left_in_quarantine = @leaving_unserved_by(date)
  set_back = @set_back_by(date)
  moves = @pass_days(date)
  leaving = set_back.filter(other => other.leaves_in_quarantine())
  proof passing_days_keeps_the_rules(old self, self)
  proof names_those_extended(old self, self, set_back)
  Advance {
    extended: set_back.map(other => other.name),
    leaving_early: leaving.map(other => other.name),
    moves,
    left_in_quarantine,
  }
}

// Returns none if the animal is waiting, or isn't known.
pub fn Shelter.kennel_of(self, name: Str) -> Name? {
  claim result == @stay_of(name)?.kennel.name

  @stay_named(name)?.kennel.name
}

// Finds an animal, whether it has a kennel or is waiting.
pub fn Shelter.animal(self, name: Str) -> Animal? {
  claim (result is not none) == @has(name)
  claim if result is some(found) { found.name == name }
  claim every stay in @stays { stay.animal.name != name or result == stay.animal }
  claim every other in @waiting { other.name != name or result == other }

  if @stay_named(name) is some(stay) { return stay.animal }
  try @waiting.first_where(other => other.name == name)
}

pub fn Shelter.has(self, name: Str) -> Bool {
  claim result == (entries(@stays, @waiting, name) > 0)

  @stay_named(name) is not none or @waiting.any(other => other.name == name)
}
