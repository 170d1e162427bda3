// Assigns shelter animals to kennels, so that each serves its quarantine without sharing a kennel
// or air with another animal.

pub module

must be proved

import time { Date }
import unicode
import ./animal
import ./clashes { Change, latest }
import ./plan
import ./planner
import ./rules

part proofs/kennels

pub type Animal = animal.Animal
pub type Name = animal.Name
pub type Species = animal.Species
pub type Kennel = rules.Kennel
pub type Stay = rules.Stay
pub type Approval = rules.Approval
pub type Conflict = rules.Conflict
pub type Plan = plan.Plan
pub type Proposal = plan.Proposal
pub type MoveProposal = plan.MoveProposal
pub type Outcome = plan.Outcome
pub type Rejection = plan.Rejection
pub type Reason = plan.Reason

pub type Refusal =
  | duplicate_kennel(Name)
  // Two airflow groups differ only in letter case, or in white space at either end.
  | similar_groups(Name, Name)
  | duplicate_animal(Name)
  | unknown_kennel(Text)
  | unknown_animal(Text)
  // Its last day in the shelter is before today, or before it arrives.
  | already_left(Name)
  | conflict(Clash)
  | date_in_past(Date)
  | not_in_quarantine(Name)
  | would_shorten(Name)
  | not_waiting(Name)
  | no_approver
  | too_few_littermates
  | named_twice(Name)
  | not_littermates(Name, Name)
  | arrived_apart(Name, Name)
  | still_waiting(Name)
  | no_quarantine_left(Name)
  | leaves_before_move(Name)
  // Its quarantine runs to the end of the calendar, so it has no first day out.
  | endless_quarantine(Name)
  // The animal, and the kennel that it has.
  | already_there(Name, Name)
  | no_move(Name)
  | already_booked(Name)
  | arrival_passed(Name)
  | arrives_after_leaving(Name)
  | quarantine_past_calendar(Name)
  | blank_name
  | blank_litter(Name)
  | negative_quarantine(Name)

pub data Clash { animal: Name, kennel: Name, conflict: Conflict }

// The animal has the kennel `from` before `day`, which is its first day out of quarantine, and `to`
// from then until it leaves.
pub data Move { animal: Name, day: Date, from: Name, to: Name }

pub data Extension {
  // The animals whose quarantines got longer.
  extended: List<Name>,
  // The animals that lost their kennels, and wait for the next plan.
  displaced: List<Name>,
  // Those of `extended`, in the same order, that are to leave before their new last day of
  // quarantine. Their departures stand, so change them if the animals will be held.
  leaving_early: List<Name>,
  // As in a Disruption.
  dropped_moves: List<Name> = [],
  // The littermates that arrived with the animal, were ever approved to share with it, and now
  // finish quarantine before it does, by name. They may have been exposed, and weren't extended.
  finishing_first: List<Name> = [],
}

// What a change cost the animals that it brought into a clash.
pub data Disruption {
  // The animals that lost their kennels, and wait for the next plan.
  displaced: List<Name>,
  // Every animal that had a move and now has none, displaced or not, in the order of those moves.
  dropped_moves: List<Name>,
}

// What came of changing an animal's arrival day.
pub data ArrivalChange {
  // Whether it's to leave before its last day of quarantine, as that now stands. Its departure
  // isn't moved, so change that if the animal will be held.
  leaves_early: Bool,
  // These are as in a Disruption, and may name the animal itself.
  displaced: List<Name> = [],
  dropped_moves: List<Name> = [],
}

// What came of changing an animal's departure. The fields are as in an ArrivalChange.
pub data DepartureChange {
  leaves_early: Bool,
  displaced: List<Name> = [],
  dropped_moves: List<Name> = [],
}

// What came of moving today forward.
pub data Advance {
  // The waiting animals whose quarantines got longer, in the order of the waiting list.
  extended: List<Name>,
  // Those of `extended`, in the same order, that are to leave before their new last day of
  // quarantine. Their departures stand, so change them if the animals will be held.
  leaving_early: List<Name>,
  // The moves that were made, by day and then name, for the animals that are still on the books.
  moves: List<Move> = [],
  // The animals that went off the books with days of quarantine unserved, by name.
  left_in_quarantine: List<Name> = [],
}

Move is Shown {
  fn text(self) -> Text { "{@animal} on {@day}, from {@from} to {@to}" }
}

Refusal is Shown {
  fn text(self) -> Text {
    match self {
      :duplicate_kennel(name) => "there are two kennels named {name}"
      :similar_groups(a, b) =>
        "the airflow groups \"{a}\" and \"{b}\" differ only in letter case or outer white space"
      :duplicate_animal(name) => "there's already an animal named {name}"
      :unknown_kennel(name) => "there's no kennel named {name}"
      :unknown_animal(name) => "there's no animal named {name}"
      :already_left(name) => "{name} leaves before today, or before it arrives"
      :conflict(clash) => "{clash.animal} can't have {clash.kennel}: {clash.conflict}"
      :date_in_past(date) => "{date} is before today"
      :not_in_quarantine(name) => "{name} has no quarantine left to extend"
      :would_shorten(name) => "{name}'s quarantine already ends later than that"
      :not_waiting(name) => "{name} isn't waiting for a kennel, so the plan is out of date"
      :no_approver => "the name of the person who allowed it is blank"
      :too_few_littermates => "it takes at least two littermates to share a kennel"
      :named_twice(name) => "{name} is named twice"
      :not_littermates(a, b) => "{a} and {b} aren't littermates"
      :arrived_apart(a, b) => "{a} and {b} didn't arrive on the same day"
      :still_waiting(name) => "{name} is waiting, so it has no kennel to move from"
      :no_quarantine_left(name) => "{name} has no quarantine left, so it can be moved at once"
      :leaves_before_move(name) => "{name} leaves before its first day out of quarantine"
      :endless_quarantine(name) => "{name}'s quarantine runs to the end of the calendar"
      :already_there(name, kennel) => "{name} already has {kennel}"
      :no_move(name) => "{name} has no move booked"
      :already_booked(name) => "{name} already has a move, so the plan is out of date"
      :arrival_passed(name) => "{name}'s arrival day has passed, so it can't be changed"
      :arrives_after_leaving(name) => "{name} would arrive after its last day in the shelter"
      :quarantine_past_calendar(name) =>
        "{name}'s quarantine would run past the end of the calendar"
      :blank_name => "an animal's name can't be blank"
      :blank_litter(name) => "the name of {name}'s litter can't be blank"
      :negative_quarantine(name) => "{name}'s quarantine can't be a negative number of days"
    }
  }
}

// Builds an animal from outside input. Building one with braces panics where this fails.
pub fn new_animal(
  name: Str,
  species: Species,
  arrival: Date,
  quarantine_days: Int,
  litter: Str? = none,
  leaves_on: Date? = none,
) -> Animal fails Refusal {
  claim never panics
  claim succeeds
    == (not name.is_blank()
      and (litter is not some(text) or not text.is_blank())
      and quarantine_days >= 0
      and (quarantine_days == 0 or arrival.plus_days(quarantine_days - 1) is not none))
  claim if succeeds {
    result.name == name
      and result.species == species
      and result.arrival == arrival
      and result.quarantine_days == quarantine_days
      and result.litter == litter
      and result.leaves_on == leaves_on
  }

  own_name = Name.of(name) else fail :blank_name
  litter_name: Name? = match litter {
    some(text) => Name.of(text) else fail :blank_litter(own_name)
    none => none
  }

  if quarantine_days < 0 { fail :negative_quarantine(own_name) }
  days = Size.of(quarantine_days) else fail :quarantine_past_calendar(own_name)
  if not animal.fits_calendar(arrival, days) { fail :quarantine_past_calendar(own_name) }
  Animal { name: own_name, species, arrival, quarantine_days: days, litter: litter_name, leaves_on }
}

// The kennels, and who has them from today on. A call that fails changes nothing.
pub type Shelter {
  pub readonly today: Date,
  pub readonly kennels: List<Kennel>,
  pub readonly stays: List<Stay> = [],
  // The animals that have no kennel.
  pub readonly waiting: List<Animal> = [],
  // Every approval that was ever given, oldest first, including those for animals that have left.
  pub readonly approvals: List<Approval> = [],
}
  claim rules.is_safe(@stays, @today.day_number())
  claim every stay in @stays { @kennels.has(stay.kennel) }
  // A move is to another of the kennels, on a day that's still to come and that its animal is here.
  claim every stay in @stays { has_sound_move(stay, @kennels, @today) }
  claim every i in 0..@kennels.size {
    every j in 0..i { @kennels[i].name != @kennels[j].name }
  }
  // The rules tell airflow groups apart by their spelling, so none may have two.
  claim spells_groups_one_way(@kennels)
  // No animal has two kennels, or has one and is also waiting.
  claim every name: Text { entries(@stays, @waiting, name) <= 1 }
  // Everyone on the books has a day in the shelter, today or later.
  claim every stay in @stays { not stay.animal.is_gone_by(@today) }
  claim every other in @waiting { not other.is_gone_by(@today) }
  // An animal's approval is on record, and only the marked call adds to the record.
  claim every stay in @stays { is_on_record(stay, @approvals) }
  claim every pub method except [house_littermates_together] { @approvals == old @approvals }
  // Nor does any other call give an animal an earlier approval, or carry one to another kennel.
  claim every pub method except [house_littermates_together] { gives_no_approval(old self, self) }
  // No call gets around a rule by changing a kennel or by skipping days.
  claim every pub method { @kennels == old @kennels }
  claim every pub method except [advance_to] { @today == old @today }
  // Housing an animal, in any way, leaves every animal's details as they were.
  claim every pub method except [
    add_newcomer,
    add_resident,
    extend_quarantine,
    set_arrival,
    set_departure,
    remove,
    advance_to,
  ] { keeps_animals(old self, self) }
  // No call shortens a quarantine, or reopens one. A new arrival day moves one that's all still to
  // come, and that call claims that it's as long as it was.
  claim every pub method except [set_arrival] { keeps_quarantines(old self, self) }
  // No animal serves any of its quarantine by waiting for a kennel.
  claim every pub method { waiting_serves_nothing(old self, self) }
  // An animal goes off the books only when today moves past its last day, or it's removed.
  claim every pub method except [remove] { drops_only_the_departed(old self, self) }
  // No booked move is lost in silence. The calls that are let off here each claim which moves they
  // make or drop, and that those are of animals that they were given or that they name.
  claim every pub method except [
    house,
    house_littermates_together,
    book_move,
    cancel_move,
    extend_quarantine,
    set_arrival,
    set_departure,
    remove,
    advance_to,
  ] { keeps_moves(old self, self) }

pub fn Shelter.new(today: Date, kennels: [Kennel]) -> Shelter fails Refusal {
  claim if succeeds {
    result.today == today
      and result.kennels == kennels
      and result.approvals.is_empty()
      and result.stays.is_empty()
      and result.waiting.is_empty()
  }

  claim succeeds
    == (spells_groups_one_way(kennels) and every i in 0..kennels.size {
      every j in 0..i { kennels[i].name != kennels[j].name }
    })

  for at, kennel in kennels {
    if kennels[..at].any(other => other.name == kennel.name) { fail :duplicate_kennel(kennel.name) }
  }

  check_group_names(kennels)
  Shelter { today, kennels }
}

// Puts an animal on the waiting list.
pub fn Shelter.add_newcomer(edit self, newcomer: Animal) fails Refusal {
  claim if succeeds {
    @waiting == old @waiting + [newcomer] and @stays == old @stays
  } else {
    self == old self
  }

  claim fails == ((old self).has(newcomer.name) or newcomer.is_gone_by(old @today))
  claim if succeeds { @animal(newcomer.name) == newcomer }
  claim every other: Text {
    other == newcomer.name or @animal(other) == (old self).animal(other)
  }

  @check_is_new(newcomer)
  @waiting.push(newcomer)
}

// Loads an animal that already has a kennel. If that kennel breaks a rule, the call fails, and the
// animal can be added as a newcomer to find it a safe one.
pub fn Shelter.add_resident(edit self, resident: Animal, kennel: Str) fails Refusal {
  claim if fails { self == old self }
  claim if succeeds {
    @kennel_of(resident.name) == kennel and @waiting == old @waiting
  }

  claim succeeds
    == (not (old self).has(resident.name)
      and not resident.is_gone_by(old @today)
      and (old self).is_safe_for(resident, kennel))
  claim if succeeds { @animal(resident.name) == resident }
  claim every other: Text {
    other == resident.name or @animal(other) == (old self).animal(other)
  }

  claim every stay in old @stays { @stays.has(stay) }

  @check_is_new(resident)
  prove @stays.filter(other => other.animal.name != resident.name) == @stays
  stay = Stay { animal: resident, kennel: @find_kennel(kennel) }
  add_stay(edit @stays, stay, @today)
}

// Proposes a kennel for each waiting animal, and says why it rejected each of the others. It takes
// no animal's kennel or booked move away, and changes nothing until the plan is accepted.
//
// If an animal doesn't fit, the planner searches for other choices that would let it: first through
// them all in order, and then by reshuffling the newcomers in its way. `max_tries` is how many
// kennels it may try in each of those searches, for each such animal.
//
// `with_moves` also proposes a move for each animal that has none and could be booked one, and
// gives waiting animals the rooms that those moves free. If one would still be left out, it may
// also move an animal today whose quarantine is over, and that has only littermates in its air.
pub fn Shelter.plan(self, max_tries: Size = 100_000, with_moves: Bool = false) -> Plan {
  today = @today.day_number()
  if with_moves {
    return planner.propose_with_moves(today, @kennels, @stays, @waiting, max_tries)
  }

  planner.propose(today, @kennels, @stays, @waiting, max_tries)
}

// Houses every animal that the plan has a kennel for, and books its moves. The rest go on waiting.
// If an animal's quarantine is over, and it shares its air today with nobody but littermates, its
// move is made at once. The rules are checked again, so a plan that's out of date, or was edited,
// is either safe or refused as a whole.
pub fn Shelter.accept(edit self, proposed: Plan) fails Refusal {
  claim if fails { self == old self }
  claim every other: Text { @has(other) == (old self).has(other) }

  // Each animal gets the kennel and the move that were proposed. Nobody else gets one.
  claim if succeeds { has_followed(self, proposed.proposals) }
  claim if succeeds {
    every move in proposed.moves {
      move.to is none or has_got_move(old self, self, move.animal, move.to)
    }
  }

  claim only_follows(old self, self, proposed)

  // No plan moves an animal on a day of its quarantine, or before it, or one that never had one.
  claim every name: Text {
    if (old self).stay_of(name) is some(was) and @kennel_of(name) != was.kennel.name {
      was.animal.last_quarantine_day() is some(last) and time.days_between(last, @today) > 0
    }
  }

  for at, move in proposed.moves {
    invariant every seen in proposed.moves[..at] { @is_bookable(seen, proposed) }

    @check_is_bookable(move, proposed)
  }

  var next = copy self
  next.move_the_housed(proposed)
  for at, proposal in proposed.proposals {
    invariant keeps_animals(self, next)
    invariant has_followed(next, proposed.proposals[..at])
    invariant only_follows(self, next, proposed)
    invariant every name: Text {
      next.stay_of(name) is none
        or proposed.destination_of(name) is none
        or has_got_move(self, next, name, proposed.destination_of(name))
    }

    :kennel(kennel) = proposal.outcome else continue
    if not next.waiting.any(other => other.name == proposal.animal) {
      fail :not_waiting(proposal.animal)
    }

    stay = Stay { animal: next.find_animal(proposal.animal), kennel: next.find_kennel(kennel) }
    next.place(next.with_planned_move(stay, proposed))
  }

  self = next
}

// Gives a kennel to an animal that's waiting, or moves one that has a kennel, as of today. That
// drops any move that it had booked.
pub fn Shelter.house(edit self, name: Str, kennel: Str) fails Refusal {
  claim if fails { self == old self }
  claim succeeds
    == ((old self).animal(name) is some(found) and (old self).is_safe_for(found, kennel))
  claim if succeeds { @kennel_of(name) == kennel }
  claim if succeeds {
    @stay_of(name) is some(stay) and stay.approval is none and stay.moves_to is none
  }

  claim every other: Text {
    other == name or @stay_of(other) == (old self).stay_of(other)
  }

  claim every other: Text { @has(other) == (old self).has(other) }

  @place(Stay { animal: @find_animal(name), kennel: @find_kennel(kennel) })
}

// Puts bonded littermates that arrived together in one kennel, even during quarantine, and records
// who allowed it. No other call does that. Every other rule still applies, so they have to fit, and
// finish quarantine on the same day. It drops any moves that they had booked.
pub restricted fn Shelter.house_littermates_together(
  edit self,
  names: [Str],
  kennel: Str,
  allowed_by: Str,
) fails Refusal {
  weakens "The littermates share a kennel during quarantine, so they can infect each other."

  claim if fails { self == old self }
  claim if succeeds {
    @approvals.size == old @approvals.size + 1
      and @approvals[..@approvals.size - 1] == old @approvals
      and @approvals.last() is some(approval)
      and approval.allowed_by == allowed_by
      and approval.date == @today
      and approval.kennel == kennel
      and approval.littermates.size == names.size
      and every at, name in names { approval.littermates[at] == name }
  }

  // Those that are named have that kennel under the new approval, and nobody else is moved.
  claim if succeeds {
    every name in names {
      @stay_of(name) is some(stay)
        and stay.kennel.name == kennel
        and stay.approval == @approvals.last()
        and stay.moves_to is none
    }
  }

  claim every other: Text {
    names.has(other) or @stay_of(other) == (old self).stay_of(other)
  }

  claim every other: Text { @has(other) == (old self).has(other) }

  approver = Name.of(allowed_by) else fail :no_approver
  litter = @find_litter(names)
  shared_kennel = @find_kennel(kennel)
  approval = Approval {
    allowed_by: approver,
    date: @today,
    kennel: shared_kennel.name,
    littermates: litter.map(mate => mate.name),
  }

  var next = copy self
  next.approvals.push(approval)

  // They all come out first, so that none is in the way of another.
  for mate in litter { next.unhouse(mate.name) }

  for mate in litter {
    invariant keeps_animals(self, next)

    next.place(Stay { animal: mate, kennel: shared_kennel, approval: copy approval })
  }

  self = next
}

// Books an animal's move to another kennel on its first day out of quarantine, in place of any move
// that it had. Its present kennel is free for others from that day.
pub fn Shelter.book_move(edit self, name: Str, kennel: Str) fails Refusal {
  claim if fails { self == old self }
  claim succeeds == (old self).can_book(name, kennel)
  claim if succeeds { @destination_of(name) == kennel }
  claim is_same_place((old self).stay_of(name), @stay_of(name))
  claim every other: Text {
    other == name or @stay_of(other) == (old self).stay_of(other)
  }

  @place(@with_move(@find_stay(name), kennel))
}

// Cancels an animal's move. It stays where it is, so whoever was to follow it may lose their kennel
// or their move.
pub fn Shelter.cancel_move(edit self, name: Str) -> Disruption fails Refusal {
  claim fails == ((old self).destination_of(name) is none)
  claim if fails { self == old self }
  claim @destination_of(name) is none
  claim if succeeds { only_displaces(old self, self, result.displaced) }
  claim if succeeds { only_drops(old self, self, result.dropped_moves) }

  mover = @find_animal(name).name
  if not @has_move(name) { fail :no_move(mover) }
  @apply(Change { animal: mover, staying_put: [mover] })
}

// The booked moves, by day and then name.
pub fn Shelter.moves(self) -> List<Move> {
  claim lists_moves(result, @stays)

  moves_of(@stays)
}

// Makes `last_day` the last day of an animal's quarantine. Littermates that share its kennel are
// extended with it, since none may finish while another in the same air hasn't. Their booked moves
// are carried to their new first day out.
//
// It has to be called by the first day after the quarantine. Any later, and the window would take
// in days on which the animal was free to mix. For that reason, a littermate that finished any
// earlier isn't extended, and the two can't go on sharing. Nor is one that's now in another kennel,
// or no longer under the approval. The result names those, if they finish first.
pub fn Shelter.extend_quarantine(edit self, name: Str, last_day: Date) -> Extension fails Refusal {
  claim if fails { self == old self }
  claim every other: Text { @has(other) == (old self).has(other) }

  // It's granted unless it comes too late, or would make the quarantine shorter.
  claim succeeds
    == ((old self).animal(name) is some(before)
      and time.days_between(before.arrival, old @today) <= before.quarantine_days
      and time.days_between(before.arrival, last_day) + 1 >= before.quarantine_days)

  // Those that it covers are in quarantine through `last_day`, and nothing else about anyone
  // changes.
  claim if succeeds {
    every other: Text {
      if (old self).animal(other) is some(before) {
        @animal(other)
          == if (old self).is_extended_with(name, other) {
            lengthened(before, last_day)
          } else {
            before
          }
      }
    }
  }

  claim if succeeds { only_displaces(old self, self, result.displaced) }
  claim if succeeds { only_drops(old self, self, result.dropped_moves) }
  claim if succeeds {
    every other: Text {
      result.extended.any(each => each == other) == (@animal(other) != (old self).animal(other))
    }
  }

  // Nobody is extended past its departure without being named.
  claim if succeeds {
    every other: Text {
      result.leaving_early.any(each => each == other)
        == (@animal(other) != (old self).animal(other)
          and @animal(other) is some(now)
          and leaves_early(now))
    }
  }

  // No littermate that may have been exposed gets out of quarantine sooner without being named,
  // wherever it is now.
  claim if succeeds {
    every other: Text {
      result.finishing_first.any(each => each == other) == @finishes_before_its_mate(other, name)
    }
  }

  patient = @find_animal(name)
  if not patient.can_be_extended_on(@today) { fail :not_in_quarantine(patient.name) }
  if last_day.day_number() + 1 < patient.clear_day() { fail :would_shorten(patient.name) }

  revised = ([patient].list() + @extendable_mates_of(name)).filter_map(
    mate => mate.extended_through(last_day)
  )
  proof extends_those_covered(self, name, last_day, revised)
  disruption = @apply(Change { animal: patient.name, revised })
  leaving = revised.filter(mate => mate.has_left(last_day.day_number()))
  proof names_those_leaving(old self, self, revised, last_day)
  Extension {
    extended: revised.map(mate => mate.name),
    displaced: disruption.displaced,
    leaving_early: leaving.map(mate => mate.name),
    dropped_moves: disruption.dropped_moves,
    finishing_first: @mates_finishing_before(name),
  }
}

// Changes the day that an animal is due, unless that day has passed. Its quarantine keeps its
// length and starts on the new day, and its kennel and its booked move follow. If that makes stays
// clash, whoever needs the kennel first keeps it, which may not be this animal. Its littermates are
// due when they were, so it can't share with them in quarantine.
pub fn Shelter.set_arrival(edit self, name: Str, day: Date) -> ArrivalChange fails Refusal {
  claim succeeds
    == ((old self).animal(name) is some(before) and can_be_due(before, day, old @today))
  claim if fails { self == old self }
  claim if (old self).animal(name)?.arrival == day { self == old self }
  claim every other: Text { other == name or @animal(other) == (old self).animal(other) }
  claim if succeeds and (old self).animal(name) is some(before) {
    @animal(name) == Animal { ..before, arrival: day }
  }

  // Nobody is let off a day of quarantine, or given one.
  claim keeps_days_to_serve(old self, self)

  claim if succeeds {
    @animal(name) is some(now) and result.leaves_early == leaves_early(now)
  }

  claim if succeeds { only_displaces(old self, self, result.displaced) }
  claim if succeeds { only_drops(old self, self, result.dropped_moves) }

  due = @find_animal(name)
  if due.first_day() < @today.day_number() { fail :arrival_passed(due.name) }
  if day.day_number() < @today.day_number() { fail :date_in_past(day) }
  if due.has_left(day.day_number()) { fail :arrives_after_leaving(due.name) }
  revised = due.arriving_on(day) else fail :quarantine_past_calendar(due.name)

  // Applying even this change would put the stays in another order.
  if revised == due {
    return ArrivalChange { leaves_early: due.leaves_in_quarantine() }
  }

  disruption = @apply(Change { animal: revised.name, revised: [revised] })
  ArrivalChange {
    leaves_early: revised.leaves_in_quarantine(),
    displaced: disruption.displaced,
    dropped_moves: disruption.dropped_moves,
  }
}

// Records an animal's last day in the shelter, or with none, that it's no longer leaving. A day
// before today or before its arrival is refused. If it stays longer than was planned, whoever was
// to come after it may lose their kennel or their move. If it will now leave before its own move,
// that's dropped. A day that cuts its quarantine short is granted, and the result says so.
pub fn Shelter.set_departure(edit self, name: Str, last_day: Date?) -> DepartureChange
    fails Refusal {
  claim succeeds
    == ((old self).animal(name) is some(before)
      and (last_day is not some(last)
        or time.days_between(@today, last) >= 0 and time.days_between(before.arrival, last) >= 0))
  claim if fails { self == old self }
  claim every other: Text { other == name or @animal(other) == (old self).animal(other) }
  claim if succeeds and (old self).animal(name) is some(before) {
    @animal(name) == Animal { ..before, leaves_on: last_day }
  }

  // No quarantine is cut short without a word.
  claim if succeeds {
    @animal(name) is some(now) and result.leaves_early == leaves_early(now)
  }

  claim if succeeds { only_displaces(old self, self, result.displaced) }
  claim if succeeds { only_drops(old self, self, result.dropped_moves) }

  revised = Animal { ..@find_animal(name), leaves_on: last_day }
  if revised.is_gone_by(@today) { fail :already_left(revised.name) }
  disruption = @apply(Change { animal: revised.name, revised: [revised] })
  DepartureChange {
    leaves_early: revised.leaves_in_quarantine(),
    displaced: disruption.displaced,
    dropped_moves: disruption.dropped_moves,
  }
}

// Takes an animal off the books at once, because it has left, never came or was entered by mistake.
// Its place is free from today, its move is dropped, and any approval that names it stays on
// record.
pub fn Shelter.remove(edit self, name: Str) fails Refusal {
  claim fails == not (old self).has(name)
  claim if fails { self == old self }
  claim not @has(name)
  claim @stays == (old @stays).filter(stay => stay.animal.name != name)
  claim @waiting == (old @waiting).filter(other => other.name != name)

  if not @has(name) { fail :unknown_animal(name) }
  @stays = rules.without(@stays, other => other.name == name)
  @waiting.retain(other => other.name != name)
}

// Moves today forward, makes the moves that are due, and forgets the animals that have left by
// then. A day of quarantine doesn't count for an animal that spent it waiting, so its quarantine
// gets a day longer. Those that leave with any of it unserved are named.
pub fn Shelter.advance_to(edit self, date: Date) -> Advance fails Refusal {
  spec still_housed = (old @stays).filter(stay => not stay.animal.is_gone_by(date))
  spec still_waiting = (old @waiting).filter(other => not other.is_gone_by(date))

  claim fails == (time.days_between(old @today, date) < 0)
  claim if succeeds { @today == date } else { self == old self }
  claim if succeeds {
    @stays == still_housed.map(stay => stay.as_of(date.day_number()))
      and @waiting == still_waiting.map(other => other.after_waiting(old @today, date))
  }

  claim if succeeds { have_days_passed(old self, self) }
  claim if succeeds {
    @stays.size == still_housed.size
      and every at, before in still_housed { has_moved_on(before, @stays[at], date) }
  }

  claim if succeeds {
    lists_moves(result.moves, still_housed.filter(stay => is_due(stay, date)))
  }

  claim if succeeds {
    @waiting.size == still_waiting.size
      and every at, before in still_waiting { has_waited(before, @waiting[at], old @today, date) }
  }

  claim if succeeds {
    every name: Text {
      @has(name) == ((old self).animal(name) is some(before) and not before.is_gone_by(date))
    }
  }

  claim if succeeds {
    every name: Text {
      result.extended.any(each => each == name)
        == (@has(name) and @animal(name) != (old self).animal(name))
    }
  }

  // Waiting takes nobody's quarantine past its departure without a word.
  claim if succeeds {
    every name: Text {
      result.leaving_early.any(each => each == name)
        == (@animal(name) != (old self).animal(name)
          and @animal(name) is some(now)
          and leaves_early(now))
    }
  }

  // Nobody goes off the books with quarantine unserved without being named.
  claim if succeeds {
    every name: Text {
      result.left_in_quarantine.any(each => each == name)
        == (not @has(name) and (old self).leaves_unserved(name))
    }
  }

  // Anyone else who was going to leave that way still is, and will be named then.
  claim every name: Text {
    not @has(name) or @leaves_unserved(name) == (old self).leaves_unserved(name)
  }

  if date.day_number() < @today.day_number() { fail :date_in_past(date) }
  today = @today
  left_in_quarantine = @leaving_in_quarantine_before(date)
  remaining = @waiting.filter(other => not other.is_gone_by(date))
  @stays = rules.without(@stays, other => other.is_gone_by(date))
  moves = make_moves(edit @stays, date)
  @waiting = remaining.map(other => other.after_waiting(today, date))
  @today = date
  proof moving_on(old self, date)
  prove every name: Text {
    entries(@stays, @waiting, name) <= entries(old @stays, old @waiting, name)
  } by {
    dropping_adds_no_entry(old @stays, old @waiting, date, name)
    moving_keeps_entries(still_housed, date, name)
    waiting_keeps_entries(remaining, today, date, name)
  }

  set_back = remaining.filter(other => other.after_waiting(today, date) != other)
  leaving = set_back.filter(other => other.after_waiting(today, date).leaves_in_quarantine())
  proof passing_days(old self, self)
  proof passing_days_keeps_the_rules(old self, self)
  proof keeps_those_unserved(old self, self)
  proof names_those_set_back(old self, self, set_back, leaving)
  Advance {
    extended: set_back.map(other => other.name),
    leaving_early: leaving.map(other => other.name),
    moves,
    left_in_quarantine,
  }
}

// Returns none if the animal is waiting, or isn't known.
pub fn Shelter.kennel_of(self, name: Str) -> Name? {
  claim result == @stay_of(name)?.kennel.name

  @stays.first_where(stay => stay.animal.name == name)?.kennel.name
}

// Finds an animal, whether it has a kennel or is waiting.
pub fn Shelter.animal(self, name: Str) -> Animal? {
  claim (result is not none) == @has(name)
  claim if result is some(found) { found.name == name }
  claim every stay in @stays { stay.animal.name != name or result == stay.animal }
  claim every other in @waiting { other.name != name or result == other }

  if @stays.first_where(stay => stay.animal.name == name) is some(stay) { return stay.animal }
  try @waiting.first_where(other => other.name == name)
}

pub fn Shelter.has(self, name: Str) -> Bool {
  claim result == (entries(@stays, @waiting, name) > 0)

  @stays.any(stay => stay.animal.name == name) or @waiting.any(other => other.name == name)
}

// Every animal on the books.
fn Shelter.animals(self) -> List<Animal> {
  claim every each in result { @animal(each.name) == each }
  claim every name: Text { @animal(name) is not some(found) or result.has(found) }

  @stays.map(stay => stay.animal) + @waiting
}

fn Shelter.find_animal(self, name: Str) -> Animal fails Refusal {
  @animal(name) else fail :unknown_animal(name)
}

fn Shelter.find_kennel(self, name: Str) -> Kennel fails Refusal {
  @kennels.first_where(kennel => kennel.name == name) else fail :unknown_kennel(name)
}

fn Shelter.find_stay(self, name: Str) -> Stay fails Refusal {
  claim succeeds == (@stay_of(name) is not none)
  claim if succeeds { @stay_of(name) == result }

  @stays.first_where(stay => stay.animal.name == name)
    else fail :still_waiting(@find_animal(name).name)
}

// The stay with a move to this kennel, which has yet to be checked against the other stays.
fn Shelter.with_move(self, stay: Stay, kennel: Str) -> Stay fails Refusal {
  claim if succeeds {
    result == Stay { ..stay, moves_to: result.moves_to }
      and result.moves_to?.name == kennel
      and has_sound_move(result, @kennels, @today)
  }

  next = @find_kennel(kennel)
  mover = stay.animal
  if not mover.needs_isolation(@today.day_number()) { fail :no_quarantine_left(mover.name) }
  if mover.has_left(mover.clear_day()) { fail :leaves_before_move(mover.name) }
  if not mover.can_move(@today.day_number()) { fail :endless_quarantine(mover.name) }
  if next == stay.kennel { fail :already_there(mover.name, next.name) }
  Stay { ..stay, moves_to: next }
}

fn Shelter.with_planned_move(self, stay: Stay, proposed: Plan) -> Stay fails Refusal {
  claim if succeeds { result == Stay { ..stay, moves_to: result.moves_to } }
  claim if succeeds and has_sound_move(stay, @kennels, @today) {
    has_sound_move(result, @kennels, @today)
  }

  claim if succeeds {
    result.moves_to?.name == (proposed.destination_of(stay.animal.name) else stay.moves_to?.name)
  }

  kennel = proposed.destination_of(stay.animal.name) else return stay
  @with_move(stay, kennel)
}

// The stay in the kennel that the plan moves it to. An approval doesn't move with its animal.
fn Shelter.moved_today(self, stay: Stay, proposed: Plan) -> Stay fails Refusal {
  next = @find_kennel(proposed.destination_of(stay.animal.name) else panic("the plan moves it"))
  if next == stay.kennel { fail :already_there(stay.animal.name, next.name) }
  Stay { animal: stay.animal, kennel: next }
}

// A plan may move an animal that has a kennel or gets one, but only one way, and not in place of a
// booked move.
fn Shelter.check_is_bookable(self, move: MoveProposal, proposed: Plan) fails Refusal {
  claim if succeeds { @is_bookable(move, proposed) }

  if move.to is none { return }
  if proposed.destination_of(move.animal) != move.to { fail :named_twice(move.animal) }
  if @has_move(move.animal) { fail :already_booked(move.animal) }
  if not proposed.proposals.any(each => each.animal == move.animal and each.outcome is :kennel(_)) {
    _ = @find_stay(move.animal)
  }
}

// Books or makes a plan's moves for the animals that have kennels. If it fails, some may be left
// waiting.
fn Shelter.move_the_housed(edit self, proposed: Plan) fails Refusal {
  claim keeps_books(old self, self)
  claim keeps_animals(old self, self)
  claim if succeeds {
    every name: Text {
      is_moved_as_planned(old self, @stay_of(name), name, proposed.destination_of(name))
    }
  }

  movers = @stays.filter(stay => proposed.destination_of(stay.animal.name) is not none)
  at_once = movers.filter(stay => stay.can_move_today(@stays, @today.day_number()))

  // They all come out first, since one may be moving to the kennel that another leaves.
  for stay in movers { @unhouse(stay.animal.name) }

  for at, stay in movers {
    invariant keeps_animals(old self, self)
    invariant every name: Text {
      @stay_of(name) == (old self).stay_of(name)
        or any mover in movers { mover.animal.name == name }
    }

    invariant every seen in movers[..at] {
      is_moved_as_planned(
        old self,
        @stay_of(seen.animal.name),
        seen.animal.name,
        proposed.destination_of(seen.animal.name),
      )
    }

    prove (old @stays).has(stay)
    prove entries(old @stays, old @waiting, stay.animal.name) > 0
    prove at_once.has(stay) == (old self).is_free_to_move(stay.animal.name)
    @place(
      if at_once.has(stay) {
        @moved_today(stay, proposed)
      } else {
        @with_planned_move(stay, proposed)
      }
    )
  }
}

fn Shelter.check_is_new(self, entrant: Animal) fails Refusal {
  if @has(entrant.name) { fail :duplicate_animal(entrant.name) }
  if entrant.is_gone_by(@today) { fail :already_left(entrant.name) }
}

fn Shelter.find_litter(self, names: [Str]) -> List<Animal> fails Refusal {
  claim if succeeds {
    every mate in result { @has(mate.name) and @animal(mate.name) == mate }
  }

  claim if succeeds {
    result.size == names.size and every at, mate in result { mate.name == names[at] }
  }

  if names.size < 2 { fail :too_few_littermates }
  var litter = List<Animal>()
  for at, name in names {
    invariant litter.size == at and every i, seen in litter { seen.name == names[i] }

    mate = @find_animal(name)
    if litter.has(mate) { fail :named_twice(mate.name) }
    if litter.first() is some(first) {
      if not first.is_littermate_of(mate) { fail :not_littermates(first.name, mate.name) }
      if first.arrival != mate.arrival { fail :arrived_apart(first.name, mate.name) }
    }

    litter.push(mate)
  }

  litter
}

// Gives an animal this stay, in place of its old one or its place on the waiting list.
fn Shelter.place(edit self, stay: Stay) fails Refusal {
  proved require @has(stay.animal.name)
    and @kennels.has(stay.kennel)
    and has_sound_move(stay, @kennels, @today)
    and is_on_record(stay, @approvals)
    and not stay.animal.is_gone_by(@today)
  claim if fails { self == old self }
  claim succeeds == (old self).can_take(stay)
  claim if succeeds { @stay_of(stay.animal.name) == stay }
  claim every other: Text {
    other == stay.animal.name or @stay_of(other) == (old self).stay_of(other)
  }

  claim if succeeds { @animal(stay.animal.name) == stay.animal }
  claim every other: Text {
    other == stay.animal.name or @animal(other) == (old self).animal(other)
  }

  claim keeps_books(old self, self)

  if @stays.any(other => other.animal.name == stay.animal.name) {
    var stays = rules.without(@stays, other => other.name == stay.animal.name)
    add_stay(edit stays, stay, @today)
    @stays = stays
  } else {
    // There's no old stay to keep if this one is refused, which saves copying them all.
    prove @stays.filter(other => other.animal.name != stay.animal.name) == @stays
    add_stay(edit @stays, stay, @today)
  }

  @waiting.retain(other => other.name != stay.animal.name)
}

// Moves an animal to the waiting list, if it has a kennel.
fn Shelter.unhouse(edit self, name: Str) {
  claim every other: Text {
    @stay_of(other) == if other == name { none } else { (old self).stay_of(other) }
  }

  claim keeps_animals(old self, self)
  claim keeps_books(old self, self)

  stay = @stays.first_where(each => each.animal.name == name) else return
  @waiting.push(stay.animal)
  @stays = rules.without(@stays, other => other.name == name)
}

// The littermates that are approved to share an animal's kennel, and can be extended with it.
fn Shelter.extendable_mates_of(self, name: Str) -> List<Animal> {
  claim every mate in result {
    @is_extended_with(name, mate.name) and @animal(mate.name) == mate and mate.name != name
  }

  claim every other: Text {
    other == name or not @is_extended_with(name, other) or any mate in result { mate.name == other }
  }

  own = @stays.first_where(stay => stay.animal.name == name) else return []
  @stays
    .filter(
      stay => stay.animal.name != name
        and rules.may_share(own, stay)
        and stay.animal.can_be_extended_on(@today)
    )
    .map(stay => stay.animal)
}

// An approval ends when its animal moves, so this goes by the record and not by the stays.
fn Shelter.mates_finishing_before(self, name: Str) -> List<Name> {
  claim every other: Text {
    result.any(each => each == other) == @finishes_before_its_mate(other, name)
  }

  patient = @animal(name) else return []
  @animals()
    .filter(
      mate => mate.is_littermate_of(patient)
        and mate.arrival == patient.arrival
        and mate.clear_day() < patient.clear_day()
        and @approvals.any(
          approval => approval.littermates.has(patient.name) and approval.littermates.has(mate.name)
        )
    )
    .map(mate => mate.name)
    .sorted()
}

// The animals that will be gone by `date` with days of quarantine unserved, by name.
fn Shelter.leaving_in_quarantine_before(self, date: Date) -> List<Name> {
  claim every name: Text {
    result.any(each => each == name)
      == (@animal(name) is some(found) and found.is_gone_by(date) and @leaves_unserved(name))
  }

  @animals()
    .filter(other => other.is_gone_by(date) and not @will_finish_quarantine(other))
    .map(other => other.name)
    .sorted()
}

// An animal that's waiting serves none of its quarantine, however long it stays.
fn Shelter.will_finish_quarantine(self, own: Animal) -> Bool {
  claim if @animal(own.name) == own and own.leaves_on is not none {
    result == not @leaves_unserved(own.name)
  }

  if @kennel_of(own.name) is none { return not own.needs_isolation(@today.day_number()) }
  not own.leaves_in_quarantine()
}

// Makes a change, and settles the clashes that it causes.
fn Shelter.apply(edit self, asked: Change) -> Disruption {
  proved require every other in asked.revised { not other.is_gone_by(@today) }
  proved require every other in asked.revised { @is_extended_with(asked.animal, other.name) }

  claim keeps_books(old self, self)
  claim is_revised(old self, self, asked.revised)
  claim only_displaces(old self, self, result.displaced)
  claim only_drops(old self, self, result.dropped_moves)
  claim every name in asked.staying_put { @destination_of(name) is none }

  var change = copy asked
  change.drop_clashing_moves(@stays, @today.day_number())
  affected = change.neighbors(@stays)
  displaced = @revise(change, affected)
  movers = moves_of(affected).map(move => move.animal)
  dropped_moves = movers.filter(name => not @has_move(name))
  proof names_those_dropped(old self, self, change, affected, movers, dropped_moves)
  Disruption { displaced, dropped_moves }
}

fn Shelter.has_move(self, name: Str) -> Bool {
  claim result == (@destination_of(name) is not none)

  @stays.any(stay => stay.animal.name == name and stay.moves_to is not none)
}

// Changes some animals, whose stays are among `affected`. Each of those stays is then checked
// again, and the names of the animals that lost theirs are returned.
fn Shelter.revise(edit self, change: Change, affected: [Stay]) -> List<Name> {
  proved require every other in change.revised { not other.is_gone_by(@today) }
  proved require every stay in affected { @stays.has(stay) }
  proved require every name: Text { affected.count(stay => stay.animal.name == name) <= 1 }
  proved require every other in change.revised {
    @stay_of(other.name) is not some(stay) or affected.has(stay)
  }

  claim keeps_books(old self, self)
  claim is_revised(old self, self, change.revised)
  claim only_displaces(old self, self, result)
  claim changes_only(old self, self, change, affected)

  revised = change.revised
  today = @today.day_number()
  for at, stay in affected {
    invariant keeps_animals(old self, self)
    invariant every name: Text {
      @stay_of(name)
        == if affected[..at].any(seen => seen.animal.name == name) {
          none
        } else {
          (old self).stay_of(name)
        }
    }

    @unhouse(stay.animal.name)
  }

  prove every name: Text {
    @waiting.map(other => latest(other, revised)).count(other => other.name == name)
      == @waiting.count(other => other.name == name)
  } by {
    revising_keeps_entries(@waiting, revised, name)
  }

  prove every other in revised { @stay_of(other.name) is none }
  spec unhoused = self
  @waiting = @waiting.map(other => latest(other, revised))
  prove is_revised(unhoused, self, revised) by { revising_the_waiting(unhoused, self, revised) }

  in_turn = affected.sorted_by(stay => change.turn_of(latest(stay.animal, revised), today))
  proof has_no_name_twice(in_turn)
  var displaced = List<Name>()
  for at, stay in in_turn {
    invariant keeps_books(old self, self)
    invariant is_revised(old self, self, revised)
    invariant changes_only(old self, self, change, affected)
    invariant every name in displaced {
      in_turn[..at].any(seen => seen.animal.name == name)
        and @stay_of(name) is none
        and (old self).stay_of(name) is not none
    }

    invariant every i in at..in_turn.size { @stay_of(in_turn[i].animal.name) is none }
    invariant every name: Text {
      displaced.any(other => other == name)
        or (any i in at..in_turn.size { in_turn[i].animal.name == name })
        or is_same_place((old self).stay_of(name), @stay_of(name))
    }

    prove (old @stays).has(stay)
    prove entries(old @stays, old @waiting, stay.animal.name) > 0

    // A conflict is the only way that this fails.
    @place(change.applied_to(stay, today)) catch _ { displaced.push(stay.animal.name) }
  }

  displaced
}

// A group that's spelled in two ways would pass for two with separate air.
fn check_group_names(kennels: [Kennel]) fails Refusal {
  claim succeeds == spells_groups_one_way(kennels)

  var spellings = Map<Text, Name>()
  for at, kennel in kennels {
    invariant every seen in kennels[..at] {
      spellings.get(group_key(seen.airflow_group)) == seen.airflow_group
    }

    invariant every key, spelling in spellings {
      group_key(spelling) == key and any seen in kennels[..at] { seen.airflow_group == spelling }
    }

    group = kennel.airflow_group
    first = spellings.get_or_insert(group_key(group), group)
    if first != group { fail :similar_groups(first, group) }
  }
}

// `unicode.name_key` would also match two ways of typing an accent, which isn't part of the rule.
fn group_key(group: Str) -> Text { unicode.fold_full(unicode.trim(group)) }

// Makes the moves that are due by `date`, and returns them.
fn make_moves(edit stays: List<Stay>, date: Date) -> List<Move> {
  claim stays == (old stays).map(stay => stay.as_of(date.day_number()))
  claim lists_moves(result, (old stays).filter(stay => is_due(stay, date)))

  day = date.day_number()
  moves = moves_of(stays.filter(stay => stay.moves_by(day)))
  for edit stay in stays {
    if stay.moves_by(day) { stay = stay.as_of(day) }
  }

  moves
}

fn moves_of(stays: [Stay]) -> List<Move> {
  claim lists_moves(result, stays)

  stays
    .filter(stay => stay.moves_to is not none)
    .sorted_by(stay => (stay.animal.clear_day(), stay.animal.name[..]))
    .map(move_of)
}

fn move_of(stay: Stay) -> Move {
  claim is_move_of(result, stay)

  next = stay.moves_to else panic("it has a move")
  Move {
    animal: stay.animal.name,
    day: Date.from_day_number(stay.animal.clear_day()),
    from: stay.kennel.name,
    to: next.name,
  }
}

// Every stay is added here.
fn add_stay(edit stays: List<Stay>, stay: Stay, today: Date) fails Refusal {
  claim stays == if succeeds { old stays + [stay] } else { old stays }
  claim if rules.is_safe(old stays, today.day_number()) { rules.is_safe(stays, today.day_number()) }
  claim if fails { not rules.is_safe(old stays + [stay], today.day_number()) }

  if rules.find_conflict(stay, stays, today.day_number()) is some(conflict) {
    // This is why a stay is refused only if it's unsafe.
    proof rules.a_real_conflict_is_unsafe(conflict, stay, stays, today.day_number())
    kennel = stay.kennel_on(conflict.date().day_number())
    fail :conflict(Clash { animal: stay.animal.name, kennel: kennel.name, conflict })
  }

  stays.push(stay)
}

// An animal's stay, or none if it's waiting or isn't known.
spec fn Shelter.stay_of(self, name: Str) -> Stay? {
  claim if result is some(stay) { @stays.has(stay) and stay.animal.name == name }
  claim every stay in @stays { stay.animal.name != name or result == stay } by {
    has_one_stay(@stays, name)
  }

  @stays.first_where(stay => stay.animal.name == name)
}

// The kennel that an animal is booked to move to.
spec fn Shelter.destination_of(self, name: Str) -> Name? { @stay_of(name)?.moves_to?.name }

// Whether the animal has a kennel, could move from it to this one, and would break no rule by that.
spec fn Shelter.can_book(self, name: Str, kennel: Str) -> Bool {
  own = @stay_of(name) else return false
  next = @kennels.first_where(each => each.name == kennel) else return false
  booked = Stay { ..own, moves_to: next }
  has_sound_move(booked, @kennels, @today) and @can_take(booked)
}

// Whether any move that it has is to another of the kennels, and its animal has quarantine left,
// and is in the shelter on a day after that.
spec fn has_sound_move(stay: Stay, kennels: [Kennel], today: Date) -> Bool {
  next = stay.moves_to else return true
  kennels.has(next) and next != stay.kennel and stay.animal.can_move(today.day_number())
}

// Whether `moves` has just the moves of these stays, by day and then name.
spec fn lists_moves(moves: [Move], stays: [Stay]) -> Bool {
  moves.size == stays.count(stay => stay.moves_to is not none)
    and (every move in moves {
      any stay in stays { is_move_of(move, stay) }
    })
    and (every stay in stays {
      stay.moves_to is none or any move in moves { is_move_of(move, stay) }
    })
    and every i in 0..moves.size {
      every j in 0..i {
        days = time.days_between(moves[j].day, moves[i].day)
        days > 0 or days == 0 and moves[j].animal <= moves[i].animal
      }
    }
}

spec fn is_move_of(move: Move, stay: Stay) -> Bool {
  move.animal == stay.animal.name
    and time.days_between(stay.animal.arrival, move.day) == stay.animal.quarantine_days
    and move.from == stay.kennel.name
    and stay.moves_to is some(next)
    and move.to == next.name
}

// Whether it has a move, and its quarantine is over by `date`.
spec fn is_due(stay: Stay, date: Date) -> Bool {
  stay.moves_to is not none
    and time.days_between(stay.animal.arrival, date) >= stay.animal.quarantine_days
}

// Whether `now` is `was` with its move made if that's due, which ends any approval.
spec fn has_moved_on(was: Stay, now: Stay, date: Date) -> Bool {
  if not is_due(was, date) { return now == was }
  now.animal == was.animal
    and was.moves_to == now.kennel
    and now.moves_to is none
    and now.approval is none
}

// Whether there's such a kennel, and every rule would hold with the animal in it.
spec fn Shelter.is_safe_for(self, entrant: Animal, name: Str) -> Bool {
  @kennels.first_where(each => each.name == name) is some(kennel)
    and @can_take(Stay { animal: entrant, kennel })
}

// Whether every rule would hold with this stay in place of any that its animal has.
spec fn Shelter.can_take(self, stay: Stay) -> Bool {
  others = @stays.filter(other => other.animal.name != stay.animal.name)
  rules.is_safe(others + [stay], @today.day_number())
}

// Whether an extension for `patient` covers `other`. It covers the animal itself, and each
// littermate that one approval put in its kennel, unless that one has had a whole day out of
// quarantine.
spec fn Shelter.is_extended_with(self, patient: Str, other: Str) -> Bool {
  if other == patient { return true }
  own = @stay_of(patient) else return false
  mate = @stay_of(other) else return false
  own.approval is not none
    and mate.approval == own.approval
    and mate.kennel == own.kennel
    and own.animal.litter is not none
    and mate.animal.litter == own.animal.litter
    and mate.animal.species == own.animal.species
    and mate.animal.arrival == own.animal.arrival
    and time.days_between(mate.animal.arrival, @today) <= mate.animal.quarantine_days
}

// Whether the two are littermates on the books that arrived together and are named in one approval,
// and `name` has the shorter quarantine.
spec fn Shelter.finishes_before_its_mate(self, name: Str, patient: Str) -> Bool {
  own = @animal(patient) else return false
  mate = @animal(name) else return false
  own.litter is not none
    and mate.litter == own.litter
    and mate.species == own.species
    and mate.arrival == own.arrival
    and mate.quarantine_days < own.quarantine_days
    and any approval in @approvals {
      approval.littermates.has(own.name) and approval.littermates.has(mate.name)
    }
}

// The same animal, with a quarantine that lasts at least through `last_day`.
spec fn lengthened(animal: Animal, last_day: Date) -> Animal {
  Animal {
    ..animal,
    quarantine_days: max(animal.quarantine_days, time.days_between(animal.arrival, last_day) + 1),
  }
}

// Whether its arrival hasn't passed, and `day` is from today to its departure and leaves room in
// the calendar for its quarantine.
spec fn can_be_due(animal: Animal, day: Date, today: Date) -> Bool {
  time.days_between(today, animal.arrival) >= 0
    and time.days_between(today, day) >= 0
    and (animal.leaves_on is not some(last) or time.days_between(day, last) >= 0)
    and (animal.quarantine_days == 0 or day.plus_days(animal.quarantine_days - 1) is not none)
}

// Whether it's still in quarantine on the day after it leaves.
spec fn leaves_early(animal: Animal) -> Bool {
  animal.leaves_on is some(last)
    and time.days_between(animal.arrival, last) + 1 < animal.quarantine_days
}

// Whether an animal that's to leave has more days of quarantine ahead of it than days in a kennel.
internal spec fn Shelter.leaves_unserved(self, name: Str) -> Bool {
  own = @animal(name) else return false
  last = own.leaves_on else return false
  days_left = min(time.days_between(@today, last), time.days_between(own.arrival, last)) + 1
  days_to_serve(own, @today) > if @stay_of(name) is none { 0 } else { days_left }
}

// Whether no two airflow groups differ only in letter case or outer white space.
spec fn spells_groups_one_way(kennels: [Kennel]) -> Bool {
  every a in kennels {
    every b in kennels { not are_two_spellings(a.airflow_group, b.airflow_group) }
  }
}

spec fn are_two_spellings(a: Str, b: Str) -> Bool {
  a != b and unicode.fold_full(unicode.trim(a)) == unicode.fold_full(unicode.trim(b))
}

// How many times a name is on the books.
spec fn entries(stays: [Stay], waiting: [Animal], name: Str) -> Int {
  stays.count(stay => stay.animal.name == name) + waiting.count(other => other.name == name)
}

// Whether a change did nothing but move animals between the kennels and the waiting list.
spec fn keeps_books(before: Shelter, after: Shelter) -> Bool {
  after.today == before.today
    and after.kennels == before.kennels
    and after.approvals == before.approvals
    and every name: Text {
      entries(after.stays, after.waiting, name) == entries(before.stays, before.waiting, name)
    }
}

// Whether the same animals are on the books, with the same details.
spec fn keeps_animals(before: Shelter, after: Shelter) -> Bool {
  every name: Text { after.animal(name) == before.animal(name) }
}

// Whether each animal is still on the books, unless today has just moved past its last day.
spec fn drops_only_the_departed(before: Shelter, after: Shelter) -> Bool {
  every name: Text {
    if before.animal(name) is some(was) and not after.has(name) {
      was.leaves_on is some(last)
        and time.days_between(before.today, last) >= 0
        and time.days_between(last, after.today) > 0
    }
  }
}

// Whether every day of quarantine is still one, and no day that had passed has become one.
spec fn keeps_quarantines(before: Shelter, after: Shelter) -> Bool {
  every name: Text {
    if before.animal(name) is some(was) and after.animal(name) is some(now) {
      every date: Date {
        if was.is_in_quarantine_on(date) or time.days_between(before.today, date) < 0 {
          now.is_in_quarantine_on(date) == was.is_in_quarantine_on(date)
        }
      }
    }
  }
}

// Whether each animal has as many days of quarantine ahead of it as it had, and the same ones
// behind it.
spec fn keeps_days_to_serve(before: Shelter, after: Shelter) -> Bool {
  every name: Text {
    if before.animal(name) is some(was) {
      after.animal(name) is some(now)
        and days_to_serve(now, after.today) == days_to_serve(was, before.today)
        and every date: Date {
          if time.days_between(before.today, date) < 0 {
            now.is_in_quarantine_on(date) == was.is_in_quarantine_on(date)
          }
        }
    }
  }
}

// Whether each animal that was waiting has as many days of quarantine ahead of it as it had, or
// else all the days that the calendar has left.
spec fn waiting_serves_nothing(before: Shelter, after: Shelter) -> Bool {
  every was in before.waiting {
    if after.animal(was.name) is some(now) {
      days_to_serve(now, after.today) >= days_to_serve(was, before.today) or never_finishes(now)
    }
  }
}

// Whether `now` is `was` with just the days of quarantine that it had ahead of it before it waited,
// or as many of them as the calendar has room for.
spec fn has_waited(was: Animal, now: Animal, today: Date, date: Date) -> Bool {
  owed = days_to_serve(was, today)
  if owed == 0 { return now == was }
  now == Animal { ..was, quarantine_days: now.quarantine_days }
    and (days_to_serve(now, date) == owed
      or days_to_serve(now, date) < owed and never_finishes(now))
}

// Whether its quarantine runs to the end of the calendar.
spec fn never_finishes(animal: Animal) -> Bool {
  every date: Date {
    time.days_between(animal.arrival, date) < animal.quarantine_days
  }
}

// How many days of its quarantine are today or later.
spec fn days_to_serve(animal: Animal, today: Date) -> Int {
  max(0, animal.quarantine_days - max(0, time.days_between(animal.arrival, today)))
}

// Whether the same animals are on the books, with those in `revised` replaced.
spec fn is_revised(before: Shelter, after: Shelter, revised: [Animal]) -> Bool {
  every name: Text {
    after.animal(name)
      == if before.animal(name) is some(original) { latest(original, revised) } else { none }
  }
}

// Whether each of the affected stays is changed or lost, and the other stays are as they were.
spec fn changes_only(before: Shelter, after: Shelter, change: Change, affected: [Stay]) -> Bool {
  every name: Text {
    if before.stay_of(name) is some(was) and affected.has(was) {
      after.stay_of(name) is none
        or after.stay_of(name) == change.applied_to(was, before.today.day_number())
    } else {
      after.stay_of(name) == before.stay_of(name)
    }
  }
}

// Whether every animal that's proposed a kennel has it.
spec fn has_followed(shelter: Shelter, proposals: [Proposal]) -> Bool {
  every proposal in proposals {
    proposal.outcome is not :kennel(kennel) or shelter.kennel_of(proposal.animal) == kennel
  }
}

spec fn Shelter.is_bookable(self, move: MoveProposal, proposed: Plan) -> Bool {
  move.to is none
    or proposed.destination_of(move.animal) == move.to
      and @destination_of(move.animal) is none
      and (@stay_of(move.animal) is not none or any proposal in proposed.proposals {
        proposal.animal == move.animal and proposal.outcome is :kennel(_)
      })
}

// Whether an animal has a kennel, has finished a quarantine, and has only littermates in its air
// today.
spec fn Shelter.is_free_to_move(self, name: Str) -> Bool {
  own = @stay_of(name) else return false
  0 < own.animal.quarantine_days <= time.days_between(own.animal.arrival, @today)
    and every other in @stays {
      if other.animal.name != name and rules.share_air(own, other, @today.day_number()) {
        own.animal.litter is not none
          and other.animal.litter == own.animal.litter
          and other.animal.species == own.animal.species
      }
    }
}

// Whether an animal is in `kennel` if it was free to move, and otherwise has a move booked to it.
spec fn has_got_move(before: Shelter, after: Shelter, name: Str, kennel: Name?) -> Bool {
  kennel
    == if before.is_free_to_move(name) { after.kennel_of(name) } else { after.destination_of(name) }
}

// Whether it's in this kennel, with no approval and no move.
spec fn is_settled_in(stay: Stay, kennel: Name?) -> Bool {
  stay.kennel.name == kennel and stay.approval is none and stay.moves_to is none
}

// Whether `now` is an animal's stay with a move to `kennel` made or booked, or is unchanged if it
// had no stay or `kennel` is none.
spec fn is_moved_as_planned(before: Shelter, now: Stay?, name: Str, kennel: Name?) -> Bool {
  was = before.stay_of(name)
  if was is none or kennel is none { return now == was }
  if before.is_free_to_move(name) { return now is some(stay) and is_settled_in(stay, kennel) }
  is_same_place(was, now) and now?.moves_to?.name == kennel
}

// Whether the only stays that differ are new ones, with no approval, for animals that were proposed
// a kennel, and old ones that had no move. Any move that they have made or now have was proposed.
spec fn only_follows(before: Shelter, after: Shelter, proposed: Plan) -> Bool {
  every name: Text {
    after.stay_of(name) == before.stay_of(name)
      or after.stay_of(name) is some(stay)
        and if before.is_free_to_move(name) {
          is_settled_in(stay, proposed.destination_of(name))
        } else {
          is_planned(stay, before.stay_of(name), proposed)
        }
  }
}

spec fn is_planned(stay: Stay, was: Stay?, proposed: Plan) -> Bool {
  name = stay.animal.name
  is_its_place = match was {
    some(own) => own.moves_to is none and is_same_place(own, stay)
    none => stay.approval is none and any proposal in proposed.proposals {
      proposal.animal == name and proposal.outcome is :kennel(_)
    }
  }

  is_its_place
    and (stay.moves_to is not some(next)
      or any move in proposed.moves { move.animal == name and move.to == next.name })
}

// Whether `displaced` has just the animals that lost their kennels, and the rest are where they
// were.
spec fn only_displaces(before: Shelter, after: Shelter, displaced: [Name]) -> Bool {
  every name: Text {
    if displaced.any(other => other == name) {
      before.stay_of(name) is not none and after.stay_of(name) is none
    } else {
      is_same_place(before.stay_of(name), after.stay_of(name))
    }
  }
}

spec fn keeps_moves(before: Shelter, after: Shelter) -> Bool {
  every name: Text {
    before.destination_of(name) is none or after.stay_of(name) == before.stay_of(name)
  }
}

// Whether `dropped` has just the animals that lost their moves, and the rest have what they had.
spec fn only_drops(before: Shelter, after: Shelter, dropped: [Name]) -> Bool {
  every name: Text {
    if dropped.any(other => other == name) {
      before.destination_of(name) is not none and after.destination_of(name) is none
    } else {
      after.destination_of(name) == before.destination_of(name)
    }
  }
}

// Whether they're in the same kennel with the same approval, or neither is in one.
spec fn is_same_place(a: Stay?, b: Stay?) -> Bool {
  if a is some(one) and b is some(other) {
    one.kennel == other.kennel and one.approval == other.approval
  } else {
    a is none and b is none
  }
}

// Whether each animal that has an approval already had that one, in the same kennel.
spec fn gives_no_approval(before: Shelter, after: Shelter) -> Bool {
  every name: Text {
    if after.stay_of(name) is some(stay) and stay.approval is not none {
      is_same_place(before.stay_of(name), stay)
    }
  }
}

spec fn is_on_record(stay: Stay, approvals: [Approval]) -> Bool {
  stay.approval is not some(approval)
    or approvals.has(approval)
      and approval.kennel == stay.kennel.name
      and approval.littermates.has(stay.animal.name)
}
