part of kennels

// Why a call is refused, and the sentence for each reason.

pub type Refusal =
  | duplicate_kennel(Name)
  // Two airflow groups differ only in letter case, or in white space at either end.
  | similar_groups(Name, Name)
  | duplicate_animal(Name)
  | unknown_kennel(Text)
  | unknown_animal(Text)
  // Its last day in the shelter is before today, or before it arrives.
  | already_left(Name)
  | conflict(Clash)
  | date_in_past(Date)
  | not_in_quarantine(Name)
  | would_shorten(Name)
  | not_waiting(Name)
  | no_approver
  | too_few_littermates
  | named_twice(Name)
  | not_littermates(Name, Name)
  | arrived_apart(Name, Name)
  | still_waiting(Name)
  | no_quarantine_left(Name)
  | leaves_before_move(Name)
  // Its quarantine runs to the end of the calendar, so it has no first day out.
  | endless_quarantine(Name)
  // The animal, and the kennel that it has.
  | already_there(Name, Name)
  | no_move(Name)
  | already_booked(Name)
  | arrival_passed(Name)
  | arrives_after_leaving(Name)
  | quarantine_past_calendar(Name)
  | blank_name
  | blank_litter(Name)
  | negative_quarantine(Name)

pub data Clash { animal: Name, kennel: Name, conflict: Conflict }

Refusal is Shown {
  fn text(self) -> Text {
    match self {
      :duplicate_kennel(name) => "there are two kennels named {name}"
      :similar_groups(a, b) =>
        "the airflow groups \"{a}\" and \"{b}\" differ only in letter case or outer white space"
      :duplicate_animal(name) => "there's already an animal named {name}"
      :unknown_kennel(name) => "there's no kennel named {name}"
      :unknown_animal(name) => "there's no animal named {name}"
      :already_left(name) => "{name} leaves before today, or before it arrives"
      :conflict(clash) => "{clash.animal} can't have {clash.kennel}: {clash.conflict}"
      :date_in_past(date) => "{date} is before today"
      :not_in_quarantine(name) => "{name} has no quarantine left to extend"
      :would_shorten(name) => "{name}'s quarantine already ends later than that"
      :not_waiting(name) => "{name} isn't waiting for a kennel, so the plan is out of date"
      :no_approver => "the name of the person who allowed it is blank"
      :too_few_littermates => "it takes at least two littermates to share a kennel"
      :named_twice(name) => "{name} is named twice"
      :not_littermates(a, b) => "{a} and {b} aren't littermates"
      :arrived_apart(a, b) => "{a} and {b} didn't arrive on the same day"
      :still_waiting(name) => "{name} is waiting, so it has no kennel to move from"
      :no_quarantine_left(name) => "{name} has no quarantine left, so it can be moved at once"
      :leaves_before_move(name) => "{name} leaves before its first day out of quarantine"
      :endless_quarantine(name) => "{name}'s quarantine runs to the end of the calendar"
      :already_there(name, kennel) => "{name} already has {kennel}"
      :no_move(name) => "{name} has no move booked"
      :already_booked(name) => "{name} already has a move, so the plan is out of date"
      :arrival_passed(name) => "{name}'s arrival day has passed, so it can't be changed"
      :arrives_after_leaving(name) => "{name} would arrive after its last day in the shelter"
      :quarantine_past_calendar(name) =>
        "{name}'s quarantine would run past the end of the calendar"
      :blank_name => "an animal's name can't be blank"
      :blank_litter(name) => "the name of {name}'s litter can't be blank"
      :negative_quarantine(name) => "{name}'s quarantine can't be a negative number of days"
    }
  }
}
