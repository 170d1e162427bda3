part of kennels

// What the calls return.

// The animal has the kennel `from` before `day`, which is its first day out of quarantine, and `to`
// from then until it leaves.
pub data Move { animal: Name, day: Date, from: Name, to: Name }

Move is Shown {
  fn text(self) -> Text { "{@animal} on {@day}, from {@from} to {@to}" }
}

pub data Extension {
  // The animals whose quarantines got longer.
  extended: List<Name>,
  // The animals that lost their kennels, and wait for the next plan.
  displaced: List<Name>,
  // Those of `extended`, in the same order, that are to leave before their new last day of
  // quarantine. Their departures stand, so change them if the animals will be held.
  leaving_early: List<Name>,
  // As in a Disruption.
  dropped_moves: List<Name> = [],
  // The littermates that arrived with the animal, were ever approved to share with it, and now
  // finish quarantine before it does, by name. They may have been exposed, and weren't extended.
  finishing_first: List<Name> = [],
}

// What a change cost the animals that it brought into a clash.
pub data Disruption {
  // The animals that lost their kennels, and wait for the next plan.
  displaced: List<Name>,
  // Every animal that had a move and now has none, displaced or not, in the order of those moves.
  dropped_moves: List<Name>,
}

// What came of changing an animal's arrival day.
pub data ArrivalChange {
  // Whether it's to leave before its last day of quarantine, as that now stands. Its departure
  // isn't moved, so change that if the animal will be held.
  leaves_early: Bool,
  // These are as in a Disruption, and may name the animal itself.
  displaced: List<Name> = [],
  dropped_moves: List<Name> = [],
}

// What came of changing an animal's departure. The fields are as in an ArrivalChange.
pub data DepartureChange {
  leaves_early: Bool,
  displaced: List<Name> = [],
  dropped_moves: List<Name> = [],
}

// What came of moving today forward.
pub data Advance {
  // The waiting animals whose quarantines got longer, in the order of the waiting list.
  extended: List<Name>,
  // Those of `extended`, in the same order, that are to leave before their new last day of
  // quarantine. Their departures stand, so change them if the animals will be held.
  leaving_early: List<Name>,
  // The moves that were made, by day and then name, for the animals that are still on the books.
  moves: List<Move> = [],
  // The animals that went off the books with days of quarantine unserved, by name.
  left_in_quarantine: List<Name> = [],
}
