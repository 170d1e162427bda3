// An animal, and the days on which it's in the shelter and in quarantine.

import time { Date }

pub type Species = dog | cat

pub type Name = Text where not it.is_blank(), "can't be blank"

// The day number of 9999-12-31, the last day that a Date can name.
const end_of_calendar = 2_932_896

pub data Animal {
  // This identifies the animal, so a shelter with two Bellas would use a tag or a chip number.
  name: Name,
  species: Species,
  arrival: Date,
  // The arrival day is the first of these. An animal that needs no quarantine has 0. The shelter
  // adds one for each of them that the animal spends waiting for a kennel.
  quarantine_days: Size,
  // Littermates have the same name here.
  litter: Name? = none,
  // Its last day in the shelter, if that's known. It has its kennel for the whole of that day.
  leaves_on: Date? = none,
} where arrival.day_number() + quarantine_days - 1 <= end_of_calendar

// Whether a quarantine of this length would be over by the end of the calendar.
internal fn fits_calendar(arrival: Date, quarantine_days: Size) -> Bool {
  arrival.day_number() + quarantine_days - 1 <= end_of_calendar
}

// Returns none for an animal that needs no quarantine.
pub fn Animal.last_quarantine_day(self) -> Date? {
  claim (result is none) == (@quarantine_days == 0)
  claim if result is some(last) {
    time.days_between(@arrival, last) == @quarantine_days - 1 and @is_in_quarantine_on(last)
  }

  if @quarantine_days == 0 { return none }
  Date.from_day_number(@arrival.day_number() + @quarantine_days - 1)
}

pub fn Animal.is_in_quarantine_on(self, date: Date) -> Bool {
  claim result == (0 <= time.days_between(@arrival, date) < @quarantine_days)

  @is_quarantined(date.day_number())
}

pub fn Animal.is_present_on(self, date: Date) -> Bool {
  claim result
    == (time.days_between(@arrival, date) >= 0
      and (@leaves_on is not some(last) or time.days_between(date, last) >= 0))

  @is_present(date.day_number())
}

pub fn Animal.is_littermate_of(self, other: Animal) -> Bool {
  @litter is not none and @litter == other.litter and @species == other.species
}

// Whether it has had no whole day out of quarantine before `today`.
internal fn Animal.can_be_extended_on(self, today: Date) -> Bool {
  claim result == (time.days_between(@arrival, today) <= @quarantine_days)

  today.day_number() <= @clear_day()
}

// Returns none if that wouldn't make its quarantine any longer.
internal fn Animal.extended_through(self, last_day: Date) -> Animal? {
  claim (result is none) == (time.days_between(@arrival, last_day) < @quarantine_days)
  claim if result is some(longer) {
    longer.is_in_quarantine_on(last_day) and longer.clear_day() == last_day.day_number() + 1
  }

  days = last_day.day_number() - @first_day() + 1
  if days > @quarantine_days { Animal { ..self, quarantine_days: days } } else { none }
}

// Returns none if its quarantine would then run past the end of the calendar.
internal fn Animal.arriving_on(self, arrival: Date) -> Animal? {
  if not fits_calendar(arrival, @quarantine_days) { return none }
  Animal { ..self, arrival }
}

// The animal as it is on `date`, if it has had no kennel since `today`. Once a day of quarantine is
// missed, the end moves on as fast as today does, so every later day is missed too. It's inline
// since `advance_to` spends most of its time here.
internal inline fn Animal.after_waiting(self, today: Date, date: Date) -> Animal {
  start = max(today.day_number(), @first_day())
  missed = date.day_number() - start
  if missed <= 0 or not @is_quarantined(start) { return self }
  Animal {
    ..self,
    quarantine_days: min(@quarantine_days + missed, end_of_calendar - @first_day() + 1),
  }
}

// Whether it has a day of quarantine, today or later.
internal fn Animal.needs_isolation(self, today: Int) -> Bool {
  @is_quarantined(max(@first_day(), today))
}

// Whether it needed a quarantine, and the last day of that is before today.
internal fn Animal.has_finished_quarantine(self, today: Int) -> Bool {
  @quarantine_days > 0 and @clear_day() <= today
}

// Whether its first day out of quarantine is still to come, and it will be in the shelter then.
internal fn Animal.can_be_booked_a_move(self, today: Int) -> Bool {
  spec first_out = @arrival.day_number() + @quarantine_days

  claim result
    == (@quarantine_days > 0
      and today < first_out <= (@leaves_on?.day_number() else end_of_calendar))

  @needs_isolation(today) and not @has_left(@clear_day()) and @clear_day() <= end_of_calendar
}

// The days of an animal that needed quarantine, up to the last of that, as an animal of their own.
internal fn Animal.until_clear(self) -> Animal {
  Animal { ..self, leaves_on: @last_quarantine_day() }
}

// The rest of its days from `today` on, as an animal that arrives then and needs no quarantine.
internal fn Animal.once_clear(self, today: Int) -> Animal {
  Animal { ..self, arrival: Date.from_day_number(max(@clear_day(), today)), quarantine_days: 0 }
}

// Whether it leaves before its last day of quarantine.
internal fn Animal.leaves_in_quarantine(self) -> Bool { @has_left(@clear_day() - 1) }

// Whether it has no day in the shelter from `date` on.
internal fn Animal.is_gone_by(self, date: Date) -> Bool {
  claim result
    == (@leaves_on is some(last)
      and (time.days_between(date, last) < 0 or time.days_between(@arrival, last) < 0))

  @has_left(max(date.day_number(), @first_day()))
}

// The rules count days as numbers, as `Date.day_number` gives them.

internal fn Animal.first_day(self) -> time.DayNumber { @arrival.day_number() }

// The first day after its quarantine.
internal fn Animal.clear_day(self) -> Int { @first_day() + @quarantine_days }

internal fn Animal.is_quarantined(self, day: Int) -> Bool { @first_day() <= day < @clear_day() }

internal fn Animal.is_present(self, day: Int) -> Bool { @first_day() <= day and not @has_left(day) }

internal fn Animal.has_left(self, day: Int) -> Bool {
  @leaves_on is some(last) and last.day_number() < day
}
