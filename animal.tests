import ./fixtures { dog, last_december, march }

test "a quarantine covers the arrival day and its last day, and nothing beyond them" {
  rex = dog("Rex", arrives: 5, quarantine: 10)
  expect rex.last_quarantine_day() == march(14)
  day = each(1..=20)
  expect rex.is_in_quarantine_on(march(day)) == (5 <= day <= 14)
}

test "a quarantine of one day is the arrival day" {
  expect dog("Rex", arrives: 5, quarantine: 1).last_quarantine_day() == march(5)
}

test "an animal that needs no quarantine is never in it" {
  rex = dog("Rex", arrives: 5, quarantine: 0)
  expect rex.last_quarantine_day() is none
  expect not rex.is_in_quarantine_on(march(each(4..=6)))
}

test "a quarantine counts a leap day" {
  arrival = Date.of(2028, 2, 28) else panic("that's a date")
  rex = Animal { ..dog("Rex", arrives: 1, quarantine: 3), arrival }
  expect rex.last_quarantine_day() == Date.of(2028, 3, 1)
}

test "a quarantine can end on the last day of the calendar" {
  rex = Animal { ..dog("Rex", arrives: 1, quarantine: 2), arrival: last_december(30) }
  expect rex.last_quarantine_day() == last_december(31)
}

test "an animal is present from its arrival through the day that it leaves" {
  rex = Animal { ..dog("Rex", arrives: 5, quarantine: 0), leaves_on: march(8) }
  day = each(1..=12)
  expect rex.is_present_on(march(day)) == (5 <= day <= 8)
}
