// Building an animal from what someone typed, and putting it on the books.

import kennels { Animal, new_animal }
import ../fixtures { cat, dog, leaving, march, puppy, refusal_of, roomy_shelter, small_shelter }

// The last day of quarantine of a dog that arrives on March 1, or why it's refused.
fn outcome(name: Str, litter: Str?, days: Int) -> Text {
  animal = new_animal(name, :dog, march(1), days, litter) catch refusal { return "{refusal}" }
  if animal.last_quarantine_day() is some(last) { "{last}" } else { "no quarantine" }
}

test outcome {
  "Ada", none, 0         => "no quarantine"
  "Ada", none, 10        => "2027-03-10"
  "Ada", none, 2_912_019 => "9999-12-31"
  "Ada", none, -1        => "Ada's quarantine can't be a negative number of days"
  "   ", none, 10        => "an animal's name can't be blank"
  "", none, 10           => "an animal's name can't be blank"
  "Ada", "   ", 10       => "the name of Ada's litter can't be blank"
}

test "a quarantine that runs past the end of the calendar is refused" {
  days = each(2_912_020, 20_270_310, Int.max_value())
  expect outcome("Ada", none, days) == "Ada's quarantine would run past the end of the calendar"
}

test "an animal has just the details that it was given" {
  expect new_animal("Ada", :dog, march(1), 10) == dog("Ada", 1, 10)
  expect new_animal(" Ant", :cat, march(2), 3, litter: "spring", leaves_on: march(9))
    == Animal { ..leaving(puppy(" Ant", 2, 3), 9), species: :cat }
}

test "the first reason is given, in the order name, litter, length" {
  expect outcome(" ", " ", -1) == "an animal's name can't be blank"
  expect outcome("Ada", " ", -1) == "the name of Ada's litter can't be blank"
}

test "a departure isn't checked until the animal is added" {
  var shelter = roomy_shelter()
  ada = new_animal("Ada", :dog, march(5), 0, leaves_on: march(4))
  expect shelter.add_newcomer(ada) fails refusal
    and "{refusal}" == "Ada leaves before today, or before it arrives"
}

test "a resident that breaks a rule isn't loaded" {
  var shelter = small_shelter()
  shelter.add_resident(dog("Rex", -20, 0), "Run 1")
  expect refusal_of(() => shelter.add_resident(cat("Tom", -2, 10), "Run 2"))
    == "Tom can't have Run 2: it shares air with Rex on 2027-03-01, when only one of the two is in quarantine"
  expect not shelter.has("Tom")
}

test "names have to be known, or new" {
  var shelter = small_shelter()
  shelter.add_newcomer(dog("Rex", 1, 0))
  shelter.add_resident(dog("Bo", 1, 0), "Run 1")
  taken = each("Rex", "Bo")
  expect shelter.add_newcomer(cat(taken, 1, 0)) fails :duplicate_animal(_)
  expect shelter.add_resident(cat(taken, 1, 0), "Run 2") fails :duplicate_animal(_)
  expect shelter.house("Max", "Run 1") fails :unknown_animal("Max")
  expect shelter.house("Rex", "Run 9") fails :unknown_kennel("Run 9")
}

test "an animal with no day left in the shelter isn't added" {
  var shelter = small_shelter()
  expect shelter.add_newcomer(leaving(dog("Rex", -5, 0), 0)) fails :already_left("Rex")
  expect shelter.add_newcomer(leaving(dog("Rex", 5, 0), 4)) fails :already_left("Rex")
  shelter.add_newcomer(leaving(dog("Rex", -5, 0), 1))
}
