// The sentences that refusals print as.

import kennels { Refusal }
import ../fixtures { cat, dog, march, refusal_of, small_shelter }

fn wording(refusal: Refusal) -> Text { "{refusal}" }

test wording {
  :duplicate_kennel("Iso")       => "there are two kennels named Iso"
  :duplicate_animal("Rex")       => "there's already an animal named Rex"
  :unknown_kennel("Iso")         => "there's no kennel named Iso"
  :unknown_animal("Rex")         => "there's no animal named Rex"
  :already_left("Rex")           => "Rex leaves before today, or before it arrives"
  :date_in_past(march(1))        => "2027-03-01 is before today"
  :not_in_quarantine("Rex")      => "Rex has no quarantine left to extend"
  :would_shorten("Rex")          => "Rex's quarantine already ends later than that"
  :not_waiting("Rex")            => "Rex isn't waiting for a kennel, so the plan is out of date"
  :no_approver                   => "the name of the person who allowed it is blank"
  :too_few_littermates           => "it takes at least two littermates to share a kennel"
  :named_twice("Ant")            => "Ant is named twice"
  :not_littermates("Ant", "Rex") => "Ant and Rex aren't littermates"
  :arrived_apart("Ant", "Bee")   => "Ant and Bee didn't arrive on the same day"
}

test "a refusal names the animal of another species" {
  var shelter = small_shelter()
  shelter.add_resident(cat("Tom", 1, 0), "Run 1")
  expect refusal_of(() => shelter.add_resident(dog("Rex", 2, 0), "Run 1"))
    == "Rex can't have Run 1: it holds Tom, of another species, on 2027-03-02"
}
