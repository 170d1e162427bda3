// Which names of kennels, airflow groups and animals count as the same.

import kennels { Refusal, Shelter }
import ../fixtures { dog, kennel, march }

test "two kennels can't have one name" {
  kennels = [kennel("A", 1, "east"), kennel("B", 1, "east"), kennel("A", 2, "west")]
  expect Shelter.new(march(1), kennels) fails :duplicate_kennel("A")
}

fn two_runs(first_group: Str, second_group: Str) -> Shelter fails Refusal {
  Shelter.new(march(1), [kennel("Run 1", 1, first_group), kennel("Run 2", 1, second_group)])
}

test "a capital letter or a stray space doesn't make another airflow group" {
  slip = each("Main", "main ")
  expect two_runs("main", slip) fails :similar_groups("main", second) and second == slip
}

test "kennels can be in one airflow group, or in two with different names" {
  expect two_runs("main", "main").kennels.size == 2
  expect two_runs("main 1", "main 2").kennels.size == 2
}

test "a refusal shows both spellings of a group, in quotes so that a space can be seen" {
  refusal: Refusal = :similar_groups("main", "main ")
  expect "{refusal}"
    == `the airflow groups "main" and "main " differ only in letter case or outer white space`
}

test "names of kennels and animals that differ only in letter case are different names" {
  var shelter = Shelter.new(march(1), [kennel("Run1", 1, "main"), kennel("run1", 1, "main")])
  for name in ["Rex", "rex"] { shelter.add_newcomer(dog(name, 1, 0)) }
  shelter.accept(shelter.plan())
  expect shelter.kennel_of("Rex") == "Run1" and shelter.kennel_of("rex") == "run1"
}

// The last test types the names of airflow groups in many ways, and knows which group each was
// meant for. The last three here differ from the first in other ways than case.
table Group | lower: Str | title: Str | upper: Str {
  main      | "main"     | "Main"     | "MAIN"
  summer    | "été"      | "Été"      | "ÉTÉ"
  street    | "straße"   | "Straße"   | "STRASSE"
  split     | "ma in"    | "Ma in"    | "MA IN"
  accent    | "maïn"     | "Maïn"     | "MAÏN"
  second    | "main 2"   | "Main 2"   | "MAIN 2"
}

table Padding | text: Str {
  bare        | ""
  space       | " "
  line_end    | "\t\r\n"
  no_break    | "\u{a0}"
}

type Case = lower | title | upper
data Spelling { group: Group, letters: Case, before: Padding, after: Padding }

fn Spelling.typed(self) -> Text {
  word = match @letters {
    :lower => @group.lower
    :title => @group.title
    :upper => @group.upper
  }

  "{@before.text}{word}{@after.text}"
}

test "kennels are refused just when a group is spelled in two ways" (spellings: [Spelling; 3]) {
  // The last kennel repeats a spelling exactly, which is no slip.
  groups = spellings.map(spelling => spelling.typed()) + [spellings[0].typed()]
  all = List.filled_by(groups.size, at => kennel("Run {at}", 1, groups[at]))
  if spellings.any(a => spellings.any(b => a.group == b.group and a != b)) {
    expect Shelter.new(march(1), all) fails :similar_groups(first, second)
      and spellings.any(
        a => spellings.any(
          b => a.group == b.group and a != b and a.typed() == first and b.typed() == second
        )
      )
  } else {
    expect Shelter.new(march(1), all).kennels == all
  }
}
