// Types the names of airflow groups in many ways, and knows which group each was meant for.

import kennels { Shelter }
import ../fixtures { dog, kennel, march }

// The last three differ from the first in other ways than case, so they're other groups.
table Group | lower: Str | title: Str | upper: Str {
  main      | "main"     | "Main"     | "MAIN"
  summer    | "été"      | "Été"      | "ÉTÉ"
  street    | "straße"   | "Straße"   | "STRASSE"
  split     | "ma in"    | "Ma in"    | "MA IN"
  accent    | "maïn"     | "Maïn"     | "MAÏN"
  second    | "main 2"   | "Main 2"   | "MAIN 2"
}

table Padding | text: Str {
  bare        | ""
  space       | " "
  line_end    | "\t\r\n"
  no_break    | "\u{a0}"
}

type Case = lower | title | upper
data Spelling { group: Group, letters: Case, before: Padding, after: Padding }

fn Spelling.typed(self) -> Text {
  word = match @letters {
    :lower => @group.lower
    :title => @group.title
    :upper => @group.upper
  }

  "{@before.text}{word}{@after.text}"
}

test "kennels are refused just when a group is spelled in two ways" (spellings: [Spelling; 3]) {
  // The last kennel repeats a spelling exactly, which is no slip.
  groups = spellings.map(spelling => spelling.typed()) + [spellings[0].typed()]
  all = List.filled_by(groups.size, at => kennel("Run {at}", 1, groups[at]))
  if spellings.any(a => spellings.any(b => a.group == b.group and a != b)) {
    expect Shelter.new(march(1), all) fails :similar_groups(first, second)
      and spellings.any(
        a => spellings.any(
          b => a.group == b.group and a != b and a.typed() == first and b.typed() == second
        )
      )
  } else {
    expect Shelter.new(march(1), all).kennels == all
  }
}

test "names of kennels and animals that differ only in letter case are different names" {
  var shelter = Shelter.new(march(1), [kennel("Run1", 1, "main"), kennel("run1", 1, "main")])
  for name in ["Rex", "rex"] { shelter.add_newcomer(dog(name, 1, 0)) }
  shelter.accept(shelter.plan())
  expect shelter.kennel_of("Rex") == "Run1" and shelter.kennel_of("rex") == "run1"
}
