# kennels

This Stet package assigns shelter animals to kennels, so that each serves its quarantine without sharing
a kennel or air with another animal. You give it the kennels, the animals that are housed and those that
are coming. It proposes a kennel for each newcomer, and says why it rejected every other. It also books
each animal's move out of isolation, so that the room can be promised to the next arrival.

## A working day
Add the package to your project with `stet add PATH/TO/THIS/FOLDER shelter/kennels`. It needs no grants.
Save this program as src/main.stet, and run it with `stet run src/main.stet`.

```stet
import time { Date }
import shelter/kennels { Kennel, Shelter, new_animal }

fn march(day: Int) -> Date { Date.of(2027, 3, day) else panic("March has that day") }

fn main() {
  // Load the shelter as it is on March 10. Kennels in one airflow group share their air.
  var shelter = Shelter.new(march(10), [
    Kennel { name: "Iso", capacity: 1, airflow_group: "isolation" },
    Kennel { name: "Run 1", capacity: 2, airflow_group: "main" },
    Kennel { name: "Run 2", capacity: 1, airflow_group: "main" },
  ])

  shelter.add_resident(new_animal("Rex", :dog, march(1), quarantine_days: 0), "Run 1")
  shelter.add_resident(new_animal("Tom", :cat, march(1), quarantine_days: 10), "Iso")
  shelter.add_newcomer(new_animal("Bo", :dog, march(10), quarantine_days: 3, leaves_on: march(12)))

  // Each morning, move on to the new day and read the warnings.
  morning = shelter.advance_to(march(11))
  for move in morning.moves { Console.print("Move {move}.") }
  for name in morning.extended { Console.print("{name} had no kennel, so has a longer quarantine.") }
  for name in morning.leaving_early { Console.print("{name} is due to leave in quarantine.") }
  for name in morning.left_in_quarantine { Console.print("{name} has left in quarantine.") }

  // Add each arrival as you hear of it.
  shelter.add_newcomer(new_animal("Ada", :dog, march(13), quarantine_days: 10))

  // Read the plan, and accept it. Nothing changes until you do.
  plan = shelter.plan(with_moves: true)
  Console.print("{plan}")
  shelter.accept(plan)
  for name in plan.unplaced() { Console.print("{name} still needs a kennel.") }
}
```
It prints:
```text
Bo had no kennel, so has a longer quarantine.
Bo is due to leave in quarantine.
Bo: Iso
  not Run 1: it would be shared with Rex during a quarantine, on 2027-03-11
  not Run 2: it's full on 2027-03-11
Ada: Iso
  not Run 1: it would be shared with Rex during a quarantine, on 2027-03-13
  not Run 2: it's full on 2027-03-13
Tom on 2027-03-11: from Iso to Run 2
  not Iso: it's the kennel to be left
  not Run 1: it's full on 2027-03-23
Ada on 2027-03-23: from Iso to Run 1
  not Iso: it's the kennel to be left
  not Run 2: it's full on 2027-03-23
```
Bo is in no kennel on March 10, so that day of his quarantine doesn't count. Tom has finished his, so the
plan moves him today and gives Iso to Bo and then to Ada. Accepting it makes Tom's move at once and books
Ada's, which `advance_to` will make and list on March 23. demo/main.stet goes on to littermates, an
extension and an adoption, and runs with `stet run demo/main.stet`.

## The calls
| Call on a `Shelter` | What it does |
|-|-|
| `add_resident(animal, kennel)` | Loads an animal that already has a kennel, unless that breaks a rule. |
| `add_newcomer(animal)` | Puts an animal on the waiting list. |
| `plan()` | Proposes a kennel for each waiting animal. It moves nobody, unless you pass `with_moves: true`. |
| `accept(plan)` | Checks a plan again, and follows all of it or none of it. |
| `house(name, kennel)` | Houses or moves one animal, as of today. |
| `book_move(name, kennel)` | Books a move for the animal's first day out of quarantine, in place of any that it had. |
| `cancel_move(name)` | Cancels that move. |
| `extend_quarantine(name, last_day)` | Extends an animal, and the littermates that are approved to share its kennel. |
| `set_arrival(name, day)` | Changes the day that an animal is due. Its quarantine keeps its length. |
| `set_departure(name, last_day)` | Records an animal's last day in the shelter, or with `none`, that it stays. |
| `remove(name)` | Takes an animal off the books at once. |
| `advance_to(date)` | Moves today forward, makes the moves that are due, and forgets the animals that have left. |
| `kennel_of(name)`, `animal(name)`, `has(name)`, `moves()` | Look up an animal, or list the booked moves. You can also read `today`, `kennels`, `stays`, `waiting` and `approvals`. |

A call that's refused fails with a `Refusal`, which prints as a sentence.

A cancellation, an extension or a new date can make two animals clash, and whoever needs the kennel first
keeps it. The result names the animals that were `displaced` to the waiting list, and those that lost a
move in `dropped_moves`. Plan again after any such change, or a removal. The result also warns you, in
`leaves_early` or `leaving_early`, of an animal that's due to leave before its quarantine ends. A
departure never moves by itself, so change it by that day if you'll hold the animal.

NOTES.md has the finer rules.

## Littermates
Bonded littermates that arrived on the same day can share a kennel during quarantine. Give them the same
`litter`, add them as newcomers, and make the marked call:

```stet
shelter.house_littermates_together(["Ant", "Bee"], "Iso", allowed_by: "Dr. Osei")
```
It records the person, the date, the kennel and the animals in `shelter.approvals`, and takes your word for
who allowed it. To ban the call in your program, add this `nobody` line to the `limits` block in its
package.stet:

```
limits src/main.stet
  nobody may use shelter/kennels.Shelter.house_littermates_together
```

## Limits
**The package knows only what you tell it.**
- A shelter can't be saved and loaded.
- A waiting animal is taken to be in no kennel. If one is displaced, or its kennel is refused when you load
  it, staff have to move it out and keep it apart.
- Days that had passed when an animal was added count as served.
- An animal that never came still serves its quarantine, until it's extended or removed. Record a late
  transport before you move on past the day that it was due.
- An extension doesn't reach a littermate that's now in another kennel. The result names it in
  `finishing_first`, since it may have been exposed, and you decide whether to extend it too.
- You get no warning when you add an animal that leaves in quarantine, or remove one that's in it.

**Names have to be spelled the same way each time.**
- `Shelter.new` refuses two airflow groups that differ only in letter case or outer white space, and
  catches no other slip. So "ward 1" and "ward1" count as separate air, and so can groups that look exactly
  alike, such as "été" typed in two ways. "Run1" and "run1" are two kennels.
- Build an animal from outside input with `new_animal`, which refuses what `Animal { … }` would panic on.
  `Kennel { … }` panics for a blank name or group, or a negative capacity, so check those first with
  `kennels.Name.of(text)` and `Size.of(number)`. `Species.from_name(text)` reads a species.

**A plan may leave animals out.**
- `plan.unplaced()` names them. The outcome `:no_room` means that no choice of kennels and offered moves
  would do, and `:none_found` that the search gave up. That seldom happens when there's room, though more
  often in a nearly full shelter with moves.
- Earlier arrivals choose first, so one day's head start can take a whole ward, or the only isolation room.
- A plan offers moves only to an airflow group with more places, so it moves nobody out of an isolation
  room that has as many places as the largest ward. Use `book_move` or `house` for that.
- A plan's move for today is made by `accept`, and `moves()` and `advance_to` never list it. Tell staff
  about it from the plan.

**Giving up is the slow part.**
- A plan for 500 kennels and 550 newcomers takes about 0.1 s, or 2 s if the kennels all share their air.
  Each `:none_found` adds about 0.04 s, or 0.4 s with shared air.
- `plan(max_tries: 10_000_000)` searches longer, but a large `max_tries` can take minutes and gain nothing.
- A crowded plan with moves for 95 arrivals at 12 rooms takes 2 to 3 s. With 500 kennels, 150 moves take
  0.4 s and 600 take 2 to 5 s. Each move for today adds up to about 0.1 s, and 200 of them take about 5 s.

## What's proved
The housing rules hold for every `Shelter`, on every day from today on, with booked moves counted.
- An animal in quarantine shares its kennel and its air with nobody, except littermates in that kennel
  that arrived with it and are named with it in a recorded approval. Only the marked call records one, and
  no call alters or removes one.
- No airflow group holds an animal in quarantine along with one that isn't.
- No kennel holds more animals than its capacity, or both a dog and a cat.
- No animal has two kennels on one day, or has one and is also waiting.
- No two airflow groups differ only in letter case or outer white space.

No call lets an animal off a day of its quarantine while it's on the books.
- A quarantine of N days covers exactly the N days that start with the arrival.
- Each day that an animal misses by waiting is added to its quarantine, as far as the calendar goes. A new
  arrival day leaves it as many days to serve.
- A booked move is on the first day out of quarantine. Accepting a plan moves an animal at once only if it
  has finished a quarantine, and shares its air with nobody but littermates.

Each call does what it was asked, and says what that cost.
- Animals get the kennels, moves and dates that were asked for, and nobody else's are changed unless the
  result names them. A call that's refused changes nothing.
- An animal goes off the books only by `remove`, or when today moves past its last day.
- A result names exactly the animals that were extended, were displaced or lost a move. Its warnings are
  exact too: who leaves early, who left in quarantine, and which littermates finish first.
- Moving on several days at once gives the same shelter as stopping on the way, and names the same animals
  as having left in quarantine.
- A call is refused only for the reasons in NOTES.md, though for `accept` and the marked call that's only
  tested. The check for clashes never reports a false one, and `new_animal` never panics.

The proofs stop at the books. They don't cover a waiting animal's whereabouts, or where an animal was
before a move, even earlier today. They can't tell that one that was removed and added again is the same
animal. They cover calls that return, and rely on Stet's `time` and `unicode` packages.

## What's only tested
The planner isn't proved. `accept` checks each of its choices on every call, so a wrong plan is refused and
can't break a rule above.

Random runs of calls are compared with a slow model that looks at each day in turn, and plans with a search
of every possibility. Those and the example tests cover the following.
- The planner takes animals in turn, follows its preferences, gives true reasons, and says `:no_room` only
  when that's so. It proposes a move for today only if a waiting animal needs one.
- It finds room where there is some, in shelters of up to 32 kennels that are known to have enough.
- An animal loses its kennel or its move only to a real clash, and the right one of the two gives way.
- The marked call refuses animals that aren't littermates that arrived together, and an importer can ban it.
- A call gives the right `Refusal`, in the right words, and lists its names in the right order.
- The example above prints what it's shown to.

To check all of this, run `stet prove` and `stet test --scripts`. AGENTS.md says where things are.
