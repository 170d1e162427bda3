# kennels

A Stet package that assigns shelter animals to kennels, so that each serves its quarantine without
sharing a kennel or air with another animal. It proposes a kennel for each newcomer, says why it
rejected every other, and plans again when a quarantine is extended or an animal leaves. It also books
each animal's move out of isolation, so that its room can be promised to the next arrival.

Add it to your project with `stet add PATH/TO/THIS/FOLDER shelter/kennels`. It needs no grants.

```stet
import time { Date }
import shelter/kennels { Kennel, Shelter, new_animal }

fn main() {
  today = Date.of(2027, 3, 1) else panic("that's a date")
  var shelter = Shelter.new(today, [
    Kennel { name: "Iso", capacity: 1, airflow_group: "isolation" },
    Kennel { name: "Run 1", capacity: 1, airflow_group: "main" },
    Kennel { name: "Run 2", capacity: 2, airflow_group: "main" },
  ])

  shelter.add_resident(new_animal("Rex", :dog, arrival: today, quarantine_days: 0), "Run 1")
  shelter.add_newcomer(new_animal("Tom", :cat, arrival: today, quarantine_days: 10))

  plan = shelter.plan()
  Console.print("{plan}")
  shelter.accept(plan)
  for animal in shelter.waiting { Console.print("{animal.name} still needs a kennel") }
}
```
```
Tom: Iso
  not Run 1: it's full on 2027-03-01
  not Run 2: it shares air with Rex on 2027-03-01, when only one of the two is in quarantine
```
demo/main.stet goes on to littermates, an extension and an adoption. Build it with
`stet build demo/main.stet -o tmp/demo`.

## Calls
| Call on a `Shelter` | What it does |
|-|-|
| `add_resident(animal, kennel)` | Loads an animal that already has a kennel, unless that breaks a rule. |
| `add_newcomer(animal)` | Puts an animal on the waiting list. |
| `plan()` | Proposes a kennel for each waiting animal, with a reason against every other kennel. `plan(with_moves: true)` proposes moves too. |
| `accept(plan)` | Checks the plan again, houses the animals that it has kennels for, books its moves, and makes any that are for today. It takes all or nothing. |
| `house(name, kennel)` | Houses or moves one animal, as of today. |
| `house_littermates_together(names, kennel, allowed_by)` | The marked call, described below. |
| `book_move(name, kennel)` | Books an animal's move for its first day out of quarantine, in place of any that it had. |
| `cancel_move(name)` | Cancels that move. Returns who was `displaced`, and the `dropped_moves`, including this one. |
| `moves()` | Lists the booked moves by day and then name, each with its `animal`, `day`, `from` and `to`. |
| `extend_quarantine(name, last_day)` | Extends an animal, and the littermates approved to share its kennel. Returns who was `extended`, who was `displaced`, who is `leaving_early`, the `dropped_moves`, and the littermates that are `finishing_first`. |
| `set_arrival(name, day)` | Changes the day that an animal is due, as described below. Returns whether it `leaves_early`, who was `displaced`, and the `dropped_moves`. |
| `set_departure(name, last_day)` | Records when an animal leaves, or with `none`, that it stays. Refuses a day before today or before its arrival. Returns whether it `leaves_early`, before its last day of quarantine, who was `displaced`, and the `dropped_moves`. |
| `remove(name)` | Takes a housed or waiting animal off the books at once, if it has left, never came or was entered by mistake. Its place is free from today. |
| `advance_to(date)` | Moves today forward, makes the moves that are due, and forgets the animals that have left. Returns the waiting animals that were `extended`, in the waiting list's order, those of them that are `leaving_early`, the `moves` made by animals still on the books, and in order of name, those that `left_in_quarantine`. |
| `kennel_of(name)`, `animal(name)`, `has(name)` | Look an animal up. You can also read `today`, `kennels`, `stays`, `waiting` and `approvals`. |

A call that's refused fails with a `Refusal`, which prints as a sentence. After an extension, a new
arrival day, a departure, a cancellation or a removal, call `plan()` again, since displaced animals go
back on the waiting list, and a place may have come free.

- **A waiting animal is taken to be in no kennel.** So if one is displaced, or its kennel was refused
  when you loaded it, staff have to move it out, and keep it apart until it has a kennel.
- **A day of quarantine doesn't count while an animal waits.** Its quarantine gets a day longer for each
  one that today moves past, so correct the cards of those that `advance_to` extends. Days that had
  already passed when it was added count as given.
- **A longer quarantine never moves a departure.** An extension and `advance_to` name in `leaving_early`
  those that they extended past their last day in the shelter. If you'll hold one, change its departure
  by that day, or it goes off the books and its place is free. `left_in_quarantine` then names it, as it
  does every animal that `advance_to` takes off the books with days unserved, housed or waiting.
- **An extension doesn't reach a littermate that has moved,** or that the animal has moved away from.
  `finishing_first` has, in order of name, each one on the books that arrived with the animal, is named
  with it in any approval, and now finishes quarantine before it does, even if the call added no day.
  It may have been exposed, so decide whether to extend it too.
- **An animal keeps its isolation room until it's moved.** An ordinary plan moves nobody, so book the
  move, ask a plan for moves, or call `house` once its quarantine is over.
- **A plan may leave animals out,** and `plan.unplaced()` names them. The outcome `:no_room` means that
  no choice of kennels for the waiting animals would do. `:none_found` means that the search gave up.
  That seldom happens when there's room, and `plan(max_tries: 10_000_000)` searches longer.
- **Giving up is the slow part.** A plan for 500 kennels and 550 newcomers takes about 0.1 s, or 2 s if
  the kennels all share their air. Each `:none_found` adds about 0.04 s, or 0.4 s with shared air, and
  that grows with `max_tries`.
- **Spell an airflow group the same way each time.** `Shelter.new` refuses two names that differ only in
  letter case or in white space at either end, and shows both. No other slip is caught, so "main" and
  "mian", or "ward 1" and "ward1", are taken to have separate air.
- **Build an animal from outside input with `new_animal`,** which takes `name`, `species`, `arrival`,
  `quarantine_days`, and optionally `litter` and `leaves_on`. It fails with a `Refusal` for a blank name
  or litter, a negative length, or a quarantine that runs past the year 9999, where `Animal { … }` would
  panic. `Species.from_name(text)` reads a species.
- **`Kennel { … }` panics** for a blank name or airflow group, or a negative capacity. Check outside input
  first, with `kennels.Name.of(text)` and `Size.of(number)`.

NOTES.md has the finer rules, and the open questions about the spec.

## Changing an arrival
```stet
change = shelter.set_arrival("Ada", new_day)
for name in change.displaced { Console.print("{name} needs another kennel") }
for name in change.dropped_moves { Console.print("{name} needs another move") }
if change.leaves_early { Console.print("Ada is due to leave before her quarantine ends") }
```
An animal that's due today or later can be given an earlier or a later day. Its quarantine keeps its
length, with any extension, and starts on the new day. Its kennel is held from then, and a booked move
follows to its new first day out. If it's waiting, it keeps its place on the list, and takes its turn in
a plan by the new day. The call houses nobody, and the day that the animal already has changes nothing.

- **It's refused** for an unknown animal, one whose arrival day has passed, a day before today or after
  its departure, and a quarantine that would run past the end of the calendar. So record a late transport
  before you advance past the day that it was due.
- **A clash isn't refused.** Whoever needs the kennel first keeps it, as after an extension. So the
  animal may lose its own kennel or move, or cost others theirs, and the result names them all. To see
  that beforehand, make the call on a copy of the shelter.
- **Its departure stays.** `leaves_early` says whether that's before its last day of quarantine, even if
  it already was. A move that it will now leave before is dropped.
- **Littermates aren't changed with it.** Those that no longer arrive together can't share in quarantine,
  so the later one is displaced. If a whole litter is late, change each one, make the marked call again,
  and then book their moves again.

## Moves out of isolation
```stet
shelter.book_move("Tom", "Run 2")          // By hand, or for everyone at once:
shelter.accept(shelter.plan(with_moves: true))

for move in shelter.advance_to(tomorrow).moves { Console.print("Move {move}") }
```
A move's day is always its animal's first day out of quarantine, so an extension or a new arrival day
carries it along. The animal has its old kennel before that day and the new one from then, and every
call and plan counts both. `kennel_of` gives the old one until the move is made, and a stay's `moves_to`
is the new one.

- **A booking is refused** for an animal that's waiting, has no quarantine left or leaves before the
  move's day, for its present kennel, and if it would break a rule.
- **A move is dropped** if its animal is displaced, removed, housed again by any call, or will now leave
  before the move's day. It's also dropped if a change brings it into a clash with someone who needs
  the kennel first. Its animal then stays put, which may displace whoever was to follow it.
  So read `dropped_moves` as well as `displaced`.
- **A plan with moves** has an entry in `plan.moves` for each animal that has no move and could be booked
  one, including those that it places. It offers only kennels in an airflow group with more places than
  the one being left, and gives a reason against every other. `plan.unmoved()` names those that it found
  none for, and they stay put.
- **An animal whose quarantine is over may be moved today,** if today it shares its air with nobody but
  littermates. It's offered the same kennels as any other, and has an entry in `plan.moves` only if the
  search finds no other way to house a waiting animal. `accept` makes that move at once, which ends any
  approval. `moves()` and `advance_to` never list it, so tell staff from the plan. An animal that never
  needed quarantine isn't moved.
- **Waiting animals come first.** One can get a room that a proposed move frees, or that's safe only with
  its own move. Unless the search gives up, a proposed move only keeps a waiting animal out if one whose
  turn is earlier depends on it. Here `:no_room` means that no choice of kennels and offered moves would
  do.
- **A plan with moves is slower,** and in a nearly full shelter it gives up more often. With 12 rooms and
  95 arrivals over 90 days it takes up to about 1 s. With 500 kennels it takes 0.4 s for 150 moves, and
  2 to 5 s for 600. If it would leave an animal out, and any could be moved today, it plans a second
  time. Each move for today then adds up to about 0.1 s, and 200 of them take about 5 s.

## Littermates
Bonded littermates that arrived on the same day can share a kennel during quarantine. Give them the
same `litter`, add them as newcomers, and call:

```stet
shelter.house_littermates_together(["Ant", "Bee"], "Iso 1", allowed_by: "Dr. Osei")
```
That records the person, the date, the kennel and the animals in `shelter.approvals`. The package takes
the caller's word for who allowed it. To ban the call in your program, add this `nobody` line to the
`limits` block in its package.stet:

```
limits src/main.stet
  nobody may use shelter/kennels.Shelter.house_littermates_together
```

## What's proved
These hold for every `Shelter`, whatever calls made it, on every day from its `today` on. They're about
the kennels that animals have now and those that they're booked to move to. They don't cover an animal
that's waiting, or where one was before a move, even earlier today.
- An animal in quarantine shares its kennel and its air with nobody, except littermates in the same
  kennel that arrived with it and are named with it in a recorded approval.
- No airflow group holds an animal in quarantine along with one that isn't.
- No kennel holds more animals than its capacity, or holds both a dog and a cat.
- No animal has two kennels on one day, or has one and is also waiting.
- A booked move is to another kennel, on its animal's first day out of quarantine. That day is still to
  come, and the animal is in the shelter then.
- No two airflow groups have names that differ only in letter case or outer white space, as Stet's
  `unicode` package defines those.

An animal's dates and other details are the ones that you gave, and change only as follows:
- A quarantine of N days covers exactly the N days that start with the arrival, so its last day is
  inside it.
- A newcomer or a resident is stored just as it was given. Adding, moving or housing an animal, by any
  call, changes no animal's details and drops none.
- An extension lengthens the quarantines of the animal and its approved littermates to the day that
  was given, and changes no other detail. It leaves out a littermate that has already had a whole day
  out of quarantine, or whose quarantine is that long already.
- A new arrival day changes no detail but that animal's arrival. Every animal has as many days of
  quarantine to serve as it had, and the result says exactly whether this one leaves before the last of
  them. Giving the day that it already has changes nothing at all.
- A departure changes no detail but that animal's last day in the shelter, and the result says exactly
  whether that's before its last day of quarantine.
- An animal goes off the books only when today moves past that day, or by `remove`, which takes off just
  the animal that's named, and moves or changes nobody else.
- No animal finishes its quarantine by waiting. After any call, one that was waiting has at least as
  many days of it ahead as before, or else all the days that the calendar has left.
- `advance_to` adds to a waiting animal's quarantine just the days that it missed. It changes no other
  detail of any animal, and keeps the order of the waiting list.
- Of the animals that are still on the books, `advance_to` names exactly those whose quarantines got
  longer, and which of those now leave before their last day of it.
- Of those that it takes off the books, it names exactly the ones with days of quarantine unserved.
  `remove` gives no such warning.
- Moving on several days at once gives the same shelter as stopping on the way, and names the same
  animals as having left in quarantine. Its other lists leave out an animal that left during those days.
- While an animal is on the books, no call shortens its quarantine, or adds a day that had already passed.
  It can still leave before its quarantine ends. Adding an animal with such a departure gives no warning.
- No call changes the kennels, and only `advance_to` changes today.

Each call does what it was asked:
- Only the marked call records an approval, or puts an animal under one. The record has today's date,
  and just the person, the kennel and the animals that the call was given. No call alters or removes one.
  An approval isn't for set days, so it can still cover a litter after an extension or new arrival days.
- `add_resident`, `house`, `accept` and the marked call give the kennels that were asked for, and take
  nobody else's. `book_move` and `accept` book just the moves that were asked for.
- `accept` makes a plan's move at once exactly if its animal has finished a quarantine, and shares its air
  today with nobody but littermates. That ends its approval, and nobody else changes kennel. So no plan
  moves an animal on a day of its quarantine, or one that never needed any.
- `advance_to` makes exactly the moves that are due, which ends those animals' approvals. It lists the
  moves that it made, for the animals that are still on the books.
- `moves()` lists exactly the booked moves. It and `advance_to` list them by day and then name.
- An extension, a new arrival day, a departure or a cancellation names exactly the animals that it
  displaced, and those whose moves it dropped. Every other kennel, approval and move is kept, and nobody
  who was waiting gets a kennel. It's only tested that an animal keeps its kennel and its move when
  there's no clash, and that the right one gives way when there is.
- No booked move is lost in any other way, unless a call was given its animal to house, book again or
  remove. `accept` drops none.
- An extension names exactly the animals whose quarantines got longer, and which of those now leave
  before their last day of it. It also names exactly the littermates on the books that arrived with the
  animal, are named with it in a recorded approval, and now finish quarantine before it does.

Calls are refused only as follows. For `accept` and the marked call, it's only tested that a safe one is
granted.
- `new_animal` never panics. It refuses exactly a blank name or litter, a negative length, and a
  quarantine that runs past the end of the calendar. Otherwise the animal has the details that were given.
- `Shelter.new` refuses only two kennels with one name, or two airflow groups whose names differ only in
  letter case or outer white space.
- `add_resident` and `house` refuse a kennel only if it's unknown or would break a rule. An extension
  is refused only if the animal is unknown, or it comes too late or would shorten the quarantine.
- A newcomer is refused exactly if its name is on the books, or it leaves before today or before it
  arrives, and those refuse a resident too. `advance_to` is refused exactly for a day before today.
- A new arrival day is refused exactly if the animal is unknown, its arrival day has passed, the day is
  before today or after its departure, or its quarantine would run past the end of the calendar.
- A departure is refused exactly if the animal is unknown, or the day is before today or before its
  arrival. A removal is refused exactly if the animal is unknown.
- A booking is refused exactly if the animal has no kennel, the kennel is unknown or its own, it has no
  first day out of quarantine still to come in the shelter, or the move would break a rule. A
  cancellation is refused exactly if there's no move, and leaves none.
- The check for clashes never reports a false one, or a day on which there's none. That a refusal or a
  plan passes on the right one as its reason is only tested.
- A call that's refused changes nothing.

The proofs stop at the books. They can't tell that an animal really came on the day that it was due, or
was kept apart before you added it, and those days count as served. Nor can they tell that a displaced
animal was really moved out, or that one that was removed and added again is the same one. They cover
calls that return, and not ones that panic, and they rely on Stet's `time` package to count days.

## What's checked at run time
- The planner isn't proved. `accept` checks each of its choices again, so a wrong plan is refused and
  can't break a rule above.
- An `Animal` or a `Kennel` that's built with braces is checked then, as described under Calls.

## What's only tested
Random runs of calls are compared with a model that looks at each day in turn, and plans with a search
of every possibility. The runs load residents, change arrivals, book and cancel moves, and make the marked
call on waiting and housed animals. That and the example tests cover:
- The planner: the order of turns, its preferences, its reasons, and that `:no_room` is true. With
  moves, also which it seeks and offers, the order in which they choose, that waiting animals come
  first, and that a move for today is proposed only if one of them needs it.
- That the planner finds room where there is some. In shelters too large for the model, that's tested
  on ones of up to 32 kennels that are known to have room for everyone.
- That an animal is displaced only by a real clash, and that the right one of the two gives way. Likewise
  that a change drops a move only for the reasons above, so that an extension or a new arrival day
  carries it.
- That a safe plan or a safe marked call is granted, and that the marked call refuses animals that
  aren't littermates that arrived together.
- The order of the waiting list, in which an animal keeps its place when its arrival is changed.
- The order of the other names that calls return, which `Refusal` a call gives, and the wording of
  messages.
- That an importer can ban the marked call.
