# Notes

## Rules that must always hold
The first four hold on every day, with booked moves counted.

1. An animal in quarantine shares its kennel and its air with nobody, except littermates in that kennel
   that arrived with it, if the marked call recorded who allowed that. So a ward on one air supply
   quarantines one animal or one litter at a time.
2. An animal in quarantine never shares air with one that has finished quarantine or never needed
   it, even a littermate.
3. No kennel holds more animals than its capacity.
4. A dog and a cat never share a kennel. They may share air, and any kennel takes either.
5. A quarantine of N days covers the arrival day and the N - 1 days after it. Its last day is inside.
6. No animal is let off a day of quarantine by waiting for a kennel, and a new arrival day never changes
   how many it has to serve.
7. No booking or plan moves an animal on a day of its quarantine. A booked move is on its first day out.
8. No animal is lost: each is in one kennel or on the waiting list. It goes off the books only by
   `remove`, or when today moves past its last day, and then it's named if it has quarantine unserved.
9. No booked move is lost in silence: it's made, or the call that drops it was given that animal or
   names it in its result.
10. After an extension, each littermate that arrived and was approved with the animal either finishes
    quarantine no sooner than it does, or is named.
11. No shelter has two airflow groups whose names differ only in letter case or outer white space.
12. A refused change leaves the shelter as it was.

## Other rules
### Days
- Whether a day of quarantine counts depends on where the animal is when today moves past it. So one
  that's housed late in the day gets that day, and one that's displaced late in the day doesn't.
- Waiting doesn't start a quarantine before the arrival, or reopen one that's finished.
- An animal has its kennel for the whole of its last day in the shelter, and is forgotten after it. One
  that's removed has none from the start of today.
- A move, booked or by hand, counts from the start of its day, so the old kennel is free that day.
- A quarantine can be extended until the first day after it, even if the animal joined the others that
  day. It's then displaced.
- A quarantine can't be shortened or reopened. To start a new one, or to correct a detail that no call
  changes, remove the animal and add it as a newcomer. Its past days then count as served, so give it the
  length that it had on the books, which includes any days that it waited.
- An arrival can be changed until today moves past it, even if the animal has a kennel today. Its kennel is
  held from the new day, or if it's waiting, it keeps its place on the list. Giving the day that it already
  has changes nothing.

### Booked moves
- An extension or a new arrival day carries a move to the new first day out. `kennel_of` gives the old
  kennel until the move is made, and a stay's `moves_to` is the new one.
- A move is dropped if its animal is displaced, removed or housed again by any call, or if it gives way in
  a clash. It's also dropped if its animal will now leave before it, or has no first day out because its
  quarantine runs to the end of the calendar.

### Littermates
- Littermates have the same `litter` and species. They can share only if neither would finish quarantine
  while the other is still there and in it. So if one has waited, the other has to be extended first.
- An approval covers the animals and the kennel that it names. Adding a littermate takes a new one. An
  animal is under it until it moves or loses the kennel, and is then planned apart from the others.
- A new arrival day changes only that animal, and an approval covers only those that are due on the same
  day. So of two that would now meet in quarantine, the later is displaced. If neither is, they aren't
  extended together, and can share again once their days agree.
- An extension leaves out a littermate in the kennel that has had a whole day out of quarantine, so the
  two clash.
- A littermate that arrived with the animal, and is named with it in any approval, is named as finishing
  first even if it's waiting, needed no quarantine or finished long ago, and even if the call added no day.

### Clashes
- An animal needs its kennel from its arrival, as that now stands, and all who are already here tie. A
  booked move needs it from its day, and gives way in a tie with an arrival. In any other tie, the animal
  that was changed gives way, and then the move whose animal's name is later.
- An animal that loses only its move stays where it is, and counts as changed. So it displaces whoever
  was to follow it, but gives way to a littermate in its kennel that's still in quarantine. Its move
  stays dropped even if it then displaces the arrival that the move gave way to.
- Settling a clash gives no waiting animal a kennel, even one that has come free.

### Results
- An extension or `advance_to` names an animal as leaving early only if that same call made its quarantine
  longer. A new arrival day or a departure says so even if it already did, and for a waiting animal
  supposes that it misses no more days. One that leaves on its last day of quarantine isn't leaving early.
- `advance_to` names an animal that has left only in `left_in_quarantine`, whether it was housed or waiting.
- Moves are listed by day and then name, and so are dropped ones, which include one that was cancelled.
  `advance_to` names those that it extended in the order of the waiting list, and `leaving_early` follows
  the order of `extended`. `finishing_first` and `left_in_quarantine` are in order of name. Names are
  ordered by their bytes, so "Zed" is before "ada".

### Plans
- Waiting animals take their turns by arrival day, with all who are already here tied. In a tie,
  those that need quarantine go first, and then the waiting list's order decides. A newcomer or a
  displaced animal joins the end of that list.
- A quarantine gets the airflow group with the fewest places. Any other animal goes to a group that
  had one out of quarantine, or a move booked into it, before the plan, or else to the largest. In a
  tie, the kennel listed first wins.
- Those preferences yield when the planner finds other choices that fit one more animal in. No animal
  is left out for the sake of one whose turn is later. But if the search for one gives up, later
  animals are still placed.

### Plans with moves
- `plan.moves` has an entry for each animal that has no move and could be booked one, including those that
  the plan places. `plan.unmoved()` names those that it found none for, and they stay put.
- Waiting animals get their kennels first, and none is given a worse one just to fit a move in. A
  quarantine chooses among the rooms that moves on later days can free, or that are safe only with its own
  move, as well as the empty ones. Any other animal has a move made for it only if it has no other kennel.
- The moves then choose by day and then name, but leave a kennel for each move that a waiting animal
  depends on. If the search for that gives up, those that are depended on choose first.
- A move that one animal depends on may take the kennel that a later one would have had in an ordinary
  plan. But even if its search gives up, a plan with moves leaves out an animal that an ordinary plan
  houses only if it houses one whose turn is earlier, and that the ordinary plan leaves out.
- An animal is moved today only if a waiting one would otherwise have no kennel, so a quarantine closes an
  empty ward first. That is, no choice of kennels and later moves, along with the plan's other moves for
  today, would house the same animals. If the search for that gives up, the move is still one that the
  plan's kennels need. Where either of two animals could be the one to move, no rule says which.
- Whether an animal may be moved today goes by who has a kennel in its air today, before the plan. Its
  littermates there needn't have arrived with it or been approved, and each moves or stays by itself. If
  it stays, `plan.moves` has no entry for it.
- `accept` goes by each animal as it then is, and not by the day or the old kennel in the plan. The move is
  made at once if the animal may be moved today, and is otherwise booked for its first day out, or refused
  as a booking would be. It's also refused if the animal has since been booked a move.

### Refusals
A call is refused for a name that it doesn't know, or if the kennel or the move that it asks for would
break a rule. Otherwise it's refused only as follows.
- `Shelter.new` refuses two kennels with one name, or two spellings of an airflow group.
- `new_animal` refuses a blank name, a blank litter, a negative length and a quarantine that runs past the
  year 9999, and gives the first reason that applies. It trims nothing, and doesn't check a departure.
- An animal can't be added if its name is on the books. Nor can it be added with, or given, a departure
  that's before today or before its arrival.
- A new arrival day is refused once the old one has passed, if it's before today or after the departure, and
  if the quarantine would run past the year 9999.
- An extension is refused if it comes too late or would shorten the quarantine, and `advance_to` for a day
  before today.
- A booking is refused for an animal that's waiting, for its present kennel, and if it has no first day out
  of quarantine still to come in the shelter. A cancellation is refused if there's no move.
- The marked call needs a name for who allowed it, and two or more littermates that arrived together.
- A plan is refused if it gives a kennel to an animal that isn't waiting, or two moves to one animal.

### Names
- Names of animals and litters, like those of kennels, match only if they're spelled exactly alike. An
  animal's name can be used again once it has left or been removed.
- In the names of airflow groups, letter case and white space are Unicode's. So "été" and "ÉTÉ" are
  refused together, as are "straße" and "STRASSE", and a no-break space is white space. The Turkish
  "ı" and "I" count as different letters.
