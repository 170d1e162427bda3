# Notes

## Rules that must always hold
The first four hold on every day, with booked moves counted.

1. An animal in quarantine shares its kennel and its air with nobody, except littermates in that kennel
   that arrived with it, if the marked call recorded who allowed that. So a ward on one air supply
   quarantines one animal or one litter at a time.
2. An animal in quarantine never shares air with one that has finished quarantine or never needed
   it, even a littermate.
3. No kennel holds more animals than its capacity.
4. A dog and a cat never share a kennel. They may share air, and any kennel takes either.
5. A quarantine of N days covers the arrival day and the N - 1 days after it. Its last day is inside.
6. No animal is let off a day of quarantine by waiting for a kennel, and a new arrival day never changes
   how many it has to serve.
7. No booking or plan moves an animal on a day of its quarantine. A booked move is on its first day out.
8. No animal is lost: each is in one kennel or on the waiting list. It goes off the books only by
   `remove`, or when today moves past its last day, and then it's named if it has quarantine unserved.
9. No booked move is lost in silence: it's made, or the call that drops it was given that animal or
   names it in its result.
10. After an extension, each littermate that arrived and was approved with the animal either finishes
    quarantine no sooner than it does, or is named.
11. No shelter has two airflow groups whose names differ only in letter case or outer white space.
12. A refused change leaves the shelter as it was.

## Other rules
- Whether a day of quarantine counts depends on where the animal is when today moves past it. So one
  that's housed late in the day gets that day, and one that's displaced late in the day doesn't.
- Waiting changes only the length of a quarantine, up to the end of the calendar. It doesn't start one
  before the arrival, reopen one that's finished, or move a departure.
- Littermates have the same `litter` and species. They can share only if neither would finish
  quarantine while the other is still there and in it.
- A littermate that waits while another has a kennel finishes later, so the other has to be extended
  before they can share.
- A move, booked or by hand, counts from the start of its day, so the old kennel is free that day. An
  animal that joined the others today can still be extended, and is then displaced.
- A quarantine that runs to the end of the calendar has no first day out. So a move after it is refused,
  and an extension or a new arrival day that takes it that far drops one.
- An approval covers the animals and the kennel that it names. Adding a littermate, or moving the
  litter, takes a new one. An animal keeps its approval until its booked move is made.
- An arrival can be changed until today moves past it, even if the animal has a kennel today. After that
  the call is refused, even for the day that the animal already has.
- An animal whose arrival is changed needs its kennel from the new day, and that decides who gives way
  in a clash. So one that's brought in sooner can displace one that's due after it, or lose its own
  kennel to one that's already here.
- A new arrival day doesn't end an approval, but it covers only littermates that are due on the same
  day. So those that are due on different days aren't extended together, and if neither has lost the
  kennel, they can share it again once their days agree.
- An animal has its kennel for the whole of its last day in the shelter. It may leave during
  quarantine. Once that day has passed it's forgotten, so a departure that's called off has to be
  changed before then.
- When a change makes stays clash, whoever needs the kennel first keeps it, and all who are already
  here tie. A booked move needs it from its day, and gives way in a tie with an arrival. In any other
  tie, the animal that was changed gives way, and then the move whose animal's name is later.
- An animal that loses only its move stays where it is, and counts as changed. So it displaces whoever
  was to follow it, but gives way to a littermate in its kennel that's still in quarantine. Its move
  stays dropped even if it then displaces the arrival that the move gave way to.
- Dropped moves are named in the order that they were listed in, and a cancellation names the one that
  it was given too. Names are ordered by their bytes, so "Zed" is before "ada".
- An extension or `advance_to` names an animal as leaving early only if that same call made its
  quarantine longer. One that leaves on its new last day of quarantine isn't leaving early.
- A departure says that its animal leaves early even if it already did. For one that's waiting, that
  supposes that it gets a kennel in time to miss no more days.
- `advance_to` takes any later day, however far off.
- A quarantine can't be shortened or reopened. To start a new one, or to correct a detail that no call
  changes, such as an arrival day that has passed, remove the animal and add it as a newcomer. Its past
  days then count as given, so give it the length that it had on the books, which includes any days
  that it waited.
- A quarantine can be extended until the first day after it. A littermate in the kennel that's past
  that day isn't extended along with the animal, so the two clash.
- A littermate is named as finishing first even if it's waiting, needed no quarantine or finished long
  ago. Only an approval that names both it and the animal that the call was given counts.
- Littermates that lose their kennel lose their approval too, and are planned apart unless the marked
  call is made again.
- Waiting animals take their turns by arrival day, with all who are already here tied. In a tie,
  those that need quarantine go first, and then the waiting list's order decides. A newcomer or a
  displaced animal joins the end of that list.
- A quarantine gets the airflow group with the fewest places. Any other animal goes to a group that
  had one out of quarantine, or a move booked into it, before the plan, or else to the largest. In a
  tie, the kennel listed first wins.
- Those preferences yield when the planner finds other choices that fit one more animal in. No animal
  is left out for the sake of one whose turn is later. But if the search for one gives up, later
  animals are still placed.
- In a plan with moves, waiting animals get their kennels first. A quarantine chooses among the rooms that
  moves on later days can free as well as the empty ones, and any other animal has a move made for it only
  if it has no other kennel. The moves then choose by day and then name, but leave a kennel for each move
  that a waiting animal depends on. If the search for that gives up, those that are depended on choose first.
- An animal is moved today only if a waiting one would otherwise have no kennel, so a quarantine closes an
  empty ward first. That is, no choice of kennels and later moves, along with the plan's other moves for
  today, would house the same animals. If the search for that gives up, the move is still one that the
  plan's kennels need. Where either of two animals could be the one to move, no rule says which.
- Whether an animal may be moved today goes by who has a kennel in its air today, before the plan. Its
  littermates there needn't have arrived with it or been approved, and each moves or stays by itself.
- The order of turns decides in a plan with moves too. So a move that an earlier animal depends on may
  take the kennel that a later one would have had in an ordinary plan.
- No waiting animal is given a worse kennel just to fit one more move in.
- Even if its search gives up, a plan with moves leaves out an animal that an ordinary plan houses only
  if it houses one whose turn is earlier, and that the ordinary plan leaves out.
- Accepting a plan books each move for its animal's first day out, from the kennel that it then has,
  even if those have changed since the planning. It's refused if that animal has since been booked a move.
  So a move for today is only booked if its animal has been extended since. And if the animal has finished
  since, its move is made at once, or refused if it shares its air with anyone but littermates.
- `new_animal` gives the first reason that applies, in the order name, litter, length. It trims nothing,
  and leaves a departure to be checked when the animal is added.
- Names of animals, kennels, airflow groups and litters match only if they're spelled exactly alike. An
  animal's name can be used again once it has left or been removed.
- In the names of airflow groups, letter case and white space are Unicode's. So "été" and "ÉTÉ" are
  refused together, as are "straße" and "STRASSE", and a no-break space is white space. The Turkish
  "ı" and "I" count as different letters.
