# Notes

## Open questions
1. **May two animals that are both in quarantine share air?** SPEC.md says that each serves its
   quarantine "without sharing a kennel or air with another animal", but its list of rules only keeps
   quarantined animals apart from the others. The package takes the safer reading, which meets both
   sentences: an animal in quarantine has its whole airflow group to itself, apart from approved
   littermates in its kennel. So a ward of six kennels on one air supply quarantines one animal or
   one litter at a time.
2. **What is species for?** SPEC.md loads it, and gives no rule. Here a dog and a cat never share a
   kennel. They may share air, and any kennel takes either.
6. **Does a move use both kennels that day?** Here it uses only the new one, so another animal can
   have a quarantined animal's old kennel on the same day. An animal that joined the others today can
   also be extended, which makes today a day of quarantine on which it has already mixed. It's then
   displaced. The alternative is to hold the old kennel until tomorrow.
7. **May a plan move an animal that has a kennel?** Here it may not. So a newcomer is told that
   there's no safe room while a cleared animal has the isolation room and could join a run. The
   alternative is for the plan to propose that move.

## Rules that must always hold
1. On no day of its quarantine does an animal share a kennel, unless it's with littermates that
   arrived with it, and the marked call recorded who allowed that.
2. An animal in quarantine never shares air with one that has finished quarantine or never needed
   it, even a littermate.
3. An animal in quarantine never shares air with another in quarantine, apart from those littermates.
4. No kennel holds more animals than its capacity on any day.
5. A quarantine of N days covers the arrival day and the N - 1 days after it. Its last day is inside.
6. A dog and a cat never share a kennel.
7. No animal is lost: each is in one kennel or on the waiting list, and goes off the books only when
   today moves past its last day in the shelter, or by `remove`.
8. No animal finishes its quarantine by waiting for a kennel.
9. No shelter has two airflow groups whose names differ only in letter case or outer white space.

## Other rules
- Whether a day of quarantine counts depends on where the animal is when today moves past it. So one
  that's housed late in the day gets that day, and one that's displaced late in the day doesn't.
- Waiting changes only the length of a quarantine, up to the end of the calendar. It doesn't start one
  before the arrival, reopen one that's finished, or move a departure.
- Littermates have the same `litter` and species. They can share only if neither would finish
  quarantine while the other is still there and in it.
- An approval covers the animals and the kennel that it names. Adding a littermate, or moving the
  litter, takes a new one.
- An animal has its kennel for the whole of its last day in the shelter. It may leave during
  quarantine. Once that day has passed it's forgotten, so a departure that's called off has to be
  changed before then.
- When a change makes stays clash, whoever needs the kennel first keeps it, and all who are already
  here tie. In a tie, the animal that was changed gives way.
- An extension names an animal as leaving early only if that same call made its quarantine longer.
  One that leaves on its new last day of quarantine isn't leaving early.
- A quarantine can't be shortened or reopened. To start a new one, or to correct an animal's details,
  remove the animal and add it as a newcomer. Its past days then count as given, so give it the
  length that it had on the books, which includes any days that it waited.
- A quarantine can be extended until the first day after it. A littermate in the kennel that's past
  that day isn't extended along with the animal, so the two clash.
- Littermates that lose their kennel lose their approval too, and are planned apart unless the marked
  call is made again.
- Waiting animals take their turns by arrival day, with all who are already here tied. In a tie,
  those that need quarantine go first, and then the waiting list's order decides. A newcomer or a
  displaced animal joins the end of that list.
- A quarantine gets the airflow group with the fewest places. Any other animal goes to a group that
  had one out of quarantine before the plan, or else to the largest. In a tie, the kennel listed
  first wins.
- Those preferences yield when the planner finds other choices that fit one more animal in. No animal
  is left out for the sake of one whose turn is later. But if the search for one gives up, later
  animals are still placed.
- Names of animals, kennels, airflow groups and litters match only if they're spelled exactly alike. An
  animal's name can be used again once it has left or been removed.
- In the names of airflow groups, letter case and white space are Unicode's. So "été" and "ÉTÉ" are
  refused together, as are "straße" and "STRASSE", and a no-break space is white space. The Turkish
  "ı" and "I" count as different letters.
