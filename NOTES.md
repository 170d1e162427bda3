# Notes

## Open questions
1. **Should staff be told of every departure that falls inside a quarantine?** Only an extension names
   them. Waiting can also take a quarantine past a departure, and `advance_to` then says only that it
   got longer. If staff hold that animal, it still goes off the books after its last day. The
   alternative is for `advance_to` to name those too.
2. **Should `advance_to` guard against a mistyped year?** It takes any later day, with no way back. So a
   year too many drops every animal that was to leave by then, ends the quarantines of those in kennels,
   and adds a year to those that are waiting. The alternative is a limit on the days in one move.

## Rules that must always hold
1. On no day of its quarantine does an animal share a kennel, unless it's with littermates that
   arrived with it, and the marked call recorded who allowed that.
2. An animal in quarantine never shares air with one that has finished quarantine or never needed
   it, even a littermate.
3. An animal in quarantine never shares air with another in quarantine, apart from those littermates.
   So a ward on one air supply quarantines one animal or one litter at a time.
4. No kennel holds more animals than its capacity on any day.
5. A quarantine of N days covers the arrival day and the N - 1 days after it. Its last day is inside.
6. A dog and a cat never share a kennel. They may share air, and any kennel takes either.
7. No animal is lost: each is in one kennel or on the waiting list, and goes off the books only when
   today moves past its last day in the shelter, or by `remove`.
8. No animal finishes its quarantine by waiting for a kennel.
9. No shelter has two airflow groups whose names differ only in letter case or outer white space.

## Other rules
- Whether a day of quarantine counts depends on where the animal is when today moves past it. So one
  that's housed late in the day gets that day, and one that's displaced late in the day doesn't.
- Waiting changes only the length of a quarantine, up to the end of the calendar. It doesn't start one
  before the arrival, reopen one that's finished, or move a departure.
- Littermates have the same `litter` and species. They can share only if neither would finish
  quarantine while the other is still there and in it.
- A littermate that waits while another has a kennel finishes later, so the other has to be extended
  before they can share.
- A move counts from the start of its day, so the old kennel is free that day. An animal that joined
  the others today can still be extended, and is then displaced.
- An approval covers the animals and the kennel that it names. Adding a littermate, or moving the
  litter, takes a new one.
- An animal has its kennel for the whole of its last day in the shelter. It may leave during
  quarantine. Once that day has passed it's forgotten, so a departure that's called off has to be
  changed before then.
- When a change makes stays clash, whoever needs the kennel first keeps it, and all who are already
  here tie. In a tie, the animal that was changed gives way.
- An extension names an animal as leaving early only if that same call made its quarantine longer.
  One that leaves on its new last day of quarantine isn't leaving early.
- A quarantine can't be shortened or reopened. To start a new one, or to correct an animal's details,
  remove the animal and add it as a newcomer. Its past days then count as given, so give it the
  length that it had on the books, which includes any days that it waited.
- A quarantine can be extended until the first day after it. A littermate in the kennel that's past
  that day isn't extended along with the animal, so the two clash.
- Littermates that lose their kennel lose their approval too, and are planned apart unless the marked
  call is made again.
- Waiting animals take their turns by arrival day, with all who are already here tied. In a tie,
  those that need quarantine go first, and then the waiting list's order decides. A newcomer or a
  displaced animal joins the end of that list.
- A quarantine gets the airflow group with the fewest places. Any other animal goes to a group that
  had one out of quarantine before the plan, or else to the largest. In a tie, the kennel listed
  first wins.
- Those preferences yield when the planner finds other choices that fit one more animal in. No animal
  is left out for the sake of one whose turn is later. But if the search for one gives up, later
  animals are still placed.
- Names of animals, kennels, airflow groups and litters match only if they're spelled exactly alike. An
  animal's name can be used again once it has left or been removed.
- In the names of airflow groups, letter case and white space are Unicode's. So "été" and "ÉTÉ" are
  refused together, as are "straße" and "STRASSE", and a no-break space is white space. The Turkish
  "ı" and "I" count as different letters.
