# Reviews

## 2027-01-07, of 9608db7: no bug found

### What was tried
All of it was through a separate program that imports the package.
- About 40,000 random runs of calls, in shelters of 2 to 18 kennels, with 390,000 granted changes and
  280,000 plans at five values of `max_tries`. Against a new day-by-day check, no rule was broken and nobody
  was displaced without a clash. Every plan was accepted, every conflict that it gave as a reason
  was real, and no `:no_room` was contradicted by a search with another limit. Nothing panicked.
- 80 shelters built from a known answer, with up to 370 animals and 90 kennels. Plans housed everyone.
- Overfull shelters of up to 500 kennels and 600 newcomers. The slowest plan took 45 s, and the slowest
  change of arrival 36 ms.
- The last day of the calendar, no kennels, huge capacities, blank Unicode names for the approver, and
  writing to a `Shelter`'s fields from outside, which doesn't compile.

### Gaps for the owner to decide
Each was seen, and follows from README.md or NOTES.md, but could hurt a user. Those that could cost a
quarantine come first. Unless it says otherwise, a case starts on March 1, 2027, with the kennels Iso
(group "isolation"), Run 1 and Run 2 (group "main"), and the dog Rex in Run 1.

1. **An animal that never came serves its quarantine.** Ada has Iso from March 5 for 10 days, and a move
   to Run 1. Her transport is late, and staff advance to March 6 before they record it. `set_arrival` is
   then refused, as the ticket asks. Unless they remove her and add her again, she's moved in with Rex on
   March 15, however late she came.
2. **A newcomer with a past arrival is credited with days that it had no kennel for.** Add Bo as a
   newcomer that arrived on February 19 and needs 10 days. The plan puts him in Run 1 with Rex, with no
   warning.
3. **Two spellings of an airflow group can look exactly alike.** `Shelter.new` accepts "été" typed with
   and without combining accents, "ward 1" with a plain and a no-break space, and "main" with and without
   the byte order mark (U+FEFF) that a spreadsheet's export can begin with. In each case a plan then put a
   quarantine in the same real air as a healthy dog.
4. **Skipping days can hide an animal that left in quarantine.** Bo waits, needs 2 days from March 1, and
   leaves on March 2. Advancing to March 2 names him in `leaving_early`. Advancing straight to March 3, as
   after a weekend, names nobody, and he's off the books with no day served.
5. **`set_departure` doesn't say that it cuts a quarantine short.** Ada's quarantine runs through March 10,
   and a departure of March 4 is granted with an empty result. An extension, `advance_to` and
   `set_arrival` all warn when they have the same effect.
6. **One early animal can turn out one that was booked long before** (open question 1). Bo has Iso from
   March 3 to 12, and Ada from March 15. Changing Ada to March 2 is granted, and displaces Bo.
7. **Whether a litter needs a new approval depends on how far its day moves** (open question 2). Move
   three approved littermates from March 5 to March 4, one at a time, and two of them end up waiting. Move
   two that both have booked moves from March 5 to June 8, and they share Iso in June under March's
   approval, with no marked call.
8. **A move can be dropped for an animal that's then displaced anyway.** Ant and Bee are approved to share
   a kennel for one day of quarantine, and Ant has a move to another kennel in the same air. Put Bee off by
   a day: Ant loses the move and Bee loses the kennel, though the move can be booked again at once. The
   random runs had ten such drops in 19,000, and the result named each.
9. **The longer search that README.md suggests can take minutes for nothing.** With 12 isolation rooms, 20
   runs and 95 arrivals over 90 days, a plan took 1.2 s and gave up on 27 animals. With
   `max_tries: 10_000_000` it took 150 s, and gave up on 27 again. With moves and the usual limit it took
   2.9 s, where README.md says up to about 1 s for that size.
