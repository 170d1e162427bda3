# Reviews

## 2027-01-07, of 9608db7: no bug found

### What was tried
All of it was through a separate program that imports the package.
- About 40,000 random runs of calls, in shelters of 2 to 18 kennels, with 390,000 granted changes and
  280,000 plans at five values of `max_tries`. Against a new day-by-day check, no rule was broken and nobody
  was displaced without a clash. Every plan was accepted, every conflict that it gave as a reason
  was real, and no `:no_room` was contradicted by a search with another limit. Nothing panicked.
- 80 shelters built from a known answer, with up to 370 animals and 90 kennels. Plans housed everyone.
- Overfull shelters of up to 500 kennels and 600 newcomers. The slowest plan took 45 s, and the slowest
  change of arrival 36 ms.
- The last day of the calendar, no kennels, huge capacities, blank Unicode names for the approver, and
  writing to a `Shelter`'s fields from outside, which doesn't compile.

### Gaps for the owner to decide
Each was seen, and follows from README.md or NOTES.md, but could hurt a user. Those that could cost a
quarantine come first. Unless it says otherwise, a case starts on March 1, 2027, with the kennels Iso
(group "isolation"), Run 1 and Run 2 (group "main"), and the dog Rex in Run 1.

1. **An animal that never came serves its quarantine.** Ada has Iso from March 5 for 10 days, and a move
   to Run 1. Her transport is late, and staff advance to March 6 before they record it. `set_arrival` is
   then refused, as the ticket asks. Unless they remove her and add her again, she's moved in with Rex on
   March 15, however late she came.
2. **A newcomer with a past arrival is credited with days that it had no kennel for.** Add Bo as a
   newcomer that arrived on February 19 and needs 10 days. The plan puts him in Run 1 with Rex, with no
   warning.
3. **Two spellings of an airflow group can look exactly alike.** `Shelter.new` accepts "été" typed with
   and without combining accents, "ward 1" with a plain and a no-break space, and "main" with and without
   the byte order mark (U+FEFF) that a spreadsheet's export can begin with. In each case a plan then put a
   quarantine in the same real air as a healthy dog.
4. **Skipping days can hide an animal that left in quarantine.** Bo waits, needs 2 days from March 1, and
   leaves on March 2. Advancing to March 2 names him in `leaving_early`. Advancing straight to March 3, as
   after a weekend, names nobody, and he's off the books with no day served.
5. **`set_departure` doesn't say that it cuts a quarantine short.** Ada's quarantine runs through March 10,
   and a departure of March 4 is granted with an empty result. An extension, `advance_to` and
   `set_arrival` all warn when they have the same effect.
6. **One early animal can turn out one that was booked long before** (open question 1). Bo has Iso from
   March 3 to 12, and Ada from March 15. Changing Ada to March 2 is granted, and displaces Bo.
7. **Whether a litter needs a new approval depends on how far its day moves** (open question 2). Move
   three approved littermates from March 5 to March 4, one at a time, and two of them end up waiting. Move
   two that both have booked moves from March 5 to June 8, and they share Iso in June under March's
   approval, with no marked call.
8. **A move can be dropped for an animal that's then displaced anyway.** Ant and Bee are approved to share
   a kennel for one day of quarantine, and Ant has a move to another kennel in the same air. Put Bee off by
   a day: Ant loses the move and Bee loses the kennel, though the move can be booked again at once. The
   random runs had ten such drops in 19,000, and the result named each.
9. **The longer search that README.md suggests can take minutes for nothing.** With 12 isolation rooms, 20
   runs and 95 arrivals over 90 days, a plan took 1.2 s and gave up on 27 animals. With
   `max_tries: 10_000_000` it took 150 s, and gave up on 27 again. With moves and the usual limit it took
   2.9 s, where README.md says up to about 1 s for that size.

## 2027-01-07, of 1eac48d: no bug found
This second review of the same code looked where the first didn't.

### What was tried
All of it was through separate programs that import the package.
- About 16,000 random runs in shelters of 2 to 12 kennels, against a new checker written from NOTES.md. In
  220,000 changes, 18,000 of which cost a kennel or a move, the right animal always gave way. Of 7.7 million
  printed reasons, each was right about whether its kennel was safe, closed a larger group or was listed
  later. An exact solver confirmed 710,000 `:no_room` answers, gave up on 20,000, and contradicted none.
- 800 shelters of up to 132 animals, built from a known answer with little or no slack: runs that dogs and
  cats fill exactly, back-to-back quarantines around earlier bookings, wards of unlike sizes, and chains of
  moves. One plan gave up on one animal, and the rest housed everyone.
- 80 plans for busy shelters, some with rooms of 20 to 60 places, timed with and without moves. The slowest
  took 62 s, for 500 kennels and 600 arrivals with moves. It gave up on 172, so that fits README.md.
- Getting around the ban or the rules: passing the marked call as a function, building a `Shelter` with
  braces or `..`, editing a stay in place, and adding a method. None compiles. README.md's first example
  prints what it says, and an importer of it passes `stet release`.

### More gaps for the owner to decide
Each was seen, and none is ruled out by SPEC.md, README.md or NOTES.md. The cases start as the earlier ones do.

10. **A booked move decides whether a littermate is extended.** Ant and Bee share Iso through March 10. On
    March 11, Ant is extended through March 17. If they have no moves, both are extended and keep Iso. If both
    moved to Run 1 that morning, only Ant is. Bee stays in with Rex after ten days in Ant's kennel, and the
    result doesn't name her. Nor is she extended if Ant was given a room of its own on March 8.
11. **A shelter can't be saved, and loading its own books again can be refused.** An importer can't encode a
    `Shelter` as JSON, so after a restart it has to repeat the calls. Tom has Iso through March 10 and a move,
    and Ada has Iso from March 11. Once Tom's move is booked again, `stays` lists Ada first. In that order
    `add_resident` refuses Tom, since it can't be given his move, and an ordinary plan has no room for him.
    No call loads an old approval either, so littermates need the marked call again, under the new date.
12. **A plan with moves says "no safe room" a day after it had one.** Tom has Iso through March 10 with no
    move, and Ada is due on March 11 and needs 10 days. On March 10 the plan moves Tom and gives Ada Iso. On
    March 11 it gives Ada `:no_room` and has no entry for Tom, though `house` can put him in a run at once.
13. **A large isolation room is never emptied by a plan.** Give Iso 4 places and the two runs 2 each, with Tom
    and Ada as in 12. Even before March 11, a plan with moves gives Ada `:no_room`, since "main" has no more
    places than Iso. Book Tom's move to Run 2 by hand, and Ada gets Iso.
14. **One day's head start can cost many places, or the only isolation room.** With Iso taken and an empty
    ward of 20 places, a quarantine that's due today gets the ward, and all 20 healthy dogs due tomorrow get
    `:no_room`. With the runs full today and one free tomorrow, a healthy dog that's due today gets Iso with
    no end date, and a quarantine that's due tomorrow gets `:no_room`. Both are plans with moves.
15. **The checks that README.md suggests don't stop every panic.** A date typed as the length of a quarantine,
    20270310, passes `Size.of`, and building the `Animal` then ends the program. There's no `Animal.of`, so the
    importer has to work out the calendar's limit itself.
16. **A kennel that's listed twice in two spellings counts twice.** `Shelter.new` accepts "Run1" and "run1",
    with one place each, and a plan puts a dog in both. Such a slip in an airflow group is refused.
