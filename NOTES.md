# Notes

## Open questions about the spec
- **Does age alone end a pass?** The spec speaks of "aging results", but the only cause that it
  gives is a change to a related feature. So a pass lasts until such a change, however old it is.
- **What is a day?** The program reads no clock. Each `plan` makes one day's sheet, so it's up to
  the lead to run it once a day.
- **Which build did a late result test?** If a change is entered between planning a setup and
  entering its outcome, the test is taken to be of the old build.
- **Does a failure undo an earlier pass?** No: the pairs did pass together. The failure is listed
  and investigated all the same.

## Rules that must always hold
1. Nobody is given a setup that has a forbidden combination or unavailable equipment.
2. A pair is covered only by a completed test that passed, with nothing related changed since.
3. The counts are exact: each pair that some allowed setup has is counted once, and no other is.
4. Every assignment adds an uncovered pair or investigates a recorded failure.
5. A day's sheet is never longer than the team can try, and isn't short while a pair is ready to try.
6. An outcome that was entered is never lost or changed by accident.
