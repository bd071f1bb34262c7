# Notes

## Rules that must always hold
1. Nobody is given a setup that has a forbidden combination or unavailable equipment. A forbid line that
   can be seen in factors.txt is obeyed, or the file is refused.
2. A pair is covered only by a completed test that passed, with nothing related changed since, and
   that hasn't expired for that pair.
3. The counts are exact on every date: each pair that some allowed setup has is counted once, and no
   other is.
4. Every assignment adds an uncovered pair or investigates a recorded failure, and no setup is on a
   sheet twice.
5. A day's sheet is never longer than the team can try, and isn't short while a pair is ready to try.
6. An outcome that was entered is never lost or changed by accident, and gets no younger unless its date
   is amended.
7. An outage counts against no value that some of its tests did without.
8. Blocks, withdrawals, short lifetimes and other setups' failures never keep a pair that can pass from
   being covered, unless it's waiting for equipment or a fix. Short lifetimes keep no failure from its
   variations either.
9. One steady fault is narrowed down as well when it begins late as when it's there from the start.
10. Failures get their half, and blocked values their tenth, of the tests that are really run. The setups
    that a failed retest's pairs get of their own count toward the failures' half.
11. A swap leaves as many assignments open as before, and touches no other assignment. Its outcome counts
    for the values that were swapped in, never for those swapped out. After a plan and a swap, another
    plan of the same size keeps the swapped assignment.

## Other rules that a user would notice

### factors.txt
- Names are matched exactly, but two that differ only in case can't both be listed. A name can't
  have `,`, `=`, `|` or a control character, or end with `!`.
- A line ends at LF, CRLF or a lone CR, and messages count lines that way. The file is refused if a
  comment runs on into a statement after a character that only looks like a line break: a vertical tab,
  a form feed, U+0085, U+2028 or U+2029.
- There have to be at least two factors, and at least one setup that isn't forbidden.

### Changes and dates
- A change to a whole factor, or with `!=`, also touches values that are off the list that day.
- If a change is entered between planning a setup and entering its outcome, the test was of the old
  build.
- A withdrawn assignment has no outcome, so one that `--amend` gives it is dated like any new one.
- If the machine's time zone is unknown, a command that needs the machine's date is refused. That's
  `record`, and the others if there's an `expire` line and no `--date`.

### Sheets
- The same files and date always give the same sheet, even where it's drawn by lot.
- An open assignment is withdrawn at the next plan if a change touched it, or the factors no longer
  match it.
- The pairs that have waited longest since they were last tried are planned first, except where
  they're drawn by lot. No pair is renewed before it has expired.
- The tenth is for the pairs that are stuck, or that need an often blocked value or a failure's suspects.
  Each kind of work also gets any room that the others leave. The shares go by the count of assignments
  that are open or have an outcome, so they add up over several small sheets.
- Retests and variations usually come first on a sheet, and the tenth last. But once ten tests have been
  run, if anything has been withdrawn since the first of the last ten, the kinds of work alternate, and
  the assignments that are kept count toward their shares. So the top of a sheet has the shares too, if
  it's cut down or left unfinished. A tenth that's due to head such a sheet does so half of the time.

### Failures
- A failure stays open until the same setup passes, is forbidden, or has its outcome amended. If the
  factors are edited so that its setup is no longer whole, what's left of it is retested.
- Each open failure is listed once, even if its pairs are covered. It isn't investigated separately if
  it has another's suspects, or is a variation of a failure that has its own entry in `status`.
- After a change to any of its values, a failure isn't varied further until its retest has failed. After
  that second failure, changes no longer hold back its variations.
- A retest for age goes by the setup's latest failure, which is the one with the highest number,
  whatever the dates. It takes its turn after the failure's variations.
- Retests and variations take turns. One that's blocked is assigned again, after the others, and so
  is a retest that keeps failing.
- A planned variation changes more than one value only where the forbidden combinations tie them
  together. One that needs unavailable equipment waits for it. The new value is the one that's covered
  with the most of the others, and among equals has failed with the fewest.
- If the suspects have passed together since the failure, or none are left, the whole setup is the
  suspect. Once three such failures share a pair that hasn't passed since any of them, that pair is the
  suspect. In both cases "since" goes by number, from the failure and not from its retests, and a pass
  that has lapsed or expired for those values doesn't count.
- A missing pair that was last tried in a failed retest, and isn't waiting for anything, gets a setup of
  its own above the next retest that has it, whatever has changed since. That isn't the setup that
  failed, so a pair that no other setup has is left to the retest. It avoids each suspect that it can,
  even a changed one. If some are left, the pairs that went down with any other repeated failure go
  above it, and a last place goes by lot. It then repeats a newer failure's setup, in place of that
  one's retest, so that each change doesn't add a failure.

### Blocked tests
- An often blocked value is kept out of other pairs' setups, except in a draw by lot.
- An outage goes by the outcomes' numbers, leaving out open and withdrawn assignments. It neither
  lengthens nor ends the streak of a value that some of its tests did without.
- A pair is stuck if it's been blocked three times since it last passed, in an outage or not, and whether
  or not it has failed in between. The room that's left on a sheet is then drawn by lot among the pairs
  that get the tenth, ahead of extra retests and variations. Each draw favors the values of the last 0,
  1, 2, 4, … or 256 passes, even those that `status` names.
- Once a pair has been blocked twelve times, the tenth is drawn too and heads the sheet, and a draw of 0
  can give that pair any setup that can be run. So no setup is left out for good.
- A stuck pair goes back to the setup that it last passed in, ahead of a retest or variation that could
  take it along, or of a tenth that heads the sheet, and out of that share. It doesn't if that setup has
  suspects, or has failed or been blocked since.

### Swaps
- A swapped setup for coverage needs a pair that's neither covered on the swap's date nor in another open
  assignment that can still be run as planned. A plan keeps it even if that pair is waiting for a fix.
- The new assignment has just today's factors: one that was removed is left out, and the swap has to
  give a value for one that was added, or whose value is no longer listed.
- A plan keeps a swapped variation while the one that it replaced is still called for. Once the swapped
  one has an outcome, the original waits for the others' turns.
