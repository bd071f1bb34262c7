# Reviews

## 2027-01-09, at 2ff89e9
Three bugs, all in how the sheets are shared out when a change is entered every day. I saw no wrong
count, forbidden setup, lost outcome or panic.

### What I tried
- 1,500 random campaigns of 70 steps through the built program, against a separate model: plans,
  swaps, amendments, changes, lifetimes and edits of factors.txt. The counts, the sheets, planning
  twice and listing each open failure once were all right.
- About 2,000 long campaigns with faults, blocked combinations, lifetimes or daily changes, and
  sheets of 1 to 20, looking for work that never gets its turn. Those found bugs 1 and 2.
- A history.json that's cut short, empty, another program's or behind a link, and 20 commands at once.
- Telugu and Hindi names, look-alike names, extreme numbers and dates, and nine settings of `TZ`.
- 150 devices with 320 rules, and 20 factors with 1,200 open failures. No plan took much over a second.

### Bugs
In each, a day is `plan`, then `record` for the whole sheet, then the `changed` that's named.

**1. A retest that fails after each change keeps good pairs from ever passing again.**

    factor device: Pixel, Redmi
    factor language: English, Hindi
    factor payment: UPI, Card

- Input: Redmi with Hindi always fails, and all else passes. Each day ends with `changed payment`.
- Right answer: Redmi with Card, and Hindi with Card, get setups of their own, as they do every day if
  `expire: 1 day for payment` takes the place of the change. They can pass, the suspects are just
  Redmi and Hindi, and there's room. SPEC.md has all pairs covered over successive cycles.
- What it did: both passed on day 3, and never again in 60 days, though no sheet used more than 5 of
  its 20 places. They're only ever in `retests #4`, which fails. After each `record`, `missing` has them
  as `failed when last tried`, and not as waiting for anything.
- So too with example/factors.txt, Redmi 12 with Urdu failing, and `changed checkout`: Redmi 12 with
  Card, and Urdu with Card, last passed on day 3 of 100.

**2. A failure can be retested every day and never varied.**
- Input: example/factors.txt, sheets of 20, and `changed checkout` each day. The setups of #1-9 always
  fail, and from day 15 so does that of #300. All else passes.
- Right answer: #300 gets its variations. NOTES.md says that "retests and variations take turns", and
  that after a second failure "changes no longer hold back its variations".
- What it did: in 100 days #300 had 85 retests and no variation, so no suspects were found. With #1-8
  or #1-10 failing in place of #1-9, it got all 7 variations.
- Smaller: the same file and change, `plan -n 2`, and Redmi 12 with Urdu failing. In 100 days, failure
  #2 had 86 retests and no variation. With `-n 3` it got all 7.

**3. With regular swaps, a value that was blocked for one day is never tried again.**
- Input: example/factors.txt, `plan -n 9`, and `changed checkout` each day. Before each `record`, swap
  the theme of the last assignment that allows it. The three setups with 2G are blocked on day 1, and
  all else passes, as 2G would from day 2.
- Right answer: 2G is tried again, and its pairs pass. That's rule 8 in NOTES.md, and it's what happens
  without the swaps.
- What it did: no setup had 2G in the next 119 days, and 24 pairs with 2G that can be run stayed
  missing. NOTES.md admits that a swap's number can cost a place, but not that rule 8 then fails.

### For the owner to decide
These are documented, and each did as described, but could hurt a user.
- **Should `--amend` be able to credit a setup that was swapped out?** After swapping #1 for #3,
  `record --passed 1-3` is refused with "(--amend changes that)". Following that hint covers the flat
  phone's pairs, with no warning.
- **Should `plan` keep a variation whose phone was swapped?** If it varies the language, the swap is
  accepted. Running `plan` again, even just to reprint the sheet, withdraws it and assigns the flat
  phone again. A retest can't move to another phone at all.
- **Should a change from before a swap count against it?** After `changed payment`, a pass for the
  open assignment wouldn't cover its payment pairs. Swap its language first, and the pass covers them.
  That's wrong if the test had been run already.
- **Should a pair that has just failed still count as covered?** `status` said "Covered 16 of 16 pairs,
  with 0 missing" above three open failures, since earlier passes stand.
- **Should an outcome that's entered late be dated today?** Without `--date`, a pass for a sheet that
  was planned for 2024 counted as fresh in 2027.
