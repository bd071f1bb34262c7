# Reviews
The six bugs below have since been fixed. The owner settled the questions in favor of the behavior that
they describe, except that `plan` now keeps a swapped variation.

## 2027-01-09, at 2ff89e9
Three bugs, all in how the sheets are shared out when a change is entered every day. I saw no wrong
count, forbidden setup, lost outcome or panic.

### What I tried
- 1,500 random campaigns of 70 steps through the built program, against a separate model: plans,
  swaps, amendments, changes, lifetimes and edits of factors.txt. The counts, the sheets, planning
  twice and listing each open failure once were all right.
- About 2,000 long campaigns with faults, blocked combinations, lifetimes or daily changes, and
  sheets of 1 to 20, looking for work that never gets its turn. Those found bugs 1 and 2.
- A history.json that's cut short, empty, another program's or behind a link, and 20 commands at once.
- Telugu and Hindi names, look-alike names, extreme numbers and dates, and nine settings of `TZ`.
- 150 devices with 320 rules, and 20 factors with 1,200 open failures. No plan took much over a second.

### Bugs
In each, a day is `plan`, then `record` for the whole sheet, then the `changed` that's named.

**1. A retest that fails after each change keeps good pairs from ever passing again.**

    factor device: Pixel, Redmi
    factor language: English, Hindi
    factor payment: UPI, Card

- Input: Redmi with Hindi always fails, and all else passes. Each day ends with `changed payment`.
- Right answer: Redmi with Card, and Hindi with Card, get setups of their own, as they do every day if
  `expire: 1 day for payment` takes the place of the change. They can pass, the suspects are just
  Redmi and Hindi, and there's room. SPEC.md has all pairs covered over successive cycles.
- What it did: both passed on day 3, and never again in 60 days, though no sheet used more than 5 of
  its 20 places. They're only ever in `retests #4`, which fails. After each `record`, `missing` has them
  as `failed when last tried`, and not as waiting for anything.
- So too with example/factors.txt, Redmi 12 with Urdu failing, and `changed checkout`: Redmi 12 with
  Card, and Urdu with Card, last passed on day 3 of 100.

**2. A failure can be retested every day and never varied.**
- Input: example/factors.txt, sheets of 20, and `changed checkout` each day. The setups of #1-9 always
  fail, and from day 15 so does that of #300. All else passes.
- Right answer: #300 gets its variations. NOTES.md says that "retests and variations take turns", and
  that after a second failure "changes no longer hold back its variations".
- What it did: in 100 days #300 had 85 retests and no variation, so no suspects were found. With #1-8
  or #1-10 failing in place of #1-9, it got all 7 variations.
- Smaller: the same file and change, `plan -n 2`, and Redmi 12 with Urdu failing. In 100 days, failure
  #2 had 86 retests and no variation. With `-n 3` it got all 7.

**3. With regular swaps, a value that was blocked for one day is never tried again.**
- Input: example/factors.txt, `plan -n 9`, and `changed checkout` each day. Before each `record`, swap
  the theme of the last assignment that allows it. The three setups with 2G are blocked on day 1, and
  all else passes, as 2G would from day 2.
- Right answer: 2G is tried again, and its pairs pass. That's rule 8 in NOTES.md, and it's what happens
  without the swaps.
- What it did: no setup had 2G in the next 119 days, and 24 pairs with 2G that can be run stayed
  missing. NOTES.md admits that a swap's number can cost a place, but not that rule 8 then fails.

### For the owner to decide
These are documented, and each did as described, but could hurt a user.
- **Should `--amend` be able to credit a setup that was swapped out?** After swapping #1 for #3,
  `record --passed 1-3` is refused with "(--amend changes that)". Following that hint covers the flat
  phone's pairs, with no warning.
- **Should `plan` keep a variation whose phone was swapped?** If it varies the language, the swap is
  accepted. Running `plan` again, even just to reprint the sheet, withdraws it and assigns the flat
  phone again. A retest can't move to another phone at all.
- **Should a change from before a swap count against it?** After `changed payment`, a pass for the
  open assignment wouldn't cover its payment pairs. Swap its language first, and the pass covers them.
  That's wrong if the test had been run already.
- **Should a pair that has just failed still count as covered?** `status` said "Covered 16 of 16 pairs,
  with 0 missing" above three open failures, since earlier passes stand.
- **Should an outcome that's entered late be dated today?** Without `--date`, a pass for a sheet that
  was planned for 2024 counted as fresh in 2027.

## 2027-01-09, a second review, at 6f98adc
Three more bugs. The first two need no daily change, and come with sheets of 20. I saw no lost outcome
or panic. I didn't check the counts or the sheets' rules again, or README.md's "proved".

### What I tried
- About 500 campaigns with a fault that starts after its values have passed. Those found bug 1.
- About 1,000 with a fault and something blocked at once, most with lifetimes or weekly changes (bug 2).
- Planning again after a change, with sheets of 1 to 20 (bug 3).
- Up to 1,200 with faults, equipment that comes and goes, and added values and factors, and then a fix.
  Every failure was closed in the end. In 200 with two faults from the start, no good pair was left.
- A factors.txt in UTF-16 or Latin-1 or behind a link, odd punctuation in names and in `record`'s
  numbers, and a history.json that's hand-edited, doubled, hard-linked or behind a broken link.
- 1,000 devices, 500 devices with 1,000 rules, 100 on/off settings that depend on each other, sheets of
  100,000, and 12,500 failed retests. The slowest command took 5 seconds.

### Bugs
In each, a day is `plan` and then `record` for the whole sheet, with `--date` one day on each time.

**1. One fault that creeps in fills the sheets for months, and good pairs get the blame.**
- Input: example/factors.txt with `expire: 7 days for checkout`. From day 5, Redmi 12 with Dark always
  fails. All else passes.
- Right answer: the fault is narrowed down and then avoided, and Redmi 12 goes on passing with each
  payment in Light. Finding "a fault that creeps in unannounced" is what lifetimes were added for. If
  the same fault is there from day 1, 90 days take 355 setups, 19 fail, and `status` has one entry, with
  the right suspects. This is one steady fault, so it's none of the misleading kinds in README.md.
- What it did: 90 days took 1,170 setups, 657 failed, and `status` had 147 entries. None named just
  Redmi 12 and Dark. The first contradicts its own variations (some lines are left out):

      Failure #37: device=Redmi 12, language=Tamil, payment=Net banking, ..., theme=Dark
        #49 failed with payment=UPI
        #53 passed with theme=Light
        Suspects: device=Redmi 12, payment=Net banking

  Redmi 12 with Net banking, and with Card, were `waiting for a fix`. They last passed on days 39 and 40
  of 365. If the fault is fixed on day 91, with `changed theme=Dark`, it takes 628 more setups and 32
  days to close the failures.
- It's the usual result. Of the example's 216 such faults in two values other than a payment, 185 left
  20 or more entries after 90 days, and 186 showed suspects that left out a value at fault.
- With no lifetime and `changed checkout` each week, it was 1,060 setups, 611 failed and 89 entries.
  Adding `expire: 90 days` didn't help, but `expire: 30 days` did. NOTES.md describes each step, under
  "If the suspects have passed together", but not where they lead.

**2. A variation that's always blocked keeps good pairs from ever passing, if its failure is retested weekly.**

    factor device: Pixel, Redmi
    factor language: English, Hindi
    factor payment: UPI, Card
    factor theme: Light, Dark
    expire: 7 days for language=Hindi

- Input: from day 2, Redmi with Card is blocked. Otherwise Hindi with Dark fails, and all else passes.
- Right answer: Redmi with Hindi, and Hindi with Card, are renewed in setups with Light. That's rule 8
  in NOTES.md, and the owner's "Blocked tests never keep a pair that can pass from being covered". With
  just the fault, or just the block, each passes over 50 times in a year.
- What it did: both last passed on day 2 of 365, though no later sheet used more than 3 of its 20 places.
  Each was in 363 blocked variations and 52 failed retests, and never in a setup of its own.
- So too with `changed language=Hindi` each week in place of the lifetime. And with `expire: 7 days for
  language`, Pixel with Card blocked from day 2, and Redmi with English failing, English with Dark
  never passed at all.

**3. Planning again after each change can keep a small team from a blocked value, or from its failures.**
This is like bug 3 of the first review, but has no swaps, so a cure for swaps alone would miss it.
- Input: example/factors.txt and `plan -n 5`. Each day ends with another `plan -n 5`, for tomorrow, and
  then `changed checkout`, so the morning's plan withdraws that sheet. 2G is blocked on days 1-5, and
  all else passes.
- Right answer: 2G is tried again, by rule 8. Without the evening's plan, it is on day 6.
- What it did: no sheet that was run had 2G after day 2 of 120, and 24 pairs with 2G that can be run
  stayed missing.
- With `-n 1`, one extra `plan` and `changed checkout` before day 1, and Redmi 12 failing in place of
  the block, 100 days had 39 failures, and no retest or variation was run. NOTES.md gives them half.

### For the owner to decide
- **Should a pair wait for a fix for good because one phone is unavailable?** Hindi with Card failed on
  Redmi and on iPhone, with a 7-day lifetime. Once Redmi was marked unavailable, the pair wasn't tried in
  100 days, though it would have passed by then. `status` said "Due for a retest", but not what it awaited.
- **Should a failure that none of its variations repeats be retested?** With no change or lifetime it
  isn't. It stays open, and its pairs count as covered.
- **Should `plan` without `-n` cut down a longer sheet?** After `plan -n 30`, reprinting it with `plan`
  withdrew 21-30. It says so, but testers may have those in hand.
- **Should a broken link at history.json be refused?** `status` said "Covered 0 of 12 pairs" with no
  warning. If the link's folder exists, `plan` starts again from #1.
