# pairplan

pairplan is for a team that tests by hand, and can try only a few setups a day out of many thousands.
You list the factors, such as device, language and payment method, and their values. It then picks each
day's setups so that every *pair* of values, such as a device with a language, gets to pass together.
It remembers the outcomes, narrows down failures, and asks for a pair again once its feature has changed
or its result is too old.

## The everyday cycle
Build the program with `stet release -o out/pairplan`, and put out/ on your PATH. It works in the current
folder, where you write factors.txt and it keeps history.json. To follow this example, start in a new
folder with `mkdir trial && cp example/factors.txt trial && cd trial`.

Each morning, `plan` prints a sheet of numbered setups. It has 20, unless you give another size with `-n`.

    $ pairplan plan -n 5
    #  device      language  payment      network  account  text size  theme  why
    1  Galaxy A14  Telugu    UPI          Wi-Fi    Guest    Normal     Dark   adds 21 pairs
    2  Redmi 12    Urdu      Card         2G       Member   Small      Dark   adds 21 pairs
    3  Galaxy A14  English   Cash         2G       New      Huge       Light  adds 21 pairs
    4  Galaxy A14  Hindi     Net banking  4G       Member   Large      Light  adds 20 pairs
    5  Galaxy A14  Urdu      Cash         Offline  New      Large      Dark   adds 15 pairs

    If these all pass, 247 pairs will be missing.

When the tests have been run, `record` enters their outcomes by number. A test that couldn't be finished
is *blocked*. Only one that passed covers its pairs.

    $ pairplan record --passed 1-3 --failed 4 --blocked 5
    Recorded. No outcomes are awaited.

The next sheet looks into the failure, by changing one of its values at a time, and goes on covering pairs.

    $ pairplan plan -n 5
     #  device      language  payment      network  account  text size  theme  why
     6  Redmi 12    Hindi     Net banking  4G       Member   Large      Light  varies #4: device
     7  Galaxy A14  English   Net banking  4G       Member   Large      Light  varies #4: language
     8  Pixel 8     Tamil     UPI          4G       New      Small      Light  adds 19 pairs
     9  iPhone 15   English   Apple Pay    4G       Guest    Huge       Dark   adds 18 pairs
    10  Galaxy A14  Tamil     Cash         Offline  Member   Large      Dark   adds 15 pairs

    If these all pass, 202 pairs will be missing.

If a tester has to use another value, say because a phone is flat, `swap` gives that setup a new number.

    $ pairplan swap 10 "device=iPhone 15"
    Swapped #10 for #11: device=iPhone 15, language=Tamil, payment=Cash, network=Offline, account=Member, text size=Large, theme=Dark
    $ pairplan record --passed 6,8-9,11 --failed 7
    Recorded. No outcomes are awaited.

When a new build changes something, tell `changed`. It takes a feature, a factor, or a value such as
`"device=Pixel 8"`. The pairs that have any of those values then have to pass again.

    $ pairplan changed checkout
    Evidence lapsed for 42 pairs. Covered 97 of 345 pairs, with 248 missing.

At any time, `status` sums up the coverage and the open failures, and `missing` lists each pair that isn't
covered, and why.

    $ pairplan status
    Covered 97 of 345 pairs, with 248 missing.
      167 not tried
      42 lapsed after a change
      11 blocked when last tried
      6 failed when last tried
      22 waiting for equipment

    Failure #4: device=Galaxy A14, language=Hindi, payment=Net banking, network=4G, account=Member, text size=Large, theme=Light
      #6 passed with device=Redmi 12
      #7 failed with language=English
      Suspects: device=Galaxy A14, payment=Net banking, network=4G, account=Member, text size=Large, theme=Light
      Due for a retest, after a change.

    No outcomes are awaited.
    $ pairplan missing
    device=Pixel 8       language=English     not tried
    device=Pixel 8       language=Hindi       not tried
    ...

A numbered setup is called an *assignment*, and it's *open* until it has an outcome. `plan` keeps the open
assignments and fills up the sheet, so running it twice prints the same sheet. It withdraws those that
can't be run, don't fit or are no longer useful. To correct an outcome, or to give one to a withdrawn
assignment, add `--amend` to `record`.

The exit code is 0 for success, 2 for a wrong command line, and 1 for anything else that's refused.
It's also 1 if the output can't be written, although the command may have saved its changes by then.

## Listing the factors
You write factors.txt, which has these kinds of line:

    # A comment takes a whole line.
    factor device: Pixel 8, iPhone 13, iPhone 15
    factor language: English, Hindi, Telugu
    factor payment: UPI, Card, Apple Pay

    # No setup may meet all of a forbid line. | means "or", and != means "any other".
    forbid: payment=Apple Pay, device!=iPhone 13|iPhone 15

    # None of these is assigned while it's listed. Their pairs still count as missing.
    unavailable: device=iPhone 13

    # When a feature changes, each pair that has one of these values has to pass again.
    feature checkout: payment
    feature fonts: language=Hindi|Telugu

    # Results count for 1 to 9999 days. After "for" come names as `changed` takes them.
    expire: 30 days
    expire: 7 days for checkout, device=iPhone 15

You can edit the file at any time. Results are kept by name, so a renamed value starts afresh.

## Failures
A failure is followed by *variations*, which each change one of its values. The values that are also in
every variation that fails are its *suspects*, and other setups then avoid that combination. A pass with a
higher number than the failure clears the suspects, but an earlier one doesn't, since the fault may have
crept in.

After a fix, tell `changed` what was fixed. Each failed setup that has a changed value is then run again,
which is called a *retest*. If a retest fails, its missing pairs get setups of their own above the next one.

## Blocked tests
`status` names the values whose last three outcomes were all blocked, and sheets avoid them. Six or
more blocked tests in a row are an outage, which counts only against the values that they all have.

A pair that keeps being blocked is retried, either in the setup that it last passed in or in one that's
drawn by lot, mostly from values that have passed lately. Mark any equipment that you know to be missing
as `unavailable`. Until you do, its pairs keep being assigned.

## How the tests are shared out
Failures get half of the tests that are run, for their variations, their retests, and the setups that a
failed retest's pairs get of their own. Blocked values get a tenth, and the other missing pairs get the rest.
That holds however often you swap or plan again.

## Swapping values
`swap` takes the number of an open assignment, and then one FACTOR=VALUE for each value to change. It
withdraws that assignment, and opens one under the next number with the values given, the old one's other
values and its purpose. **The outcome goes under the new number.** If you gave it to the old one with
`--amend`, it would count for the old values. A swap counts neither as blocked nor as tried. Enter it
before the test is run, since the new assignment is taken to be of the build that you have then.

A swap is refused if the new setup would be forbidden, need unavailable equipment, be on the sheet
already, or not serve the purpose. One for coverage has to add a pair, a retest has to keep its
failure's values, and a variation has to keep some but not all. Having been swapped is no reason for
`plan` to withdraw it, though a change, unavailable equipment or a closed failure still is. A sheet with
room may get a swapped variation's original again too.

## Results that expire
A pair, a setup or a set of suspects has the shortest lifetime that reaches any of its values, and
never expires if none does. With 7 days, a pass of 1 March counts through 7 March. On the 8th the pair
is missing as `expired`, and is planned again. A failure with its own entry in `status` is retested
once it has expired. Lifetimes are read afresh, so lengthening one brings passes back.

Every command takes `--date YYYY-MM-DD`, which is the machine's local date by default. `record` saves
it with each new outcome, and refuses one in the future. The others judge age as of that day, so you
can look or plan ahead to a release. An outcome from after that day counts as unexpired.

Here's a cycle, with `factor device: Pixel, Redmi`, `factor payment: UPI, Card` and
`expire: 7 days for payment=Card`:

    pairplan plan --date 2024-03-01                 # setups 1-4
    pairplan record --passed 1-4 --date 2024-03-01
    pairplan plan --date 2024-03-07                 # Nothing to assign: every pair is covered.
                                                    # Next to expire: 2 pairs on 2024-03-08.
    pairplan status --date 2024-03-08               # 2 expired
    pairplan plan --date 2024-03-08                 # setups 5-6, both with Card
    pairplan record --passed 5-6 --date 2024-03-08
    pairplan status --date 2024-03-08               # Next to expire: 2 pairs on 2024-03-15.

An outcome from before dates were saved has expired wherever a lifetime
applies. To date it, enter it again with both `--amend` and `--date`:

    pairplan record --amend --date 2024-03-01 --passed 1-15,18 --failed 16 --blocked 17,19-20

Give each the outcome that history.json has for it, since `--amend` replaces that too. Without both
options, an outcome that's entered again or amended keeps its date, or its lack of one.

## Limits
A pair that can pass may have to wait a long time.
- Blocked tests can make a pair wait hundreds of setups, even when most setups can be run. With sheets
  of 5, a daily `changed checkout`, one fault, and Offline with Dark always blocked, the example's Offline
  with Telugu waited 93 days. With a fault in UPI with 2G, it waited 150. If few setups can be run, a
  team of one can need a thousand.
- Short lifetimes slow things down. With three of the example's payments always blocked, every other
  pair had passed after 60 setups, but it took up to 400 with lifetimes of one day.
- An outage of up to 60 tests usually adds under five setups to the example's 31. One of 200 can add
  nearly 30, since its pairs are then retried by lot.
- An assignment that stays open for days may be withdrawn by a change each time before its turn comes.
  So give `-n` the number that you can really run.

The suspects are only a guide.
- Two faults in one setup, one that takes in several values, or one that comes and goes can mislead them.
  A pair that could pass may then be left waiting for a fix, and it counts as missing.
- If the wrong suspects are changed before every plan, such a pair may instead go on being assigned to
  setups that fail.

The blocked values that `status` names are a guess.
- It can name one that was only beside a blocked value, until a test with it is completed.
- It can miss one that's always blocked. If several are, so that most tests are blocked, or if only
  their pairs are left to try, that looks like an outage.
- It knows nothing of values that are blocked only in combination.

With 20 factors of 10 values, 100 rules, 200 lifetimes and 25,000 past assignments, each command takes
under two seconds. Thousands of open failures make that several. Hundreds of rules that together leave
hardly any setups can take minutes.

## What's proved and what's tested
The rules below are proved for any factors, rules, lifetimes, date and history. The steps around them
are only tested: reading the files and the command line, looking up what a name stands for, handing all
that to the proved code, and saving and printing its answers. No proof rules out a crash or an endless
run. A pair's "last outcome" is the one with the highest number, whatever the dates.

These rules about coverage are proved:
- A pair is counted exactly when some setup that isn't forbidden has it, even where it takes several
  rules together to exclude one. Each counted pair is either covered or missing.
- It's covered exactly when a test with both values has passed, neither value has changed since, and
  that pass has outlived neither value's lifetime. An undated pass is too old for any lifetime. A later
  failure doesn't undo a pass.
- An `expire` line gives the values that it names its lifetime, unless they have a shorter one. It
  leaves the other values alone.
- `changed` marks all of the values that it names, and no others, in every assignment made so far.

These rules about why a pair is missing are proved:
- It's `waiting for equipment` exactly when no setup that can be run today has it.
- Otherwise, it's `expired` exactly when its last outcome was a pass and neither value has changed since.
- It's `waiting for a fix` exactly when it isn't waiting for equipment, its last outcome was a failure,
  neither value has changed since, and it can't be run today without some failure's suspects. Finding
  the suspects, and dropping them after a change, is only tested.

This rule about sheets is proved:
- A sheet is short only if it has every missing pair that isn't waiting for equipment or a fix. The pair
  may be only in a retest that fails again, so this doesn't prove that it ever gets to pass.

These rules about outcomes are proved:
- `record` enters all of the outcomes given or none, and touches no other assignment.
- It accepts any one outcome for an open assignment, or with `--amend` for any assignment, unless the
  date is in the future, which it always refuses.
- An assignment's first outcome gets the date given, or else today's. Only `record` with both `--amend`
  and `--date` changes that date, or dates an undated outcome.
- Only `record` gives an assignment an outcome, and only with `--amend` does it replace one.
- No command drops an assignment, alters its setup, or takes away the mark of a change.

These rules about swaps are proved:
- A swap withdraws just the open assignment that it names and opens one more, so as many are open as
  before. It covers no pair.
- The new assignment has the old one's purpose. An outcome under the new number counts for just the
  values given and the old one's other listed values, never for one that was swapped out. (One that
  `--amend` puts under the old number still counts for the old values.)
- The new setup has a value for every factor, has no forbidden combination or unavailable equipment,
  and is in no other open assignment. It adds a pair, or retests or varies a recorded failure, as its
  purpose says.
- If a swap is refused, nothing changes. That it's refused only for a good reason is only tested.

Every `plan` checks these rules, and stops without saving if its sheet breaks one:
- The sheet isn't too long, and has no setup twice.
- Each setup has one listed value for every factor, none of them changed since it was planned, and no
  forbidden combination or unavailable equipment.
- Each does what it's there for. One for coverage has a pair that's neither covered nor higher up the
  sheet. A retest has all of a recorded failure's values that are still listed, and at least one. A
  variation has some of them but not all.

It's proved that just these sheets pass the check. That the planner always makes one, so that `plan`
doesn't stop, is only tested.

The rest is only tested:
- Tests cover reading factors.txt and the command line, reading and writing history.json, and all that's
  printed, including the everyday cycle above. Generated campaigns run the commands, and compare the sheets,
  the counts, the missing pairs and what's next to expire with a model that tries every setup and every day.
- Each command finds the machine's local date, and goes by that or by `--date`.
- The sheets are economical, and the tests are shared out as described above. Planning twice changes
  nothing, planning again keeps a swap, and planning comes to an end when some setups always fail.
- Within the limits above, no pair that can pass is kept from it by blocks, withdrawals, short lifetimes
  or other setups' failures. Short lifetimes keep no failure from its variations, and one steady fault is
  narrowed down whenever it begins.
- Tests cover which failures are open, when they're retested, the choice of variations, the suspects, and
  which values count as often blocked.
- history.json survives a crash, a power cut, and two people's commands at once.
- A script runs each command on an input as large as the one above, and prints how long it took.
