# pairplan

Picks each day's manual test setups, so that every pair of values (a device with a language, a
language with a payment method, and so on) gets to pass together. It remembers the outcomes, lets
them lapse when a feature changes or expire with age, narrows down failures, and says what's still
missing.

## Running it
Build it with `stet release -o out/pairplan`, and put out/ on your PATH. It works in the current
folder, where you write `factors.txt` and it keeps `history.json`. To try it:

    mkdir trial && cp example/factors.txt trial && cd trial
    pairplan plan                 # the day's 20 numbered setups, or -n N of them
    pairplan record --passed 1-15,18 --failed 16 --blocked 17,19-20
    pairplan changed checkout     # a feature, a factor, or a value such as "device=Pixel 8"
    pairplan status               # the coverage, and what's known of each open failure
    pairplan missing              # each pair that isn't covered, and why
    pairplan plan                 # the next day's sheet

`plan` keeps the assignments that have no outcome yet and fills up the sheet, so running it twice
prints the same sheet. It withdraws those that can't be run or are no longer useful. To correct an
outcome, or give one to a withdrawn assignment, add `--amend` to `record`.

If a tester has to use other values, say because a phone is flat, swap them in:

    pairplan swap 1 "device=iPhone 15"    # NUMBER, then one FACTOR=VALUE for each value to change

That withdraws the open assignment, and opens one under the next number, with the values given, the
old one's other values and its purpose. It prints the new number, and **the outcome goes under that
number.** Given to the old one with `--amend`, it would count for the old values. A swap counts neither
as blocked nor as tried. Enter it before the test is run, since the new assignment is taken to be of
the build that you have then.

A swap is refused if the new setup would be forbidden, need unavailable equipment, be on the sheet
already, or not serve the purpose: one for coverage has to add a pair, a retest has to keep its
failure's values, and a variation has to keep some but not all. Having been swapped is no reason for
`plan` to withdraw it, though a change, unavailable equipment or a closed failure still is. A sheet with
room may get a swapped variation's original again too.

A failure is followed by variations that each change one of its values. The values that are in all
of the variations that fail too are its *suspects*, which other setups then avoid. A pass with a higher
number than the failure clears them, but an earlier one doesn't, since the fault may have crept in. Two
faults in one setup can mislead the suspects. After a fix, enter it with `changed`, and the failed setups
are retested.

`status` names the values whose last three outcomes were all blocked, and sheets avoid them. Six or
more blocked tests in a row are an outage, which counts only against the values that they all have.
The values that it names are a guess:
- It can name one that was only beside a blocked value, until a test with it is completed.
- It can miss one that's always blocked. If several are, so that most tests are blocked, or if only
  their pairs are left to try, that looks like an outage.
- It knows nothing of values that are blocked only in combination.

Named or not, a blocked value doesn't keep the other pairs from being covered, since a pair that keeps
being blocked is retried, in the setup that it last passed in or by lot, mostly with values that have
passed lately. That can take hundreds of setups if few can be run, or a thousand for a team of one, so
mark what you know to be missing as `unavailable`. Until you do, its pairs keep being assigned.

Failures get half of the tests that are run, and blocked values a tenth, however often you swap or plan
again. When a retest fails, its missing pairs get setups of their own above the next one, out of that
half. Give `-n` the number that you can really run: an assignment that waits for days may be withdrawn by
a change each time before its turn comes.

The exit code is 0 for success, 2 for a wrong command line, and 1 for anything else that's refused.
It's also 1 if the output can't be written, although the command may have saved its changes by then.

## factors.txt
    # A comment takes a whole line.
    factor device: Pixel 8, iPhone 13, iPhone 15
    factor language: English, Hindi, Telugu
    factor payment: UPI, Card, Apple Pay

    # No setup may meet all of a forbid line. | means "or", and != means "any other".
    forbid: payment=Apple Pay, device!=iPhone 13|iPhone 15

    # None of these is assigned while it's listed. Their pairs still count as missing.
    unavailable: device=iPhone 13

    # When a feature changes, each pair that has one of these values has to pass again.
    feature checkout: payment
    feature fonts: language=Hindi|Telugu

    # Results count for 1 to 9999 days. After "for" come names as `changed` takes them.
    expire: 30 days
    expire: 7 days for checkout, device=iPhone 15

You can edit the file at any time. Results are kept by name, so a renamed value starts afresh.

## Results that expire
A pair, a setup or a set of suspects has the shortest lifetime that reaches any of its values, and
never expires if none does. With 7 days, a pass of 1 March counts through 7 March. On the 8th the pair
is missing as `expired`, and is planned again. A failure with its own entry in `status` is retested
once it has expired. Lifetimes are read afresh, so lengthening one brings passes back.

Every command takes `--date YYYY-MM-DD`, which is the machine's local date by default. `record` saves
it with each new outcome, and refuses one in the future. The others judge age as of that day, so you
can look or plan ahead to a release. An outcome from after that day counts as unexpired.

Here's a cycle, with `factor device: Pixel, Redmi`, `factor payment: UPI, Card` and
`expire: 7 days for payment=Card`:

    pairplan plan --date 2024-03-01                 # setups 1-4
    pairplan record --passed 1-4 --date 2024-03-01
    pairplan plan --date 2024-03-07                 # Nothing to assign: every pair is covered.
                                                    # Next to expire: 2 pairs on 2024-03-08.
    pairplan status --date 2024-03-08               # 2 expired
    pairplan plan --date 2024-03-08                 # setups 5-6, both with Card
    pairplan record --passed 5-6 --date 2024-03-08
    pairplan status --date 2024-03-08               # Next to expire: 2 pairs on 2024-03-15.

**Dating old outcomes.** An outcome from before dates were saved has expired wherever a lifetime
applies. To date it, enter it again with both `--amend` and `--date`:

    pairplan record --amend --date 2024-03-01 --passed 1-15,18 --failed 16 --blocked 17,19-20

Give each the outcome that history.json has for it, since `--amend` replaces that too. Without both
options, an outcome that's entered again or amended keeps its date, or its lack of one.

## What's proved and what's tested
The rules below are proved for any factors, rules, lifetimes, date and history. The steps around them
are only tested: reading the files and the command line, looking up what a name stands for, handing all
that to the proved code, and saving and printing its answers. No proof rules out a crash or an endless
run. A pair's "last outcome" is the one with the highest number, whatever the dates.

Proved about coverage:
- A pair is counted exactly when some setup that isn't forbidden has it, even where it takes several
  rules together to exclude one. Each counted pair is either covered or missing.
- It's covered exactly when a test with both values has passed, neither value has changed since, and
  that pass has outlived neither value's lifetime. An undated pass is too old for any lifetime. A later
  failure doesn't undo a pass.
- An `expire` line gives the values that it names its lifetime, unless they have a shorter one. It
  leaves the other values alone.
- `changed` marks all of the values that it names, and no others, in every assignment made so far.

Proved about why a pair is missing:
- It's `waiting for equipment` exactly when no setup that can be run today has it.
- Otherwise, it's `expired` exactly when its last outcome was a pass and neither value has changed since.
- It's `waiting for a fix` exactly when it isn't waiting for equipment, its last outcome was a failure,
  neither value has changed since, and it can't be run today without some failure's suspects. Finding
  the suspects, and dropping them after a change, is only tested.

Proved about sheets:
- A sheet is short only if it has every missing pair that isn't waiting for equipment or a fix. The pair
  may be only in a retest that fails again, so this doesn't prove that it ever gets to pass.

Proved about outcomes:
- `record` enters all of the outcomes given or none, and touches no other assignment.
- It accepts any one outcome for an open assignment, or with `--amend` for any assignment, unless the
  date is in the future, which it always refuses.
- An assignment's first outcome gets the date given, or else today's. Only `record` with both `--amend`
  and `--date` changes that date, or dates an undated outcome.
- Only `record` gives an assignment an outcome, and only with `--amend` does it replace one.
- No command drops an assignment, alters its setup, or takes away the mark of a change.

Proved about swaps:
- A swap withdraws just the open assignment that it names and opens one more, so as many are open as
  before. It covers no pair.
- The new assignment has the old one's purpose. An outcome under the new number counts for just the
  values given and the old one's other listed values, never for one that was swapped out. (One that
  `--amend` puts under the old number still counts for the old values.)
- The new setup has a value for every factor, has no forbidden combination or unavailable equipment,
  and is in no other open assignment. It adds a pair, or retests or varies a recorded failure, as its
  purpose says.
- If a swap is refused, nothing changes. That it's refused only for a good reason is only tested.

Checked on every `plan`, which stops without saving if the check fails:
- The sheet isn't too long, and has no setup twice.
- Each setup has one listed value for every factor, none of them changed since it was planned, and no
  forbidden combination or unavailable equipment.
- Each does what it's there for. One for coverage has a pair that's neither covered nor higher up the
  sheet. A retest has all of a recorded failure's values that are still listed, and at least one. A
  variation has some of them but not all.

It's proved that just these sheets pass the check. That the planner always makes one, so that `plan`
doesn't stop, is only tested.

Only tested:
- Reading factors.txt and the command line, reading and writing history.json, and all that's printed.
  Generated campaigns run the commands, and compare the sheets, the counts, the missing pairs and what's
  next to expire with a model that tries every setup and every day.
- Finding the machine's local date, and that each command goes by that or by `--date`.
- That short lifetimes keep no pair from its turn, and no failure from its variations. They do slow
  things down: with three of the example's payments always blocked, every other pair had passed after
  60 setups, but it took up to 400 with lifetimes of one day.
- That the sheets are economical, how the tests are shared between failures and coverage, that planning
  twice changes nothing, that planning again keeps a swap, and that planning comes to an end when some
  setups always fail.
- That other setups' failures, blocks and withdrawals keep no pair from passing, and that one steady
  fault is narrowed down whenever it begins.
- Which values count as often blocked, and that blocked tests keep no pair that can pass from being
  covered. An outage of up to 60 tests usually adds under five setups to the example's 31, but one
  of 200 can add nearly 30, since its pairs are then retried by lot.
- Which failures are open, when they're retested, the choice of variations, and the suspects. Those
  are a guide: two faults in one setup, one that takes in several values, or one that comes and goes
  can mislead them. A pair that could pass may then be left waiting for a fix. It counts as missing.
  If the wrong suspects are changed before every plan, it may instead go on being assigned to setups
  that fail.
- That history.json survives a crash, a power cut, and two people's commands at once.
- Speed: with 20 factors of 10 values, 100 rules, 200 lifetimes and 25,000 past assignments, each
  command takes under two seconds. Thousands of open failures make that several. Hundreds of rules that
  together leave hardly any setups can take minutes.
