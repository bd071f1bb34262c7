# pairplan

Picks each day's manual test setups, so that every pair of values (a device with a language, a
language with a payment method, and so on) gets to pass together. It remembers the outcomes, lets
them lapse when a feature changes, narrows down failures, and says what's still missing.

## Running it
Build it with `stet release -o out/pairplan`, and put out/ on your PATH. It works in the current
folder, where you write `factors.txt` and it keeps `history.json`. To try it:

    mkdir trial && cp example/factors.txt trial && cd trial
    pairplan plan                 # the day's 20 numbered setups, or -n N of them
    pairplan record --passed 1-15,18 --failed 16 --blocked 17,19-20
    pairplan changed checkout     # a feature, a factor, or a value such as "device=Pixel 8"
    pairplan status               # the coverage, and what's known of each open failure
    pairplan missing              # each pair that isn't covered, and why
    pairplan plan                 # the next day's sheet

`plan` keeps the assignments that have no outcome yet and fills up the sheet, so running it twice
prints the same sheet. It withdraws those that can't be run or are no longer useful. To correct an
outcome, or give one to a withdrawn assignment, add `--amend` to `record`.

A failure is followed by variations that each change one of its values. The values that are in all
of the variations that fail too are its *suspects*, which other setups then avoid. After a fix, enter
it with `changed`, and the failed setups are retested.

The exit code is 0 for success, 2 for a wrong command line, and 1 for anything else that's refused.

## factors.txt
    # A comment takes a whole line.
    factor device: Pixel 8, iPhone 13, iPhone 15
    factor language: English, Hindi, Telugu
    factor payment: UPI, Card, Apple Pay

    # No setup may meet all of a forbid line. | means "or", and != means "any other".
    forbid: payment=Apple Pay, device!=iPhone 13|iPhone 15

    # None of these is assigned while it's listed. Their pairs still count as missing.
    unavailable: device=iPhone 13

    # When a feature changes, each pair that has one of these values has to pass again.
    feature checkout: payment
    feature fonts: language=Hindi|Telugu

You can edit the file at any time. Results are kept by name, so a renamed value starts afresh.

## What's proved and what's tested
Proved, for any factors, rules and history once they've been read:
- The pairs that are counted are exactly those that some setup has without being forbidden, even
  where it takes several rules together to exclude one.
- Such a pair counts as covered exactly when an assignment with both values has passed, and neither
  is marked as changed since. All of the others count as missing.
- A change marks just the values that it names, in every assignment made so far.
- Recording enters all of the outcomes given or none, touches no other assignment, and replaces no
  outcome without `--amend`. It accepts any one outcome for an open assignment.
- Planning leaves every outcome as it was, and makes none up.

Checked on every `plan`, which stops without saving if the check fails: no assignment has a forbidden
combination or unavailable equipment, each adds an uncovered pair or follows up a recorded failure,
and the sheet isn't too long. It's proved that no other sheet passes the check.

Only tested:
- Reading factors.txt and the command line, and all that's printed. So is the short test of whether
  one setup breaks a rule, which the counts' proofs share with the code. Generated campaigns compare
  the sheets and the counts with a model that tries every setup.
- That the sheets are full and economical, and that every pair that can pass gets covered in the end.
- The choice of variations, and the suspects. They're a guide: two faults in one setup, or one that
  comes and goes, can mislead them.
- That history.json survives a crash, a power cut, and two people's commands at once.
- Speed: with 20 factors of 10 values, 100 rules and 25,000 past assignments, each command takes
  about a second or less.
