// These tests run the real main on a simulated machine.
import server/scenarios {
  CommandResult, check_all_or_nothing, check_concurrent, read_file, run_command, write_file,
}
import ./history { State }

const shop = """
  factor device: Pixel, iPhone
  factor language: Hindi, Telugu
  factor payment: UPI, Apple Pay
  forbid: payment=Apple Pay, device!=iPhone
  feature checkout: payment

  """

fn with_shop(scene: fn()) {
  scenarios.run(main, autostart: false, files: [("factors.txt", shop)], scene)
}

// Runs a command that has to succeed, and returns what it printed.
fn output_of(arguments: Str) -> Text {
  result = run_command(arguments)
  expect result.stderr == "" and result.exit_code == 0
  result.stdout
}

fn saved_states() -> List<State> {
  saved = read_file("history.json") else panic("a plan was saved")
  decode_history(saved).assignments.map(assignment => assignment.state)
}

fn refused(message: Str) -> CommandResult {
  CommandResult { exit_code: 1, stderr: "pairplan: {message}\n" }
}

test "a forbidden pair isn't counted" with scenarios {
  with_shop(
    () => expect output_of("status")
      == "Covered 0 of 11 pairs, with 11 missing.\n  11 not tried\n\nNo outcomes are awaited.\n"
  )
}

test "a factors file that can't be used is refused" with scenarios {
  with_shop(() => {
    write_file("factors.txt", "{shop}forbid: device=Nokia")
    expect run_command("status")
      == refused("factors.txt, line 6: device has no value 'Nokia' (its values are Pixel, iPhone)")

    write_file("factors.txt", "{shop}forbid: device=iPhone\nforbid: payment=UPI")
    expect run_command("status") == refused("factors.txt: every setup is forbidden")
  })
}

test "a missing factors file, and a wrong command line" with scenarios {
  scenarios.run(main, autostart: false, () => {
    expect run_command("status") == refused("factors.txt: no such file or folder")
    expect run_command("stats").exit_code == 2
    expect output_of("--help").contains("usage")
  })
}

test "outcomes carry over from one day's plan to the next" with scenarios {
  with_shop(() => {
    sheet = output_of("plan -n 3")
    expect sheet.lines().size == 6 and output_of("plan -n 3") == sheet
    expect output_of("record --passed 1 --blocked 2") == "Recorded. Awaiting outcomes: 3.\n"
    expect output_of("status").starts_with("Covered 3 of 11 pairs, with 8 missing.")
    expect output_of("plan").ends_with("If these all pass, 0 pairs will be missing.\n")
    expect output_of("plan -n 1").starts_with("Withdrawn: 4-")
  })
}

test "each option saves its own outcome, for every number that it lists" with scenarios {
  with_shop(() => {
    _ = output_of("plan -n 5")
    expect output_of("record --blocked 1,4 --failed 2 --passed 3 --blocked 5")
      == "Recorded. No outcomes are awaited.\n"
    expect saved_states() == [State.blocked, :failed, :passed, :blocked, :blocked]
    _ = output_of("record --amend --failed 1,5 --blocked 2-3 --passed 4")
    expect saved_states() == [State.failed, :blocked, :blocked, :passed, :failed]
  })
}

test "a mistake in the outcomes records none of them" with scenarios {
  with_shop(() => {
    _ = output_of("plan -n 3")
    _ = output_of("record --failed 3")
    before = read_file("history.json")
    expect run_command("record --passed 1-3")
      == refused("assignment 3 is marked failed (--amend changes that), so nothing was recorded")
    expect run_command("record --passed 1,2 --blocked 2")
      == refused("assignment 2 is given two outcomes, so nothing was recorded")
    expect run_command("record --passed 1-9223372036854775807")
      == refused("there's no assignment 9223372036854775807, so nothing was recorded")
    for range in ["2-1", "x", "1-", ""] {
      expect run_command("record --passed 1,{range}")
        == refused("'{range}' isn't a number, or a range such as 1-15")
    }

    expect run_command("record").exit_code == 2 and run_command("plan -n 0").exit_code == 2
    expect read_file("history.json") == before
    expect output_of("record --amend --passed 1-3") == "Recorded. No outcomes are awaited.\n"
  })
}

test "a damaged history is reported, and left as it is" with scenarios {
  with_shop(() => {
    damaged = each("", `{"assignments": [`, `{"assignment": []}`)
    write_file("history.json", damaged)
    result = run_command(each("plan", "status"))
    expect result.exit_code == 1 and result.stderr.starts_with("pairplan: history.json: ")
    expect read_file("history.json") == damaged
  })
}

table Concurrent | arguments: Str {
  plan           | "plan -n 3"
  pass           | "record --passed 1"
  block          | "record --blocked 1-2"
  status         | "status"
  change         | "changed checkout"
}

test "two commands at once act as if one ran after the other" (
  first: Concurrent,
  second: Concurrent,
) with scenarios {
  with_shop(() => {
    _ = output_of("plan -n 2")
    check_concurrent(first.arguments, second.arguments)
  })
}

test "whatever fails, the history is the old one or the new one" with scenarios {
  with_shop(() => {
    _ = output_of("plan -n 2")
    check_all_or_nothing(each("plan -n 3", "record --passed 1 --failed 2", "changed device"))
  })
}

test "a change lets evidence lapse, and the next plan makes up for it" with scenarios {
  with_shop(() => {
    count = output_of("plan").lines().size - 3
    _ = output_of("record --passed 1-{count}")
    expect output_of("plan") == "Nothing to assign: every pair is covered.\n"
    expect run_command("changed checkout login") == refused("there's no feature or factor 'login'")
    expect output_of("changed checkout")
      == "Evidence lapsed for 7 pairs. Covered 4 of 11 pairs, with 7 missing.\n"
    expect output_of("changed 'device = Pixel' payment")
      == "Evidence lapsed for 2 pairs. Covered 2 of 11 pairs, with 9 missing.\n"
    expect output_of("plan").ends_with("If these all pass, 0 pairs will be missing.\n")

    // What was planned before a change is planned afresh.
    _ = output_of("changed language")
    expect output_of("plan").starts_with("Withdrawn: {count + 1}-")
  })
}

test "a change acts on each name that it's given, and each value of a feature" with scenarios {
  // Both have one value of each factor, which leaves just 3 pairs untouched.
  change = each("changed app", "changed device=Pixel language=Hindi 'payment=Apple Pay'")
  with_shop(() => {
    write_file("factors.txt", "{shop}feature app: device=Pixel, language=Hindi, payment!=UPI")
    count = output_of("plan").lines().size - 3
    _ = output_of("record --passed 1-{count}")
    expect output_of(change)
      == "Evidence lapsed for 8 pairs. Covered 3 of 11 pairs, with 8 missing.\n"
    expect output_of("status")
      .starts_with("Covered 3 of 11 pairs, with 8 missing.\n  8 lapsed after a change\n")
  })
}

const past_week: [u8] = embed "../test/past_week.json"

test "the reports say what's missing and why, and what a failure points to" with scenarios {
  with_shop(() => {
    write_file("history.json", past_week)
    expect output_of("status") == """
      Covered 1 of 11 pairs, with 10 missing.
        2 not tried
        1 lapsed after a change
        3 blocked when last tried
        2 failed when last tried
        2 waiting for a fix

      Failure #1: device=iPhone, language=Telugu, payment=UPI
        #2 passed with device=Pixel
        #3 failed with payment=Apple Pay
        Suspects: device=iPhone, language=Telugu
        There are variations still to try.

      Blocked again and again: payment=UPI, device=Pixel, language=Hindi.
        If that's missing equipment, mark it unavailable in factors.txt.

      No outcomes are awaited.

      """

    write_file("factors.txt", "{shop}unavailable: device=Pixel")
    expect output_of("missing") == """
      device=Pixel     language=Hindi     waiting for equipment (#6)
      device=iPhone    language=Hindi     not tried
      device=iPhone    language=Telugu    waiting for a fix (#3)
      device=Pixel     payment=UPI        waiting for equipment (#6)
      device=iPhone    payment=UPI        failed when last tried (#1)
      device=iPhone    payment=Apple Pay  failed when last tried (#3)
      language=Hindi   payment=UPI        blocked when last tried (#6)
      language=Hindi   payment=Apple Pay  not tried
      language=Telugu  payment=UPI        lapsed after a change (#2)
      language=Telugu  payment=Apple Pay  waiting for a fix (#3)

      """

    expect output_of("plan") == """
      #  device  language  payment    why
      7  iPhone  Hindi     UPI        varies #1: language
      8  iPhone  Hindi     Apple Pay  adds 2 pairs
      9  iPhone  Telugu    UPI        adds 2 pairs

      If these all pass, 3 pairs will be missing.

      """
  })
}
