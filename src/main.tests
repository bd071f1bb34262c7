// These tests run the real main on a simulated machine.
import server/scenarios {
  CommandResult, check_all_or_nothing, check_concurrent, move_clock, read_file, run_command,
  write_file,
}
import ./helpers { march, shopping_app }
import ./history { Assignment, Purpose, State }
import ./plain { Step, Value, World, factor_names, pairs_in }
import ./survey { Reason }

const shop = """
  factor device: Pixel, iPhone
  factor language: Hindi, Telugu
  factor payment: UPI, Apple Pay
  forbid: payment=Apple Pay, device!=iPhone
  feature checkout: payment

  """

const two_of_each = """
  factor device: Pixel, Redmi
  factor language: English, Hindi
  factor payment: UPI, Card

  """

// Runs the scene on a machine that has this factors.txt, and no history yet.
fn with_factors(factors: Str, scene: fn()) {
  scenarios.run(main, autostart: false, files: [("factors.txt", factors)], scene)
}

// An assignment whose values have yet to be matched with their factors.
data Row { values: List<Text>, rest: Assignment }

// `values` are in the order of factors.txt, as in "Pixel, Hindi, UPI".
fn row(
  values: Str,
  state: State,
  date: Str = "",
  purpose: Purpose = :cover,
  changed: [Text] = [],
) -> Row {
  day: Date? = if date.is_empty() { none } else { Date.parse(date) else panic("no such date") }
  Row {
    values: values.split_text(", ").map(value => "{value}"),
    rest: Assignment { setup: Map(), state, date: day, purpose, changed: Set.of(changed) },
  }
}

fn write_history(rows: [Row]) {
  factors = factors_file.parse(read_file("factors.txt") else panic("there are no factors")).factors
  var history = History {}
  for past in rows {
    expect past.values.size == factors.size
    setup = Map.of_pairs(List.filled_by(factors.size, at => (factors[at].name, past.values[at])))
    history.assignments.push(Assignment { ..past.rest, setup })
  }

  save_history(history)
}

fn save_history(history: History) { write_file("history.json", encode_history(history)) }

// Runs a command that has to succeed, and returns what it printed.
fn output_of(arguments: Str) -> Text {
  result = run_command(arguments)
  expect result.stderr == "" and result.exit_code == 0
  result.stdout
}

fn saved_history() -> History {
  saved = read_file("history.json") else return History {}
  decode_history(saved)
}

fn saved_states() -> List<State> {
  saved_history().assignments.map(assignment => assignment.state)
}

fn saved_dates() -> List<Date?> {
  saved_history().assignments.map(assignment => assignment.date)
}

// Sets the machine's clock to this hour of the date, in UTC.
fn set_clock(date: Date, hour: Int = 12) {
  move_clock(date.start_of_day() + 1h * hour - Clock.now())
}

fn refused(message: Str) -> CommandResult {
  CommandResult { exit_code: 1, stderr: "pairplan: {message}\n" }
}

test "a forbidden pair isn't counted" with scenarios {
  with_factors(
    shop,
    () => expect output_of("status")
      == "Covered 0 of 11 pairs, with 11 missing.\n  11 not tried\n\nNo outcomes are awaited.\n",
  )
}

test "a factors file that can't be used is refused" with scenarios {
  with_factors("{shop}forbid: device=Nokia", () => {
    expect run_command("status")
      == refused("factors.txt, line 6: device has no value 'Nokia' (its values are Pixel, iPhone)")

    write_file("factors.txt", "{shop}forbid: device=iPhone\nforbid: payment=UPI")
    expect run_command("status") == refused("factors.txt: every setup is forbidden")
  })
}

test "a lone carriage return ends a comment, and counts as a line" with scenarios {
  factors = "factor device: Pixel, iPhone\nfactor payment: Card, Apple Pay\n"
    + "# Apple only\rforbid: device=Pixel, payment=Apple Pay\n"
  with_factors(factors, () => {
    expect output_of("missing") == """
      device=Pixel   payment=Card       not tried
      device=iPhone  payment=Card       not tried
      device=iPhone  payment=Apple Pay  not tried

      """
    expect not lines_of(output_of("plan")).any(line => line.contains("Pixel Apple Pay"))

    write_file(
      "factors.txt",
      "factor device: Pixel, iPhone\r\nfactor payment: Card, Apple Pay\r\r"
        + "# Apple only\nforbid: device=Nokia\r",
    )
    expect run_command("plan")
      == refused("factors.txt, line 5: device has no value 'Nokia' (its values are Pixel, iPhone)")
  })
}

test "a missing factors file, and a wrong command line" with scenarios {
  scenarios.run(main, autostart: false, () => {
    expect run_command("status") == refused("factors.txt: no such file or folder")
    expect run_command("stats").exit_code == 2
    expect output_of("--help").contains("usage")
  })
}

test "outcomes carry over from one day's plan to the next" with scenarios {
  with_factors(shop, () => {
    sheet = output_of("plan -n 3")
    expect sheet.lines().size == 6 and output_of("plan -n 3") == sheet
    expect output_of("record --passed 1 --blocked 2") == "Recorded. Awaiting outcomes: 3.\n"
    expect output_of("status").starts_with("Covered 3 of 11 pairs, with 8 missing.")
    expect output_of("plan").ends_with("If these all pass, 0 pairs will be missing.\n")
    expect output_of("plan -n 1").starts_with("Withdrawn: 4-")
  })
}

test "each option saves its own outcome, for every number that it lists" with scenarios {
  with_factors(shop, () => {
    _ = output_of("plan -n 5")
    expect output_of("record --blocked 1,4 --failed 2 --passed 3 --blocked 5")
      == "Recorded. No outcomes are awaited.\n"
    expect saved_states() == [State.blocked, :failed, :passed, :blocked, :blocked]
    _ = output_of("record --amend --failed 1,5 --blocked 2-3 --passed 4")
    expect saved_states() == [State.failed, :blocked, :blocked, :passed, :failed]
  })
}

test "a mistake in the outcomes records none of them" with scenarios {
  with_factors(shop, () => {
    _ = output_of("plan -n 3")
    _ = output_of("record --failed 3")
    before = read_file("history.json")
    expect run_command("record --passed 1-3")
      == refused("assignment 3 is marked failed (--amend changes that), so nothing was recorded")
    expect run_command("record --passed 1,2 --blocked 2")
      == refused("assignment 2 is given two outcomes, so nothing was recorded")
    expect run_command("record --passed 1-9223372036854775807")
      == refused("there's no assignment 9223372036854775807, so nothing was recorded")
    for range in ["2-1", "x", "1-", ""] {
      expect run_command("record --passed 1,{range}")
        == refused("'{range}' isn't a number, or a range such as 1-15")
    }

    expect run_command("record").exit_code == 2 and run_command("plan -n 0").exit_code == 2
    expect read_file("history.json") == before
    expect output_of("record --amend --passed 1-3") == "Recorded. No outcomes are awaited.\n"
  })
}

test "an outcome is dated by the machine's own time zone, and can't be later" with scenarios {
  with_factors(shop, () => {
    set_clock(march(1), hour: 20)
    _ = output_of("plan -n 4")
    _ = output_of("record --passed 1")
    _ = output_of("TZ=IST-5:30 record --failed 2")
    _ = output_of("TZ=IST-5:30 record --blocked 3 --date 2024-03-02")
    expect saved_dates() == [some(march(1)), march(2), march(2), none]
    before = read_file("history.json") else ""
    expect before.contains(`"date": "2024-03-01"`)

    expect run_command("record --passed 4 --date 2024-03-02")
      == refused("2024-03-02 is in the future, so nothing was recorded")
    expect run_command("TZ=Nowhere/Land record --passed 4").exit_code == 1
    expect read_file("history.json") == before
  })
}

test "an outcome's date changes only with both --amend and --date" with scenarios {
  with_factors(shop, () => {
    set_clock(march(9))
    write_file("history.json", past_week)
    _ = output_of("record --amend --passed 2 --blocked 4 --date 2024-03-01")
    _ = output_of("record --failed 1 --passed 2 --date 2024-03-05")
    _ = output_of("record --amend --passed 3-4")
    _ = output_of("changed device")
    _ = output_of("plan -n 1")
    expect saved_dates() == [none, some(march(1)), none, march(1), none, none, none]
  })
}

test "a malformed or impossible date is a wrong command line" with scenarios {
  with_factors(shop, () => {
    for command in [
      "plan",
      "swap 1 device=Pixel",
      "record --passed 1",
      "changed device",
      "status",
      "missing",
    ] {
      for date in ["2023-02-29", "2024-13-01", "2024-3-1", "01-03-2024", "2024-03-01T10:00", "''"] {
        expect run_command("{command} --date {date}").exit_code == 2
      }
    }

    expect read_file("history.json") is none
  })
}

test "each state and purpose, a change and a date are read from history.json" with scenarios {
  saved = [
    `{"setup": {"a": "0", "b": "0"}, "state": "failed", "changed": ["b"], "date": "2024-03-01"}`,
    `{"setup": {"a": "0", "b": "0"}, "state": "blocked", "purpose": {"retest": 1}}`,
    `{"setup": {"a": "1", "b": "0"}, "state": "passed", "purpose": {"variation": 1}}`,
    `{"setup": {"a": "0", "b": "1"}, "state": "withdrawn"}`,
    `{"setup": {"a": "1", "b": "1"}, "state": "open"}`,
  ]
  with_factors("factor a: 0, 1\nfactor b: 0, 1", () => {
    write_history([
      row("0, 0", :failed, "2024-03-01", changed: ["b"]),
      row("0, 0", :blocked, purpose: :retest(1)),
      row("1, 0", :passed, purpose: :variation(1)),
      row("0, 1", :withdrawn),
      row("1, 1", :open),
    ])
    expect decode_history("\{\"assignments\": [{saved.join(", ")}]}") == saved_history()
  })
}

test "a damaged history is reported, and left as it is" with scenarios {
  with_factors(shop, () => {
    damaged = each(
      "",
      `{"assignments": [`,
      `{"assignment": []}`,
      `{"assignments": [{"setup": {}, "date": "2023-02-29"}]}`,
    )
    write_file("history.json", damaged)
    result = run_command(each("plan", "status"))
    expect result.exit_code == 1 and result.stderr.starts_with("pairplan: history.json: ")
    expect read_file("history.json") == damaged
  })
}

table Concurrent | arguments: Str {
  plan           | "plan -n 3"
  pass           | "record --passed 1"
  block          | "record --blocked 1-2"
  status         | "status"
  change         | "changed checkout"
}

test "two commands at once act as if one ran after the other" (
  first: Concurrent,
  second: Concurrent,
) with scenarios {
  with_factors(shop, () => {
    _ = output_of("plan -n 2")
    check_concurrent(first.arguments, second.arguments)
  })
}

test "whatever fails, the history is the old one or the new one" with scenarios {
  with_factors(shop, () => {
    _ = output_of("plan -n 2")
    check_all_or_nothing(each("plan -n 3", "record --passed 1 --failed 2", "changed device"))
  })
}

test "a change lets evidence lapse, and the next plan makes up for it" with scenarios {
  with_factors(shop, () => {
    count = output_of("plan").lines().size - 3
    _ = output_of("record --passed 1-{count}")
    expect output_of("plan") == "Nothing to assign: every pair is covered.\n"
    expect run_command("changed checkout login") == refused("there's no feature or factor 'login'")
    expect output_of("changed checkout")
      == "Evidence lapsed for 7 pairs. Covered 4 of 11 pairs, with 7 missing.\n"
    expect output_of("changed 'device = Pixel' payment")
      == "Evidence lapsed for 2 pairs. Covered 2 of 11 pairs, with 9 missing.\n"
    expect output_of("plan").ends_with("If these all pass, 0 pairs will be missing.\n")

    // What was planned before a change is planned afresh.
    _ = output_of("changed language")
    expect output_of("plan").starts_with("Withdrawn: {count + 1}-")
  })
}

test "a change acts on each name that it's given, and each value of a feature" with scenarios {
  // Both have one value of each factor, which leaves just 3 pairs untouched.
  change = each("changed app", "changed device=Pixel language=Hindi 'payment=Apple Pay'")
  with_factors("{shop}feature app: device=Pixel, language=Hindi, payment!=UPI", () => {
    count = output_of("plan").lines().size - 3
    _ = output_of("record --passed 1-{count}")
    expect output_of(change)
      == "Evidence lapsed for 8 pairs. Covered 3 of 11 pairs, with 8 missing.\n"
    expect output_of("status")
      .starts_with("Covered 3 of 11 pairs, with 8 missing.\n  8 lapsed after a change\n")
  })
}

test "a change to 'any other' value counts for one that's off the list for a while" with scenarios {
  with_factors(shop, () => {
    count = output_of("plan").lines().size - 3
    _ = output_of("record --passed 1-{count}")
    write_file("factors.txt", "{shop.replace(", Telugu", "")}feature fonts: language!=Hindi")
    _ = output_of("changed fonts")
    write_file("factors.txt", shop)
    expect output_of("status")
      .starts_with("Covered 7 of 11 pairs, with 4 missing.\n  4 lapsed after a change\n")
  })
}

const past_week: [u8] = embed "../test/past_week.json"

test "the reports say what's missing and why, and what a failure points to" with scenarios {
  with_factors(shop, () => {
    write_file("history.json", past_week)
    expect output_of("status") == """
      Covered 1 of 11 pairs, with 10 missing.
        2 not tried
        1 lapsed after a change
        3 blocked when last tried
        2 failed when last tried
        2 waiting for a fix

      Failure #1: device=iPhone, language=Telugu, payment=UPI
        #2 passed with device=Pixel
        #3 failed with payment=Apple Pay
        Suspects: device=iPhone, language=Telugu
        There are variations still to try.

      Blocked again and again: payment=UPI, device=Pixel, language=Hindi.
        If that's missing equipment, mark it unavailable in factors.txt.

      No outcomes are awaited.

      """

    write_file("factors.txt", "{shop}unavailable: device=Pixel")
    expect output_of("missing") == """
      device=Pixel     language=Hindi     waiting for equipment (#6)
      device=iPhone    language=Hindi     not tried
      device=iPhone    language=Telugu    waiting for a fix (#3)
      device=Pixel     payment=UPI        waiting for equipment (#6)
      device=iPhone    payment=UPI        failed when last tried (#1)
      device=iPhone    payment=Apple Pay  failed when last tried (#3)
      language=Hindi   payment=UPI        blocked when last tried (#6)
      language=Hindi   payment=Apple Pay  not tried
      language=Telugu  payment=UPI        lapsed after a change (#2)
      language=Telugu  payment=Apple Pay  waiting for a fix (#3)

      """

    expect output_of("plan") == """
      #  device  language  payment    why
      7  iPhone  Hindi     UPI        varies #1: language
      8  iPhone  Hindi     Apple Pay  adds 2 pairs
      9  iPhone  Telugu    UPI        adds 2 pairs

      If these all pass, 3 pairs will be missing.

      """
  })
}

test "a day on which everything is blocked doesn't add to the work" with scenarios {
  with_factors(shopping_app(), () => {
    _ = output_of("plan")
    _ = output_of("record --blocked 1-20")
    expect not output_of("status").contains("Blocked again and again")

    _ = output_of("plan")
    _ = output_of("record --passed 21-40")

    // Those 22 need the unavailable device.
    expect output_of("plan").ends_with("If these all pass, 22 pairs will be missing.\n")
    expect saved_states().size <= 20 + 34  // It takes 31 with no outage.
  })
}

const wide_shop = """
  factor device: Pixel, Redmi, iPhone
  factor language: English, Hindi
  factor payment: UPI, Card, Cash
  """

fn status_after(rows: [Row]) -> Text {
  write_history(rows)
  output_of("status")
}

fn naming(value: Str) -> Text {
  "Blocked again and again: {value}.\n"
    + "  If that's missing equipment, mark it unavailable in factors.txt.\n\n"
}

test "six blocked in a row count only against the values that all of them have" with scenarios {
  with_factors(wide_shop, () => {
    mixed = [
      row("Pixel, English, UPI", :blocked),
      row("Redmi, Hindi, Card", :blocked),
      row("iPhone, English, Cash", :blocked),
      row("Pixel, Hindi, Cash", :blocked),
      row("Redmi, English, UPI", :blocked),
      row("iPhone, Hindi, Card", :blocked),
    ]
    headline = "Covered 0 of 21 pairs, with 21 missing.\n"
    expect status_after(mixed)
      == "{headline}  5 not tried\n  16 blocked when last tried\n\nNo outcomes are awaited.\n"
    expect status_after(mixed[..5])
      == "{headline}  7 not tried\n  14 blocked when last tried\n\n"
        + "{naming("language=English")}No outcomes are awaited.\n"

    on_pixel = [
      row("Pixel, English, UPI", :blocked),
      row("Pixel, Hindi, Card", :blocked),
      row("Pixel, English, Cash", :blocked),
      row("Pixel, Hindi, UPI", :blocked),
      row("Pixel, English, Card", :blocked),
      row("Pixel, Hindi, Cash", :blocked),
    ]
    expect status_after(on_pixel)
      == "{headline}  10 not tried\n  11 blocked when last tried\n\n"
        + "{naming("device=Pixel")}No outcomes are awaited.\n"
  })
}

test "an outage goes on past open and withdrawn assignments, and ends no streak" with scenarios {
  with_factors(wide_shop, () => {
    rows = [
      row("Pixel, English, UPI", :blocked),
      row("Redmi, Hindi, UPI", :blocked),
      row("Pixel, Hindi, Card", :passed),
      row("iPhone, English, UPI", :blocked),
      row("Redmi, English, Cash", :passed),
      row("Pixel, English, Cash", :blocked),
      row("Redmi, Hindi, Card", :blocked),
      row("iPhone, Hindi, Cash", :blocked),
      row("iPhone, English, Card", :withdrawn),
      row("Pixel, Hindi, UPI", :blocked),
      row("Redmi, English, Card", :open),
      row("iPhone, English, Card", :blocked),
      row("Redmi, English, UPI", :blocked),
    ]
    expect status_after(rows)
      == "Covered 6 of 21 pairs, with 15 missing.\n  15 blocked when last tried\n\n"
        + "{naming("payment=UPI")}Awaiting outcomes: 11.\n"
  })
}

test "a streak goes on after an outage from where it was" with scenarios {
  with_factors(wide_shop, () => {
    rows = [
      row("iPhone, English, UPI", :blocked),
      row("iPhone, Hindi, Card", :blocked),
      row("Pixel, English, UPI", :passed),
      row("Pixel, Hindi, Cash", :blocked),
      row("Redmi, English, Card", :blocked),
      row("iPhone, Hindi, Cash", :blocked),
      row("Redmi, Hindi, UPI", :blocked),
      row("iPhone, English, Card", :blocked),
      row("Pixel, English, Cash", :blocked),
      row("Redmi, Hindi, Card", :passed),
      row("iPhone, Hindi, UPI", :blocked),
    ]
    counts =
      "Covered 6 of 21 pairs, with 15 missing.\n  2 not tried\n  13 blocked when last tried\n\n"
    expect status_after(rows[..10]) == "{counts}No outcomes are awaited.\n"
    expect status_after(rows) == "{counts}{naming("device=iPhone")}No outcomes are awaited.\n"
  })
}

test "only a pass that comes after a failure clears its suspects" with scenarios {
  varies = Purpose.variation(5)
  is_cleared = each(false, true)
  var rows: List<Row> = [
    row("Redmi, UPI, Dark", :passed),
    row("Pixel, UPI, Light", :passed),
    row("Pixel, Cash, Light", :passed),
    row("Pixel, Cash, Dark", :blocked),
    row("Redmi, Card, Dark", :failed),
    row("Pixel, Card, Dark", :passed, purpose: varies),
    row("Redmi, UPI, Dark", :failed, purpose: varies),
    row("Redmi, Card, Light", :passed, purpose: varies),
  ]
  if is_cleared { rows.push(row("Redmi, Cash, Dark", :passed)) }
  known = """
    Failure #5: device=Redmi, payment=Card, theme=Dark
      #6 passed with device=Pixel
      #7 failed with payment=UPI
      #8 passed with theme=Light

    """
  ending =
    "  No variations are left. It will be retested after a change.\n\nNo outcomes are awaited.\n"
  themed = "factor device: Pixel, Redmi\nfactor payment: UPI, Card, Cash\nfactor theme: Light, Dark"
  with_factors(themed, () => {
    write_history(rows)
    if is_cleared {
      expect output_of("status") == "Covered 16 of 16 pairs, with 0 missing.\n\n{known}{ending}"
      return
    }

    expect output_of("status")
      == "Covered 14 of 16 pairs, with 2 missing.\n  1 not tried\n  1 blocked when last tried\n\n"
        + "{known}  Suspects: device=Redmi, theme=Dark\n{ending}"
    expect output_of("plan") == """
       #  device  payment  theme  why
       9  Redmi   Cash     Light  adds 1 pair
      10  Pixel   Cash     Dark   adds 1 pair

      If these all pass, 0 pairs will be missing.

      """
  })
}

test "status and plan say what expires next, and nothing is renewed early" with scenarios {
  rows = [
    row("Pixel, English, UPI", :passed, "2024-02-23"),
    row("Pixel, Hindi, Card", :passed, "2024-02-23"),
    row("Redmi, English, Card", :passed, "2024-02-26"),
    row("Redmi, Hindi, UPI", :passed, "2024-02-26"),
    row("Redmi, Hindi, UPI", :passed, "2024-02-01"),
  ]
  with_factors(
    two_of_each + "expire: 7 days for checkout\nexpire: 30 days\nfeature checkout: payment",
    () => {
      write_history(rows)
      next = "Next to expire: 4 pairs on 2024-03-01.\n"
      expect output_of("status --date 2024-02-29")
        == "Covered 12 of 12 pairs, with 0 missing.\n{next}\nNo outcomes are awaited.\n"
      expect output_of("status --date 2024-03-01") == """
        Covered 8 of 12 pairs, with 4 missing.
          4 expired
        Next to expire: 4 pairs on 2024-03-04.

        No outcomes are awaited.

        """

      // What was planned ahead is withdrawn on a day when it isn't due yet.
      expect output_of("plan --date 2024-03-01").ends_with("0 pairs will be missing.\n")
      expect output_of("plan --date 2024-02-29")
        == "Withdrawn: 6-7.\n\nNothing to assign: every pair is covered.\n{next}"
    },
  )
}

test "a failure says when it will be retested, and then that it's due" with scenarios {
  varies = Purpose.variation(2)
  rows = [
    row("Pixel, Hindi, UPI", :passed, "2024-01-05"),
    row("Pixel, Hindi, Card", :failed, "2024-03-01"),
    row("Redmi, Hindi, Card", :passed, "2024-03-02", purpose: varies),
    row("Pixel, English, Card", :passed, "2024-03-02", purpose: varies),
    row("Pixel, Hindi, UPI", :failed, "2024-03-02", purpose: varies),
  ]
  known = """
    Covered 6 of 12 pairs, with 6 missing.
      3 not tried
      2 failed when last tried
      1 waiting for a fix
    Next to expire: 6 pairs on 2024-04-01.

    Failure #2: device=Pixel, language=Hindi, payment=Card
      #3 passed with device=Redmi
      #4 passed with language=English
      #5 failed with payment=UPI
      Suspects: device=Pixel, language=Hindi
    """

  end = "\n\nNo outcomes are awaited.\n"
  with_factors(two_of_each + "expire: 30 days", () => {
    write_history(rows)
    expect output_of("status --date 2024-03-30")
      == "{known}\n  No variations are left. It will be retested after a change, or on 2024-03-31.{end}"
    expect output_of("status --date 2024-03-31")
      == "{known}\n  Due for a retest, as its result has expired.{end}"
    _ = output_of("changed payment")
    expect output_of("status --date 2024-03-31")
      .ends_with("  Due for a retest, after a change.{end}")
  })
}

test "a plan renews an expired failure and an expired pass" with scenarios {
  factors = "factor device: Pixel, Redmi\nfactor language: English, Hindi\nexpire: 7 days\n"
  with_factors(factors, () => {
    write_history([
      row("Pixel, Hindi", :failed, "2024-03-01"),
      row("Redmi, English", :passed, "2024-03-01"),
      row("Redmi, Hindi", :passed, "2024-03-02", purpose: :variation(1)),
      row("Pixel, English", :passed, "2024-03-02", purpose: :variation(1)),
    ])
    expect output_of("plan --date 2024-03-07") == """
      Nothing to assign: 1 pair must wait for equipment or a fix.
      Next to expire: 1 pair on 2024-03-08.

      """
    expect output_of("plan --date 2024-03-08") == """
      #  device  language  why
      5  Pixel   Hindi     retests #1
      6  Redmi   English   adds 1 pair

      If these all pass, 0 pairs will be missing.

      """
  })
}

test "a pair that went down with a retest gets its own setup above the next one" with scenarios {
  varies = Purpose.variation(1)
  changed: List<Text> = ["payment"]
  rows = [
    row("Redmi, Hindi, Card", :failed, changed: changed),
    row("Pixel, Hindi, Card", :passed, purpose: varies, changed: changed),
    row("Redmi, English, Card", :passed, purpose: varies, changed: changed),
    row("Redmi, Hindi, UPI", :failed, purpose: varies),
    row("Redmi, English, UPI", :passed),
    row("Pixel, Hindi, UPI", :passed),
    row("Redmi, Hindi, Card", :failed, purpose: :retest(1), changed: changed),
    row("Pixel, Hindi, Card", :passed),
    row("Pixel, English, Card", :passed),
  ]
  with_factors(two_of_each, () => {
    write_history(rows)
    expect output_of("plan") == """
       #  device  language  payment  why
      10  Redmi   English   Card     adds 1 pair
      11  Redmi   Hindi     Card     retests #1

      If these all pass, 0 pairs will be missing.

      """
  })
}

test "entering old outcomes again makes none younger, and each pair expires by itself"
    with scenarios {
  lines = "expire: 7 days for device=Pixel, payment=Card\nexpire: 4 days for language=Hindi"
  rows = [
    row("Pixel, English, UPI", :passed),
    row("Pixel, Hindi, Card", :passed, "2024-03-01", changed: ["language"]),
    row("Redmi, English, Card", :passed, "2024-03-01"),
    row("Redmi, Hindi, UPI", :open),
  ]
  with_factors(two_of_each + lines, () => {
    write_history(rows)
    expect output_of("record --passed 1-4 --date 2024-03-05")
      == "Recorded. No outcomes are awaited.\n"
    expect output_of("missing --date 2024-03-08") == """
      device=Pixel      language=English  expired (#1)
      device=Pixel      language=Hindi    lapsed after a change (#2)
      device=Pixel      payment=UPI       expired (#1)
      device=Pixel      payment=Card      expired (#2)
      device=Redmi      payment=Card      expired (#3)
      language=English  payment=Card      expired (#3)
      language=Hindi    payment=Card      lapsed after a change (#2)

      """
    expect output_of("status --date 2024-03-08").starts_with(
      "Covered 5 of 12 pairs, with 7 missing.\n  2 lapsed after a change\n  5 expired\n"
    )
  })
}

test "a change marks what has expired too, but counts only what was covered on its date"
    with scenarios {
  rows = [
    row("Pixel, English, UPI", :passed, "2024-03-01"),
    row("Redmi, Hindi, Card", :passed, "2024-03-20"),
  ]
  with_factors(two_of_each + "expire: 7 days", () => {
    write_history(rows)
    expect output_of("changed device --date 2024-03-08")
      == "Evidence lapsed for 2 pairs. Covered 1 of 12 pairs, with 11 missing.\n"
    expect output_of("status --date 2024-03-07").starts_with("Covered 2 of 12 pairs")
  })
}

test "age is judged on the machine's local date, which is needed only for lifetimes"
    with scenarios {
  with_factors(two_of_each + "expire: 7 days", () => {
    write_history([row("Pixel, English, UPI", :passed, "2024-03-01")])
    set_clock(march(7), hour: 20)
    expect output_of("status").starts_with("Covered 3 of")
    expect output_of("TZ=IST-5:30 status").starts_with("Covered 0 of")
    expect run_command("TZ=Nowhere/Land status").exit_code == 1
    expect output_of("TZ=Nowhere/Land status --date 2024-03-07").starts_with("Covered 3 of")
    write_file("factors.txt", shop)
    expect output_of("TZ=Nowhere/Land status") == output_of("status")
  })
}

test "a lifetime of no days is refused by its line" with scenarios {
  factors = "factor device: Pixel, Redmi\nfactor language: English, Hindi\n"
    + "expire: 1 day for device\nexpire: 0 days\n"
  with_factors(factors, () => {
    expect run_command("status --date 2024-03-08")
      == refused("factors.txt, line 4: '0' isn't a whole number of days from 1 to 9999")
  })
}

const phones = """
  factor device: Pixel, Redmi, iPhone
  factor language: English, Hindi
  factor payment: UPI, Card

  """

// Runs the scene with the three phones, these further lines and a sheet of two setups.
fn with_sheet(lines: Str, scene: fn()) {
  with_factors(phones + lines, () => {
    write_history([row("Pixel, English, UPI", :open), row("Redmi, Hindi, Card", :open)])
    scene()
  })
}

test "a swapped setup is planned, swapped and recorded like any other" with scenarios {
  with_sheet("", () => {
    set_clock(march(9))
    expect output_of("swap 1 device=iPhone")
      == "Swapped #1 for #3: device=iPhone, language=English, payment=UPI\n"
    expect output_of("plan -n 2") == """
      #  device  language  payment  why
      2  Redmi   Hindi     Card     adds 3 pairs
      3  iPhone  English   UPI      adds 3 pairs

      If these all pass, 10 pairs will be missing.

      """
    expect output_of("swap 3 payment=Card device=Pixel")
      == "Swapped #3 for #4: device=Pixel, language=English, payment=Card\n"
    expect run_command("record --passed 1-2")
      == refused("assignment 1 is marked withdrawn (--amend changes that), so nothing was recorded")
    expect output_of("record --passed 2,4 --date 2024-03-01")
      == "Recorded. No outcomes are awaited.\n"
    expect output_of("missing") == """
      device=Pixel      language=Hindi    not tried
      device=Redmi      language=English  not tried
      device=iPhone     language=English  not tried
      device=iPhone     language=Hindi    not tried
      device=Pixel      payment=UPI       not tried
      device=Redmi      payment=UPI       not tried
      device=iPhone     payment=UPI       not tried
      device=iPhone     payment=Card      not tried
      language=English  payment=UPI       not tried
      language=Hindi    payment=UPI       not tried

      """
    expect run_command("swap 4 device=iPhone")
      == refused("assignment 4 is marked passed, so nothing was swapped")
    expect saved_states() == [State.withdrawn, :passed, :withdrawn, :passed]
  })
}

test "a swap that can't be made says why, and changes nothing" with scenarios {
  with_sheet("forbid: device=iPhone, payment=Card", () => {
    before = read_file("history.json")
    for (arguments, why) in [
      ("3 device=iPhone", "there's no assignment 3"),
      ("0 device=iPhone", "there's no assignment 0"),
      ("-9223372036854775808 device=iPhone", "there's no assignment -9223372036854775808"),
      (
        "2 language=English device=Nokia",
        "device has no value 'Nokia' (its values are Pixel, Redmi, iPhone)",
      ),
      ("1 os=iOS", "there's no factor 'os' (the factors are device, language, payment)"),
      ("1 iPhone", "expected FACTOR=VALUE, but found 'iPhone'"),
      ("1 'payment!=UPI'", "expected FACTOR=VALUE with one value, but found 'payment!=UPI'"),
      ("1 device=iPhone 'device = iPhone'", "device is given twice"),
      ("1 device=Pixel payment=UPI", "no value would differ from assignment 1's"),
      ("2 device=iPhone", "the new setup would have a forbidden combination"),
      (
        "2 device=Pixel language=English payment=UPI",
        "the new setup is already on the sheet as #1",
      ),
    ] {
      expect run_command("swap {arguments}") == refused("{why}, so nothing was swapped")
    }

    write_file("factors.txt", "{phones}unavailable: device=iPhone")
    expect run_command("swap 1 device=iPhone")
      == refused("the new setup would need unavailable equipment, so nothing was swapped")
    write_file("factors.txt", "{phones}factor network: WiFi, 4G")
    expect run_command("swap 1 device=iPhone")
      == refused("the new setup would lack a listed value for some factor, so nothing was swapped")

    write_file("factors.txt", phones)
    expect read_file("history.json") == before
    expect output_of("status")
      == "Covered 0 of 16 pairs, with 16 missing.\n  16 not tried\n\nAwaiting outcomes: 1-2.\n"
  })
}

test "a swap has to serve the old assignment's purpose, as of its date" with scenarios {
  rows = [
    row("Pixel, Hindi, UPI", :failed, "2024-03-01"),
    row("Redmi, English, Card", :passed, "2024-03-01"),
    row("Pixel, Hindi, UPI", :open, purpose: :retest(1)),
    row("Pixel, Hindi, Card", :open, purpose: :variation(1)),
    row("Redmi, English, UPI", :open),
  ]
  with_factors(two_of_each + "expire: 7 days", () => {
    write_history(rows)
    expect run_command("swap 3 device=Redmi")
      == refused("the new setup wouldn't be a retest of failure #1, so nothing was swapped")
    expect run_command("swap 4 device=Redmi language=English")
      == refused("the new setup wouldn't be a variation of failure #1, so nothing was swapped")
    expect run_command("swap 5 payment=Card --date 2024-03-07") == refused(
      "each pair of the new setup is covered or already on the sheet, so nothing was swapped"
    )
    expect output_of("swap 5 payment=Card --date 2024-03-08")
      == "Swapped #5 for #6: device=Redmi, language=English, payment=Card\n"
  })
}

test "reprinting the sheet keeps a variation whose phone was swapped" with scenarios {
  varies = Purpose.variation(1)
  rows = [
    row("Pixel, Hindi, Card", :failed),
    row("iPhone, Hindi, Card", :open, purpose: varies),
    row("Pixel, English, Card", :open, purpose: varies),
    row("Pixel, Hindi, UPI", :open, purpose: varies),
  ]
  with_factors(phones, () => {
    write_history(rows)
    expect output_of("swap 4 device=Redmi")
      == "Swapped #4 for #5: device=Redmi, language=Hindi, payment=UPI\n"
    expect output_of("plan -n 3") == """
      #  device  language  payment  why
      2  iPhone  Hindi     Card     varies #1: device
      3  Pixel   English   Card     varies #1: language
      5  Redmi   Hindi     UPI      varies #1: device, payment

      If these all pass, 7 pairs will be missing.

      """
    expect output_of("record --passed 2-3,5 --date 2024-03-01")
      == "Recorded. No outcomes are awaited.\n"
  })
}

test "a swap prints the factors in the order that the file has now" with scenarios {
  with_sheet("", () => {
    write_file("factors.txt", phones.lines().reversed().join("\n"))
    expect output_of("swap 2 'device = iPhone'")
      == "Swapped #2 for #3: payment=Card, language=Hindi, device=iPhone\n"
  })
}

test "a swap needs a number, values and a sheet, and the help shows it" with scenarios {
  with_factors(shop, () => {
    for arguments in ["", "1", "device=iPhone", "device=iPhone language=Hindi"] {
      expect run_command("swap {arguments}").exit_code == 2
    }

    expect run_command("swap 1 device=iPhone")
      == refused("there's no assignment 1, so nothing was swapped")
    expect read_file("history.json") is none
    expect output_of("--help").contains("swap NUMBER FACTOR=VALUE...")
  })
}

table Rival | arguments: Str {
  same      | "swap 1 payment=Card"
  converge  | "swap 2 device=iPhone language=English payment=UPI"
  other     | "swap 2 device=Pixel"
  pass      | "record --passed 1"
  plan      | "plan -n 3"
  change    | "changed device"
}

test "a swap and another command at once act as if one ran after the other" with scenarios {
  with_sheet("", () => check_concurrent("swap 1 device=iPhone", each(Rival.all).arguments))
}

test "whatever fails, a swap is made whole or not at all" with scenarios {
  with_sheet("", () => check_all_or_nothing("swap 1 device=iPhone"))
}

// Returns the lines that aren't blank, with one space between columns.
fn lines_of(output: Str) -> List<Text> {
  output.lines().filter(line => not line.is_blank()).map(line => line.words().list().join(" "))
}

fn pairs(count: Int) -> Text { count.with_noun("pair", "pairs") }

fn expected_headline(world: World) -> Text {
  total = world.possible_pairs().size
  missing = world.missing_pairs().size
  "Covered {total - missing} of {pairs(total)}, with {missing} missing."
}

fn expected_sheet(world: World, history: History) -> List<Text> {
  var missing = world.missing_pairs(), lines = List<Text>()
  for index, run in world.runs {
    if run.state is not :open { continue }
    added_count = pairs_in(run.setup).count(pair => missing.has(pair))
    missing = missing.difference(Set.of(pairs_in(run.setup)))
    why = match history.assignments[index].purpose {
      :cover => "adds {pairs(added_count)}"
      :retest(number) => "retests #{number}"
      :variation(number) => {
        dropped = world.listed_in(world.runs[number - 1]).filter(name => not run.setup.has(name))
        "varies #{number}: {dropped.map(name => name[..1]).join(", ")}"
      }
    }

    lines.push("{index + 1} {run.setup.map(name => name[2..]).join(" ")} {why}")
  }

  if lines.is_empty() and missing.is_empty() {
    return ["Nothing to assign: every pair is covered."] + world.next_to_expire()
  }

  if lines.is_empty() {
    return ["Nothing to assign: {pairs(missing.size)} must wait for equipment or a fix."]
      + world.next_to_expire()
  }

  lines.insert(0, "# {factor_names[..world.factor_count].join(" ")} why")
  lines + ["If these all pass, {pairs(missing.size)} will be missing."]
}

fn check_reports(world: World) {
  gaps = world.gaps()
  rows: List<Text> = gaps.map(((one, other), (reason, last)) => {
    "{one} {other} {reason}{last.map(number => " (#{number})") else ""}"
  })

  listing = output_of("missing")
  expect lines_of(listing.replace("waiting for a fix", "failed when last tried")).sorted()
    == if rows.is_empty() { ["No pairs are missing."] } else { rows.sorted() }

  status = lines_of(output_of("status"))
  expect status[0] == expected_headline(world)
  expect status.filter(line => line.starts_with("Next to expire")) == world.next_to_expire()
  for reason in Reason.all {
    count = listing.count(reason.label)
    expect status.filter(line => line.ends_with(reason.label))
      == if count == 0 { [] } else { ["{count} {reason.label}"] }
  }
}

// Enters each outcome that `now` has and `was` doesn't, in one command.
fn enter_outcomes(was: World, now: World) {
  var options = List<Text>()
  for index, run in now.runs {
    if run.state == was.runs[index].state { continue }
    options.push("--{run.state.name} {index + 1}")
    if was.runs[index].state is not :open { options.push("--amend") }
  }

  if not options.is_empty() { _ = output_of("record {options.join(" ")}") }
}

fn enter_swap(was: World, now: World, number: Int, given: [Value]) {
  result = run_command("swap {number} {given.map(value => value.name()).join(" ")}")
  if now.runs.get(was.runs.size) is some(run) {
    expect result == CommandResult {
      stdout: "Swapped #{number} for #{now.runs.size}: {run.setup.join(", ")}\n",
    }
  } else {
    expect result.exit_code == 1 and result.stdout == "" and result.stderr != ""
  }
}

fn enter_change(was: World, now: World, name: Str) {
  lapsed_count = now.missing_pairs().size - was.missing_pairs().size
  expect output_of("changed {name}")
    == "Evidence lapsed for {pairs(lapsed_count)}. {expected_headline(now)}\n"
}

// Takes the step in the model, and then as the lead would.
fn take_step(edit world: World, edit history: History, step: Step) {
  if step is :day(size, _) { take_step(edit world, edit history, :plan(size)) }
  was = copy world
  world.apply(edit history, step)
  write_file("factors.txt", world.factors_text())
  set_clock(march(world.today))
  match step {
    :plan(size) => expect lines_of(output_of("plan -n {size}"))
        .filter(line => not line.starts_with("Withdrawn: "))
      == expected_sheet(world, history)
    :swap(position, given) => enter_swap(was, world, was.number_at(position), given)
    :day(_, _) | :amend(_, _) => enter_outcomes(was, world)
    :change_value(value) => if value.factor < world.factor_count {
      enter_change(was, world, value.name())
    }
    :change_factor(factor) => if factor < world.factor_count {
      enter_change(was, world, factor_names[factor])
    }
    :redate(_, _) => for index, run in world.runs {
      if run.day is some(day) and run.day != was.runs[index].day {
        _ = output_of("record --amend --{run.state.name} {index + 1} --date {march(day)}")
      }
    }
    :lose_dates => save_history(history)
    :forbid(_, _) | :lift_rule | :toggle_equipment(_) | :toggle_last_factor => {}
    :expire(_, _) | :lift_lifetime | :wait(_) | :go_back(_) => {}
  }
}

type Steps = List<Step> where it.size <= 20

test "what the commands save and print agrees with the plain model at each step" (steps: Steps)
    with scenarios {
  set_time_limit(120s)
  scenarios.run(main, autostart: false, () => {
    var world = World {}, history = History {}
    for step in steps {
      take_step(edit world, edit history, step)
      expect saved_history() == history

      // The commands refuse such a factors.txt, as a test above shows.
      if world.allowed_setups().is_empty() { return }
      check_reports(world)
    }
  })
}
