// How each command treats results that expire.
import server/scenarios { run_command, write_file }
import ../helpers { march, two_of_each }
import ../history { Purpose }
import ../main { output_of, row, set_clock, shop, with_factors, write_history }

test "status and plan say what expires next, and nothing is renewed early" with scenarios {
  rows = [
    row("Pixel, English, UPI", :passed, "2024-02-23"),
    row("Pixel, Hindi, Card", :passed, "2024-02-23"),
    row("Redmi, English, Card", :passed, "2024-02-26"),
    row("Redmi, Hindi, UPI", :passed, "2024-02-26"),
    row("Redmi, Hindi, UPI", :passed, "2024-02-01"),
  ]
  lines = "expire: 7 days for checkout\nexpire: 30 days\nfeature checkout: payment"
  with_factors(two_of_each + lines, () => {
    write_history(rows)
    next = "Next to expire: 4 pairs on 2024-03-01.\n"
    expect output_of("status --date 2024-02-29")
      == "Covered 12 of 12 pairs, with 0 missing.\n{next}\nNo outcomes are awaited.\n"
    expect output_of("status --date 2024-03-01") == """
      Covered 8 of 12 pairs, with 4 missing.
        4 expired
      Next to expire: 4 pairs on 2024-03-04.

      No outcomes are awaited.

      """

    // What was planned ahead is withdrawn on a day when it isn't due yet.
    expect output_of("plan --date 2024-03-01").ends_with("0 pairs will be missing.\n")
    expect output_of("plan --date 2024-02-29")
      == "Withdrawn: 6-7.\n\nNothing to assign: every pair is covered.\n{next}"
  })
}

test "a failure says when it will be retested, and then that it's due" with scenarios {
  varies = Purpose.variation(2)
  rows = [
    row("Pixel, Hindi, UPI", :passed, "2024-01-05"),
    row("Pixel, Hindi, Card", :failed, "2024-03-01"),
    row("Redmi, Hindi, Card", :passed, "2024-03-02", purpose: varies),
    row("Pixel, English, Card", :passed, "2024-03-02", purpose: varies),
    row("Pixel, Hindi, UPI", :failed, "2024-03-02", purpose: varies),
  ]
  known = """
    Covered 6 of 12 pairs, with 6 missing.
      3 not tried
      2 failed when last tried
      1 waiting for a fix
    Next to expire: 6 pairs on 2024-04-01.

    Failure #2: device=Pixel, language=Hindi, payment=Card
      #3 passed with device=Redmi
      #4 passed with language=English
      #5 failed with payment=UPI
      Suspects: device=Pixel, language=Hindi
    """

  end = "\n\nNo outcomes are awaited.\n"
  with_factors(two_of_each + "expire: 30 days", () => {
    write_history(rows)
    expect output_of("status --date 2024-03-30")
      == "{known}\n  No variations are left. It will be retested after a change, or on 2024-03-31.{end}"
    expect output_of("status --date 2024-03-31")
      == "{known}\n  Due for a retest, as its result has expired.{end}"
    _ = output_of("changed payment")
    expect output_of("status --date 2024-03-31")
      .ends_with("  Due for a retest, after a change.{end}")
  })
}

test "a plan renews an expired failure and an expired pass" with scenarios {
  factors = "factor device: Pixel, Redmi\nfactor language: English, Hindi\nexpire: 7 days\n"
  with_factors(factors, () => {
    write_history([
      row("Pixel, Hindi", :failed, "2024-03-01"),
      row("Redmi, English", :passed, "2024-03-01"),
      row("Redmi, Hindi", :passed, "2024-03-02", purpose: :variation(1)),
      row("Pixel, English", :passed, "2024-03-02", purpose: :variation(1)),
    ])
    expect output_of("plan --date 2024-03-07") == """
      Nothing to assign: 1 pair must wait for equipment or a fix.
      Next to expire: 1 pair on 2024-03-08.

      """
    expect output_of("plan --date 2024-03-08") == """
      #  device  language  why
      5  Pixel   Hindi     retests #1
      6  Redmi   English   adds 1 pair

      If these all pass, 0 pairs will be missing.

      """
  })
}

test "entering old outcomes again makes none younger, and each pair expires by itself"
    with scenarios {
  lines = "expire: 7 days for device=Pixel, payment=Card\nexpire: 4 days for language=Hindi"
  rows = [
    row("Pixel, English, UPI", :passed),
    row("Pixel, Hindi, Card", :passed, "2024-03-01", changed: ["language"]),
    row("Redmi, English, Card", :passed, "2024-03-01"),
    row("Redmi, Hindi, UPI", :open),
  ]
  with_factors(two_of_each + lines, () => {
    write_history(rows)
    expect output_of("record --passed 1-4 --date 2024-03-05")
      == "Recorded. No outcomes are awaited.\n"
    expect output_of("missing --date 2024-03-08") == """
      device=Pixel      language=English  expired (#1)
      device=Pixel      language=Hindi    lapsed after a change (#2)
      device=Pixel      payment=UPI       expired (#1)
      device=Pixel      payment=Card      expired (#2)
      device=Redmi      payment=Card      expired (#3)
      language=English  payment=Card      expired (#3)
      language=Hindi    payment=Card      lapsed after a change (#2)

      """
    expect output_of("status --date 2024-03-08").starts_with(
      "Covered 5 of 12 pairs, with 7 missing.\n  2 lapsed after a change\n  5 expired\n"
    )
  })
}

test "a change marks what has expired too, but counts only what was covered on its date"
    with scenarios {
  rows = [
    row("Pixel, English, UPI", :passed, "2024-03-01"),
    row("Redmi, Hindi, Card", :passed, "2024-03-20"),
  ]
  with_factors(two_of_each + "expire: 7 days", () => {
    write_history(rows)
    expect output_of("changed device --date 2024-03-08")
      == "Evidence lapsed for 2 pairs. Covered 1 of 12 pairs, with 11 missing.\n"
    expect output_of("status --date 2024-03-07").starts_with("Covered 2 of 12 pairs")
  })
}

test "age is judged on the machine's local date, which is needed only for lifetimes"
    with scenarios {
  with_factors(two_of_each + "expire: 7 days", () => {
    write_history([row("Pixel, English, UPI", :passed, "2024-03-01")])
    set_clock(march(7), hour: 20)
    expect output_of("status").starts_with("Covered 3 of")
    expect output_of("TZ=IST-5:30 status").starts_with("Covered 0 of")
    expect run_command("TZ=Nowhere/Land status").exit_code == 1
    expect output_of("TZ=Nowhere/Land status --date 2024-03-07").starts_with("Covered 3 of")
    write_file("factors.txt", shop)
    expect output_of("TZ=Nowhere/Land status") == output_of("status")
  })
}
