// Swapping values into an open assignment.
import server/scenarios {
  check_all_or_nothing, check_concurrent, read_file, run_command, write_file,
}
import ../helpers { march, two_of_each }
import ../history { Purpose, State }
import ../main {
  output_of, refused, row, saved_states, set_clock, shop, with_factors, write_history,
}

const phones = """
  factor device: Pixel, Redmi, iPhone
  factor language: English, Hindi
  factor payment: UPI, Card

  """

// Runs the scene with the three phones, these further lines and a sheet of two setups.
fn with_sheet(lines: Str, scene: fn()) {
  with_factors(phones + lines, () => {
    write_history([row("Pixel, English, UPI", :open), row("Redmi, Hindi, Card", :open)])
    scene()
  })
}

test "a swapped setup is planned, swapped and recorded like any other" with scenarios {
  with_sheet("", () => {
    set_clock(march(9))
    expect output_of("swap 1 device=iPhone")
      == "Swapped #1 for #3: device=iPhone, language=English, payment=UPI\n"
    expect output_of("plan -n 2") == """
      #  device  language  payment  why
      2  Redmi   Hindi     Card     adds 3 pairs
      3  iPhone  English   UPI      adds 3 pairs

      If these all pass, 10 pairs will be missing.

      """
    expect output_of("swap 3 payment=Card device=Pixel")
      == "Swapped #3 for #4: device=Pixel, language=English, payment=Card\n"
    expect run_command("record --passed 1-2")
      == refused("assignment 1 is marked withdrawn (--amend changes that), so nothing was recorded")
    expect output_of("record --passed 2,4 --date 2024-03-01")
      == "Recorded. No outcomes are awaited.\n"
    expect output_of("missing") == """
      device=Pixel      language=Hindi    not tried
      device=Redmi      language=English  not tried
      device=iPhone     language=English  not tried
      device=iPhone     language=Hindi    not tried
      device=Pixel      payment=UPI       not tried
      device=Redmi      payment=UPI       not tried
      device=iPhone     payment=UPI       not tried
      device=iPhone     payment=Card      not tried
      language=English  payment=UPI       not tried
      language=Hindi    payment=UPI       not tried

      """
    expect run_command("swap 4 device=iPhone")
      == refused("assignment 4 is marked passed, so nothing was swapped")
    expect saved_states() == [State.withdrawn, :passed, :withdrawn, :passed]
  })
}

test "a swap that can't be made says why, and changes nothing" with scenarios {
  with_sheet("forbid: device=iPhone, payment=Card", () => {
    before = read_file("history.json")
    for (arguments, why) in [
      ("3 device=iPhone", "there's no assignment 3"),
      ("0 device=iPhone", "there's no assignment 0"),
      ("-9223372036854775808 device=iPhone", "there's no assignment -9223372036854775808"),
      (
        "2 language=English device=Nokia",
        "device has no value 'Nokia' (its values are Pixel, Redmi, iPhone)",
      ),
      ("1 os=iOS", "there's no factor 'os' (the factors are device, language, payment)"),
      ("1 iPhone", "expected FACTOR=VALUE, but found 'iPhone'"),
      ("1 'payment!=UPI'", "expected FACTOR=VALUE with one value, but found 'payment!=UPI'"),
      ("1 device=iPhone 'device = iPhone'", "device is given twice"),
      ("1 device=Pixel payment=UPI", "no value would differ from assignment 1's"),
      ("2 device=iPhone", "the new setup would have a forbidden combination"),
      (
        "2 device=Pixel language=English payment=UPI",
        "the new setup is already on the sheet as #1",
      ),
    ] {
      expect run_command("swap {arguments}") == refused("{why}, so nothing was swapped")
    }

    write_file("factors.txt", "{phones}unavailable: device=iPhone")
    expect run_command("swap 1 device=iPhone")
      == refused("the new setup would need unavailable equipment, so nothing was swapped")
    write_file("factors.txt", "{phones}factor network: WiFi, 4G")
    expect run_command("swap 1 device=iPhone")
      == refused("the new setup would lack a listed value for some factor, so nothing was swapped")

    write_file("factors.txt", phones)
    expect read_file("history.json") == before
    expect output_of("status")
      == "Covered 0 of 16 pairs, with 16 missing.\n  16 not tried\n\nAwaiting outcomes: 1-2.\n"
  })
}

test "a swap has to serve the old assignment's purpose, as of its date" with scenarios {
  rows = [
    row("Pixel, Hindi, UPI", :failed, "2024-03-01"),
    row("Redmi, English, Card", :passed, "2024-03-01"),
    row("Pixel, Hindi, UPI", :open, purpose: :retest(1)),
    row("Pixel, Hindi, Card", :open, purpose: :variation(1)),
    row("Redmi, English, UPI", :open),
  ]
  with_factors(two_of_each + "expire: 7 days", () => {
    write_history(rows)
    expect run_command("swap 3 device=Redmi")
      == refused("the new setup wouldn't be a retest of failure #1, so nothing was swapped")
    expect run_command("swap 4 device=Redmi language=English")
      == refused("the new setup wouldn't be a variation of failure #1, so nothing was swapped")
    expect run_command("swap 5 payment=Card --date 2024-03-07") == refused(
      "each pair of the new setup is covered or already on the sheet, so nothing was swapped"
    )
    expect output_of("swap 5 payment=Card --date 2024-03-08")
      == "Swapped #5 for #6: device=Redmi, language=English, payment=Card\n"
  })
}

test "reprinting the sheet keeps a variation whose phone was swapped" with scenarios {
  varies = Purpose.variation(1)
  rows = [
    row("Pixel, Hindi, Card", :failed),
    row("iPhone, Hindi, Card", :open, purpose: varies),
    row("Pixel, English, Card", :open, purpose: varies),
    row("Pixel, Hindi, UPI", :open, purpose: varies),
  ]
  with_factors(phones, () => {
    write_history(rows)
    expect output_of("swap 4 device=Redmi")
      == "Swapped #4 for #5: device=Redmi, language=Hindi, payment=UPI\n"
    expect output_of("plan -n 3") == """
      #  device  language  payment  why
      2  iPhone  Hindi     Card     varies #1: device
      3  Pixel   English   Card     varies #1: language
      5  Redmi   Hindi     UPI      varies #1: device, payment

      If these all pass, 7 pairs will be missing.

      """
    expect output_of("record --passed 2-3,5 --date 2024-03-01")
      == "Recorded. No outcomes are awaited.\n"
  })
}

test "a swap prints the factors in the order that the file has now" with scenarios {
  with_sheet("", () => {
    write_file("factors.txt", phones.lines().reversed().join("\n"))
    expect output_of("swap 2 'device = iPhone'")
      == "Swapped #2 for #3: payment=Card, language=Hindi, device=iPhone\n"
  })
}

test "a swap needs a number, values and a sheet, and the help shows it" with scenarios {
  with_factors(shop, () => {
    for arguments in ["", "1", "device=iPhone", "device=iPhone language=Hindi"] {
      expect run_command("swap {arguments}").exit_code == 2
    }

    expect run_command("swap 1 device=iPhone")
      == refused("there's no assignment 1, so nothing was swapped")
    expect read_file("history.json") is none
    expect output_of("--help").contains("swap NUMBER FACTOR=VALUE...")
  })
}

table Rival | arguments: Str {
  same      | "swap 1 payment=Card"
  converge  | "swap 2 device=iPhone language=English payment=UPI"
  other     | "swap 2 device=Pixel"
  pass      | "record --passed 1"
  plan      | "plan -n 3"
  change    | "changed device"
}

test "a swap and another command at once act as if one ran after the other" with scenarios {
  with_sheet("", () => check_concurrent("swap 1 device=iPhone", each(Rival.all).arguments))
}

test "whatever fails, a swap is made whole or not at all" with scenarios {
  with_sheet("", () => check_all_or_nothing("swap 1 device=iPhone"))
}

test "a plan keeps a swapped variation from a history that doesn't record swaps" with scenarios {
  with_factors(two_of_each, () => {
    write_history([
      row("Pixel, Hindi, Card", :failed),
      row("Pixel, Hindi, UPI", :withdrawn, purpose: :variation(1)),
      row("Redmi, Hindi, UPI", :open, purpose: :variation(1)),
    ])
    expect output_of("plan -n 1") == """
      #  device  language  payment  why
      3  Redmi   Hindi     UPI      varies #1: device, payment

      If these all pass, 9 pairs will be missing.

      """
  })
}

test "a swap is refused if a value that it keeps is forbidden with 'any other' value"
    with scenarios {
  with_factors(shop.replace("Hindi, Telugu", "English, Hindi"), () => {
    write_history([row("iPhone, Hindi, Apple Pay", :open)])
    expect run_command("swap 1 device=Pixel")
      == refused("the new setup would have a forbidden combination, so nothing was swapped")
  })
}
