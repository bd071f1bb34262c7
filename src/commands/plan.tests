// The sheets that `plan` prints.
import server/scenarios
import ../helpers { shopping_app, two_of_each }
import ../history { Purpose }
import ../main { output_of, row, saved_states, shop, with_factors, write_history }

test "outcomes carry over from one day's plan to the next" with scenarios {
  with_factors(shop, () => {
    sheet = output_of("plan -n 3")
    expect sheet.lines().size == 6 and output_of("plan -n 3") == sheet
    expect output_of("record --passed 1 --blocked 2") == "Recorded. Awaiting outcomes: 3.\n"
    expect output_of("status").starts_with("Covered 3 of 11 pairs, with 8 missing.")
    expect output_of("plan").ends_with("If these all pass, 0 pairs will be missing.\n")
    expect output_of("plan -n 1").starts_with("Withdrawn: 4-")
  })
}

test "a day on which everything is blocked doesn't add to the work" with scenarios {
  with_factors(shopping_app(), () => {
    _ = output_of("plan")
    _ = output_of("record --blocked 1-20")
    expect not output_of("status").contains("Blocked again and again")

    _ = output_of("plan")
    _ = output_of("record --passed 21-40")

    // Those 22 need the unavailable device.
    expect output_of("plan").ends_with("If these all pass, 22 pairs will be missing.\n")
    expect saved_states().size <= 20 + 34  // It takes 31 with no outage.
  })
}

test "a pair that went down with a retest gets its own setup above the next one" with scenarios {
  varies = Purpose.variation(1)
  changed: List<Text> = ["payment"]
  rows = [
    row("Redmi, Hindi, Card", :failed, changed: changed),
    row("Pixel, Hindi, Card", :passed, purpose: varies, changed: changed),
    row("Redmi, English, Card", :passed, purpose: varies, changed: changed),
    row("Redmi, Hindi, UPI", :failed, purpose: varies),
    row("Redmi, English, UPI", :passed),
    row("Pixel, Hindi, UPI", :passed),
    row("Redmi, Hindi, Card", :failed, purpose: :retest(1), changed: changed),
    row("Pixel, Hindi, Card", :passed),
    row("Pixel, English, Card", :passed),
  ]
  with_factors(two_of_each, () => {
    write_history(rows)
    expect output_of("plan") == """
       #  device  language  payment  why
      10  Redmi   English   Card     adds 1 pair
      11  Redmi   Hindi     Card     retests #1

      If these all pass, 0 pairs will be missing.

      """
  })
}

test "a plan that withdraws the whole sheet says so, and what the pairs wait for" with scenarios {
  factors = "factor device: Pixel, Redmi\nfactor language: English, Hindi\n"
  with_factors("{factors}unavailable: device=Redmi", () => {
    write_history([
      row("Pixel, English", :passed),
      row("Pixel, Hindi", :passed),
      row("Redmi, English", :open),
      row("Redmi, Hindi", :open),
    ])
    expect output_of("plan")
      == "Withdrawn: 3-4.\n\nNothing to assign: 2 pairs must wait for equipment or a fix.\n"
  })
}
