// How the commands read factors.txt, and refuse one.
import server/scenarios { run_command, write_file }
import ../main { lines_of, output_of, refused, shop, with_factors }

test "a forbidden pair isn't counted" with scenarios {
  with_factors(shop, () => {
    expect output_of("status")
      == "Covered 0 of 11 pairs, with 11 missing.\n  11 not tried\n\nNo outcomes are awaited.\n"
  })
}

test "a factors file that can't be used is refused" with scenarios {
  with_factors("{shop}forbid: device=Nokia", () => {
    expect run_command("status")
      == refused("factors.txt, line 6: device has no value 'Nokia' (its values are Pixel, iPhone)")

    write_file("factors.txt", "{shop}forbid: device=iPhone\nforbid: payment=UPI")
    expect run_command("status") == refused("factors.txt: every setup is forbidden")
  })
}

test "a lone carriage return ends a comment, and counts as a line" with scenarios {
  factors = "factor device: Pixel, iPhone\nfactor payment: Card, Apple Pay\n"
    + "# Apple only\rforbid: device=Pixel, payment=Apple Pay\n"
  with_factors(factors, () => {
    expect output_of("missing") == """
      device=Pixel   payment=Card       not tried
      device=iPhone  payment=Card       not tried
      device=iPhone  payment=Apple Pay  not tried

      """
    expect not lines_of(output_of("plan")).any(line => line.contains("Pixel Apple Pay"))

    write_file(
      "factors.txt",
      "factor device: Pixel, iPhone\r\nfactor payment: Card, Apple Pay\r\r"
        + "# Apple only\nforbid: device=Nokia\r",
    )
    expect run_command("plan")
      == refused("factors.txt, line 5: device has no value 'Nokia' (its values are Pixel, iPhone)")
  })
}

test "a lifetime of no days is refused by its line" with scenarios {
  factors = "factor device: Pixel, Redmi\nfactor language: English, Hindi\n"
    + "expire: 1 day for device\nexpire: 0 days\n"
  with_factors(factors, () => {
    expect run_command("status --date 2024-03-08")
      == refused("factors.txt, line 4: '0' isn't a whole number of days from 1 to 9999")
  })
}
