// Letting evidence lapse after a change.
import server/scenarios { run_command, write_file }
import ../main { output_of, refused, shop, with_factors }

test "a change lets evidence lapse, and the next plan makes up for it" with scenarios {
  with_factors(shop, () => {
    count = output_of("plan").lines().size - 3
    _ = output_of("record --passed 1-{count}")
    expect output_of("plan") == "Nothing to assign: every pair is covered.\n"
    expect run_command("changed checkout login") == refused("there's no feature or factor 'login'")
    expect output_of("changed checkout")
      == "Evidence lapsed for 7 pairs. Covered 4 of 11 pairs, with 7 missing.\n"
    expect output_of("changed 'device = Pixel' payment")
      == "Evidence lapsed for 2 pairs. Covered 2 of 11 pairs, with 9 missing.\n"
    expect output_of("plan").ends_with("If these all pass, 0 pairs will be missing.\n")

    // What was planned before a change is planned afresh.
    _ = output_of("changed language")
    expect output_of("plan").starts_with("Withdrawn: {count + 1}-")
  })
}

test "a change acts on each name that it's given, and each value of a feature" with scenarios {
  // Both have one value of each factor, which leaves just 3 pairs untouched.
  change = each("changed app", "changed device=Pixel language=Hindi 'payment=Apple Pay'")
  with_factors("{shop}feature app: device=Pixel, language=Hindi, payment!=UPI", () => {
    count = output_of("plan").lines().size - 3
    _ = output_of("record --passed 1-{count}")
    expect output_of(change)
      == "Evidence lapsed for 8 pairs. Covered 3 of 11 pairs, with 8 missing.\n"
    expect output_of("status")
      .starts_with("Covered 3 of 11 pairs, with 8 missing.\n  8 lapsed after a change\n")
  })
}

test "a change to 'any other' value counts for one that's off the list for a while" with scenarios {
  with_factors(shop, () => {
    count = output_of("plan").lines().size - 3
    _ = output_of("record --passed 1-{count}")
    write_file("factors.txt", "{shop.replace(", Telugu", "")}feature fonts: language!=Hindi")
    _ = output_of("changed fonts")
    write_file("factors.txt", shop)
    expect output_of("status")
      .starts_with("Covered 7 of 11 pairs, with 4 missing.\n  4 lapsed after a change\n")
  })
}
