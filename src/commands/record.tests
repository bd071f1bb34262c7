// Entering outcomes, and their dates.
import server/scenarios { read_file, run_command, write_file }
import ../helpers { march }
import ../history { State }
import ../main {
  output_of, past_week, refused, row, saved_dates, saved_states, set_clock, shop, with_factors,
  write_history,
}

test "each option saves its own outcome, for every number that it lists" with scenarios {
  with_factors(shop, () => {
    _ = output_of("plan -n 5")
    expect output_of("record --blocked 1,4 --failed 2 --passed 3 --blocked 5")
      == "Recorded. No outcomes are awaited.\n"
    expect saved_states() == [State.blocked, :failed, :passed, :blocked, :blocked]
    _ = output_of("record --amend --failed 1,5 --blocked 2-3 --passed 4")
    expect saved_states() == [State.failed, :blocked, :blocked, :passed, :failed]
  })
}

test "a mistake in the outcomes records none of them" with scenarios {
  with_factors(shop, () => {
    _ = output_of("plan -n 3")
    _ = output_of("record --failed 3")
    before = read_file("history.json")
    expect run_command("record --passed 1-3")
      == refused("assignment 3 is marked failed (--amend changes that), so nothing was recorded")
    expect run_command("record --passed 1,2 --blocked 2")
      == refused("assignment 2 is given two outcomes, so nothing was recorded")
    expect run_command("record --passed 1-9223372036854775807")
      == refused("there's no assignment 9223372036854775807, so nothing was recorded")
    for range in ["2-1", "x", "1-", ""] {
      expect run_command("record --passed 1,{range}")
        == refused("'{range}' isn't a number, or a range such as 1-15")
    }

    expect run_command("record").exit_code == 2 and run_command("plan -n 0").exit_code == 2
    expect read_file("history.json") == before
    expect output_of("record --amend --passed 1-3") == "Recorded. No outcomes are awaited.\n"
  })
}

test "an outcome is dated by the machine's own time zone, and can't be later" with scenarios {
  with_factors(shop, () => {
    set_clock(march(1), hour: 20)
    _ = output_of("plan -n 4")
    _ = output_of("record --passed 1")
    _ = output_of("TZ=IST-5:30 record --failed 2")
    _ = output_of("TZ=IST-5:30 record --blocked 3 --date 2024-03-02")
    expect saved_dates() == [some(march(1)), march(2), march(2), none]
    before = read_file("history.json") else ""
    expect before.contains(`"date": "2024-03-01"`)

    expect run_command("record --passed 4 --date 2024-03-02")
      == refused("2024-03-02 is in the future, so nothing was recorded")
    expect run_command("TZ=Nowhere/Land record --passed 4").exit_code == 1
    expect read_file("history.json") == before
  })
}

test "an outcome's date changes only with both --amend and --date" with scenarios {
  with_factors(shop, () => {
    set_clock(march(9))
    write_file("history.json", past_week)
    _ = output_of("record --amend --passed 2 --blocked 4 --date 2024-03-01")
    _ = output_of("record --failed 1 --passed 2 --date 2024-03-05")
    _ = output_of("record --amend --passed 3-4")
    _ = output_of("changed device")
    _ = output_of("plan -n 1")
    expect saved_dates() == [none, some(march(1)), none, march(1), none, none, none]
  })
}

test "outcomes that are amended after a change show in why each pair is missing" with scenarios {
  with_factors("{shop.replace("Hindi, Telugu", "English, Hindi")}unavailable: device=Pixel", () => {
    write_history([
      row("Pixel, English, UPI", :passed),
      row("iPhone, Hindi, Apple Pay", :passed),
      row("iPhone, English, UPI", :open),
    ])
    expect output_of("changed checkout")
      == "Evidence lapsed for 4 pairs. Covered 2 of 11 pairs, with 9 missing.\n"
    expect run_command("record --blocked 2 --passed 3 --date 2024-03-01")
      == refused("assignment 2 is marked passed (--amend changes that), so nothing was recorded")
    expect output_of("record --amend --blocked 2 --passed 3 --date 2024-03-01")
      == "Recorded. No outcomes are awaited.\n"
    expect output_of("missing") == """
      device=Pixel      language=Hindi     waiting for equipment
      device=iPhone     language=Hindi     blocked when last tried (#2)
      device=Pixel      payment=UPI        waiting for equipment (#1)
      device=iPhone     payment=UPI        lapsed after a change (#3)
      device=iPhone     payment=Apple Pay  blocked when last tried (#2)
      language=English  payment=UPI        lapsed after a change (#3)
      language=English  payment=Apple Pay  not tried
      language=Hindi    payment=UPI        not tried
      language=Hindi    payment=Apple Pay  blocked when last tried (#2)

      """
  })
}
