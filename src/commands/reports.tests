// What `status` and `missing` say of the pairs, the failures and the blocked values.
import server/scenarios { write_file }
import ../helpers { two_of_each }
import ../history { Purpose }
import ../main { Row, output_of, past_week, row, shop, with_factors, write_history }

test "the reports say what's missing and why, and what a failure points to" with scenarios {
  with_factors(shop, () => {
    write_file("history.json", past_week)
    expect output_of("status") == """
      Covered 1 of 11 pairs, with 10 missing.
        2 not tried
        1 lapsed after a change
        3 blocked when last tried
        2 failed when last tried
        2 waiting for a fix

      Failure #1: device=iPhone, language=Telugu, payment=UPI
        #2 passed with device=Pixel
        #3 failed with payment=Apple Pay
        Suspects: device=iPhone, language=Telugu
        There are variations still to try.

      Blocked again and again: payment=UPI, device=Pixel, language=Hindi.
        If that's missing equipment, mark it unavailable in factors.txt.

      No outcomes are awaited.

      """

    write_file("factors.txt", "{shop}unavailable: device=Pixel")
    expect output_of("missing") == """
      device=Pixel     language=Hindi     waiting for equipment (#6)
      device=iPhone    language=Hindi     not tried
      device=iPhone    language=Telugu    waiting for a fix (#3)
      device=Pixel     payment=UPI        waiting for equipment (#6)
      device=iPhone    payment=UPI        failed when last tried (#1)
      device=iPhone    payment=Apple Pay  failed when last tried (#3)
      language=Hindi   payment=UPI        blocked when last tried (#6)
      language=Hindi   payment=Apple Pay  not tried
      language=Telugu  payment=UPI        lapsed after a change (#2)
      language=Telugu  payment=Apple Pay  waiting for a fix (#3)

      """

    expect output_of("plan") == """
      #  device  language  payment    why
      7  iPhone  Hindi     UPI        varies #1: language
      8  iPhone  Hindi     Apple Pay  adds 2 pairs
      9  iPhone  Telugu    UPI        adds 2 pairs

      If these all pass, 3 pairs will be missing.

      """
  })
}

test "only a pass that comes after a failure clears its suspects" with scenarios {
  varies = Purpose.variation(5)
  is_cleared = each(false, true)
  var rows: List<Row> = [
    row("Redmi, UPI, Dark", :passed),
    row("Pixel, UPI, Light", :passed),
    row("Pixel, Cash, Light", :passed),
    row("Pixel, Cash, Dark", :blocked),
    row("Redmi, Card, Dark", :failed),
    row("Pixel, Card, Dark", :passed, purpose: varies),
    row("Redmi, UPI, Dark", :failed, purpose: varies),
    row("Redmi, Card, Light", :passed, purpose: varies),
  ]
  if is_cleared { rows.push(row("Redmi, Cash, Dark", :passed)) }
  known = """
    Failure #5: device=Redmi, payment=Card, theme=Dark
      #6 passed with device=Pixel
      #7 failed with payment=UPI
      #8 passed with theme=Light

    """
  ending =
    "  No variations are left. It will be retested after a change.\n\nNo outcomes are awaited.\n"
  themed = "factor device: Pixel, Redmi\nfactor payment: UPI, Card, Cash\nfactor theme: Light, Dark"
  with_factors(themed, () => {
    write_history(rows)
    if is_cleared {
      expect output_of("status") == "Covered 16 of 16 pairs, with 0 missing.\n\n{known}{ending}"
      return
    }

    expect output_of("status")
      == "Covered 14 of 16 pairs, with 2 missing.\n  1 not tried\n  1 blocked when last tried\n\n"
        + "{known}  Suspects: device=Redmi, theme=Dark\n{ending}"
    expect output_of("plan") == """
       #  device  payment  theme  why
       9  Redmi   Cash     Light  adds 1 pair
      10  Pixel   Cash     Dark   adds 1 pair

      If these all pass, 0 pairs will be missing.

      """
  })
}

test "failures with the same suspects stay one entry after a change to another value"
    with scenarios {
  changed: List<Text> = ["payment"]
  with_factors(two_of_each.replace("Card", "Card, Cash"), () => {
    write_history([
      row("Redmi, Hindi, UPI", :failed, changed: changed),
      row("Pixel, Hindi, UPI", :passed, purpose: :variation(1), changed: changed),
      row("Redmi, English, UPI", :passed, purpose: :variation(1), changed: changed),
      row("Redmi, Hindi, Card", :failed, purpose: :variation(1), changed: changed),
      row("Redmi, Hindi, Cash", :failed, changed: changed),
    ])
    expect output_of("status") == """
      Covered 2 of 16 pairs, with 14 missing.
        5 not tried
        8 lapsed after a change
        1 waiting for a fix

      Failure #1: device=Redmi, language=Hindi, payment=UPI
        #2 passed with device=Pixel
        #3 passed with language=English
        #4 failed with payment=Card
        Suspects: device=Redmi, language=Hindi
        Failed alike: 5
        Due for a retest, after a change.

      No outcomes are awaited.

      """
  })
}

const wide_shop = """
  factor device: Pixel, Redmi, iPhone
  factor language: English, Hindi
  factor payment: UPI, Card, Cash
  """

fn status_after(rows: [Row]) -> Text {
  write_history(rows)
  output_of("status")
}

fn naming(value: Str) -> Text {
  "Blocked again and again: {value}.\n"
    + "  If that's missing equipment, mark it unavailable in factors.txt.\n\n"
}

test "six blocked in a row count only against the values that all of them have" with scenarios {
  with_factors(wide_shop, () => {
    mixed = [
      row("Pixel, English, UPI", :blocked),
      row("Redmi, Hindi, Card", :blocked),
      row("iPhone, English, Cash", :blocked),
      row("Pixel, Hindi, Cash", :blocked),
      row("Redmi, English, UPI", :blocked),
      row("iPhone, Hindi, Card", :blocked),
    ]
    headline = "Covered 0 of 21 pairs, with 21 missing.\n"
    expect status_after(mixed)
      == "{headline}  5 not tried\n  16 blocked when last tried\n\nNo outcomes are awaited.\n"
    expect status_after(mixed[..5])
      == "{headline}  7 not tried\n  14 blocked when last tried\n\n"
        + "{naming("language=English")}No outcomes are awaited.\n"

    on_pixel = [
      row("Pixel, English, UPI", :blocked),
      row("Pixel, Hindi, Card", :blocked),
      row("Pixel, English, Cash", :blocked),
      row("Pixel, Hindi, UPI", :blocked),
      row("Pixel, English, Card", :blocked),
      row("Pixel, Hindi, Cash", :blocked),
    ]
    expect status_after(on_pixel)
      == "{headline}  10 not tried\n  11 blocked when last tried\n\n"
        + "{naming("device=Pixel")}No outcomes are awaited.\n"
  })
}

test "an outage goes on past open and withdrawn assignments, and ends no streak" with scenarios {
  with_factors(wide_shop, () => {
    rows = [
      row("Pixel, English, UPI", :blocked),
      row("Redmi, Hindi, UPI", :blocked),
      row("Pixel, Hindi, Card", :passed),
      row("iPhone, English, UPI", :blocked),
      row("Redmi, English, Cash", :passed),
      row("Pixel, English, Cash", :blocked),
      row("Redmi, Hindi, Card", :blocked),
      row("iPhone, Hindi, Cash", :blocked),
      row("iPhone, English, Card", :withdrawn),
      row("Pixel, Hindi, UPI", :blocked),
      row("Redmi, English, Card", :open),
      row("iPhone, English, Card", :blocked),
      row("Redmi, English, UPI", :blocked),
    ]
    expect status_after(rows)
      == "Covered 6 of 21 pairs, with 15 missing.\n  15 blocked when last tried\n\n"
        + "{naming("payment=UPI")}Awaiting outcomes: 11.\n"
  })
}

test "a streak goes on after an outage from where it was" with scenarios {
  with_factors(wide_shop, () => {
    rows = [
      row("iPhone, English, UPI", :blocked),
      row("iPhone, Hindi, Card", :blocked),
      row("Pixel, English, UPI", :passed),
      row("Pixel, Hindi, Cash", :blocked),
      row("Redmi, English, Card", :blocked),
      row("iPhone, Hindi, Cash", :blocked),
      row("Redmi, Hindi, UPI", :blocked),
      row("iPhone, English, Card", :blocked),
      row("Pixel, English, Cash", :blocked),
      row("Redmi, Hindi, Card", :passed),
      row("iPhone, Hindi, UPI", :blocked),
    ]
    counts =
      "Covered 6 of 21 pairs, with 15 missing.\n  2 not tried\n  13 blocked when last tried\n\n"
    expect status_after(rows[..10]) == "{counts}No outcomes are awaited.\n"
    expect status_after(rows) == "{counts}{naming("device=iPhone")}No outcomes are awaited.\n"
  })
}
