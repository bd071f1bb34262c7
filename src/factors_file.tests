import ./helpers { history_of }

const two_factors = "factor device: Pixel, iPhone, Galaxy\nfactor pay by: UPI, Apple Pay\n"

// Returns what's wrong with this line, as the third of a file.
fn mistake_in(line: Str) -> Text {
  _ = parse("{two_factors}{line}") catch e {
    expect e.line_number == 3
    return e.message
  }

  "nothing"
}

test "reads each kind of line, in any order" {
  parsed = parse("""
    # A comment.
    forbid: pay by = Apple Pay, device != iPhone

    {two_factors}
    unavailable: device=Pixel|Galaxy, pay by=UPI
    feature checkout: pay by, device=iPhone
    """)

  expect parsed.factors[1] == Factor { name: "pay by", values: ["UPI", "Apple Pay"] }
  not_iphone = Condition { factor: 0, values: [0, 2] }
  expect parsed.forbidden
    == [Rule { conditions: [Condition { factor: 1, values: [1] }, not_iphone] }]
  expect parsed.unavailable == [
    Rule { conditions: [not_iphone] },
    Rule { conditions: [Condition { factor: 1, values: [0] }] },
  ]
  expect parsed.features["checkout"]
    == [Target { factor: "pay by" }, Target { factor: "device", values: :only(["iPhone"]) }]
}

test "reads a file saved on Windows, and names in any script" {
  parsed = parse("\u{feff}factor భాష: తెలుగు, हिन्दी\r\nfactor screen: 16:9, Rig #2\r\n")
  expect parsed.factors[0] == Factor { name: "భాష", values: ["తెలుగు", "हिन्दी"] }
  expect parsed.factors[1].values == ["16:9", "Rig #2"]
}

test "space around a line or a change's name doesn't count" {
  parsed = parse("{two_factors}  # A comment.\n \t\n  feature checkout: pay by \n")
  expect targets_named(parsed, " checkout ") == [Target { factor: "pay by" }]
}

test "a choice is one value of one factor, named as in the file" {
  parsed = parse(two_factors)
  expect parse_choice(parsed, " pay by = Apple Pay ") == Choice { factor: 1, value: 1 }
  for text in ["pay by", "pay by=", "pay by=upi", "pay by!=UPI", "pay by=UPI|UPI", "os=UPI", ""] {
    expect parse_choice(parsed, text) fails Mistake { .. }
  }

  expect parse_choice(parsed, "pay by=UPI,device=Pixel") fails Mistake { .. }
}

test "a comment is refused for an odd line break only if a statement follows it" {
  expect mistake_in("# Apple\u{2028}only: for now\u{c}") == "nothing"
  expect mistake_in("# Away\u{2028} unavailable: device=Pixel").starts_with("the comment runs on")
}

test "says what's wrong with a line" {
  expect mistake_in("factor os") == "the line needs a colon"
  expect mistake_in("os: a, b").starts_with("expected 'factor NAME:'")
  expect mistake_in("factor os:") == "a name is missing"
  expect mistake_in("factor os: a,, b") == "a name is missing"
  expect mistake_in("factor os: a=b").contains("can't have")
  expect mistake_in("factor os: a\u{1b}b").contains("can't have")
  expect mistake_in("factor os: ios, iOS") == "'iOS' is listed twice"
  expect mistake_in("factor Device: a") == "'Device' is listed twice"
  expect mistake_in("feature device: pay by") == "'device' is listed twice"
  expect mistake_in("forbid:") == "expected FACTOR=VALUE, but found ''"
  expect mistake_in("forbid: os=a") == "there's no factor 'os' (the factors are device, pay by)"
  expect mistake_in("forbid: device=Pixel, device=Galaxy").starts_with("device is named twice")
  expect mistake_in("unavailable: pay by=upi")
    == "pay by has no value 'upi' (its values are UPI, Apple Pay)"
}

// Returns the lifetimes that these lines give to Pixel, iPhone, Galaxy, UPI and Apple Pay.
fn lifetimes_after(lines: Str) -> List<Int?> {
  parsed = parse("{lines}\n{two_factors}feature form for cards: pay by=Apple Pay, device=iPhone")
  parsed.possible().choices().map(choice => parsed.lifetimes.get(choice).map(days => Int(days)))
}

test "a lifetime reaches what its names stand for, wherever they're defined, or else every value" {
  expect lifetimes_after("") == [none, none, none, none, none]
  expect lifetimes_after("expire: 9999 days") == [9999, 9999, 9999, 9999, 9999]
  expect lifetimes_after("expire:1 day for pay by") == [none, none, none, 1, 1]
  expect lifetimes_after("expire: 2 day for form for cards") == [none, 2, none, none, 2]
  expect lifetimes_after("expire : 1  days\tfor device != iPhone , pay by=UPI ")
    == [1, none, 1, 1, none]
}

test "a value has the shortest lifetime that reaches it, in any order" {
  lines = [
    "expire: 30 days",
    "expire: 7 days for device=Pixel|iPhone",
    "expire: 90 days for device",
  ]
  first = each(0..3)
  expect lifetimes_after((lines[first..] + lines[..first]).join("\n")) == [7, 7, 30, 30, 30]
}

test "any other expire line is refused" {
  for number in ["0", "10000", "-1", "+7", "1.5", "1,000", "1_0", "for", "99999999999999999999"] {
    expect mistake_in("expire: {number} days")
      == "'{number}' isn't a whole number of days from 1 to 9999"
  }

  for rest in [
    "", "7", "7days", "7 weeks", "7 Days", "7 days for", "7 days device", "7 days fordevice",
  ] {
    expect mistake_in("expire: {rest}").starts_with("expected 'expire: N days'")
  }

  expect mistake_in("expire device: 7 days").starts_with("expected 'factor NAME:'")
  expect mistake_in("expire: 7 days for login") == "there's no feature or factor 'login'"
  expect mistake_in("expire: 7 days for device,") == "there's no feature or factor ''"
  expect mistake_in("expire: 7 days for device=Nokia").starts_with("device has no value 'Nokia'")
  expect mistake_in("# Weekly\u{2028}expire: 7 days").starts_with("the comment runs on")
}

test "one factor has no pairs" {
  expect parse("factor a: x, y") fails InvalidFile { line_number: none, .. }
}

test "a damaged file is read or refused, without a panic" (position: u8, inserted: Text) {
  text = "{two_factors}forbid: device!=Pixel|Galaxy, pay by=UPI\nfeature f: device=Pixel, pay by"
    + "\nexpire: 7 days for f, device=iPhone"
  at = Int(position) % text.size
  _ = parse("{text[..at]}{inserted}{text[at + 1..]}") catch _ { return }
}

table Ending | text: Str {
  lf         | "\n"
  crlf       | "\r\n"
  cr         | "\r"
}

// None is empty, since the CR before it and the LF after it would be one ending.
table Line | text: Str {
  blank    | " "
  comment  | "# Apple only"
  forbid   | "forbid: device=Pixel, pay by=Apple Pay"
  mistaken | "forbid: device=Nokia"
}

test "however the lines end, each forbid line is read, or refused by its number" (
  lines: List<(Line, Ending)>,
) {
  text = two_factors + lines.map(((line, ending)) => "{line.text}{ending.text}").join("")
  if lines.find_where(((line, _)) => line is :mistaken) is some(at) {
    _ = parse(text) catch e {
      expect e.line_number == at + 3
      return
    }
  }

  expect parse(text).forbidden.size == lines.count(((line, _)) => line is :forbid | :mistaken)
}

test "a forbid line is obeyed or refused, after anything that an editor may show as a line break" {
  above = each(
    "",
    "# Apple only",
    "factor os: a, b",
    "factor os: a,",
    "forbid: device=Galaxy",
    "expire: 7 days",
    "expire: 7 days for",
    "expire: 7 days for device",
  )
  separator = each("\n", "\r", "\u{b}", "\u{c}", "\u{85}", "\u{2028}", "\u{2029}")
  parsed = parse("{two_factors}{above}{separator}{Line.forbid.text}") catch _ { return }
  expect parsed.forbidden.last() == parse("{two_factors}{Line.forbid.text}").forbidden[0]
}

table Operator | sign: Str {
  whole        | ""
  equal        | "="
  other        | "!="
}

type Digit = Size where it < 4
type Digits = List<Digit> where 1 <= it.size <= 3

test "a change marks the values that it speaks of, whichever others are listed that day" (
  named: Digits,
  also_listed: List<Digit>,
  operator: Operator,
  is_feature: Bool,
) {
  listed = Set.of(named + also_listed).map(digit => "{digit}").join(",")
  change = if operator is :whole {
    "a"
  } else {
    "a{operator.sign}{named.map(digit => "{digit}").join("|")}"
  }

  known = parse("factor a: {listed}\nfactor b: 0\nfeature f: {change}")
  var history = history_of([("00", :passed), ("10", :passed), ("20", :passed), ("30", :passed)])
  history.note_change(targets_named(known, if is_feature { "f" } else { change }))
  for digit, row in history.assignments {
    is_meant = operator is :whole or named.any(other => other == digit) == (operator is :equal)
    expect row.changed.keys() == if is_meant { ["a"] } else { [] }
  }
}
