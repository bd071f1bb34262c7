// Reads factors.txt into a Model. README.md describes its lines.
import unicode
import ./model { Days, Factor, Factors, Model, Selection, Target, Values }
import ./setups { Choice, Condition, Rule }

// A mistake in one line, or in a name on the command line.
pub data Mistake { message: Text }

pub data InvalidFile { line_number: Int?, message: Text }

type Statement =
  | factor(name: Text, values: Text)
  | forbid(Text)
  | unavailable(Text)
  | feature(name: Text, targets: Text)
  | expire(Text)

pub fn parse(text: Str) -> Model {
  // The factors are read first, so that any line can name one that's listed below it.
  var factors = List<Factor>()
  for_each_statement(text, statement => {
    if statement is :factor(name, values) { factors.push(parse_factor(factors, name, values)) }
  })

  if factors.size < 2 {
    fail InvalidFile { line_number: none, message: "pairs need at least two factors" }
  }

  var parsed = Model { factors: Factors.of(factors) else panic("each factor's name is new") }
  for_each_statement(text, statement => match statement {
    :factor(_, _) | :expire(_) => {}
    :forbid(conditions) => parsed.forbidden.push(parse_forbidden(parsed, conditions))
    :unavailable(conditions) => for condition in conditions.split(',') {
      parsed.unavailable.push(Rule { conditions: [parse_condition(parsed, condition)] })
    }
    :feature(name, targets) => add_feature(edit parsed, name, targets)
  })

  // The lifetimes are read last, since they can name features too.
  for_each_statement(text, statement => {
    if statement is :expire(lifetime) { add_lifetime(edit parsed, lifetime) }
  })

  parsed
}

fn for_each_statement(text: Str, handle: fn(Statement) fails Mistake) {
  // A line ends at LF, CRLF or a lone CR.
  lf_text = text.trim_prefix("\u{feff}").replace("\r\n", "\n").replace("\r", "\n")
  for index, raw_line in lf_text.lines() {
    line = unicode.trim(raw_line)
    if line.is_empty() { continue }
    {
      if line.starts_with("#") { check_comment(line) } else { handle(parse_statement(line)) }
    } catch e {
      fail InvalidFile { line_number: index + 1, message: e.message }
    }
  }
}

// These don't end a line, but some editors show them as if they did.
const false_breaks: List<Text> = ["\u{b}", "\u{c}", "\u{85}", "\u{2028}", "\u{2029}"]

// Refuses a comment that would swallow what looks like a statement on a line of its own.
fn check_comment(comment: Str) {
  for piece in false_breaks.flat_map(separator => comment.split_text(separator).list()) {
    _ = parse_statement(unicode.trim(piece)) catch _ { continue }
    fail Mistake { message: "the comment runs on into the next line (end it with LF, CRLF or CR)" }
  }
}

fn parse_statement(line: Str) -> Statement {
  (head, some(body)) = line.cut(':') else fail Mistake { message: "the line needs a colon" }
  match head.words().list() {
    ["factor", _, ..] => :factor(head.trim_prefix("factor"), body)
    ["feature", _, ..] => :feature(head.trim_prefix("feature"), body)
    ["forbid"] => :forbid(body)
    ["unavailable"] => :unavailable(body)
    ["expire"] => :expire(body)
    else => fail Mistake {
      message: "expected 'factor NAME:', 'forbid:', 'unavailable:', 'feature NAME:' or 'expire:'",
    }
  }
}

// Returns the name without the space around it, if it's fit to add to the names already `taken`.
fn parse_new_name(text: Str, taken: [Text]) -> Text {
  name = unicode.trim(text)
  if name.is_empty() { fail Mistake { message: "a name is missing" } }
  if name.ends_with("!")
      or name.char_list().any(c => c is ',' | '=' | '|' or c.is_unsafe_to_print()) {
    fail Mistake { message: "'{name}' can't have , = | or a control character, or end with !" }
  }

  key = unicode.name_key(name)
  if taken.any(other => unicode.name_key(other) == key) {
    fail Mistake { message: "'{name}' is listed twice" }
  }

  name
}

fn parse_factor(known: [Factor], name: Str, listed: Str) -> Factor {
  var values = List<Text>()
  for value in listed.split(',') { values.push(parse_new_name(value, values)) }
  Factor {
    name: parse_new_name(name, known.map(factor => factor.name)),
    values: Values.of(values) else panic("split gives at least one part, and the names differ"),
  }
}

fn find_factor(known: Model, text: Str) -> Size {
  name = unicode.trim(text)
  known.factors.find_where(factor => factor.name == name) else {
    names = known.factors.map(factor => factor.name).join(", ")
    fail Mistake { message: "there's no factor '{name}' (the factors are {names})" }
  }
}

fn parse_value(factor: Factor, text: Str) -> Text {
  name = unicode.trim(text)
  factor.values.first_where(value => value == name) else fail Mistake {
    message: "{factor.name} has no value '{name}' (its values are {factor.values.join(", ")})",
  }
}

// Reads `factor=a|b`, or `factor!=a|b` for all of the other values.
fn parse_selection(known: Model, text: Str) -> (Size, Selection) {
  (left, some(right)) = text.cut('=')
    else fail Mistake { message: "expected FACTOR=VALUE, but found '{unicode.trim(text)}'" }

  factor = find_factor(known, left.trim_suffix("!"))
  named = right.split('|').list().map(value => parse_value(known.factors[factor], value))
  (factor, if left.ends_with("!") { :all_but(named) } else { :only(named) })
}

fn parse_condition(known: Model, text: Str) -> Condition {
  (factor, selection) = parse_selection(known, text)
  var values = List<Size>()
  for value, name in known.factors[factor].values {
    if selection.has(name) { values.push(value) }
  }

  Condition { factor, values }
}

// Reads `factor=value`, with just one value.
pub fn parse_choice(known: Model, text: Str) -> Choice {
  if text.contains("!=") or text.contains("|") {
    fail Mistake { message: "expected FACTOR=VALUE with one value, but found '{text}'" }
  }

  condition = parse_condition(known, text)
  [value] = condition.values else panic("one name stands for one value")
  Choice { factor: condition.factor, value }
}

fn parse_forbidden(known: Model, text: Str) -> Rule {
  var conditions = List<Condition>()
  for part in text.split(',') {
    condition = parse_condition(known, part)

    // No setup has two values of one factor, so such a rule would quietly forbid nothing.
    if conditions.any(other => other.factor == condition.factor) {
      name = known.factors[condition.factor].name
      fail Mistake { message: "{name} is named twice (for either of two values, write {name}=A|B)" }
    }

    conditions.push(condition)
  }

  Rule { conditions }
}

// Reads a factor's name, or a condition on its values.
fn parse_target(known: Model, text: Str) -> Target {
  if not text.contains("=") {
    return Target { factor: known.factors[find_factor(known, text)].name }
  }

  (factor, values) = parse_selection(known, text)
  Target { factor: known.factors[factor].name, values }
}

// Returns what a name stands for, in a change or an `expire` line. It can be a feature, or anything
// that a feature could list.
pub fn targets_named(known: Model, text: Str) -> List<Target> {
  name = unicode.trim(text)
  if known.features.get(name) is some(targets) { return targets }
  if not name.contains("=") and not known.factors.any(factor => factor.name == name) {
    fail Mistake { message: "there's no feature or factor '{name}'" }
  }

  [parse_target(known, name)]
}

// Reads the names that `changed` is given.
pub fn parse_changes(known: Model, names: [Text]) -> List<Target> {
  claim if succeeds {
    every target: Target {
      result.has(target) == any name in names { targets_named(known, name).has(target) }
    }
  }

  names.flat_map(name => targets_named(known, name))
}

fn add_feature(edit known: Model, name: Str, listed: Str) {
  // A change is entered by the name of a feature or of a factor, so those can't be the same.
  feature = parse_new_name(name, known.features.keys() + known.factors.map(factor => factor.name))
  targets = listed.split(',').list().map(target => parse_target(known, target))
  known.features[feature] = targets
}

// Reads `7 days`, or `7 days for checkout, device=iPhone 15`.
fn add_lifetime(edit known: Model, text: Str) {
  words = text.words().list()
  if words is not [_, "day" | "days"] | [_, "day" | "days", "for", _, ..] {
    fail Mistake { message: "expected 'expire: N days' or 'expire: N days for NAMES'" }
  }

  days = Days.of(words[0].parse_digits(10) else 0)
    else fail Mistake { message: "'{words[0]}' isn't a whole number of days from 1 to 9999" }
  targets = match text.cut_text("for").1 {
    some(names) => names.split(',').list().flat_map(name => targets_named(known, name))
    none => known.factors.map(factor => Target { factor: factor.name })
  }

  known.limit_lifetimes(targets, days)
}
