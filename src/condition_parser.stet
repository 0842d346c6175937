// Reads a condition such as `mode == legacy and not (delay > 5 or tpm != on)`.
import scan { Scanner }
import ./condition { Comparison, Condition, Operand, Relation }
import ./setup { Setting, SettingId, parse_number }

// What names, choices and numbers are made of.
pub const word_bytes = ascii_set_where(c => c is 'a'..='z' | 'A'..='Z' | '0'..='9' | '_' | '-')

pub const keywords: List<Text> = ["and", "or", "not", "true", "false"]

// The settings that a condition may read.
pub data Scope { settings: [Setting], ids: read Map<Text, SettingId> }

// A symbol comes before any other that it starts with.
const relations: List<(Text, Relation)> = [
  ("==", :equal),
  ("!=", :unequal),
  ("<=", :at_most),
  (">=", :at_least),
  ("<", :below),
  (">", :above),
]

pub fn parse(text: Str, scope: Scope) -> Condition {
  var input = scan.new(text)
  condition = parse_or(edit input, scope) catch TooDeep(_) {
    fail input.error("the condition is nested too deeply")
  }

  if input.skip_to_token() is not none {
    fail input.error("expected `and` or `or` before `{input.rest}`")
  }

  condition
}

// Returns none if a word of `input` isn't a number, and refuses one that's out of range.
pub fn number_in(word: Str, input: Scanner) -> Int? {
  parse_number(word) catch e {
    if e is :malformed { return none }
    fail input.error(
      "`{word}` is out of range: numbers go from {Int.min_value()} to {Int.max_value()}"
    )
  }
}

fn parse_or(edit input: Scanner, scope: Scope) -> Condition {
  var parts: List<Condition> = [parse_and(edit input, scope)]
  while input.eat_keyword("or", word_bytes) { parts.push(parse_and(edit input, scope)) }
  if parts.size == 1 { parts.remove(0) } else { :any_of(parts) }
}

fn parse_and(edit input: Scanner, scope: Scope) -> Condition {
  var parts: List<Condition> = [parse_part(edit input, scope)]
  while input.eat_keyword("and", word_bytes) { parts.push(parse_part(edit input, scope)) }
  if parts.size == 1 { parts.remove(0) } else { :all_of(parts) }
}

fn parse_part(edit input: Scanner, scope: Scope) -> Condition {
  // Everything that works on a condition recurses, so this protects the stack. It allows 500
  // levels, and the comparison inside them.
  max_depth 501

  if input.eat_keyword("not", word_bytes) { return :negation(parse_part(edit input, scope)) }
  if not input.eat_token("(") { return :compare(parse_comparison(edit input, scope)) }

  inner = parse_or(edit input, scope)
  if not input.eat_token(")") { fail input.error("expected `)`") }
  inner
}

fn parse_comparison(edit input: Scanner, scope: Scope) -> Comparison {
  _ = input.skip_to_token()
  start = input.offset()
  name = input.eat_word(word_bytes)

  // These are kept as 0 == 0 and 0 != 0, so that they're highlighted like any other comparison.
  if name == "true" or name == "false" {
    relation: Relation = if name == "true" { :equal } else { :unequal }
    return Comparison {
      left: :constant(0),
      relation,
      right: :constant(0),
      start,
      end: input.offset(),
    }
  }

  if name.is_empty() or keywords.has(name) { fail input.error("expected a setting's name") }
  id = scope.ids.get(name) else fail input.error("there's no setting named `{name}`")
  relation = parse_relation(edit input)
    else fail input.error("expected ==, !=, <, <=, > or >= after `{name}`")
  right = parse_operand(edit input, scope.settings[Int(id)], relation, scope)
  Comparison { left: :setting(id), relation, right, start, end: input.offset() }
}

fn parse_relation(edit input: Scanner) -> Relation? {
  for (symbol, relation) in relations {
    if input.eat_token(symbol) { return relation }
  }

  none
}

// Reads what `setting` is compared with.
fn parse_operand(
  edit input: Scanner,
  setting: Setting,
  relation: Relation,
  scope: Scope,
) -> Operand {
  word = input.eat_word(word_bytes)
  if setting.domain is :choices(_) {
    if relation is not :equal | :unequal {
      fail input.error("`{setting.name}` has choices, so compare it with == or !=")
    }

    choice = setting.domain.parse(word)
      else fail input.error("compare `{setting.name}` with one of {setting.domain.describe()}")
    return :constant(choice)
  }

  if number_in(word, input) is some(number) { return :constant(number) }
  if scope.ids.get(word) is some(other) and scope.settings[Int(other)].domain is :range(_, _) {
    return :setting(other)
  }

  fail input.error("compare `{setting.name}` with a number, or with a setting that holds one")
}
