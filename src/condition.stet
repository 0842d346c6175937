// Conditions on saved settings, in a logic with three answers: a value may be missing.
import ./setup { SettingId }

pub type Truth = yes | no | unknown

// One model's saved values. A setting whose value is missing has no key.
pub type Values = Map<SettingId, Int>

pub type Operand = setting(SettingId) | constant(Int)
pub type Relation = equal | unequal | below | at_most | above | at_least

// The smallest part of a condition. It's written in bytes `start..end` of the condition's text.
pub data Comparison { left: Operand, relation: Relation, right: Operand, start: Size, end: Size }

pub type Condition =
  | compare(Comparison)
  | negation(Condition)
  | all_of(List<Condition>)
  | any_of(List<Condition>)

pub table Truth.negated(self) -> Truth {
  :yes     => :no
  :no      => :yes
  :unknown => :unknown
}

// The code and `meaning` share that table, so it needs its own claim: `not` changes every answer
// but unknown, and a second `not` changes it back.
claim every truth: Truth {
  (truth.negated() == truth) == (truth == :unknown) and truth.negated().negated() == truth
}

pub fn Operand.value(self, values: Values) -> Int? {
  match self {
    :setting(id) => try values.get(id)
    :constant(number) => number
  }
}

pub fn Comparison.truth(self, values: Values) -> Truth {
  claim (result == :unknown) == (@left.value(values) is none or @right.value(values) is none)
  claim if @left.value(values) is some(a) and @right.value(values) is some(b) {
    (result == :yes)
      == ((a < b and @relation is :below | :at_most | :unequal)
        or (a == b and @relation is :equal | :at_most | :at_least)
        or (a > b and @relation is :above | :at_least | :unequal))
  }

  left = @left.value(values) else return :unknown
  right = @right.value(values) else return :unknown
  holds = match @relation {
    :equal => left == right
    :unequal => left != right
    :below => left < right
    :at_most => left <= right
    :above => left > right
    :at_least => left >= right
  }

  if holds { :yes } else { :no }
}

// What a condition means. An unknown part leaves it unknown, unless the other parts settle it.
pub spec fn meaning(condition: Condition, values: Values) -> Truth {
  match condition {
    :compare(comparison) => comparison.truth(values)
    :negation(inner) => meaning(inner, values).negated()
    :all_of(parts) if any part in parts { meaning(part, values) == :no } => :no
    :all_of(parts) if every part in parts { meaning(part, values) == :yes } => :yes
    :any_of(parts) if any part in parts { meaning(part, values) == :yes } => :yes
    :any_of(parts) if every part in parts { meaning(part, values) == :no } => :no
    :all_of(_) | :any_of(_) => :unknown
  }
}

pub fn Condition.truth(self, values: Values) -> Truth {
  claim result == meaning(self, values)

  match self {
    :compare(comparison) => comparison.truth(values)
    :negation(inner) => inner.truth(values).negated()
    :all_of(parts) => all_true(parts.map(part => part.truth(values)))
    :any_of(parts) => any_true(parts.map(part => part.truth(values)))
  }
}

fn all_true(truths: [Truth]) -> Truth {
  if truths.has(:no) { :no } else if truths.has(:unknown) { :unknown } else { :yes }
}

pub fn any_true(truths: [Truth]) -> Truth {
  if truths.has(:yes) { :yes } else if truths.has(:unknown) { :unknown } else { :no }
}

// `fuller` has all of `values`, and may have some that were missing.
pub spec fn fills_in(fuller: Values, values: Values) -> Bool {
  every id, value in values { fuller.get(id) == value }
}

// A missing value is never guessed: a yes or a no stands, whatever that value turns out to be.
pub proof fn settled_answer_stands(condition: Condition, values: Values, fuller: Values) {
  require fills_in(fuller, values)
  claim if meaning(condition, values) != :unknown {
    meaning(condition, fuller) == meaning(condition, values)
  }

  match condition {
    :compare(_) => {}
    :negation(inner) => settled_answer_stands(inner, values, fuller)
    :all_of(parts) | :any_of(parts) => {
      prove every part in parts {
        if meaning(part, values) != :unknown { meaning(part, fuller) == meaning(part, values) }
      } by {
        settled_answer_stands(part, values, fuller)
      }
    }
  }
}

// Each of these comparisons comes out the same for both sets of values.
pub spec fn come_out_alike(comparisons: [Comparison], a: Values, b: Values) -> Bool {
  every comparison in comparisons { comparison.truth(a) == comparison.truth(b) }
}

// The comparison has a say in the condition's answer: no `and` or `or` around it overrules the part
// that it's in.
pub spec fn has_a_say(condition: Condition, values: Values, comparison: Comparison) -> Bool {
  match condition {
    :compare(own) => own == comparison
    :negation(inner) => has_a_say(inner, values, comparison)
    :all_of(parts) | :any_of(parts) => any part in parts {
      meaning(part, values) == meaning(condition, values) and has_a_say(part, values, comparison)
    }
  }
}

// Returns the comparisons that give the condition its answer, in the order they're written. A part
// of an `and` or an `or` counts if it has the same answer as the whole.
pub fn Condition.deciding(self, values: Values) -> List<Comparison> {
  claim every comparison: Comparison {
    result.has(comparison) == has_a_say(self, values, comparison)
  }

  // They're enough to decide it, whatever happens to the rest.
  claim if meaning(self, values) != :unknown {
    every other: Values {
      if come_out_alike(result, values, other) { meaning(self, other) == meaning(self, values) }
    }
  }

  // A missing value is blamed just when the answer is unknown.
  claim if meaning(self, values) == :unknown { result.size > 0 }
  claim every comparison in result {
    (comparison.truth(values) == :unknown) == (meaning(self, values) == :unknown)
  }

  match self {
    :compare(comparison) => [comparison]
    :negation(inner) => inner.deciding(values)
    :all_of(parts) | :any_of(parts) => {
      whole = @truth(values)
      var found = List<Comparison>()
      for at, part in parts {
        invariant every comparison: Comparison {
          found.has(comparison) == any done in parts[..at] {
            meaning(done, values) == whole and has_a_say(done, values, comparison)
          }
        }

        invariant every done in parts[..at] {
          if meaning(done, values) == whole == :unknown { found.size > 0 }
        }

        invariant every other: Values {
          if whole != :unknown and come_out_alike(found, values, other) {
            every done in parts[..at] {
              if meaning(done, values) == whole { meaning(done, other) == whole }
            }
          }
        }

        if part.truth(values) == whole { found.append(part.deciding(values)) }
      }

      found
    }
  }
}

pub spec fn is_in(condition: Condition, comparison: Comparison) -> Bool {
  match condition {
    :compare(own) => own == comparison
    :negation(inner) => is_in(inner, comparison)
    :all_of(parts) | :any_of(parts) => any part in parts { is_in(part, comparison) }
  }
}

// A condition's answer depends on nothing but its comparisons' answers.
pub proof fn same_parts_same_answer(condition: Condition, a: Values, b: Values) {
  require every comparison: Comparison {
    if is_in(condition, comparison) { comparison.truth(a) == comparison.truth(b) }
  }

  claim meaning(condition, a) == meaning(condition, b)

  match condition {
    :compare(_) => {}
    :negation(inner) => same_parts_same_answer(inner, a, b)
    :all_of(parts) | :any_of(parts) => {
      prove every part in parts { meaning(part, a) == meaning(part, b) } by {
        same_parts_same_answer(part, a, b)
      }
    }
  }
}

pub fn Condition.comparisons(self) -> List<Comparison> {
  claim every comparison: Comparison { result.has(comparison) == is_in(self, comparison) }

  match self {
    :compare(comparison) => [comparison]
    :negation(inner) => inner.comparisons()
    :all_of(parts) | :any_of(parts) => parts.flat_map(part => part.comparisons())
  }
}

pub fn Comparison.settings(self) -> List<SettingId> {
  [@left, @right].filter_map(operand => if operand is :setting(id) { id } else { none })
}

// Returns each setting that the condition reads, once.
pub fn Condition.settings(self) -> List<SettingId> {
  Set.of(@comparisons().flat_map(comparison => comparison.settings())).keys()
}
