// Setting 0 is 5, and setting 1 is missing.
fn saved() -> Values { Map.of_pairs([(SettingId(0), 5)]) }

fn comparing(setting: Size, relation: Relation, number: Int) -> Condition {
  :compare(Comparison {
    left: :setting(SettingId(setting)),
    relation,
    right: :constant(number),
    start: 0,
    end: 0,
  })
}

fn part_that_is(truth: Truth) -> Condition {
  match truth {
    :yes => comparing(0, :equal, 5)
    :no => comparing(0, :equal, 6)
    :unknown => comparing(1, :equal, 5)
  }
}

// Returns the answers when 5 is compared with 4, 5 and 6.
fn answers(relation: Relation) -> Text {
  [4, 5, 6].map(number => comparing(0, relation, number).truth(saved()).name).join(" ")
}

test "each relation compares as it's named" {
  expect answers(:equal) == "no yes no" and answers(:unequal) == "yes no yes"
  expect answers(:below) == "no no yes" and answers(:at_most) == "no yes yes"
  expect answers(:above) == "yes no no" and answers(:at_least) == "yes yes no"
}

test "a missing value makes a comparison unknown, and its negation too" {
  comparison = comparing(1, each(Relation.all), 5)
  expect comparison.truth(saved()) == :unknown
  expect Condition.negation(comparison).truth(saved()) == :unknown
}

test "other parts can settle a condition with an unknown part" {
  (other, both, either) = each(
    (Truth.yes, Truth.unknown, Truth.yes),
    (Truth.no, Truth.no, Truth.unknown),
    (Truth.unknown, Truth.unknown, Truth.unknown),
  )
  var parts: List<Condition> = [part_that_is(:unknown), part_that_is(other)]
  if each(false, true) { parts.reverse() }
  expect Condition.all_of(parts).truth(saved()) == both
  expect Condition.any_of(parts).truth(saved()) == either
}

fn deciding_truths(condition: Condition) -> List<Truth> {
  condition.deciding(saved()).map(comparison => comparison.truth(saved()))
}

test "only the parts that decide are picked out" {
  yes = part_that_is(:yes)
  no = part_that_is(:no)
  unknown = part_that_is(:unknown)
  expect deciding_truths(:any_of([no, yes, unknown, yes])) == [:yes, :yes]
  expect deciding_truths(:all_of([yes, unknown, no])) == [:no]
  expect deciding_truths(:all_of([yes, unknown])) == [:unknown]
  expect deciding_truths(:all_of([yes, :negation(no)])) == [:yes, :no]

  // The inner yes doesn't count, since the part that it's in is false.
  expect deciding_truths(:any_of([:all_of([yes, no]), :negation(no)])) == [:no]
}

test "every comparison is listed, whether it decides or not" {
  condition = Condition.any_of([part_that_is(:yes), :negation(part_that_is(:unknown))])
  expect condition.comparisons().map(each => each.truth(saved())) == [:yes, :unknown]
}

// The rest of this file says what "deciding" means without looking at how a condition is built. It
// only asks for the condition's answer. Part n tests setting n, so each part can be set by itself.
type Join = both | either | not_both | neither

const part_count = 4

fn joined(join: Join, take parts: List<Condition>) -> Condition {
  match join {
    :both => :all_of(parts)
    :either => :any_of(parts)
    :not_both => :negation(:all_of(parts))
    :neither => :negation(:any_of(parts))
  }
}

// Returns every way to group four parts in order, with every join, apart from mirror images.
fn all_conditions() -> List<Condition> {
  [a, b, c, d] = List.filled_by(part_count, at => comparing(at, :equal, 1)) else panic("four parts")
  var all = List<Condition>()
  for outer in Join.all {
    all.push(joined(outer, [a, b, c, d]))
    for middle in Join.all {
      all.push(joined(outer, [a, joined(middle, [b, c]), d]))
      all.push(joined(outer, [joined(middle, [a, b, c]), d]))
      for inner in Join.all {
        all.push(joined(outer, [joined(middle, [a, b]), joined(inner, [c, d])]))
        all.push(joined(outer, [a, joined(middle, [joined(inner, [b, c]), d])]))
      }
    }
  }

  all
}

// Returns all 81 ways for the parts to be true, false or unknown.
fn all_values() -> List<Values> {
  List.filled_by(Int(3).pow(part_count), code => {
    var values = Values()
    for at in 0..part_count {
      digit = code / Int(3).pow(at) % 3
      if digit < 2 { values[SettingId(at)] = digit }
    }

    values
  })
}

fn is_part_of(some_values: Values, values: Values) -> Bool {
  some_values.all((id, value) => values.get(id) == value)
}

// A known part matters if some of the known parts settle the condition with it, but not without it.
// An unknown one matters if the same is true of some way to fill in what's missing.
fn matters(condition: Condition, values: Values, part: SettingId, trials: [Values]) -> Bool {
  is_settled = condition.truth(values) != :unknown
  if values.has(part) != is_settled { return false }

  trials.any(trial => {
    if not (if is_settled { is_part_of(trial, values) } else { is_part_of(values, trial) }) {
      return false
    }

    var without = copy trial
    _ = without.swap_remove(part)
    condition.truth(trial) != :unknown and condition.truth(without) == :unknown
  })
}

test "a part is picked out just if it matters, in every condition of four parts" {
  trials = all_values()
  parts = List.filled_by(part_count, at => SettingId(at))
  for condition in all_conditions() {
    for values in trials {
      expect condition.deciding(values).flat_map(comparison => comparison.settings())
        == parts.filter(part => matters(condition, values, part, trials))
    }
  }
}
