// Setting 0 is 5, and setting 1 is missing.
fn saved() -> Values { Map.of_pairs([(SettingId(0), 5)]) }

fn comparing(setting: Size, relation: Relation, number: Int) -> Condition {
  :compare(Comparison {
    left: :setting(SettingId(setting)),
    relation,
    right: :constant(number),
    start: 0,
    end: 0,
  })
}

fn part_that_is(truth: Truth) -> Condition {
  match truth {
    :yes => comparing(0, :equal, 5)
    :no => comparing(0, :equal, 6)
    :unknown => comparing(1, :equal, 5)
  }
}

// Returns the answers when 5 is compared with 4, 5 and 6.
fn answers(relation: Relation) -> Text {
  [4, 5, 6].map(number => comparing(0, relation, number).truth(saved()).name).join(" ")
}

test "each relation compares as it's named" {
  expect answers(:equal) == "no yes no" and answers(:unequal) == "yes no yes"
  expect answers(:below) == "no no yes" and answers(:at_most) == "no yes yes"
  expect answers(:above) == "yes no no" and answers(:at_least) == "yes yes no"
}

test "a missing value makes a comparison unknown, and its negation too" {
  comparison = comparing(1, each(Relation.all), 5)
  expect comparison.truth(saved()) == :unknown
  expect Condition.negation(comparison).truth(saved()) == :unknown
}

test "other parts can settle a condition with an unknown part" {
  (other, both, either) = each(
    (Truth.yes, Truth.unknown, Truth.yes),
    (Truth.no, Truth.no, Truth.unknown),
    (Truth.unknown, Truth.unknown, Truth.unknown),
  )
  var parts: List<Condition> = [part_that_is(:unknown), part_that_is(other)]
  if each(false, true) { parts.reverse() }
  expect Condition.all_of(parts).truth(saved()) == both
  expect Condition.any_of(parts).truth(saved()) == either
}

fn deciding_truths(condition: Condition) -> List<Truth> {
  condition.deciding(saved()).map(comparison => comparison.truth(saved()))
}

test "only the parts that decide are picked out" {
  yes = part_that_is(:yes)
  no = part_that_is(:no)
  unknown = part_that_is(:unknown)
  expect deciding_truths(:any_of([no, yes, unknown, yes])) == [:yes, :yes]
  expect deciding_truths(:all_of([yes, unknown, no])) == [:no]
  expect deciding_truths(:all_of([yes, unknown])) == [:unknown]
  expect deciding_truths(:all_of([yes, :negation(no)])) == [:yes, :no]

  // The inner yes doesn't count, since the part that it's in is false.
  expect deciding_truths(:any_of([:all_of([yes, no]), :negation(no)])) == [:no]
}

test "every comparison is listed, whether it decides or not" {
  condition = Condition.any_of([part_that_is(:yes), :negation(part_that_is(:unknown))])
  expect condition.comparisons().map(each => each.truth(saved())) == [:yes, :unknown]
}
