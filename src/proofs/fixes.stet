// Why trying a few numbers is enough to find a fix whenever there is one.
part of fixes

// `rivals` has all that the setting is compared to, in the rules that could affect the entry.
spec fn has_all_rivals(setup: Setup, id: EntryId, setting: SettingId, rivals: [Operand]) -> Bool {
  every comparison: Comparison {
    if depends_on(setup, id, comparison) {
      (comparison.left != :setting(setting) or rivals.has(comparison.right))
        and (comparison.right != :setting(setting) or rivals.has(comparison.left))
    }
  }
}

// Each setting in the comparison has the other side among its rivals.
spec fn is_noted(rivals: Map<SettingId, List<Operand>>, comparison: Comparison) -> Bool {
  (if comparison.left is :setting(left) {
    rivals.get(left) is some(list) and list.has(comparison.right)
  })
    and (if comparison.right is :setting(right) {
      rivals.get(right) is some(list) and list.has(comparison.left)
    })
}

// The number is a rival's value, or is next to one.
spec fn is_beside(number: Int, rivals: [Operand], values: Values) -> Bool {
  any rival in rivals {
    rival.value(values) is some(boundary) and boundary - 1 <= number <= boundary + 1
  }
}

// No rival tells the two numbers apart.
spec fn are_on_same_side(a: Int, b: Int, rivals: [Operand], values: Values) -> Bool {
  every rival in rivals {
    if rival.value(values) is some(boundary) {
      (a < boundary) == (b < boundary) and (a == boundary) == (b == boundary)
    }
  }
}

// Walks from `value` toward `current`, as far as the first number that's tried.
spec fn stand_in(value: Int, current: Int, rivals: [Operand], values: Values) -> Int {
  claim result == current or is_beside(result, rivals, values)
  claim current <= result <= value or value <= result <= current
  claim are_on_same_side(result, value, rivals, values)
  decreases (value - current).abs()

  if value == current or is_beside(value, rivals, values) { return value }
  stand_in(if value < current { value + 1 } else { value - 1 }, current, rivals, values)
}

// If any number cures the entry, then so does one of those that are tried, which is no farther off.
proof fn tried_numbers_suffice(
  setup: Setup,
  id: EntryId,
  values: Values,
  setting: SettingId,
  rivals: [Operand],
  current: Int,
  tried: [Int],
) {
  require has_all_rivals(setup, id, setting, rivals)
  require tried.has(current)
  require every number: Int {
    if is_beside(number, rivals, values) { tried.has(number) }
  }

  claim every value: Int {
    if has_room(values)
        and setup.settings.get(Int(setting)) is some(described)
        and described.domain.allows(current)
        and cures(setup, id, values, setting, value) {
      any near in tried {
        is_as_near(near, value, current) and cures(setup, id, values, setting, near)
      }
    }
  } by {
    spec near = stand_in(value, current, rivals, values)
    prove tried.has(near)
    same_side_same_verdict(setup, id, values, setting, rivals, near, value)
  }
}

proof fn same_side_same_verdict(
  setup: Setup,
  id: EntryId,
  values: Values,
  setting: SettingId,
  rivals: [Operand],
  a: Int,
  b: Int,
) {
  require Int.min_value() <= a <= Int.max_value(), Int.min_value() <= b <= Int.max_value()
  require has_room(values)
  require has_all_rivals(setup, id, setting, rivals), are_on_same_side(a, b, rivals, values)
  claim verdict(setup, id, changed(values, setting, a))
    == verdict(setup, id, changed(values, setting, b))

  same_parts_same_verdict(setup, id, changed(values, setting, a), changed(values, setting, b))
}
