// What has to be so for a condition to be surely false, when only some settings can be changed.
// Unlike a condition, a need has no `not` and is never unknown, so a part that's met never hurts.
import ./condition { Comparison, Condition, Operand, Truth, Values, meaning }
import ./outlook { Outlook }
import ./setup { SettingId }

// With no parts, `all_of` is always met and `any_of` never is.
pub type Need = answer(Comparison, Truth) | all_of(List<Need>) | any_of(List<Need>)

pub spec fn meets(values: Values, need: Need) -> Bool {
  match need {
    :answer(comparison, wanted) => comparison.truth(values) == wanted
    :all_of(parts) => every part in parts { meets(values, part) }
    :any_of(parts) => any part in parts { meets(values, part) }
  }
}

pub fn Need.is_met(self, values: Values) -> Bool {
  claim result == meets(values, self)

  match self {
    :answer(comparison, wanted) => comparison.truth(values) == wanted
    :all_of(parts) => parts.all(part => part.is_met(values))
    :any_of(parts) => parts.any(part => part.is_met(values))
  }
}

pub spec fn differ_only_in(a: Values, b: Values, movable: Set<SettingId>) -> Bool {
  every id: SettingId { movable.has(id) or a.get(id) == b.get(id) }
}

// Returns what it takes for a condition to have this answer. The settings that aren't movable are
// replaced by their values, and the parts that those settle are left out.
pub fn of(
  condition: Condition,
  wanted: Truth,
  values: Values,
  movable: Set<SettingId>,
  outlook: Outlook,
) -> Need {
  require wanted != :unknown
  claim every later: Values {
    if outlook != :hopeful and differ_only_in(values, later, movable) {
      meets(later, result) == (meaning(condition, later) == wanted)
    }
  }

  // A hopeful need fails only where the known values give the opposite answer by themselves.
  claim every later: Values {
    if outlook == :hopeful
        and differ_only_in(values, later, movable)
        and every id in movable { later.has(id) } {
      meets(later, result) == (meaning(condition, later) != wanted.negated())
    }
  }

  match condition {
    :compare(comparison) => of_comparison(comparison, wanted, values, movable, outlook)
    :negation(inner) => of(inner, wanted.negated(), values, movable, outlook)
    :all_of(parts) | :any_of(parts) => {
      needs = parts.map(part => of(part, wanted, values, movable, outlook))
      if (condition is :all_of(_)) == (wanted == :yes) { all_of(needs) } else { any_of(needs) }
    }
  }
}

fn of_comparison(
  comparison: Comparison,
  wanted: Truth,
  values: Values,
  movable: Set<SettingId>,
  outlook: Outlook,
) -> Need {
  sides = (pinned(comparison.left, values, movable), pinned(comparison.right, values, movable))
  (some(left), some(right)) = sides else return outlook.need_of_unknown(comparison, wanted)
  if left is :setting(_) or right is :setting(_) {
    return :answer(Comparison { ..comparison, left, right }, wanted)
  }

  if comparison.truth(values) == wanted { :all_of([]) } else { :any_of([]) }
}

// Returns none for a value that's missing for good.
fn pinned(operand: Operand, values: Values, movable: Set<SettingId>) -> Operand? {
  if operand is :setting(id) and movable.has(id) { return operand }
  Operand.constant(try operand.value(values))
}

pub fn all_of(take parts: List<Need>) -> Need {
  claim every values: Values {
    meets(values, result) == every part in old parts { meets(values, part) }
  }

  if parts.any(part => part is :any_of([])) { return :any_of([]) }
  parts.retain(part => part is not :all_of([]))
  if parts.size == 1 { parts.remove(0) } else { :all_of(parts) }
}

fn any_of(take parts: List<Need>) -> Need {
  claim every values: Values {
    meets(values, result) == any part in old parts { meets(values, part) }
  }

  if parts.any(part => part is :all_of([])) { return :all_of([]) }
  parts.retain(part => part is not :any_of([]))
  if parts.size == 1 { parts.remove(0) } else { :any_of(parts) }
}

// Returns each comparison, with the answer that's wanted of it.
pub fn Need.answers(self) -> List<(Comparison, Truth)> {
  match self {
    :answer(comparison, wanted) => [(comparison, wanted)]
    :all_of(parts) | :any_of(parts) => parts.flat_map(part => part.answers())
  }
}

// The need isn't met, and won't be until one of these settings changes.
pub spec fn is_blocked_by(need: Need, values: Values, settings: [SettingId]) -> Bool {
  not meets(values, need) and every later: Values {
    if meets(later, need) {
      any id in settings { later.get(id) != values.get(id) }
    }
  }
}

// Returns none if the need is met, and otherwise settings of which at least one has to change.
// Where there's a choice, it takes those that weigh least.
pub fn Need.obstacles(self, values: Values, weight: fn(SettingId) -> Int) -> List<SettingId>? {
  claim if result is some(settings) {
    is_blocked_by(self, values, settings)
  } else {
    meets(values, self)
  }

  match self {
    :answer(comparison, _) => if @is_met(values) { none } else { comparison.settings() }
    :all_of(parts) => {
      var choices = List<List<SettingId>>()
      for at, part in parts {
        invariant every found in choices { is_blocked_by(self, values, found) }
        invariant if choices.is_empty() {
          every done in parts[..at] { meets(values, done) }
        }

        if part.obstacles(values, weight) is some(found) { choices.push(found) }
      }

      try choices.min_by(found => found.sum(weight))
    }
    :any_of(parts) => {
      var found = List<SettingId>()
      for at, part in parts {
        invariant every done in parts[..at] { is_blocked_by(done, values, found) }

        found.append(try part.obstacles(values, weight))
      }

      found
    }
  }
}
