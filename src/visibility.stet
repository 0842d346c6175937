// Whether a model shows an entry, and which rules are responsible.
import ./condition {
  Comparison, Truth, Values, any_true, fills_in, is_in, meaning, same_parts_same_answer,
  settled_answer_stands,
}
import ./setup { Effect, EntryId, Rule, Setup }

pub table Visibility | label: Str      | predicate: Str {
  shown              | "shown"         | "is shown"
  maybe_grayed       | "may be grayed" | "may be grayed out"
  grayed             | "grayed out"    | "is grayed out"
  maybe_hidden       | "may be hidden" | "may be hidden"
  hidden             | "hidden"        | "is hidden"
}

// A rule, and the entry or menu that it's written on.
pub data Cause { owner: EntryId, rule: Rule }

// The entry is `outer`, or is inside it at any depth.
pub spec fn is_within(setup: Setup, id: EntryId, outer: EntryId) -> Bool {
  decreases Int(id)

  entry = setup.entries.get(Int(id)) else return false
  id == outer or (entry.menu is some(menu) and is_within(setup, menu, outer))
}

// The entry, or a menu around it, has a rule with this effect whose condition comes to `truth`.
pub spec fn has_rule(
  setup: Setup,
  id: EntryId,
  effect: Effect,
  values: Values,
  truth: Truth,
) -> Bool {
  decreases Int(id)

  entry = setup.entries.get(Int(id)) else return false
  (any rule in entry.rules {
    rule.effect == effect and meaning(rule.condition, values) == truth
  }) or (entry.menu is some(menu) and has_rule(setup, menu, effect, values, truth))
}

pub spec fn is_hidden(setup: Setup, id: EntryId, values: Values) -> Bool {
  has_rule(setup, id, :hide, values, :yes)
}

// No rule has this effect on the entry, and none would if a missing value were known.
pub spec fn is_free_of(setup: Setup, id: EntryId, effect: Effect, values: Values) -> Bool {
  not has_rule(setup, id, effect, values, :yes)
    and not has_rule(setup, id, effect, values, :unknown)
}

// What an entry's visibility is. Hiding outranks graying, and what's sure outranks what may be.
pub spec fn verdict(setup: Setup, id: EntryId, values: Values) -> Visibility {
  if has_rule(setup, id, :hide, values, :yes) { return :hidden }
  if has_rule(setup, id, :hide, values, :unknown) { return :maybe_hidden }
  if has_rule(setup, id, :gray, values, :yes) { return :grayed }
  if has_rule(setup, id, :gray, values, :unknown) { return :maybe_grayed }
  :shown
}

// Returns whether the rules of an entry and its menus have this effect on it.
fn applies(setup: Setup, id: EntryId, effect: Effect, values: Values) -> Truth {
  claim (result == :yes) == has_rule(setup, id, effect, values, :yes)
  claim (result == :no) == is_free_of(setup, id, effect, values)

  entry = setup.entries[id]
  var truth = if entry.menu is some(menu) { applies(setup, menu, effect, values) } else { Truth.no }
  for rule in entry.rules {
    if rule.effect == effect { truth = any_true([truth, rule.condition.truth(values)]) }
  }

  truth
}

pub fn of(setup: Setup, id: EntryId, values: Values) -> Visibility {
  claim result == verdict(setup, id, values)

  // This follows from that claim, but guards `is_hidden`. The explanation's claims start with
  // `if is_hidden`, so they'd quietly say less if it left out an entry that's hidden.
  claim (result == :hidden) == is_hidden(setup, id, values)

  combine(applies(setup, id, :hide, values), applies(setup, id, :gray, values))
}

table combine(is_hidden: Truth, is_grayed: Truth) -> Visibility {
  :yes     | _        => :hidden
  :unknown | _        => :maybe_hidden
  :no      | :yes     => :grayed
  :no      | :unknown => :maybe_grayed
  :no      | :no      => :shown
}

// Returns whether a rule like this is a reason for an entry's visibility. An entry is shown because
// all of its rules are false.
table is_reason_for(visibility: Visibility, effect: Effect, truth: Truth) -> Bool {
  :hidden       | :hide | :yes     => true
  :maybe_hidden | :hide | :unknown => true
  :grayed       | :gray | :yes     => true
  :maybe_grayed | :gray | :unknown => true
  :shown        | _     | :no      => true
  _             | _     | _        => false
}

// The rule is one of those that give the entry its visibility.
pub spec fn is_to_blame(setup: Setup, id: EntryId, values: Values, cause: Cause) -> Bool {
  truth = meaning(cause.rule.condition, values)
  is_on_trail(setup, id, cause) and match verdict(setup, id, values) {
    :hidden => cause.rule.effect == :hide and truth == :yes
    :maybe_hidden => cause.rule.effect == :hide and truth == :unknown
    :grayed => cause.rule.effect == :gray and truth == :yes
    :maybe_grayed => cause.rule.effect == :gray and truth == :unknown
    :shown => truth == :no
  }
}

// Returns the rules that give an entry its visibility, starting from the outermost menu's.
pub fn causes(setup: Setup, id: EntryId, values: Values) -> List<Cause> {
  claim every cause: Cause { result.has(cause) == is_to_blame(setup, id, values, cause) }

  // Nothing is hidden or grayed out, or said to be perhaps, without a reason.
  claim if verdict(setup, id, values) != :shown { result.size > 0 }

  visibility = of(setup, id, values)
  rules_on_trail(setup, id).filter(cause => {
    is_reason_for(visibility, cause.rule.effect, cause.rule.condition.truth(values))
  })
}

// The rule is written on its owner, which is the entry or a menu around it.
pub spec fn is_on_trail(setup: Setup, id: EntryId, cause: Cause) -> Bool {
  is_within(setup, id, cause.owner)
    and setup.entries.get(Int(cause.owner)) is some(owner)
    and owner.rules.has(cause.rule)
}

// Returns every rule that could affect an entry, starting from the outermost menu's.
pub fn rules_on_trail(setup: Setup, id: EntryId) -> List<Cause> {
  claim every cause: Cause { result.has(cause) == is_on_trail(setup, id, cause) }
  claim every values: Values {
    every effect: Effect {
      every truth: Truth {
        has_rule(setup, id, effect, values, truth) == any cause in result {
          cause.rule.effect == effect and meaning(cause.rule.condition, values) == truth
        }
      }
    }
  }

  entry = setup.entries[id]
  outer = if entry.menu is some(menu) { rules_on_trail(setup, menu) } else { List<Cause>() }
  outer + entry.rules.map(rule => Cause { owner: id, rule })
}

pub proof fn hidden_menu_hides_all_inside(
  setup: Setup,
  id: EntryId,
  menu: EntryId,
  values: Values,
) {
  require is_within(setup, id, menu), is_hidden(setup, menu, values)
  claim is_hidden(setup, id, values)
  decreases Int(id)

  if id != menu and setup.entries[id].menu is some(next) {
    hidden_menu_hides_all_inside(setup, next, menu, values)
  }
}

// A menu that's blamed is itself just as hidden or grayed out as the entry, as the explanation
// says.
pub proof fn blamed_menu_shares_verdict(setup: Setup, id: EntryId, values: Values, cause: Cause) {
  require is_to_blame(setup, id, values, cause)
  claim verdict(setup, cause.owner, values) == verdict(setup, id, values)

  prove every effect: Effect {
    every truth: Truth {
      if has_rule(setup, cause.owner, effect, values, truth) {
        has_rule(setup, id, effect, values, truth)
      }
    }
  } by {
    rules_are_inherited(setup, id, cause.owner, values)
  }
}

pub proof fn rule_on_trail_counts(setup: Setup, id: EntryId, values: Values, cause: Cause) {
  require is_on_trail(setup, id, cause)
  claim has_rule(setup, id, cause.rule.effect, values, meaning(cause.rule.condition, values))
}

proof fn rules_are_inherited(setup: Setup, id: EntryId, menu: EntryId, values: Values) {
  require is_within(setup, id, menu)
  claim every effect: Effect {
    every truth: Truth {
      if has_rule(setup, menu, effect, values, truth) { has_rule(setup, id, effect, values, truth) }
    }
  }

  decreases Int(id)

  if id != menu and setup.entries[id].menu is some(next) {
    rules_are_inherited(setup, next, menu, values)
  }
}

// What's hidden or grayed out, or is said not to be, stays so whatever the missing values are.
pub proof fn verdict_stands(
  setup: Setup,
  id: EntryId,
  effect: Effect,
  values: Values,
  fuller: Values,
) {
  require fills_in(fuller, values)
  claim if has_rule(setup, id, effect, values, :yes) { has_rule(setup, id, effect, fuller, :yes) }
  claim if is_free_of(setup, id, effect, values) { is_free_of(setup, id, effect, fuller) }
  decreases Int(id)

  if setup.entries.get(Int(id)) is some(entry) {
    prove every rule in entry.rules {
      if meaning(rule.condition, values) != :unknown {
        meaning(rule.condition, fuller) == meaning(rule.condition, values)
      }
    } by {
      settled_answer_stands(rule.condition, values, fuller)
    }

    if entry.menu is some(menu) { verdict_stands(setup, menu, effect, values, fuller) }
  }
}

// The comparison is in a rule of the entry, or of a menu around it.
pub spec fn depends_on(setup: Setup, id: EntryId, comparison: Comparison) -> Bool {
  any cause: Cause {
    is_on_trail(setup, id, cause) and is_in(cause.rule.condition, comparison)
  }
}

// An entry's visibility depends on nothing but those comparisons' answers.
pub proof fn same_parts_same_verdict(setup: Setup, id: EntryId, a: Values, b: Values) {
  require every comparison: Comparison {
    if depends_on(setup, id, comparison) { comparison.truth(a) == comparison.truth(b) }
  }

  claim every effect: Effect {
    every truth: Truth {
      has_rule(setup, id, effect, a, truth) == has_rule(setup, id, effect, b, truth)
    }
  }

  decreases Int(id)

  if setup.entries.get(Int(id)) is some(entry) {
    prove every rule in entry.rules {
      meaning(rule.condition, a) == meaning(rule.condition, b)
    } by {
      prove is_on_trail(setup, id, Cause { owner: id, rule })
      same_parts_same_answer(rule.condition, a, b)
    }

    if entry.menu is some(menu) { same_parts_same_verdict(setup, menu, a, b) }
  }
}
