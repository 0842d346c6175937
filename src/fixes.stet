// Finds the changes to a single setting that would reveal or enable an entry.
part proofs/fixes

import ./condition { Comparison, Operand, Values, fills_in }
import ./setup { EntryId, SettingId, Setup, are_allowed }
import ./visibility {
  Visibility, depends_on, is_free_of, same_parts_same_verdict, verdict, verdict_stands,
}

// `outcome` is the entry's visibility after the change.
pub data Fix { setting: SettingId, value: Int, outcome: Visibility }

pub fn changed(take values: Values, setting: SettingId, value: Int) -> Values {
  claim result.get(setting) == value
  claim every other: SettingId {
    if other != setting { result.get(other) == (old values).get(other) }
  }

  values[setting] = value
  values
}

// What may be hidden has to be revealed. What's on the screen already has to be enabled.
pub table is_cure(before: Visibility, after: Visibility) -> Bool {
  :hidden or :maybe_hidden | :shown or :maybe_grayed or :grayed => true
  :grayed or :maybe_grayed | :shown                             => true
  _                        | _                                  => false
}

// The change can be made, and it leaves nothing that hides the entry or might. If the entry wasn't
// hidden, something did gray it out or might have, and the change leaves nothing like that either.
pub spec fn cures(
  setup: Setup,
  id: EntryId,
  values: Values,
  setting: SettingId,
  value: Int,
) -> Bool {
  after = changed(values, setting, value)
  setup.settings.get(Int(setting)) is some(described)
    and described.source != :fact
    and described.domain.allows(value)
    and is_free_of(setup, id, :hide, after)
    and (not is_free_of(setup, id, :hide, values)
      or (not is_free_of(setup, id, :gray, values) and is_free_of(setup, id, :gray, after)))
}

// The fix cures the entry, and says truly what becomes of it.
pub spec fn works(setup: Setup, id: EntryId, values: Values, fix: Fix) -> Bool {
  cures(setup, id, values, fix.setting, fix.value)
    and fix.outcome == verdict(setup, id, changed(values, fix.setting, fix.value))
}

// A Map holds at most 2^32 - 1 values, so this one can take another.
pub spec fn has_room(values: Values) -> Bool { values.size < (1 << 32) - 1 }

// `a` is no farther from `current` than `b` is, and it's the lower if they tie.
spec fn is_as_near(a: Int, b: Int, current: Int) -> Bool {
  (a - current).abs() < (b - current).abs()
    or ((a - current).abs() == (b - current).abs() and a <= b)
}

// Each choice that cures the entry is offered. For each number that does, one is offered that's at
// least as near the saved value, or as near the lowest if there's none.
pub spec fn misses_none(
  setup: Setup,
  id: EntryId,
  values: Values,
  fixes: [Fix],
  setting: SettingId,
) -> Bool {
  described = setup.settings.get(Int(setting)) else return true
  every value: Int {
    if cures(setup, id, values, setting, value) {
      any fix in fixes {
        fix.setting == setting and match described.domain {
          :choices(_) => fix.value == value
          :range(low, _) => is_as_near(fix.value, value, values.get(setting) else low)
        }
      }
    }
  }
}

// Returns each choice that works, and for a number, the nearest value that does.
pub fn find(setup: Setup, id: EntryId, values: Values) -> List<Fix> {
  claim every fix in result { works(setup, id, values, fix) }

  // If a single change would do, one is offered.
  claim if has_room(values) and are_allowed(setup, values) {
    every setting: SettingId { misses_none(setup, id, values, result, setting) }
  }

  before = visibility.of(setup, id, values)
  if before == :shown { return [] }

  var found = List<Fix>()
  all_rivals = rivals_by_setting(setup, id)
  for setting, rivals in all_rivals {
    invariant every fix in found { works(setup, id, values, fix) }
    invariant if has_room(values) and are_allowed(setup, values) {
      every done: SettingId {
        if all_rivals.has(done) and not _rest.has(done) {
          misses_none(setup, id, values, found, done)
        }
      }
    }

    found.append(find_for(setup, id, values, before, setting, rivals))
  }

  // A setting that no rule reads can't help.
  prove every setting: SettingId {
    every value: Int {
      if has_room(values) and not all_rivals.has(setting) {
        not cures(setup, id, values, setting, value)
      }
    }
  } by {
    same_parts_same_verdict(setup, id, values, changed(values, setting, value))
  }

  found
}

// Returns the fixes that change this setting.
fn find_for(
  setup: Setup,
  id: EntryId,
  values: Values,
  before: Visibility,
  setting: SettingId,
  rivals: [Operand],
) -> List<Fix> {
  proved require before == verdict(setup, id, values) and has_all_rivals(setup, id, setting, rivals)
  claim every fix in result { works(setup, id, values, fix) }
  claim if has_room(values) and are_allowed(setup, values) {
    misses_none(setup, id, values, result, setting)
  }

  if setup.settings[setting].source == :fact { return [] }

  domain = setup.settings[setting].domain
  candidates = match domain {
    :choices(names) => List.filled_by(names.size, position => Int(position))
    :range(low, _) => numbers_to_try(values.get(setting) else low, rivals, values)
  }

  if domain is :range(low, _) {
    spec current = values.get(setting) else low
    proof tried_numbers_suffice(setup, id, values, setting, rivals, current, candidates)
  }

  var found = List<Fix>()
  for at, value in candidates {
    invariant every fix in found { works(setup, id, values, fix) }
    invariant every tried in candidates[..at] {
      if has_room(values) and cures(setup, id, values, setting, tried) {
        domain is :choices(_) and any fix in found { fix.setting == setting and fix.value == tried }
      }
    }

    if not domain.allows(value) { continue }

    outcome = visibility.of(setup, id, changed(copy values, setting, value))
    if not is_cure(before, outcome) { continue }

    found.push(Fix { setting, value, outcome })
    if domain is :range(_, _) { break }
  }

  found
}

// Returns each setting that could affect the entry, with what it's compared to.
fn rivals_by_setting(setup: Setup, id: EntryId) -> Map<SettingId, List<Operand>> {
  claim every comparison: Comparison {
    if depends_on(setup, id, comparison) { is_noted(result, comparison) }
  }

  var rivals = Map<SettingId, List<Operand>>()
  comparisons =
    visibility.rules_on_trail(setup, id).flat_map(cause => cause.rule.condition.comparisons())
  for at, comparison in comparisons {
    invariant every done in comparisons[..at] { is_noted(rivals, done) }

    if comparison.left is :setting(left) { rivals.get_or_insert(left, []).push(comparison.right) }
    if comparison.right is :setting(right) { rivals.get_or_insert(right, []).push(comparison.left) }
  }

  rivals
}

// Returns the numbers worth trying, the nearest to `current` first. A comparison's answer only
// changes beside the number that it compares with, so these stand for the whole range.
fn numbers_to_try(current: Int, rivals: [Operand], values: Values) -> List<Int> {
  claim result.has(current)
  claim every number: Int {
    if is_beside(number, rivals, values) { result.has(number) }
  }

  claim every j in 0..result.size {
    every i in 0..j { is_as_near(result[i], result[j], current) }
  }

  var numbers = Set.of([current])
  for at, rival in rivals {
    invariant numbers.has(current)
    invariant every number: Int {
      if is_beside(number, rivals[..at], values) { numbers.has(number) }
    }

    boundary = rival.value(values) else continue
    for step in -1..=1 {
      if boundary.checked_add(step) is some(number) { numbers.add(number) }
    }
  }

  numbers.keys().sorted_by(number => (i128(max(number, current)) - min(number, current), number))
}

// A fix doesn't depend on luck: it reveals the entry whatever the missing values turn out to be.
pub proof fn fix_needs_no_guess(
  setup: Setup,
  id: EntryId,
  values: Values,
  fix: Fix,
  fuller: Values,
) {
  require works(setup, id, values, fix), fills_in(fuller, changed(values, fix.setting, fix.value))
  claim is_free_of(setup, id, :hide, fuller)

  verdict_stands(setup, id, :hide, changed(values, fix.setting, fix.value), fuller)
}
