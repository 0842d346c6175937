// Finds the changes to a single setting that would reveal or enable an entry.
import ./condition { Operand, Values, fills_in }
import ./setup { EntryId, SettingId, Setup }
import ./visibility { Visibility, is_free_of, verdict, verdict_stands }

// `outcome` is the entry's visibility after the change.
pub data Fix { setting: SettingId, value: Int, outcome: Visibility }

pub fn changed(take values: Values, setting: SettingId, value: Int) -> Values {
  claim result.get(setting) == value
  claim every other: SettingId {
    if other != setting { result.get(other) == (old values).get(other) }
  }

  values[setting] = value
  values
}

// What may be hidden has to be revealed. What's on the screen already has to be enabled.
table is_cure(before: Visibility, after: Visibility) -> Bool {
  :hidden or :maybe_hidden | :shown or :maybe_grayed or :grayed => true
  :grayed or :maybe_grayed | :shown                             => true
  _                        | _                                  => false
}

// The change can be made, and it leaves nothing that hides the entry or might. If the entry wasn't
// hidden, something did gray it out or might have, and the change leaves nothing like that either.
pub spec fn cures(
  setup: Setup,
  id: EntryId,
  values: Values,
  setting: SettingId,
  value: Int,
) -> Bool {
  after = changed(values, setting, value)
  setup.settings.get(Int(setting)) is some(described)
    and described.source != :fact
    and described.domain.allows(value)
    and is_free_of(setup, id, :hide, after)
    and (not is_free_of(setup, id, :hide, values)
      or (not is_free_of(setup, id, :gray, values) and is_free_of(setup, id, :gray, after)))
}

// The fix cures the entry, and says truly what becomes of it.
pub spec fn works(setup: Setup, id: EntryId, values: Values, fix: Fix) -> Bool {
  cures(setup, id, values, fix.setting, fix.value)
    and fix.outcome == verdict(setup, id, changed(values, fix.setting, fix.value))
}

// Returns each choice that works, and for a number, the nearest value that does.
pub fn find(setup: Setup, id: EntryId, values: Values) -> List<Fix> {
  claim every fix in result { works(setup, id, values, fix) }

  before = visibility.of(setup, id, values)
  if before == :shown { return [] }

  var found = List<Fix>()
  for setting, rivals in rivals_by_setting(setup, id) {
    if setup.settings[setting].source == :fact { continue }

    domain = setup.settings[setting].domain
    candidates = match domain {
      :choices(names) => List.filled_by(names.size, position => Int(position))
      :range(low, _) => numbers_to_try(values.get(setting) else low, rivals, values)
    }

    for value in candidates {
      if not domain.allows(value) { continue }

      outcome = visibility.of(setup, id, changed(copy values, setting, value))
      if not is_cure(before, outcome) { continue }

      found.push(Fix { setting, value, outcome })
      if domain is :range(_, _) { break }
    }
  }

  found
}

// Returns each setting that could affect the entry, with what it's compared to.
fn rivals_by_setting(setup: Setup, id: EntryId) -> Map<SettingId, List<Operand>> {
  var rivals = Map<SettingId, List<Operand>>()
  for cause in visibility.rules_on_trail(setup, id) {
    for comparison in cause.rule.condition.comparisons() {
      if comparison.left is :setting(left) { rivals.get_or_insert(left, []).push(comparison.right) }
      if comparison.right is :setting(right) {
        rivals.get_or_insert(right, []).push(comparison.left)
      }
    }
  }

  rivals
}

// Returns the numbers worth trying, the nearest to `current` first. A comparison's answer only
// changes beside the number that it compares with, so these stand for the whole range.
fn numbers_to_try(current: Int, rivals: [Operand], values: Values) -> List<Int> {
  var numbers = Set.of([current])
  for rival in rivals {
    boundary = rival.value(values) else continue
    for step in -1..=1 {
      if boundary.checked_add(step) is some(number) { numbers.add(number) }
    }
  }

  numbers.keys().sorted_by(number => (i128(max(number, current)) - min(number, current), number))
}

// A fix doesn't depend on luck: it reveals the entry whatever the missing values turn out to be.
pub proof fn fix_needs_no_guess(
  setup: Setup,
  id: EntryId,
  values: Values,
  fix: Fix,
  fuller: Values,
) {
  require works(setup, id, values, fix), fills_in(fuller, changed(values, fix.setting, fix.value))
  claim is_free_of(setup, id, :hide, fuller)

  verdict_stands(setup, id, :hide, changed(values, fix.setting, fix.value), fuller)
}
