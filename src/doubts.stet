// Finds out whether missing values may be why no steps are sure to work.
import ./budget { Budget }
import ./condition { Values }
import ./puzzle { Puzzle, missing_with_bearing }
import ./setup { Effect, EntryId, SettingId, Setup }
import ./shortest
import ./visibility

// For an entry that no steps are sure to free of these effects, this returns the missing settings
// that could change that, in the description's order. It's empty only if no values of theirs would.
pub fn find(
  setup: Setup,
  id: EntryId,
  effects: [Effect],
  values: Values,
  edit budget: Budget,
) -> List<SettingId> {
  claim every setting in result { not values.has(setting) }

  found = suspects(setup, id, effects, values, edit budget) catch _ { within_reach(setup, id) }
  found.keys().sorted().filter(setting => not values.has(setting))
}

fn suspects(
  setup: Setup,
  id: EntryId,
  effects: [Effect],
  values: Values,
  edit budget: Budget,
) -> Set<SettingId> {
  var found = missing_with_bearing(setup, id, effects, values, edit budget)
  if found.is_empty() { return found }

  // If the entry turned out not to be hidden, its steps would be those that enable it.
  if visibility.of(setup, id, values) == :maybe_hidden {
    found.add_all(missing_with_bearing(setup, id, Effect.all, values, edit budget))
    return found
  }

  has_hope = could_work(setup, id, effects, values, edit budget) catch _ { true }
  if has_hope { found } else { Set() }
}

// Returns whether there'd be steps if every comparison with a missing value came out well. No real
// values can do better than that.
fn could_work(
  setup: Setup,
  id: EntryId,
  effects: [Effect],
  values: Values,
  edit budget: Budget,
) -> Bool {
  puzzle = Puzzle.new(setup, id, effects, values, :hopeful, edit budget)
  puzzle.goal.need.is_met(values) or shortest.steps(setup, puzzle, values, edit budget) is not none
}

// Returns the settings that the entry's conditions and its menus' read, those that their options'
// read, and so on. It looks at each entry at most once, so it needs no budget.
fn within_reach(setup: Setup, id: EntryId) -> Set<SettingId> {
  var entries = Set.of([id]), found = Set<SettingId>(), done = 0
  while done < entries.size {
    entry = setup.entries[entries.key_at(done)]
    done += 1
    if entry.menu is some(menu) { entries.add(menu) }
    for setting in entry.rules.flat_map(rule => rule.condition.settings()) {
      found.add(setting)
      if setup.settings[setting].source is :option(own) { entries.add(own) }
    }
  }

  found
}
