// Finds out whether missing values may be why no steps are sure to work.
import ./budget { Budget, TooLarge }
import ./goal { Goal }
import ./puzzle { Puzzle }
import ./setup { EntryId, SettingId, Setup }
import ./shortest
import ./survey
import ./visibility { Visibility }

// For a goal that no steps are sure to reach, this returns the missing settings that could change
// that, in the description's order. It's empty only if no values of theirs would.
// `before` is the entry's visibility at the start.
pub fn find(goal: Goal, before: Visibility, edit budget: Budget) -> List<SettingId> {
  claim every setting in result { not goal.values.has(setting) }

  // Each stage only rules settings out. So if the budget runs out, it's safe to list what the last
  // stage left, or all that are within reach if none has finished.
  var left: Set<SettingId>? = none
  {
    found = suspects(goal, before, edit budget)
    if found.is_empty() { return [] }

    left = found

    // An entry that may be hidden always has hope, since the missing values alone may reveal it.
    if before != :maybe_hidden and not has_hope(goal, edit budget) { return [] }
  } catch TooLarge(_) {}

  listed = left else within_reach(goal.setup, goal.entry)
  listed.keys().sorted().filter(setting => not goal.values.has(setting))
}

// Returns the missing settings that could change the answer, if any can.
fn suspects(goal: Goal, before: Visibility, edit budget: Budget) -> Set<SettingId> {
  var found = missing_with_bearing(goal, edit budget)

  // If the entry turned out not to be hidden, its steps would be those that enable it.
  if not found.is_empty() and before == :maybe_hidden {
    found.add_all(missing_with_bearing(goal.to_show(goal.entry), edit budget))
  }

  found
}

// Returns the missing settings that could make a difference to the steps for a goal.
fn missing_with_bearing(goal: Goal, edit budget: Budget) -> Set<SettingId> {
  open = survey.of(goal, :open, edit budget)
  answers = ([open.goal] + open.locks.values()).flat_map(lock => lock.need.answers())
  read = answers.flat_map(((comparison, _)) => comparison.settings())
  Set.of(read.filter(setting => not goal.values.has(setting)))
}

// Returns whether there'd be steps if every comparison with a missing value came out well. No real
// values can do better than that.
fn has_hope(goal: Goal, edit budget: Budget) -> Bool {
  puzzle = Puzzle.new(goal, :hopeful, edit budget)
  puzzle.goal.need.is_met(goal.values)
    or shortest.steps(goal.setup, puzzle, goal.values, edit budget) is not none
}

// Returns the settings that the entry's conditions and its menus' read, those that their options'
// read, and so on. It looks at each entry at most once, so it needs no budget.
fn within_reach(setup: Setup, id: EntryId) -> Set<SettingId> {
  var entries = Set.of([id]), found = Set<SettingId>(), done = 0
  while done < entries.size {
    entry = setup.entries[entries.key_at(done)]
    done += 1
    if entry.menu is some(menu) { entries.add(menu) }
    for setting in entry.rules.flat_map(rule => rule.condition.settings()) {
      found.add(setting)
      if setup.settings[setting].source is :option(own) { entries.add(own) }
    }
  }

  found
}
