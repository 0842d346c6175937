// Finds the part of a model's menus that has a bearing on a goal.
import ./budget { Budget }
import ./condition { Values }
import ./goal { Goal }
import ./need { Need }
import ./outlook { Outlook }
import ./setup { SettingId }

// What it takes for an entry to be revealed or shown, and how much work it is to test that.
pub data Lock { need: Need, cost: Int }

pub data Survey {
  outlook: Outlook,
  goal: Lock,
  locks: Map<SettingId, Lock> = Map(),              // each option that a shortest list might set
  readers: Map<SettingId, Set<SettingId>> = Map(),  // the options whose locks read each setting
}

pub fn of(goal: Goal, outlook: Outlook, edit budget: Budget) -> Survey {
  var movable = Set<SettingId>()
  for setting: SettingId, described in goal.setup.settings {
    if described.source is not :option(_) { continue }
    if outlook.sets_missing_options() or goal.values.has(setting) { movable.add(setting) }
  }

  // An option that will never be set may settle a condition, and so rule out others in turn.
  loop {
    survey = gather(goal, movable, outlook, edit budget)
    kept = survey.unlockable(goal.values, edit budget)
    if kept.size == movable.size { return survey }
    movable = kept
  }
}

fn lock_on(goal: Goal, movable: Set<SettingId>, outlook: Outlook, edit budget: Budget) -> Lock {
  var parts = List<Need>()
  for owner in goal.setup.trail(goal.entry) {
    rules = goal.setup.entries[owner].rules
    budget.spend(1 + rules.sum(rule => rule.text.size))
    for rule in rules {
      if goal.effects.has(rule.effect) {
        parts.push(need.of(rule.condition, :no, goal.values, movable, outlook))
      }
    }
  }

  whole = need.all_of(parts)
  Lock { cost: cost_of(whole, 1), need: whole }
}

// What's found in a part is handled again at each level around it.
fn cost_of(part: Need, depth: Int) -> Int {
  match part {
    :answer(_, _) => depth
    :all_of(parts) | :any_of(parts) => 1 + parts.sum(inner => cost_of(inner, depth + 1))
  }
}

// Finds the options that could help the goal, then those that could help to show them, and so on.
fn gather(goal: Goal, movable: Set<SettingId>, outlook: Outlook, edit budget: Budget) -> Survey {
  var survey = Survey { outlook, goal: lock_on(goal, movable, outlook, edit budget) }
  var options = Set.of(helpers(survey.goal.need, goal.values, movable))
  while survey.locks.size < options.size {
    option = copy options.key_at(survey.locks.size)
    :option(entry) = goal.setup.settings[option].source else panic("only an option is movable")
    lock = lock_on(goal.to_show(entry), movable, outlook, edit budget)
    options.extend(helpers(lock.need, goal.values, movable))
    for (comparison, _) in lock.need.answers() {
      for read in comparison.settings() { survey.readers.get_or_insert(read, Set()).add(option) }
    }

    survey.locks[option] = lock
  }

  survey
}

// Returns the settings whose changing could help to meet a need. One that already compares as it
// should with a fixed value can only do harm.
fn helpers(part: Need, values: Values, movable: Set<SettingId>) -> List<SettingId> {
  part.answers()
    .filter(
      ((comparison, wanted)) => comparison.truth(values) != wanted or comparison.settings().size > 1
    )
    .flat_map(((comparison, _)) => comparison.settings())
    .filter(id => movable.has(id))
}

// Leaves out the options that can never be shown, such as two that lock each other.
fn Survey.unlockable(self, values: Values, edit budget: Budget) -> Set<SettingId> {
  var found = Set<SettingId>(), pending = Set.of(@locks.keys())
  while not pending.is_empty() {
    for option in replace(edit pending, Set()) {
      if found.has(option) { continue }

      budget.spend(@locks[option].cost)
      if could_be_met(@locks[option].need, values, found, @outlook) {
        found.add(option)
        if @readers.get(option) is some(readers) { pending.add_all(readers) }
      }
    }
  }

  found
}

// Supposes that a comparison can have any answer once one of its settings can change.
fn could_be_met(part: Need, values: Values, movable: Set<SettingId>, outlook: Outlook) -> Bool {
  match part {
    :answer(comparison, _) => part.is_met(values)
      or comparison.settings().any(id => movable.has(id))
      or (outlook.might_meet_unknown() and comparison.truth(values) == :unknown)
    :all_of(parts) => parts.all(inner => could_be_met(inner, values, movable, outlook))
    :any_of(parts) => parts.any(inner => could_be_met(inner, values, movable, outlook))
  }
}
