// Gives the steps that a tester can take in a model's menus to reveal or enable an entry. The
// search only proposes them, and they're checked here against the menus' own rules.
part proofs/steps

import ./budget { Budget }
import ./changes { Change, value_after }
import ./condition { Values }
import ./doubts
import ./fixes
import ./goal { Goal }
import ./puzzle { Puzzle }
import ./setup { Effect, EntryId, SettingId, Setup }
import ./shortest
import ./visibility { Visibility, is_free_of, verdict, verdict_stands }

// README.md gives this limit, and test/large_steps.stet checks that it takes under two seconds.
pub const work_limit = 50_000_000

pub type Answer =
  | plan(Plan)
  | already_shown
  | impossible                        // whatever the missing values are
  | unsure(missing: List<SettingId>)  // No steps are sure to work, and these may be why.
  | gave_up

// `outcome` is the entry's visibility after the steps.
pub data Plan { steps: List<Change>, outcome: Visibility, side_effects: List<SideEffect> }

// Another entry that ends up with a different visibility.
pub data SideEffect { entry: EntryId, before: Visibility, after: Visibility }

// A laptop could have the values `now` after these steps. Those that are still missing may be
// anything.
pub spec fn could_follow(now: Values, values: Values, steps: [Change]) -> Bool {
  every id: SettingId {
    if value_after(values, steps, id) is some(value) { now.get(id) == value }
  }
}

// The step sets an option to a value that it allows. After the earlier steps that option is shown,
// whatever the missing values are.
pub spec fn can_be_taken(setup: Setup, values: Values, earlier: [Change], step: Change) -> Bool {
  setup.settings.get(Int(step.setting)) is some(setting)
    and step.value is some(value)
    and setting.domain.allows(value)
    and setting.source is :option(own)
    and every now: Values {
      if could_follow(now, values, earlier) { verdict(setup, own, now) == :shown }
    }
}

// Each step can be taken in its turn, and then nothing hides the entry, whatever the missing values
// are. If nothing hid it before, then nothing grays it out either.
pub spec fn work(setup: Setup, id: EntryId, values: Values, steps: [Change]) -> Bool {
  (every k in 0..steps.size { can_be_taken(setup, values, steps[..k], steps[k]) })
    and every now: Values {
      if could_follow(now, values, steps) {
        is_free_of(setup, id, :hide, now)
          and if is_free_of(setup, id, :hide, values) { is_free_of(setup, id, :gray, now) }
      }
    }
}

pub fn find(setup: Setup, id: EntryId, values: Values, limit: Int = work_limit) -> Answer {
  claim (result is :already_shown) == (verdict(setup, id, values) == :shown)
  claim if result is :plan(plan) {
    work(setup, id, values, plan.steps)
      and foretells(setup, id, values, changes.applied(values, plan.steps), plan)
  }

  claim if result is :unsure(missing) {
    missing.size > 0 and every setting in missing { not values.has(setting) }
  }

  before = visibility.of(setup, id, values)
  if before == :shown { return :already_shown }

  effects: List<Effect> = if before is :hidden | :maybe_hidden { [:hide] } else { [:hide, :gray] }
  goal = Goal { setup, values, entry: id, effects }
  var budget = Budget { left: limit }
  puzzle = Puzzle.new(goal, :sure, edit budget) catch _ { return :gave_up }
  found = shortest.steps(setup, puzzle, values, edit budget) catch _ { return :gave_up }
  steps = found else {
    missing = doubts.find(goal, before, edit budget)
    return if missing.is_empty() { :impossible } else { :unsure(missing) }
  }

  if not check(setup, id, values, steps) { panic("the search finds only steps that work") }
  :plan(plan_of(setup, id, values, changes.applied(values, steps), steps))
}

fn check(setup: Setup, id: EntryId, values: Values, steps: [Change]) -> Bool {
  claim if result { work(setup, id, values, steps) }

  var known = copy values
  for at, step in steps {
    invariant every k in 0..at { can_be_taken(setup, values, steps[..k], steps[k]) }

    setting = setup.settings[step.setting]
    (:option(own), some(value)) = (setting.source, step.value) else return false
    if visibility.of(setup, own, known) != :shown or not setting.domain.allows(value) {
      return false
    }

    proof no_guess_is_needed(setup, own, values, steps[..at], known)
    step.apply(edit known)
  }

  proof no_guess_is_needed(setup, id, values, steps, known)
  fixes.is_cure(visibility.of(setup, id, values), visibility.of(setup, id, known))
}

// The plan says just what going from one set of values to the other does to the entry, and to the
// rest.
pub spec fn foretells(
  setup: Setup,
  id: EntryId,
  before: Values,
  after: Values,
  plan: Plan,
) -> Bool {
  plan.outcome == verdict(setup, id, after)
    and (every effect in plan.side_effects {
      effect.before == verdict(setup, effect.entry, before)
        and effect.after == verdict(setup, effect.entry, after)
    })
    and every other: EntryId {
      (any effect in plan.side_effects { effect.entry == other })
        == (Int(other) < setup.entries.size
          and other != id
          and verdict(setup, other, before) != verdict(setup, other, after))
    }
}

fn plan_of(
  setup: Setup,
  id: EntryId,
  before: Values,
  after: Values,
  take steps: List<Change>,
) -> Plan {
  claim result.steps == old steps and foretells(setup, id, before, after, result)

  var side_effects = List<SideEffect>()
  for entry: EntryId, _ in setup.entries {
    effect = SideEffect {
      entry,
      before: visibility.of(setup, entry, before),
      after: visibility.of(setup, entry, after),
    }

    if entry != id and effect.before != effect.after { side_effects.push(effect) }
  }

  Plan { steps, outcome: visibility.of(setup, id, after), side_effects }
}
