// Gives the steps that a tester can take in a model's menus to reveal or enable an entry. The
// search only proposes them, and they're checked here against the menus' own rules.
import ./budget { Budget }
import ./changes { Change, value_after }
import ./condition { Values }
import ./fixes
import ./puzzle { Puzzle }
import ./setup { Effect, EntryId, SettingId, Setup }
import ./shortest
import ./visibility { Visibility, is_free_of, verdict }

// README.md gives this limit, and test/large_steps.stet checks that it takes under two seconds.
pub const work_limit = 50_000_000

pub type Answer = plan(Plan) | already_shown | impossible | gave_up

// `outcome` is the entry's visibility after the steps.
pub data Plan { steps: List<Change>, outcome: Visibility, side_effects: List<SideEffect> }

// Another entry that ends up with a different visibility.
pub data SideEffect { entry: EntryId, before: Visibility, after: Visibility }

// A laptop could have the values `now` after these steps. Those that are still missing may be
// anything.
pub spec fn could_follow(now: Values, values: Values, steps: [Change]) -> Bool {
  every id: SettingId {
    if value_after(values, steps, id) is some(value) { now.get(id) == value }
  }
}

// The step sets an option that's shown to a value that it allows.
pub spec fn can_take(setup: Setup, now: Values, step: Change) -> Bool {
  setup.settings.get(Int(step.setting)) is some(setting)
    and setting.source is :option(own)
    and verdict(setup, own, now) == :shown
    and step.value is some(value)
    and setting.domain.allows(value)
}

// Whatever the missing values are, each step can be taken in its turn, and then nothing hides the
// entry. If nothing did before, then nothing grays it out either.
pub spec fn work(setup: Setup, id: EntryId, values: Values, steps: [Change]) -> Bool {
  (every at, step in steps {
    every now: Values {
      if could_follow(now, values, steps[..at]) { can_take(setup, now, step) }
    }
  })
    and every now: Values {
      if could_follow(now, values, steps) {
        is_free_of(setup, id, :hide, now)
          and if is_free_of(setup, id, :hide, values) { is_free_of(setup, id, :gray, now) }
      }
    }
}

pub fn find(setup: Setup, id: EntryId, values: Values, limit: Int = work_limit) -> Answer {
  claim (result is :already_shown) == (verdict(setup, id, values) == :shown)
  claim if result is :plan(plan) {
    work(setup, id, values, plan.steps) and foretells(setup, id, values, plan)
  }

  before = visibility.of(setup, id, values)
  if before == :shown { return :already_shown }

  effects: List<Effect> = if before is :hidden | :maybe_hidden { [:hide] } else { [:hide, :gray] }
  var budget = Budget { left: limit }
  puzzle = Puzzle.new(setup, id, effects, values, edit budget) catch _ { return :gave_up }
  found = shortest.steps(setup, puzzle, values, edit budget) catch _ { return :gave_up }
  steps = found else return :impossible
  if not check(setup, id, values, steps) { panic("the search finds only steps that work") }
  :plan(plan_of(setup, id, values, steps))
}

fn check(setup: Setup, id: EntryId, values: Values, steps: [Change]) -> Bool {
  claim if result { work(setup, id, values, steps) }

  var now = copy values
  for step in steps {
    setting = setup.settings[step.setting]
    (:option(own), some(value)) = (setting.source, step.value) else return false
    if visibility.of(setup, own, now) != :shown or not setting.domain.allows(value) { return false }
    step.apply(edit now)
  }

  fixes.is_cure(visibility.of(setup, id, values), visibility.of(setup, id, now))
}

// The plan says just what trying its steps would do to the entry, and to every other.
pub spec fn foretells(setup: Setup, id: EntryId, values: Values, plan: Plan) -> Bool {
  after = changes.applied(values, plan.steps)
  plan.outcome == verdict(setup, id, after) and every effect: SideEffect {
    plan.side_effects.has(effect)
      == (Int(effect.entry) < setup.entries.size
        and effect.entry != id
        and effect.before == verdict(setup, effect.entry, values)
        and effect.after == verdict(setup, effect.entry, after)
        and effect.before != effect.after)
  }
}

fn plan_of(setup: Setup, id: EntryId, values: Values, take steps: List<Change>) -> Plan {
  claim result.steps == old steps and foretells(setup, id, values, result)

  after = changes.applied(values, steps)
  side_effects = setup
    .entries_where(entry => entry != id)
    .map(entry => SideEffect {
      entry,
      before: visibility.of(setup, entry, values),
      after: visibility.of(setup, entry, after),
    })
    .filter(effect => effect.before != effect.after)
  Plan { steps, outcome: visibility.of(setup, id, after), side_effects }
}
