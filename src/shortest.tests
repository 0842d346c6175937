// Compares the steps with a plain search, which tries every value of every option. Of the program,
// that only uses the reading of files, the truth of a condition and src/visibility.stet.
import random
import ./fleet { Fleet }
import ./plain_model { World, entry_count, numbers }
import ./samples
import ./setup { EntryId }
import ./steps as advice
import ./visibility

// Each setting's value, in order.
type State = List<Int?>

// The goal is to reveal the entry if `reveals`, and otherwise to enable it. A hopeful search takes
// each condition that's unknown to be false.
data Plain { setup: read Setup, id: EntryId, start: State, reveals: Bool, is_hopeful: Bool = false }

fn Plain.new(setup: Setup, id: EntryId, start: State) -> Plain {
  Plain {
    setup,
    id,
    start,
    reveals: visibility.of(setup, id, values_of(start)).label.contains("hidden"),
  }
}

fn values_of(state: State) -> Values {
  var values = Values()
  for at, slot in state {
    if slot is some(value) { values[SettingId(at)] = value }
  }

  values
}

fn Plain.label(self, id: EntryId, state: State) -> Str {
  values = values_of(state)
  if not @is_hopeful { return visibility.of(@setup, id, values).label }

  holding = visibility.rules_on_trail(@setup, id)
    .filter(cause => cause.rule.condition.truth(values) == :yes)
    .map(cause => cause.rule.effect)
  if holding.has(:hide) { "hidden" } else if holding.has(:gray) { "grayed out" } else { "shown" }
}

fn Plain.is_goal(self, state: State) -> Bool {
  label = @label(@id, state)
  label == "shown" or (@reveals and not label.contains("hidden"))
}

fn Plain.allowed(self, which: Int) -> List<Int> {
  match @setup.settings[which].domain {
    :choices(names) => numbers(0, names.size - 1)
    :range(low, high) => numbers(low, high)
  }
}

// Returns each state that setting this option leads to.
fn Plain.next(self, state: State, which: Int) -> List<State> {
  :option(own) = @setup.settings[which].source else return []
  if @label(own, state) != "shown" { return [] }
  @allowed(which).map(value => with_value(state, which, value))
}

fn with_value(take state: State, which: Int, value: Int?) -> State {
  state[which] = value
  state
}

fn Plain.fewest_steps(self) -> Int? {
  var seen = Set.of([@start]), level: List<State> = [@start], count = 0
  while not level.is_empty() {
    if level.any(state => @is_goal(state)) { return count }
    level = level.flat_map(state => {
      numbers(0, state.size - 1)
        .flat_map(which => @next(state, which))
        .filter(next => seen.add(next))
    })

    count += 1
  }

  none
}

// Returns whether setting these steps' options in turn, to any values, can reach the goal.
fn Plain.can_finish(self, state: State, rest: [Change]) -> Bool {
  var states: List<State> = [state]
  for step in rest {
    states = Set.of(states.flat_map(each => @next(each, Int(step.setting)))).keys()
  }

  states.any(end => @is_goal(end))
}

fn Plain.missing(self) -> List<Int> {
  numbers(0, @start.size - 1).filter(which => @start[which] is none)
}

// Returns the settings that the entry's conditions read, those that their options' read, and so on.
fn Plain.settings_in_reach(self) -> List<SettingId> {
  var entries: List<EntryId> = [@id], found = List<SettingId>()
  while entries.pop() is some(entry) {
    for cause in visibility.rules_on_trail(@setup, entry) {
      for id in cause.rule.condition.settings().filter(id => not found.has(id)) {
        found.push(id)
        if @setup.settings[id].source is :option(own) { entries.push(own) }
      }
    }
  }

  found
}

// Checks an answer with no steps, which lists these settings. With none it's "No steps would work".
fn Plain.expect_doubts(self, listed: [SettingId]) {
  expect listed.is_empty() == (Plain { ..self, is_hopeful: true }.fewest_steps() is none)
  expect listed == @missing().map(which => SettingId(which)).filter(id => listed.has(id))
  expect listed.all(id => @settings_in_reach().has(id))

  // However the missing values are filled in, only the listed ones make a difference.
  var rng = random.new(0)
  for _ in 0..2 * @missing().size {
    var one = @start, other = @start
    for which in @missing() {
      allowed = @allowed(which)
      one[which] = allowed[rng.below(allowed.size)]
      other[which] = if listed.has(SettingId(which)) {
        one[which]
      } else {
        allowed[rng.below(allowed.size)]
      }
    }

    count = Plain.new(@setup, @id, one).fewest_steps()
    expect count == Plain.new(@setup, @id, other).fewest_steps()
    if listed.is_empty() { expect count is none }
  }
}

fn expect_plain_answer(setup: Setup, id: EntryId, values: Values) {
  start = List.filled_by(setup.settings.size, at => values.get(SettingId(at)).map(value => value))
  plain = Plain.new(setup, id, start)
  answer = advice.find(setup, id, values)
  :plan(plan) = answer else {
    expect (answer, plain.fewest_steps()) is (:impossible | :unsure(_), none)
      | (:already_shown, some(0))
    if answer is :impossible { plain.expect_doubts([]) }
    if answer is :unsure(missing) { plain.expect_doubts(missing) }
    return
  }

  expect plan.steps.size == plain.fewest_steps()

  var state = start
  for at, step in plan.steps {
    which = Int(step.setting)
    next = with_value(state, which, step.value)
    expect plain.next(state, which).has(next)

    from = state[which] else plain.allowed(which)[0]
    for nearer in plain.allowed(which).sorted_by(value => (value - from).abs()) {
      if nearer == step.value { break }
      expect not plain.can_finish(with_value(state, which, nearer), plan.steps[at + 1..])
    }

    state = next
  }

  expect plain.is_goal(state)
}

test "the steps are a plain search's, on the plain model's setups" (world: World) {
  fleet = world.loaded()
  for model in fleet.models {
    for entry in 0..entry_count {
      expect_plain_answer(fleet.setup, EntryId(entry), model.values)
    }
  }
}

// Those setups seldom need more than two steps. The ones below have options that lock each other.
// Each list gives the highest values of the settings in one of them, and the last is a fact.
const shapes: List<List<Int>> = [
  [1, 1, 1, 1, 1, 1, 1, 1],
  [2, 2, 2, 1, 1, 1, 1],
  [19, 19, 1, 1, 19],
  [9, 9, 9, 9],
  [30, 4, 1, 1, 30],
]

fn drawn_comparison(highs: [Int], edit rng: random.Rng) -> Text {
  (left, right) = (rng.below(highs.size), rng.below(highs.size))
  if highs[left] == 1 { return "s{left} == {rng.below(2)}" }

  sign = ["==", "!=", "<", "<=", ">", ">="][rng.below(6)]
  is_linked = highs[right] > 1 and rng.below(2) == 0
  "s{left} {sign} {if is_linked { "s{right}" } else { "{rng.below(highs[left] + 1)}" }}"
}

fn drawn_rules(count: Int, highs: [Int], edit rng: random.Rng) -> Text {
  var text = ""
  for _ in 0..count {
    first = drawn_comparison(highs, edit rng)
    second = drawn_comparison(highs, edit rng)
    condition = [first, first, "not {first}", "{first} and {second}", "not ({first} or {second})"]
    text.add("  {["hide", "hide", "gray"][rng.below(3)]} if {condition[rng.below(5)]}\n")
  }

  text
}

// Each value is missing one time in `rarity`.
fn drawn_fleet(highs: [Int], rarity: Int, edit rng: random.Rng) -> Fleet {
  var menus = "action \"Go\"\n{drawn_rules(2 + rng.below(4), highs, edit rng)}", saved = ""
  for at, high in highs {
    if at == highs.size - 1 {
      menus.add("fact s{at} \"S\": 0..{high}\n")
    } else {
      menus.add("option s{at} \"S\": 0..{high}\n{drawn_rules(rng.below(3), highs, edit rng)}")
    }

    if rng.below(rarity) > 0 { saved.add("s{at} = {rng.below(high + 1)}\n") }
  }

  samples.one_model(menus, saved)
}

test "the steps are a plain search's, where options lock each other" (seed: u64) {
  var rng = random.new(seed)
  fleet = drawn_fleet(each(shapes), each(12, 3), edit rng)
  for id: EntryId, _ in fleet.setup.entries {
    expect_plain_answer(fleet.setup, id, fleet.models[0].values)
  }
}

// Three numbers have to end up in a row, so the values that work are seldom beside a fixed one.
test "the steps are a plain search's, where numbers have to line up" (seed: u64) {
  var rng = random.new(seed), menus = "", saved = ""
  for at in 0..3 {
    (low, high) = (rng.below(5), 8 + rng.below(7))
    menus.add(
      "option s{at} \"S\": {low}..{high}\n{drawn_rules(rng.below(2), [14, 14, 14], edit rng)}"
    )
    if rng.below(6) > 0 { saved.add("s{at} = {[low, high][rng.below(2)]}\n") }
  }

  sign = ["<=", ">="][rng.below(2)]
  start = ["false", "s0 {sign} {rng.below(15)}"][rng.below(2)]
  end = ["false", "not s2 {sign} {rng.below(15)}"][rng.below(2)]
  menus.add("action \"Go\"\n  hide if {start} or s1 {sign} s0 or s2 {sign} s1 or {end}")
  fleet = samples.one_model(menus, saved)
  expect_plain_answer(fleet.setup, EntryId(3), fleet.models[0].values)
}
