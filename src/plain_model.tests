// Compares the program with a plain model of SPEC.md's rules, on small generated setups. Each one
// is written out as text, so the parsers are covered too. The model calls none of the program's
// code.
import ./fixes
import ./samples
import ./setup { EntryId }
import ./visibility

// There are three settings, which each hold 0 to 4. s0 and s1 are numbers, and s2 has choices.
type Value = Int where 0 <= it <= 4
type Which = Int where 0 <= it <= 2
type Sign = Int where 0 <= it <= 5
type Saved = [Value?; 3]

const signs: List<Text> = ["==", "!=", "<", "<=", ">", ">="]

type Formula =
  | with_value(Which, Sign, Value)
  | numbers(Sign)
  | opposite(Formula)
  | both(Formula, Formula)
  | either(Formula, Formula)

// Each level is a menu inside the one before.
type Level { hide: Formula?, also_hide: Formula?, gray: Formula? }

// Choices can only be equal or not.
fn sign_for(which: Which, sign: Sign) -> Int {
  if which == 2 { sign % 2 } else { sign }
}

fn Formula.written(self) -> Text {
  match self {
    :with_value(which, sign, value) => "s{which} {signs[sign_for(which, sign)]} {value}"
    :numbers(sign) => "s0 {signs[sign]} s1"
    :opposite(inner) => "not {inner.written()}"
    :both(a, b) => "({a.written()} and {b.written()})"
    :either(a, b) => "({a.written()} or {b.written()})"
  }
}

// Truth is a number here: 0 is false, 1 is unknown and 2 is true.
fn compared(left: Value?, sign: Int, right: Value?) -> Int {
  (some(a), some(b)) = (left, right) else return 1
  answers = [a == b, a != b, a < b, a <= b, a > b, a >= b]
  if answers[sign] { 2 } else { 0 }
}

fn Formula.score(self, saved: Saved) -> Int {
  match self {
    :with_value(which, sign, value) => compared(saved[which], sign_for(which, sign), value)
    :numbers(sign) => compared(saved[0], sign, saved[1])
    :opposite(inner) => 2 - inner.score(saved)
    :both(a, b) => min(a.score(saved), b.score(saved))
    :either(a, b) => max(a.score(saved), b.score(saved))
  }
}

fn score(formula: Formula?, saved: Saved) -> Int { formula?.score(saved) else 0 }
fn Level.hiding(self, saved: Saved) -> Int { max(score(@hide, saved), score(@also_hide, saved)) }

fn expected_visibility(levels: [Level], saved: Saved) -> Str {
  hiding = levels.map(level => level.hiding(saved)).max() else 0
  graying = levels.map(level => score(level.gray, saved)).max() else 0
  names = ["shown", "maybe_grayed", "grayed", "maybe_hidden", "hidden"]
  names[if hiding > 0 { 2 + hiding } else { graying }]
}

// Tries every value of every setting.
fn expected_fixes(levels: [Level], saved: Saved) -> List<Text> {
  before = expected_visibility(levels, saved)
  var all = List<Text>()
  for which in 0..3 {
    var cures = List<(Int, Text)>()
    for value in 0..=4 {
      var trial = saved
      trial[which] = value
      after = expected_visibility(levels, trial)
      is_revealed = before.contains("hidden") and not after.contains("hidden")
      if is_revealed or (before != "shown" and after == "shown") {
        cures.push(((value - (saved[which] else 0)).abs(), "s{which}={value} {after}"))
      }
    }

    if which < 2 { cures = copy cures.sorted().first_items(1) }
    for (_, cure) in cures { all.push(cure) }
  }

  all.sorted()
}

fn description_of(levels: [Level]) -> Text {
  var text = "variable s0 \"S\": 0..4\nvariable s1 \"S\": 0..4\nvariable s2 \"S\": 0, 1, 2, 3, 4\n"
  for depth, level in levels {
    indent = " ".repeat(depth)
    text.add("{indent}menu \"M\"\n")
    if level.hide is some(formula) { text.add("{indent} hide if {formula.written()}\n") }
    if level.gray is some(formula) { text.add("{indent} gray if {formula.written()}\n") }
    if level.also_hide is some(formula) { text.add("{indent} hide if {formula.written()}\n") }
  }

  text
}

test "visibility, blame and fixes agree with the model" (levels: [Level; 3], saved: Saved) {
  var saved_text = ""
  for which, slot in saved {
    if slot is some(value) { saved_text.add("s{which} = {value}\n") }
  }

  fleet = samples.fleet_of(description_of(levels), [("x", saved_text)])
  model = fleet.models[0]
  for depth in 0..3 {
    id = EntryId(depth)
    expected = expected_visibility(levels[..depth + 1], saved)
    expect model.visibility(id).name == expected

    offered = fixes.find(fleet.setup, id, model.values)
    expect offered.map(fix => "s{Int(fix.setting)}={fix.value} {fix.outcome}").sorted()
      == expected_fixes(levels[..depth + 1], saved)

    if expected != "hidden" { continue }
    blamed = visibility.causes(fleet.setup, id, model.values).map(cause => Int(cause.owner))
    for outer in 0..3 {
      expect blamed.has(outer) == (outer <= depth and levels[outer].hiding(saved) == 2)
    }
  }
}
